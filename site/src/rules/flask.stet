// Where the flask is, and who may take it or fill it.
part of day

// Where the flask will be, once its holder's orders run out.
pub fn Day.flask_bound_for(self) -> Place {
  @teacher(@flask.holder else return :staff_room).bound_for
}

// The flask's holder, if they have orders. Nobody can use the flask until those run out.
fn Day.busy_holder(self) -> Who? {
  holder = try @flask.holder
  if @is_free(holder) { none } else { holder }
}

// They're in this place now, with no orders.
pub spec fn Day.is_idle_in(self, who: Who, place: Place) -> Bool {
  @teacher(who).free_at <= @now and @teacher(who).bound_for == place
}

// They're in the flask's room, and neither they nor its holder has orders.
pub spec fn Day.is_at_the_flask(self, who: Who) -> Bool {
  holder = @flask.holder else return @is_idle_in(who, :staff_room)
  @is_idle_in(who, @teacher(holder).bound_for) and @is_idle_in(holder, @teacher(who).bound_for)
}

pub fn Day.why_no_taking(self, who: Who) -> Spill? {
  if @is_over() { return :school_is_out }
  if @flask.holder == who { return :already_held }
  if not @is_free(who) { return :has_orders(who) }
  if @busy_holder() is some(holder) { return :has_orders(holder) }
  if @teacher(who).bound_for != @flask_bound_for() { return :flask_elsewhere }
  if @flask.spoonfuls > @size_of(who) { return :too_much(who, @size_of(who)) }
  none
}

// Has a teacher take the flask, from the table or from its holder.
pub fn Day.take_flask(edit self, who: Who) {
  spec is_in_reach = old @is_at_the_flask(who) and old @flask.holder != who
  claim succeeds == (is_in_reach and @flask.spoonfuls <= @size_of(who) and not @is_over())
  claim if fails { identical(self, old self) }
  claim if succeeds {
    @flask == Flask { holder: who, spoonfuls: old @flask.spoonfuls }
  }

  claim only_the_flask_differs(old self, self)

  if @why_no_taking(who) is some(spill) { fail spill }
  @flask.holder = who
}

pub fn Day.why_no_filling(self) -> Spill? {
  if @is_over() { return :school_is_out }
  holder = @flask.holder else return :on_the_table
  if not @is_free(holder) { return :has_orders(holder) }
  if @teacher(holder).bound_for != :staff_room { return :far_from_the_pot }
  if @pot() == 0 { return :pot_empty }
  if @flask.spoonfuls >= @size_of(holder) { return :too_much(holder, @size_of(holder)) }
  none
}

// Has the holder move one spoonful from the pot to the flask.
pub fn Day.fill_flask(edit self) {
  spec has_room = old @flask.holder is some(holder)
    and old @is_idle_in(holder, :staff_room)
    and old @flask.spoonfuls < old @size_of(holder)
  claim succeeds == (has_room and old @pot() > 0 and not @is_over())
  claim if fails { identical(self, old self) }
  claim if succeeds {
    @flask.spoonfuls == old @flask.spoonfuls + 1 and @pot() == old @pot() - 1
  }

  claim @flask.holder == old @flask.holder and only_the_flask_differs(old self, self)

  if @why_no_filling() is some(spill) { fail spill }
  @flask.spoonfuls += 1
}

pub spec fn only_the_flask_differs(before: Day, after: Day) -> Bool {
  before.setup == after.setup
    and before.now == after.now
    and before.staff == after.staff
    and before.agenda == after.agenda
    and before.servings == after.servings
    and before.fixes == after.fixes
    and before.rescues == after.rescues
}
