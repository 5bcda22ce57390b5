// Spoonfuls, from the pot or the flask, and the rescues that they make.
part of day

// Why soup can't be served, or the flask can't be taken or filled.
pub type Spill =
  | pot_empty
  // Whoever wants a spoonful has orders, or has no soup in their room.
  | busy_or_away
  | small_enough
  | school_is_out
  // The flask has to wait for its holder, or for whoever would take it.
  | has_orders(Who)
  | flask_elsewhere
  | already_held
  | on_the_table
  | far_from_the_pot
  | too_much(who: Who, size: Stature)

// What's in the pot and the flask together.
pub fn Day.soup_left(self) -> Int { @setup.spoonfuls - @servings.size }

pub fn Day.pot(self) -> Int { @soup_left() - @flask.spoonfuls }

// Whether a spoonful for this teacher would come from the flask, and not from the pot.
pub fn Day.drinks_from_flask(self, who: Who) -> Bool {
  place = @teacher(who).bound_for
  if @flask.spoonfuls == 0 or @busy_holder() is not none or @flask_bound_for() != place {
    return false
  }

  @flask.holder == who or place != :staff_room or @pot() == 0
}

// Why this teacher can't have a spoonful now. Someone with orders can't, since a job that they've
// taken on might then be too big for them.
pub fn Day.why_no_soup(self, who: Who) -> Spill? {
  if @is_over() { return :school_is_out }
  if @soup_left() == 0 { return :pot_empty }
  if not @is_free(who) { return :busy_or_away }
  is_at_the_pot = @teacher(who).bound_for == :staff_room
  if not @drinks_from_flask(who) and not (is_at_the_pot and @pot() > 0) {
    if @flask.spoonfuls > 0 and @busy_holder() is some(holder) { return :has_orders(holder) }
    return if is_at_the_pot { :pot_empty } else { :busy_or_away }
  }

  if @size_of(who) == sizes.smallest { return :small_enough }
  none
}

// Gives a teacher a spoonful, which also starts their half hour of growing afresh.
pub fn Day.serve(edit self, who: Who) {
  spec has_the_pot = old @is_idle_in(who, :staff_room) and old @pot() > 0
  spec has_the_flask = old @is_at_the_flask(who) and old @flask.spoonfuls > 0
  claim succeeds == ((has_the_pot or has_the_flask) and old @size_of(who) > 1 and not @is_over())
  claim if fails { identical(self, old self) }
  claim if succeeds { @size_of(who) == old @size_of(who) - 1 }

  // Given the choice, the holder drinks from the flask, and anyone else from the pot.
  claim if succeeds {
    if has_the_flask and (old @flask.holder == who or not has_the_pot) {
      @flask.spoonfuls == old @flask.spoonfuls - 1 and @pot() == old @pot()
    } else {
      @flask.spoonfuls == old @flask.spoonfuls and @pot() == old @pot() - 1
    }
  }

  // Their half hour starts now, and they stay where they are.
  claim if succeeds {
    @teacher(who)
        == Teacher { ..old @teacher(who), body: Body { size: @size_of(who), since: @now } }
      and @servings == old @servings + [Serving { who, minute: @now, size: @size_of(who) }]
  }

  // It's a rescue exactly when it frees them.
  claim if status.is_stuck(old self, who) and not status.is_stuck(self, who) {
    @flask.holder is some(holder)
      and @rescues
        == old @rescues
          + [Rescue { holder, freed: who, place: @teacher(who).bound_for, minute: @now }]
  } else {
    @rescues == old @rescues
  }

  claim every other: Who { other == who or @teacher(other) == old @teacher(other) }
  claim @now == old @now and @setup == old @setup and @flask.holder == old @flask.holder
  claim @agenda == old @agenda and @fixes == old @fixes

  if @why_no_soup(who) is some(spill) { fail spill }
  was_stuck = status.is_stuck(self, who)
  size: Stature = @size_of(who) - 1
  if @drinks_from_flask(who) { @flask.spoonfuls -= 1 }
  @staff[Int(who)].body = Body { size, since: @now }
  @servings.push(Serving { who, minute: @now, size })
  if was_stuck and not status.is_stuck(self, who) {
    holder = @flask.holder else panic("nobody gets stuck at the pot")
    @rescues.push(Rescue { holder, freed: who, place: @teacher(who).bound_for, minute: @now })
  }
}
