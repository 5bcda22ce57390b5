// One afternoon, as it's played. It only changes by a spoonful, an order, a minute passing, or the
// flask being taken or filled.
import json { Json }
import ./cast { Who }
import ./mishaps { Mishap, Trouble }
import ./school { Passage, Place }
import ./sizes { Body, Stature }
import ./status
import ./steps { Duty, Step }

pub const final_bell = 150
pub const staff_count = 6

// What an afternoon begins with, and has in store. `lunch` has a body for each of `Who.all`.
pub data Setup { lunch: List<Body>, spoonfuls: Size, troubles: List<Trouble> }
  where lunch.size == staff_count

fn Setup.has_no_repeats(self) -> Bool {
  every later in 0..@troubles.size {
    every earlier in 0..later { @troubles[earlier].mishap != @troubles[later].mishap }
  }
}

// Nobody has grown since lunch, and each trouble comes and goes by the final bell.
fn Setup.has_possible_times(self) -> Bool {
  @lunch.all(body => -sizes.minutes_to_grow < body.since <= 0)
    and @troubles.all(trouble => 0 <= trouble.begins < trouble.due <= final_bell)
}

// Once their orders run out, at the minute `free_at`, a teacher will be in `bound_for`.
pub data Teacher { body: Body, bound_for: Place = :staff_room, free_at: Int = 0 }

// A spoonful, and the size that it left someone.
pub data Serving { who: Who, minute: Int, size: Stature }

// It's wherever its holder is, and on the staff room table until it has one.
pub data Flask { holder: Who? = none, spoonfuls: Size = 0 }

// A spoonful that freed someone. The holder of the flask may be that same teacher.
pub data Rescue { holder: Who, freed: Who, place: Place, minute: Int }

// A job that's been finished, and how big the teacher was by then.
pub data Fix { who: Who, mishap: Mishap, minute: Int, size: Stature }

pub type Refusal =
  | too_tight(passage: Passage, size: Stature, minute: Int)
  | wrong_size(size: Stature)
  | too_late(minute: Int)
  | too_heavy
  | elsewhere
  | not_needed

// Why soup can't be served, or the flask can't be taken or filled.
pub type Spill =
  | pot_empty
  | not_at_the_pot
  | small_enough
  | school_is_out
  | has_orders(Who)
  | flask_elsewhere
  | already_held
  | on_the_table
  | far_from_the_pot
  | too_much(who: Who, size: Stature)

pub type Day {
  pub readonly setup: Setup,
  pub readonly now: Int = 0,
  pub readonly staff: List<Teacher>,
  // Every step that has been ordered, whether it's past or to come.
  pub readonly agenda: List<Step> = [],
  pub readonly servings: List<Serving> = [],
  pub readonly fixes: List<Fix> = [],
  pub readonly flask: Flask = Flask {},
  pub readonly rescues: List<Rescue> = [],
}
  claim 0 <= @now <= final_bell and @staff.size == staff_count and @setup.has_no_repeats()
  // Every time is one that an afternoon could have.
  claim @setup.has_possible_times()
  claim every step in @agenda { 0 <= step.starts < step.ends <= final_bell }
  claim every serving in @servings { 0 <= serving.minute <= @now }
  claim every who in Who.all { @staff[Int(who)].free_at == end_time_of(who, @agenda) }
  claim every who in Who.all {
    @staff[Int(who)].body.since == last_fed(who, @setup, @servings)
  }
  // No more soup is ever served or poured than there was to begin with.
  claim @servings.size + @flask.spoonfuls <= @setup.spoonfuls
  // Nobody holds more spoonfuls than their size, and the flask is empty until it's taken.
  claim if @flask.holder is some(holder) {
    @flask.spoonfuls <= @staff[Int(holder)].body.size_at(@now)
  } else {
    @flask.spoonfuls == 0
  }
  // Every rescue took a spoonful.
  // allow(slow-guard): an afternoon has a dozen spoonfuls or so.
  claim every rescue in @rescues {
    any serving in @servings {
      serving.who == rescue.freed and serving.minute == rescue.minute
    }
  }
  // Every step that's still to be finished suits the sizes that people will be at the time.
  claim every step in @agenda { step.ends <= @now or is_sound(step, @staff) }
  claim every step in @agenda { is_booked(step, @staff) }
  claim every fix in @fixes { fix.mishap.least <= fix.size <= fix.mishap.most }
  // Each step carries on from where its teachers' last ones ended, and no sooner. So nobody skips a
  // passage, or does two things at once.
  // allow(slow-guard): an afternoon has a few hundred steps at most.
  claim every i, step in @agenda {
    follows_on(step, step.who, @agenda[..i]) and follows_on(step, step.companion(), @agenda[..i])
  }
  claim every who in Who.all { @staff[Int(who)].bound_for == end_of(who, @agenda) }
  // A job is worked at for its full time, in its own room, after it comes to light and by its
  // deadline.
  // allow(slow-guard): there are only 32 mishaps.
  claim every step in @agenda { is_in_order(step, @setup.troubles) }
  // No job is taken on twice, or recorded twice.
  // allow(slow-guard): an afternoon has a few hundred steps at most.
  claim every later in 0..@agenda.size {
    every earlier in 0..later {
      @agenda[later].task is not :work(_) or @agenda[earlier].task != @agenda[later].task
    }
  }
  // allow(slow-guard): there are only 32 mishaps.
  claim every later in 0..@fixes.size {
    every earlier in 0..later { @fixes[earlier].mishap != @fixes[later].mishap }
  }
  // The fixes are exactly the work that has been finished.
  // allow(slow-guard): there are only 32 mishaps.
  claim every fix in @fixes {
    fix.minute <= @now and any step in @agenda { led_to(step, fix) }
  }
  // allow(slow-guard): there are only 32 mishaps.
  claim every step in @agenda {
    step.task is not :work(_) or step.ends > @now or any fix in @fixes { led_to(step, fix) }
  }

// A saved afternoon is checked against those claims as it's read back.
pub Day is Json

fn is_sound(step: Step, staff: [Teacher]) -> Bool {
  step.is_sound(staff[Int(step.who)].body, staff[Int(step.companion())].body)
}

spec fn is_booked(step: Step, staff: [Teacher]) -> Bool {
  step.ends <= staff[Int(step.who)].free_at and step.ends <= staff[Int(step.companion())].free_at
}

// Where these steps leave a teacher.
spec fn end_of(who: Who, taken: [Step]) -> Place {
  taken.last_where(step => step.involves(who))?.to else :staff_room
}

spec fn end_time_of(who: Who, taken: [Step]) -> Int {
  taken.last_where(step => step.involves(who))?.ends else 0
}

spec fn last_fed(who: Who, setup: Setup, servings: [Serving]) -> Int {
  servings.last_where(serving => serving.who == who)?.minute else setup.lunch[Int(who)].since
}

spec fn follows_on(step: Step, who: Who, earlier: [Step]) -> Bool {
  step.from == end_of(who, earlier)
    and every other in earlier { not other.involves(who) or other.ends <= step.starts }
}

spec fn is_in_order(step: Step, troubles: [Trouble]) -> Bool {
  :work(mishap) = step.task else return true
  step.from == mishap.place
    and step.ends == step.starts + mishap.minutes
    and any trouble in troubles {
      trouble.mishap == mishap and trouble.begins <= step.starts and step.ends <= trouble.due
    }
}

pub spec fn led_to(step: Step, fix: Fix) -> Bool {
  step.task == :work(fix.mishap) and step.who == fix.who and step.ends == fix.minute
}

pub fn Day.new(take setup: Setup) -> Day {
  require setup.has_no_repeats() and setup.has_possible_times()
  claim result.setup == setup and result.now == 0 and result.pot() == setup.spoonfuls
  claim result.agenda.is_empty() and result.fixes.is_empty()
  claim result.flask.holder is none and result.flask.spoonfuls == 0 and result.rescues.is_empty()
  claim every who: Who { result.teacher(who).body == setup.lunch[Int(who)] }

  staff = setup.lunch.map(body => Teacher { body })
  Day { setup, staff }
}

pub fn Day.teacher(self, who: Who) -> Teacher { @staff[Int(who)] }

pub fn Day.size_of(self, who: Who) -> Stature { @teacher(who).body.size_at(@now) }

pub fn Day.is_free(self, who: Who) -> Bool { @teacher(who).free_at <= @now }

// What's in the pot and the flask together.
pub fn Day.soup_left(self) -> Int { @setup.spoonfuls - @servings.size }

pub fn Day.pot(self) -> Int { @soup_left() - @flask.spoonfuls }

// Where the flask will be, once its holder's orders run out.
pub fn Day.flask_bound_for(self) -> Place {
  @teacher(@flask.holder else return :staff_room).bound_for
}

pub fn Day.is_over(self) -> Bool { @now == final_bell }

// The flask's holder, if they have orders. Nobody can use the flask until those run out.
fn Day.busy_holder(self) -> Who? {
  holder = try @flask.holder
  if @is_free(holder) { none } else { holder }
}

// Whether a spoonful for this teacher would come from the flask, and not from the pot.
pub fn Day.drinks_from_flask(self, who: Who) -> Bool {
  place = @teacher(who).bound_for
  if @flask.spoonfuls == 0 or @busy_holder() is not none or @flask_bound_for() != place {
    return false
  }

  @flask.holder == who or place != :staff_room or @pot() == 0
}

// Why this teacher can't have a spoonful now. Someone with orders can't, since a job that they've
// taken on might then be too big for them.
pub fn Day.why_no_soup(self, who: Who) -> Spill? {
  if @is_over() { return :school_is_out }
  if @soup_left() == 0 { return :pot_empty }
  if not @is_free(who) { return :not_at_the_pot }
  is_at_the_pot = @teacher(who).bound_for == :staff_room
  if not @drinks_from_flask(who) and not (is_at_the_pot and @pot() > 0) {
    if @flask.spoonfuls > 0 and @busy_holder() is some(holder) { return :has_orders(holder) }
    return if is_at_the_pot { :pot_empty } else { :not_at_the_pot }
  }

  if @size_of(who) == sizes.smallest { return :small_enough }
  none
}

// They're in this place now, with no orders.
pub spec fn Day.is_idle_in(self, who: Who, place: Place) -> Bool {
  @teacher(who).free_at <= @now and @teacher(who).bound_for == place
}

// They're in the flask's room, and neither they nor its holder has orders.
pub spec fn Day.is_at_the_flask(self, who: Who) -> Bool {
  holder = @flask.holder else return @is_idle_in(who, :staff_room)
  @is_idle_in(who, @teacher(holder).bound_for) and @is_idle_in(holder, @teacher(who).bound_for)
}

// Gives a teacher a spoonful, which also starts their half hour of growing afresh.
pub fn Day.serve(edit self, who: Who) {
  spec has_the_pot = old @is_idle_in(who, :staff_room) and old @pot() > 0
  spec has_the_flask = old @is_at_the_flask(who) and old @flask.spoonfuls > 0
  claim succeeds == ((has_the_pot or has_the_flask) and old @size_of(who) > 1 and not @is_over())
  claim if fails { identical(self, old self) }
  claim if succeeds { @size_of(who) == old @size_of(who) - 1 }

  // Given the choice, the holder drinks from the flask, and anyone else from the pot.
  claim if succeeds {
    if has_the_flask and (old @flask.holder == who or not has_the_pot) {
      @flask.spoonfuls == old @flask.spoonfuls - 1 and @pot() == old @pot()
    } else {
      @flask.spoonfuls == old @flask.spoonfuls and @pot() == old @pot() - 1
    }
  }

  // Their half hour starts now, and they stay where they are.
  claim if succeeds {
    @teacher(who)
        == Teacher { ..old @teacher(who), body: Body { size: @size_of(who), since: @now } }
      and @servings == old @servings + [Serving { who, minute: @now, size: @size_of(who) }]
  }

  // It's a rescue exactly when it frees them.
  claim if status.is_stuck(old self, who) and not status.is_stuck(self, who) {
    @flask.holder is some(holder)
      and @rescues
        == old @rescues
          + [Rescue { holder, freed: who, place: @teacher(who).bound_for, minute: @now }]
  } else {
    @rescues == old @rescues
  }

  claim every other: Who { other == who or @teacher(other) == old @teacher(other) }
  claim @now == old @now and @setup == old @setup and @flask.holder == old @flask.holder
  claim @agenda == old @agenda and @fixes == old @fixes

  if @why_no_soup(who) is some(spill) { fail spill }
  was_stuck = status.is_stuck(self, who)
  size: Stature = @size_of(who) - 1
  if @drinks_from_flask(who) { @flask.spoonfuls -= 1 }
  @staff[Int(who)].body = Body { size, since: @now }
  @servings.push(Serving { who, minute: @now, size })
  if was_stuck and not status.is_stuck(self, who) {
    holder = @flask.holder else panic("nobody gets stuck at the pot")
    @rescues.push(Rescue { holder, freed: who, place: @teacher(who).bound_for, minute: @now })
  }
}

pub fn Day.why_no_taking(self, who: Who) -> Spill? {
  if @is_over() { return :school_is_out }
  if @flask.holder == who { return :already_held }
  if not @is_free(who) { return :has_orders(who) }
  if @busy_holder() is some(holder) { return :has_orders(holder) }
  if @teacher(who).bound_for != @flask_bound_for() { return :flask_elsewhere }
  if @flask.spoonfuls > @size_of(who) { return :too_much(who, @size_of(who)) }
  none
}

// Has a teacher take the flask, from the table or from its holder.
pub fn Day.take_flask(edit self, who: Who) {
  spec is_in_reach = old @is_at_the_flask(who) and old @flask.holder != who
  claim succeeds == (is_in_reach and @flask.spoonfuls <= @size_of(who) and not @is_over())
  claim if fails { identical(self, old self) }
  claim if succeeds {
    @flask == Flask { holder: who, spoonfuls: old @flask.spoonfuls }
  }

  claim only_the_flask_differs(old self, self)

  if @why_no_taking(who) is some(spill) { fail spill }
  @flask.holder = who
}

pub fn Day.why_no_filling(self) -> Spill? {
  if @is_over() { return :school_is_out }
  holder = @flask.holder else return :on_the_table
  if not @is_free(holder) { return :has_orders(holder) }
  if @teacher(holder).bound_for != :staff_room { return :far_from_the_pot }
  if @pot() == 0 { return :pot_empty }
  if @flask.spoonfuls >= @size_of(holder) { return :too_much(holder, @size_of(holder)) }
  none
}

// Has the holder move one spoonful from the pot to the flask.
pub fn Day.fill_flask(edit self) {
  spec has_room = old @flask.holder is some(holder)
    and old @is_idle_in(holder, :staff_room)
    and old @flask.spoonfuls < old @size_of(holder)
  claim succeeds == (has_room and old @pot() > 0 and not @is_over())
  claim if fails { identical(self, old self) }
  claim if succeeds {
    @flask.spoonfuls == old @flask.spoonfuls + 1 and @pot() == old @pot() - 1
  }

  claim @flask.holder == old @flask.holder and only_the_flask_differs(old self, self)

  if @why_no_filling() is some(spill) { fail spill }
  @flask.spoonfuls += 1
}

pub spec fn only_the_flask_differs(before: Day, after: Day) -> Bool {
  before.setup == after.setup
    and before.now == after.now
    and before.staff == after.staff
    and before.agenda == after.agenda
    and before.servings == after.servings
    and before.fixes == after.fixes
    and before.rescues == after.rescues
}

// The trouble, if it has come to light and nobody has been sent to it yet, and there's still time.
pub fn Day.unclaimed(self, mishap: Mishap) -> Trouble? {
  if @agenda.any(step => step.task == :work(mishap)) { return none }
  @setup.troubles.first_where(it => it.mishap == mishap and it.begins <= @now < it.due)
}

// Works out when and where a duty would be done, after whatever its teachers already have to do.
// Someone who's too small for a job waits beside it until they've grown.
fn Day.schedule(self, duty: Duty) -> Step {
  (teacher, companion) = (@teacher(duty.who), @teacher(duty.task.rider() else duty.who))
  from = teacher.bound_for
  if companion.bound_for != from { fail Refusal.elsewhere }
  ready = max(@now, max(teacher.free_at, companion.free_at))
  (to, starts, minutes) = match duty.task {
    :walk(passage) | :carry(passage, _) => {
      (
        passage.leads_from(from) else fail Refusal.elsewhere,
        ready,
        passage.minutes(teacher.body, ready),
      )
    }
    :work(mishap) => (from, teacher.body.reaches(mishap.least, ready), mishap.minutes)
  }

  Step { who: duty.who, task: duty.task, from, to, starts, ends: starts + minutes }
}

// Fails with the reason, if this step can't be taken.
fn Day.check(self, step: Step) {
  body = @teacher(step.who).body
  last_size = body.size_at(step.ends)
  if step.task.passage() is some(passage) and not passage.fits(last_size) {
    minute = body.reaches(passage.kind.limit + 1, step.starts)
    fail Refusal.too_tight(passage, body.size_at(minute), minute)
  }

  if step.task.rider() is some(rider) {
    if not step.keeps_carrying_gap(body, @teacher(rider).body) { fail Refusal.too_heavy }
  }

  if step.task is :work(mishap) {
    if step.from != mishap.place { fail Refusal.elsewhere }
    trouble = @unclaimed(mishap) else fail Refusal.not_needed
    if last_size > mishap.most { fail Refusal.wrong_size(last_size) }
    if step.ends > trouble.due { fail Refusal.too_late(step.ends) }
  }

  if step.ends > final_bell { fail Refusal.too_late(step.ends) }
}

fn Day.book(edit self, duty: Duty) {
  // A step carries on from where its teachers were, so nobody skips a passage or does two things at
  // once.
  claim if succeeds {
    spec step = @agenda[@agenda.size - 1]
    @agenda == old @agenda + [step] and step.starts >= @now and every who: Who {
      if step.involves(who) {
        step.from == old @teacher(who).bound_for
          and step.starts >= old @teacher(who).free_at
          and @teacher(who)
            == Teacher { body: old @teacher(who).body, bound_for: step.to, free_at: step.ends }
      } else {
        @teacher(who) == old @teacher(who)
      }
    }
  }

  step = @schedule(duty)
  @check(step)
  @staff[Int(step.who)].bound_for = step.to
  @staff[Int(step.who)].free_at = step.ends
  @staff[Int(step.companion())].bound_for = step.to
  @staff[Int(step.companion())].free_at = step.ends
  @agenda.push(step)
}

// The afternoon as it would be with this order given. It fails if any duty has to be refused.
// Otherwise each duty becomes a step that's still to come, which Day's own claims then cover.
pub fn Day.after(self, order: [Duty]) -> Day {
  claim if succeeds {
    result.now == @now
      and result.setup == @setup
      and result.servings == @servings
      and result.fixes == @fixes
      and result.flask == @flask
      and result.rescues == @rescues
      and every who: Who { result.teacher(who).body == @teacher(who).body }
  }

  claim if succeeds {
    result.agenda.size == @agenda.size + order.size
      and result.agenda[..@agenda.size] == @agenda
      and every i, duty in order {
        spec step = result.agenda[@agenda.size + i]
        step.who == duty.who and step.task == duty.task and step.ends > step.starts >= @now
      }
  }

  var next = copy self
  for duty in order { next.book(duty) }
  next
}

// Lets a minute pass, and finishes the jobs that end with it.
pub fn Day.tick(edit self) {
  claim @now == min(old @now + 1, final_bell)
  claim @setup == old @setup and @servings == old @servings and @flask == old @flask
  claim @staff == old @staff and @agenda == old @agenda and @rescues == old @rescues
  claim @fixes.starts_with(old @fixes)
  claim every fix in @fixes {
    old @fixes.has(fix) or (fix.minute == @now and fix.size == @size_of(fix.who))
  }

  if @is_over() { return }
  @fixes.append(@agenda.filter_map(step => @fix_from(step, @now + 1)))
  @now += 1
}

fn Day.fix_from(self, step: Step, minute: Int) -> Fix? {
  :work(mishap) = step.task else return none
  if step.ends != minute { return none }
  Fix { who: step.who, mishap, minute, size: @teacher(step.who).body.size_at(minute) }
}
