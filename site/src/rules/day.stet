// One afternoon: what it's made of, what's always true of it, and how a minute passes. The only
// other ways to change one are in this module's parts, which serve soup, take and fill the flask,
// and book orders.
import json { Json }
import ./cast { Who }
import ./mishaps { Mishap, Trouble }
import ./school { Passage, Place }
import ./sizes { Body, Stature }
import ./status
import ./steps { Duty, Step }

part soup, flask, orders

pub const final_bell = 150
pub const staff_count = 6

// What an afternoon begins with, and has in store. `lunch` has a body for each of `Who.all`.
pub data Setup { lunch: List<Body>, spoonfuls: Size, troubles: List<Trouble> }
  where lunch.size == staff_count

fn Setup.has_no_repeats(self) -> Bool {
  every later in 0..@troubles.size {
    every earlier in 0..later { @troubles[earlier].mishap != @troubles[later].mishap }
  }
}

// Nobody has grown since lunch, and each trouble comes and goes by the final bell.
fn Setup.has_possible_times(self) -> Bool {
  @lunch.all(body => -sizes.minutes_to_grow < body.since <= 0)
    and @troubles.all(trouble => 0 <= trouble.begins < trouble.due <= final_bell)
}

// Once their orders run out, at the minute `free_at`, a teacher will be in `bound_for`.
pub data Teacher { body: Body, bound_for: Place = :staff_room, free_at: Int = 0 }

// A spoonful, and the size that it left someone.
pub data Serving { who: Who, minute: Int, size: Stature }

// It's wherever its holder is, and on the staff room table until it has one.
pub data Flask { holder: Who? = none, spoonfuls: Size = 0 }

// A spoonful that freed someone. The holder of the flask may be that same teacher.
pub data Rescue { holder: Who, freed: Who, place: Place, minute: Int }

// A job that's been finished, and how big the teacher was by then.
pub data Fix { who: Who, mishap: Mishap, minute: Int, size: Stature }

pub type Day {
  pub readonly setup: Setup,
  pub readonly now: Int = 0,
  pub readonly staff: List<Teacher>,
  // Every step that has been ordered, whether it's past or to come.
  pub readonly agenda: List<Step> = [],
  pub readonly servings: List<Serving> = [],
  pub readonly fixes: List<Fix> = [],
  pub readonly flask: Flask = Flask {},
  pub readonly rescues: List<Rescue> = [],
}
  claim 0 <= @now <= final_bell and @staff.size == staff_count and @setup.has_no_repeats()
  // Every time is one that an afternoon could have.
  claim @setup.has_possible_times()
  claim every step in @agenda { 0 <= step.starts < step.ends <= final_bell }
  claim every serving in @servings { 0 <= serving.minute <= @now }
  claim every who in Who.all { @staff[Int(who)].free_at == end_time_of(who, @agenda) }
  claim every who in Who.all {
    @staff[Int(who)].body.since == last_fed(who, @setup, @servings)
  }
  // No more soup is ever served or poured than there was to begin with.
  claim @servings.size + @flask.spoonfuls <= @setup.spoonfuls
  // Nobody holds more spoonfuls than their size, and the flask is empty until it's taken.
  claim if @flask.holder is some(holder) {
    @flask.spoonfuls <= @staff[Int(holder)].body.size_at(@now)
  } else {
    @flask.spoonfuls == 0
  }
  // Every rescue took a spoonful.
  // allow(slow-guard): an afternoon has a dozen spoonfuls or so.
  claim every rescue in @rescues {
    any serving in @servings {
      serving.who == rescue.freed and serving.minute == rescue.minute
    }
  }
  // Every step that's still to be finished suits the sizes that people will be at the time.
  claim every step in @agenda { step.ends <= @now or is_sound(step, @staff) }
  claim every step in @agenda { is_booked(step, @staff) }
  claim every fix in @fixes { fix.mishap.least <= fix.size <= fix.mishap.most }
  // Each step carries on from where its teachers' last ones ended, and no sooner. So nobody skips a
  // passage, or does two things at once.
  // allow(slow-guard): an afternoon has a few hundred steps at most.
  claim every i, step in @agenda {
    follows_on(step, step.who, @agenda[..i]) and follows_on(step, step.companion(), @agenda[..i])
  }
  claim every who in Who.all { @staff[Int(who)].bound_for == end_of(who, @agenda) }
  // A job is worked at for its full time, in its own room, after it comes to light and by its
  // deadline.
  // allow(slow-guard): there are only 32 mishaps.
  claim every step in @agenda { is_in_order(step, @setup.troubles) }
  // No job is taken on twice, or recorded twice.
  // allow(slow-guard): an afternoon has a few hundred steps at most.
  claim every later in 0..@agenda.size {
    every earlier in 0..later {
      @agenda[later].task is not :work(_) or @agenda[earlier].task != @agenda[later].task
    }
  }
  // allow(slow-guard): there are only 32 mishaps.
  claim every later in 0..@fixes.size {
    every earlier in 0..later { @fixes[earlier].mishap != @fixes[later].mishap }
  }
  // The fixes are exactly the work that has been finished.
  // allow(slow-guard): there are only 32 mishaps.
  claim every fix in @fixes {
    fix.minute <= @now and any step in @agenda { led_to(step, fix) }
  }
  // allow(slow-guard): there are only 32 mishaps.
  claim every step in @agenda {
    step.task is not :work(_) or step.ends > @now or any fix in @fixes { led_to(step, fix) }
  }

// A saved afternoon is checked against those claims as it's read back.
pub Day is Json

fn is_sound(step: Step, staff: [Teacher]) -> Bool {
  step.is_sound(staff[Int(step.who)].body, staff[Int(step.companion())].body)
}

spec fn is_booked(step: Step, staff: [Teacher]) -> Bool {
  step.ends <= staff[Int(step.who)].free_at and step.ends <= staff[Int(step.companion())].free_at
}

// Where these steps leave a teacher.
spec fn end_of(who: Who, taken: [Step]) -> Place {
  taken.last_where(step => step.involves(who))?.to else :staff_room
}

spec fn end_time_of(who: Who, taken: [Step]) -> Int {
  taken.last_where(step => step.involves(who))?.ends else 0
}

spec fn last_fed(who: Who, setup: Setup, servings: [Serving]) -> Int {
  servings.last_where(serving => serving.who == who)?.minute else setup.lunch[Int(who)].since
}

spec fn follows_on(step: Step, who: Who, earlier: [Step]) -> Bool {
  step.from == end_of(who, earlier)
    and every other in earlier { not other.involves(who) or other.ends <= step.starts }
}

spec fn is_in_order(step: Step, troubles: [Trouble]) -> Bool {
  :work(mishap) = step.task else return true
  step.from == mishap.place
    and step.ends == step.starts + mishap.minutes
    and any trouble in troubles {
      trouble.mishap == mishap and trouble.begins <= step.starts and step.ends <= trouble.due
    }
}

pub spec fn led_to(step: Step, fix: Fix) -> Bool {
  step.task == :work(fix.mishap) and step.who == fix.who and step.ends == fix.minute
}

pub fn Day.new(take setup: Setup) -> Day {
  require setup.has_no_repeats() and setup.has_possible_times()
  claim result.setup == setup and result.now == 0 and result.pot() == setup.spoonfuls
  claim result.agenda.is_empty() and result.fixes.is_empty()
  claim result.flask.holder is none and result.flask.spoonfuls == 0 and result.rescues.is_empty()
  claim every who: Who { result.teacher(who).body == setup.lunch[Int(who)] }

  staff = setup.lunch.map(body => Teacher { body })
  Day { setup, staff }
}

pub fn Day.teacher(self, who: Who) -> Teacher { @staff[Int(who)] }

pub fn Day.size_of(self, who: Who) -> Stature { @teacher(who).body.size_at(@now) }

pub fn Day.is_free(self, who: Who) -> Bool { @teacher(who).free_at <= @now }

pub fn Day.is_over(self) -> Bool { @now == final_bell }

// Lets a minute pass, and finishes the jobs that end with it.
pub fn Day.tick(edit self) {
  claim @now == min(old @now + 1, final_bell)
  claim @setup == old @setup and @servings == old @servings and @flask == old @flask
  claim @staff == old @staff and @agenda == old @agenda and @rescues == old @rescues
  claim @fixes.starts_with(old @fixes)
  claim every fix in @fixes {
    old @fixes.has(fix) or (fix.minute == @now and fix.size == @size_of(fix.who))
  }

  if @is_over() { return }
  @fixes.append(@agenda.filter_map(step => @fix_from(step, @now + 1)))
  @now += 1
}

fn Day.fix_from(self, step: Step, minute: Int) -> Fix? {
  :work(mishap) = step.task else return none
  if step.ends != minute { return none }
  Fix { who: step.who, mishap, minute, size: @teacher(step.who).body.size_at(minute) }
}
