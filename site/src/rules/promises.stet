// What the player is promised, proved for every afternoon that the rules can produce. The claims
// spell out the limits, so that they don't lean on the checks that they're judging.
import ./cast { Who }
import ./day { Day }
import ./mishaps { Mishap, Trouble }
import ./report
import ./school { Kind, Passage, Place }
import ./sitting { Sitting, is_fair }
import ./sizes
import ./status
import ./steps { Step }

spec fn headroom(kind: Kind) -> Int {
  match kind {
    :mouse_hole => 1
    :pipe => 2
    :hatch => 3
    :corridor | :stairs => 5
  }
}

spec fn size_then(day: Day, who: Who, minute: Int) -> Int { day.teacher(who).body.size_at(minute) }

// From the minute that they reach a passage until they're out of it, everyone in it fits.
pub proof fn nobody_is_ever_wedged(day: Day, step: Step, who: Who, minute: Int) {
  require day.agenda.has(step) and step.ends > day.now and step.involves(who)
  require step.starts <= minute <= step.ends
  claim if step.task.passage() is some(passage) {
    size_then(day, who, minute) <= headroom(passage.kind)
  }

  // A rider fits wherever their carrier does.
  proof nobody_is_squashed_by_their_rider(day, step, minute)
}

pub proof fn a_worker_is_in_range_throughout(day: Day, step: Step, minute: Int) {
  require day.agenda.has(step) and step.ends > day.now and step.starts <= minute <= step.ends
  claim if step.task is :work(mishap) {
    step.from == mishap.place and mishap.least <= size_then(day, step.who, minute) <= mishap.most
  }
}

pub proof fn nobody_is_squashed_by_their_rider(day: Day, step: Step, minute: Int) {
  require day.agenda.has(step) and step.ends > day.now and step.starts <= minute <= step.ends
  claim if step.task is :carry(_, rider) {
    size_then(day, step.who, minute) >= size_then(day, rider, minute) + 2
  }

  // The carrier was big enough when the rider became this size, and has only grown since.
  if step.task is :carry(_, rider) {
    (big, small) = (day.teacher(step.who).body, day.teacher(rider).body)
    size = small.size_at(minute)
    grew_at = small.reaches(size, step.starts)
    prove step.keeps_carrying_gap(big, small)
    sizes.everyone_slowly_grows_back(small, minute, step.ends)
    prove size + 2 <= big.size_at(grew_at)
    prove grew_at <= minute
    sizes.everyone_slowly_grows_back(big, grew_at, minute)
  }
}

// Every time in an afternoon is from 1:00 to 3:30, apart from the soup at lunch, which was in the
// half hour before. No soup is served in the future.
pub proof fn every_time_is_in_the_afternoon(day: Day) {
  claim every trouble in day.setup.troubles { 0 <= trouble.begins < trouble.due <= 150 }
  claim every step in day.agenda { 0 <= step.starts < step.ends <= 150 }
  claim every fix in day.fixes { 0 <= fix.minute <= day.now }
  claim every serving in day.servings { 0 <= serving.minute <= day.now }
  claim every body in day.setup.lunch { -30 < body.since <= 0 }
  claim every who: Who { -30 < day.teacher(who).body.since <= day.now }
  claim every who: Who { 0 <= day.teacher(who).free_at <= 150 }
}

// Someone was sent to do this job, and has finished it.
spec fn is_done(day: Day, mishap: Mishap) -> Bool {
  any step in day.agenda { step.task == :work(mishap) and step.ends <= day.now }
}

pub proof fn each_job_that_is_done_counts_once(day: Day) {
  claim day.fixes.size == day.setup.troubles.count(trouble => is_done(day, trouble.mishap))

  // Neither list repeats a mishap, and each has all of the other's.
  done = day.setup.troubles.filter(trouble => is_done(day, trouble.mishap))
  pigeonhole(day.fixes, fix => fix.mishap, done.map(trouble => trouble.mishap))
  pigeonhole(done, trouble => trouble.mishap, day.fixes.map(fix => fix.mishap))
}

spec fn is_missed(day: Day, trouble: Trouble) -> Bool {
  max(trouble.begins, trouble.due) <= day.now and not is_done(day, trouble.mishap)
}

pub proof fn the_rest_are_missed_when_they_fall_due(day: Day) {
  claim status.missed_count(day) == day.setup.troubles.count(trouble => is_missed(day, trouble))
}

// They have no orders, and would outgrow every way out before they were through it. A crawl takes
// three minutes, and growing after the final bell doesn't count.
spec fn is_trapped(day: Day, who: Who) -> Bool {
  teacher = day.teacher(who)
  teacher.free_at <= day.now and every passage: Passage {
    if passage.start == teacher.bound_for or passage.end == teacher.bound_for {
      size_then(day, who, min(day.now + 3, 150)) > headroom(passage.kind)
    }
  }
}

pub proof fn stuck_means_no_way_out(day: Day, who: Who) {
  claim status.is_stuck(day, who) == is_trapped(day, who)
}

pub proof fn the_stars_are_earned(day: Day) {
  spec troubles = day.setup.troubles
  spec done = troubles.count(trouble => is_done(day, trouble.mishap))
  spec stars = report.grade(day).stars
  claim report.stuck_count(day) == Who.all.count(who => is_trapped(day, who))
  claim (stars == 3)
    == ((every trouble in troubles { is_done(day, trouble.mishap) })
      and every who: Who { not is_trapped(day, who) })
  claim (stars >= 2) == (done * 4 >= troubles.size * 3)
  claim (stars >= 1) == (done * 2 >= troubles.size)

  each_job_that_is_done_counts_once(day)
  prove every who: Who { status.is_stuck(day, who) == is_trapped(day, who) } by {
    stuck_means_no_way_out(day, who)
  }

  prove (done == troubles.size) == every trouble in troubles { is_done(day, trouble.mishap) }
  prove (report.stuck_count(day) == 0) == every who: Who { not is_trapped(day, who) }
}

// Someone who's free and could still get out is never stuck a minute later without a last call
// now, which stops the clock.
pub proof fn a_last_call_comes_first(day: Day, next: Day, who: Who) {
  require next.now == day.now + 1 and next.staff == day.staff
  require day.is_free(who) and not is_trapped(day, who) and is_trapped(next, who)
  claim status.news(day).has(:last_call(who, day.teacher(who).bound_for))
  claim status.needs_a_decision(day)

  stuck_means_no_way_out(day, who)
  stuck_means_no_way_out(next, who)
}

pub proof fn the_soup_adds_up(day: Day) {
  claim day.pot() >= 0 and day.flask.spoonfuls >= 0
  claim day.pot() + day.flask.spoonfuls + day.servings.size == day.setup.spoonfuls
  claim day.soup_left() == day.pot() + day.flask.spoonfuls
}

pub proof fn no_move_brings_soup_back(before: Day, move: sitting.Move, after: Day) {
  require is_fair(before, move, after)
  claim after.setup.spoonfuls == before.setup.spoonfuls and after.pot() <= before.pot()
  claim after.servings.size == before.servings.size + (if move is :spoonful(_) { 1 } else { 0 })
}

pub proof fn nobody_holds_more_than_their_size(day: Day, who: Who, minute: Int) {
  require day.flask.holder == who and minute >= day.now
  claim day.flask.spoonfuls <= size_then(day, who, minute)
}

// They're in this room, and on their way nowhere.
spec fn is_waiting_in(day: Day, who: Who, place: Place) -> Bool {
  status.place_of(day, who) == place
    and every step in day.agenda { not step.involves(who) or step.ends <= day.now }
}

// The flask is wherever its holder is, so this is the only other way in which it could move.
pub proof fn the_flask_only_changes_hands_in_one_room(before: Day, move: sitting.Move, after: Day) {
  require is_fair(before, move, after) and after.flask.holder != before.flask.holder
  claim after.flask.holder is some(taker)
    and if before.flask.holder is some(giver) {
      is_waiting_in(before, giver, status.place_of(before, giver))
        and is_waiting_in(before, taker, status.place_of(before, giver))
    } else {
      is_waiting_in(before, taker, :staff_room)
    }
}

// Every step that's still to be finished is kept, and everyone in it will be the size that they
// were going to be.
pub proof fn a_spoonful_spoils_no_order(day: Day, fed: Who) {
  claim if after_a_spoonful(day, fed) is some(next) {
    next.agenda == day.agenda and every step in day.agenda {
      every who: Who {
        if step.ends > day.now and step.involves(who) { next.teacher(who) == day.teacher(who) }
      }
    }
  }
}

pub proof fn a_spoonful_gets_nobody_stuck(day: Day, fed: Who, who: Who) {
  claim if after_a_spoonful(day, fed) is some(next) and is_trapped(next, who) {
    is_trapped(day, who)
  }
}

spec fn after_a_spoonful(day: Day, who: Who) -> Day? {
  Sitting(:monday, day).after(:spoonful(who))?.day
}

// With this many spoonfuls now, they'd fit a way out.
spec fn would_fit(day: Day, who: Who, spoonfuls: Int) -> Bool {
  place = day.teacher(who).bound_for
  any passage: Passage {
    (passage.start == place or passage.end == place)
      and size_then(day, who, day.now) - spoonfuls <= headroom(passage.kind)
  }
}

pub proof fn whoever_has_shrunk_enough_is_free(day: Day, who: Who) {
  claim if after_a_spoonful(day, who) is some(next) {
    is_trapped(next, who) == not would_fit(day, who, 1)
  }
}

pub proof fn no_fewer_spoonfuls_would_free_them(day: Day, who: Who) {
  claim match status.spoonfuls_to_free(day, who) {
    some(count) => 1 <= count < size_then(day, who, day.now)
      and would_fit(day, who, count)
      and (count == 1 or not would_fit(day, who, count - 1))
    none => size_then(day, who, day.now) == 1
  }
}
