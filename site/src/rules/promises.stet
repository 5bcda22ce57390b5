// What the player is promised, proved for every afternoon that the rules can produce. The claims
// spell out the limits, so that they don't lean on the checks that they're judging.
import ./cast { Who }
import ./day { Day }
import ./school { Kind }
import ./steps { Step }

spec fn headroom(kind: Kind) -> Int {
  match kind {
    :mouse_hole => 1
    :pipe => 2
    :hatch => 3
    :corridor | :stairs => 5
  }
}

spec fn size_then(day: Day, who: Who, minute: Int) -> Int { day.teacher(who).body.size_at(minute) }

// From the minute that they reach a passage until they're out of it, everyone in it fits.
pub proof fn nobody_is_ever_wedged(day: Day, step: Step, who: Who, minute: Int) {
  require day.agenda.has(step) and step.ends > day.now and step.involves(who)
  require step.starts <= minute <= step.ends
  claim if step.task.passage() is some(passage) {
    size_then(day, who, minute) <= headroom(passage.kind)
  }
}

pub proof fn a_worker_is_in_range_throughout(day: Day, step: Step, minute: Int) {
  require day.agenda.has(step) and step.ends > day.now and step.starts <= minute <= step.ends
  claim if step.task is :work(mishap) {
    step.from == mishap.place and mishap.least <= size_then(day, step.who, minute) <= mishap.most
  }
}

pub proof fn nobody_is_squashed_by_their_rider(day: Day, step: Step, minute: Int) {
  require day.agenda.has(step) and step.ends > day.now and step.starts <= minute <= step.ends
  claim if step.task is :carry(_, rider) {
    size_then(day, step.who, minute) >= size_then(day, rider, minute) + 2
  }
}
