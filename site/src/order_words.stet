// How the page describes a route, or the lack of one.
import ./rules/cast { Who }
import ./rules/choices { Choice, Goal }
import ./rules/day { Day, Refusal }
import ./rules/mishaps { Mishap }
import ./rules/prospects { Prospect }
import ./rules/steps { Step }
import ./words { clock_time }

// "corridor", "corridor and pipe" or "corridor, stairs and pipe".
fn listed(items: [Text]) -> Text {
  last = items.last() else return ""
  if items.size == 1 { last } else { "{items[..items.size - 1].join(", ")} and {last}" }
}

fn passage_kinds(walked: [Step]) -> Text {
  var kinds = List<Text>()
  for step in walked {
    passage = step.task.passage() else continue
    if not kinds.has(passage.kind.label) { kinds.push(passage.kind.label) }
  }

  listed(kinds)
}

pub fn title(choice: Choice) -> Text {
  if choice.carrier is some(carrier) { return "Carried by {carrier.full_name()}" }
  kinds = passage_kinds(choice.steps)
  if kinds.is_empty() { "Right here" } else { "By {kinds}" }
}

pub fn directions(choice: Choice, who: Who) -> Text {
  own_legs = choice.steps.filter(step => step.who == who and step.task is :walk(_))
  if choice.steps.last_where(step => step.task is :carry(_, _)) is some(ride) {
    onward = if own_legs.is_empty() { "" } else { ", then by {passage_kinds(own_legs)}" }
    return "To the {ride.to.label}{onward}."
  }

  if own_legs.size <= 1 { return "" }
  "Via the {listed(own_legs[1..].map(step => step.from.label))}."
}

// Mentions the wait, if they get there too small for the job.
pub fn wait_to_grow(day: Day, choice: Choice) -> Text? {
  work = try choice.steps.last()
  :work(mishap) = work.task else return none
  teacher = day.teacher(work.who)
  arrives = choice.steps.get(choice.steps.size - 2)?.ends else max(day.now, teacher.free_at)
  if arrives == work.starts { return none }
  "Waits until {clock_time(work.starts)} to grow to size {mishap.least}."
}

// Whether they'd still be too small at the last minute when the work could start. If that has
// already gone, it's their size now that counts.
fn stays_too_small(day: Day, who: Who, mishap: Mishap) -> Bool {
  trouble = day.unclaimed(mishap) else return false
  day.teacher(who).body.size_at(max(day.now, trouble.due - mishap.minutes)) < mishap.least
}

pub fn refusal(day: Day, who: Who, goal: Goal, reason: Refusal) -> Text {
  name = who.full_name()
  match (reason, goal) {
    (:too_tight(passage, size, minute), _) => "{name} would be size {size} at {clock_time(minute)}, and the {passage.kind.label} only takes up to size {passage.kind.limit}."
    (:wrong_size(size), :fix(mishap)) =>
      "{name} would be size {size}, and this job needs size {words.size_range(mishap)}."
    (:too_late(_), :fix(mishap)) if stays_too_small(day, who, mishap) =>
      "{name} won't grow to size {mishap.least} in time."
    (:too_late(_), :fix(_)) => "{name} couldn't finish it in time."
    (:too_late(_), :go(_)) => "{name} wouldn't get there before the final bell."
    else => "{name} can't do that now."
  }
}

// A few words for a teacher's card.
pub fn verdict(day: Day, who: Who, goal: Goal, prospect: Prospect) -> Text {
  match (prospect, goal) {
    (:ready(choice), _) if choice.strands => "Would get stuck"
    (:ready(choice), :fix(_)) => "Done at {clock_time(choice.ends)}"
    (:ready(choice), :go(_)) => "There at {clock_time(choice.ends)}"
    (:needs_soup(count), _) => "Needs {count.with_noun("spoonful", "spoonfuls")}"
    (:already_there, _) => "No need to move"
    (:refused(:wrong_size(_)), _) => "Too big"
    (:refused(:too_tight(_, _, _)), _) => "Won't fit through"
    (:refused(_), :fix(mishap)) if stays_too_small(day, who, mishap) => "Too small"
    (:refused(_), _) => "Too late"
  }
}
