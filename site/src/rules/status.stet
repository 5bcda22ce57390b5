// How things stand in an afternoon: who's where, what's been fixed, and what has just happened.
import ./cast { Who }
import ./day { Day, Fix, Rescue, final_bell }
import ./mishaps { Mishap, Trouble }
import ./routes
import ./school { Place }
import ./sizes
import ./steps { Step }

const warning_minutes = 20

pub fn current_step(day: Day, who: Who) -> Step? {
  day.agenda.first_where(step => step.involves(who) and step.starts <= day.now < step.ends)
}

// The last place that they arrived in.
pub fn place_of(day: Day, who: Who) -> Place {
  day.agenda.last_where(step => step.involves(who) and step.ends <= day.now)?.to else :staff_room
}

// When they'd have to leave the place that they're bound for, if they're going to outgrow it.
pub fn leave_by(day: Day, who: Who) -> Int? {
  teacher = day.teacher(who)
  routes.last_exit(teacher.body, teacher.bound_for, final_bell)
}

// Whether it will be too late to get out, by the time that their orders are done.
pub fn is_doomed(day: Day, who: Who) -> Bool {
  leave_by(day, who) is some(minute) and minute < max(day.now, day.teacher(who).free_at)
}

pub fn is_stuck(day: Day, who: Who) -> Bool { day.is_free(who) and is_doomed(day, who) }

// The fewest spoonfuls that would free a stuck teacher now, or none if they're too small for soup.
// Someone who still fits, but not for long enough, needs one to start their half hour afresh.
pub fn spoonfuls_to_free(day: Day, who: Who) -> Int? {
  if day.size_of(who) == sizes.smallest { return none }
  way_out = try routes.roomiest_exit(day.teacher(who).bound_for)
  max(1, day.size_of(who) - way_out.kind.limit)
}

pub fn is_stuck_with_soup(day: Day, who: Who) -> Bool {
  is_stuck(day, who) and day.why_no_soup(who) is none
}

pub type Standing = to_come | open | claimed(Step) | fixed(Fix) | missed

pub fn standing(day: Day, trouble: Trouble) -> Standing {
  if day.fixes.first_where(fix => fix.mishap == trouble.mishap) is some(fix) { return :fixed(fix) }
  work = day.agenda.first_where(step => step.task == :work(trouble.mishap))
  if work is some(step) { return :claimed(step) }
  if day.now < trouble.begins { :to_come } else if day.now < trouble.due { :open } else { :missed }
}

// The troubles that are going on now, with the most urgent first.
pub fn ongoing(day: Day) -> List<Trouble> {
  day.setup.troubles
    .filter(trouble => standing(day, trouble) is :open | :claimed(_))
    .sorted_by(trouble => trouble.due)
}

// Those of them that nobody has been sent to.
pub fn waiting(day: Day) -> List<Trouble> {
  ongoing(day).filter(trouble => standing(day, trouble) == :open)
}

// Trouble rumbles for a while before it breaks out, which gives time to get someone into place.
pub fn brewing(day: Day) -> List<Trouble> {
  day.setup.troubles.filter(trouble => day.now < trouble.begins <= day.now + warning_minutes)
}

pub fn missed_count(day: Day) -> Int {
  day.setup.troubles.count(trouble => standing(day, trouble) == :missed)
}

pub type News =
  | began(Mishap)
  | fixed(Fix)
  | missed(Mishap)
  | last_call(Who, Place)
  | stuck(Who, Place)
  | rescued(Rescue)

// What has happened in this very minute.
pub fn news(day: Day) -> List<News> {
  claim every who: Who {
    result.has(:last_call(who, day.teacher(who).bound_for))
      == (day.is_free(who) and leave_by(day, who) == day.now)
  }

  var found = day.fixes.filter(fix => fix.minute == day.now).map(fix => News.fixed(fix))
  for trouble in day.setup.troubles {
    if trouble.begins == day.now { found.push(:began(trouble.mishap)) }
    if trouble.due == day.now and standing(day, trouble) == :missed {
      found.push(:missed(trouble.mishap))
    }
  }

  for rescue in day.rescues {
    if rescue.minute == day.now { found.push(:rescued(rescue)) }
  }

  for who in Who.all {
    last = leave_by(day, who) else continue
    (free_at, nook) = (day.teacher(who).free_at, day.teacher(who).bound_for)
    if free_at <= day.now and day.now == last { found.push(:last_call(who, nook)) }
    if day.now == max(last + 1, free_at) { found.push(:stuck(who, nook)) }
  }

  found
}

// The clock stops whenever there's something new to decide.
pub fn needs_a_decision(day: Day) -> Bool {
  has_come_free = day.staff.any(teacher => teacher.free_at == day.now)
  news(day).any(item => item is :began(_) | :last_call(_, _))
    or (has_come_free and not waiting(day).is_empty())
}

// It also stops when someone is stuck and can have a spoonful, unless that was so a minute before.
pub fn brings_soup_to_the_stuck(before: Day, day: Day) -> Bool {
  Who.all.any(who => is_stuck_with_soup(day, who) and not is_stuck_with_soup(before, who))
}
