// What the afternoon came to.
import ./cast { Who }
import ./day { Day }
import ./school { Place }
import ./sizes { Body, Stature }
import ./status

pub table Grade    | label: Str         | stars: Int {
  special_measures | "Special measures" | 0
  satisfactory     | "Satisfactory"     | 1
  good             | "Good"             | 2
  outstanding      | "Outstanding"      | 3
}

pub fn grade_for(fixed: Size, troubles: Size, stuck: Size) -> Grade {
  claim (result == :outstanding) == (fixed >= troubles and stuck == 0)

  if fixed >= troubles and stuck == 0 { return :outstanding }
  if fixed * 4 >= troubles * 3 { return :good }
  if fixed * 2 >= troubles { :satisfactory } else { :special_measures }
}

pub fn stuck_count(day: Day) -> Size { Who.all.count(who => status.is_stuck(day, who)) }

pub fn grade(day: Day) -> Grade {
  grade_for(day.fixes.size, day.setup.troubles.size, stuck_count(day))
}

// How big someone was at a minute that has passed, after any soup that they had in it.
pub fn size_back_then(day: Day, who: Who, minute: Int) -> Stature {
  serving = day.servings.last_where(it => it.who == who and it.minute <= minute)
  body = serving.map(it => Body { size: it.size, since: it.minute }) else day.setup.lunch[Int(who)]
  body.size_at(minute)
}

pub type Feat = jobs | spoonfuls | carrying | riding | crawling

// Lifts are counted in minutes, and crawls in passages.
pub fn tally(day: Day, who: Who, feat: Feat) -> Int {
  own = day.agenda.filter(step => step.involves(who))
  lifts = own.filter(step => step.task is :carry(_, _))
  match feat {
    :jobs => day.fixes.count(fix => fix.who == who)
    :spoonfuls => day.servings.count(serving => serving.who == who)
    :carrying => lifts.filter(step => step.who == who).sum(step => step.ends - step.starts)
    :riding => lifts.filter(step => step.who != who).sum(step => step.ends - step.starts)
    :crawling => own.count(step => step.task.passage() is some(passage) and passage.is_tight())
  }
}

pub type Mention = stuck(Place) | feat(Feat, Int) | idle | steady

// Something to say about each of `Who.all`. Each feat goes to one teacher at most, who's the best
// at it of those that haven't been mentioned yet.
pub fn mentions(day: Day) -> List<Mention> {
  var given = Map<Who, Mention>()
  for who in Who.all {
    if status.is_stuck(day, who) { given[who] = :stuck(day.teacher(who).bound_for) }
  }

  for feat in Feat.all {
    best = Who.all.filter(who => not given.has(who)).max_by(who => tally(day, who, feat)) else break
    count = tally(day, best, feat)
    if count > 0 { given[best] = :feat(feat, count) }
  }

  Who.all.map(who => given.get(who) else plain_mention(day, who))
}

fn plain_mention(day: Day, who: Who) -> Mention {
  if day.agenda.any(step => step.involves(who)) { :steady } else { :idle }
}
