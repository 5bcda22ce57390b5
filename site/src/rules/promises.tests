// Plays afternoons at random, and watches them from outside, a minute at a time.
import json
import ./choices { Goal, advise }
import ./mishaps { Mishap, Trouble }
import ./samples { sample_day }
import ./school { Place }
import ./status

type Minutes = Int where 1 <= it <= 25
type Move = spoon(Who) | flask(Who) | fill | send(Who, Goal, choice: u8) | wait(Minutes)

fn make(edit day: Day, move: Move) {
  match move {
    :spoon(who) => if day.why_no_soup(who) is none { day.serve(who) }
    :flask(who) => if day.why_no_taking(who) is none { day.take_flask(who) }
    :fill => if day.why_no_filling() is none { day.fill_flask() }
    :send(who, goal, choice) => {
      offered = advise(day, who, goal).choices
      if not offered.is_empty() { day = day.after(offered[Int(choice) % offered.size].order) }
    }
    :wait(minutes) => for _ in 0..minutes { watch_minute(edit day) }
  }
}

fn watch_minute(edit day: Day) {
  before = copy day
  day.tick()
  for who in Who.all {
    under_way =
      before.agenda.filter(step => step.involves(who) and step.starts <= before.now < step.ends)
    expect under_way.size <= 1
    place: Place = status.place_of(before, who)
    if under_way.first() is some(step) {
      expect step.from == place
    } else {
      expect status.place_of(day, who) == place
    }
  }

  for fix in day.fixes[before.fixes.size..] {
    expect status.place_of(day, fix.who) == fix.mishap.place
    expect not before.fixes.any(earlier => earlier.mishap == fix.mishap)
    expect day.setup.troubles.any(it => it.mishap == fix.mishap and it.begins < day.now <= it.due)
  }
}

test "nobody is in two places, and each job is done once, on the spot and in time" (
  moves: List<Move>,
) {
  troubles = Mishap.all.map(mishap => Trouble {
    mishap,
    begins: Int(mishap) % 4 * 10,
    due: 40 + Int(mishap) * 3,
  })

  var day = sample_day(troubles: troubles, spoonfuls: 6)
  for move in moves { make(edit day, move) }
  expect json.try_decode<Day>(json.encode(day)) == day
  while not day.is_over() { watch_minute(edit day) }
  expect day.fixes.size + status.missed_count(day) == troubles.size
  expect day.fixes.size == day.agenda.count(step => step.task is :work(_))
}
