import ./cast { Who }
import ./day { Day, Rescue }
import ./report
import ./samples { load_flask, run_until, sample_day }
import ./school { Passage }
import ./status { News }
import ./steps { Duty }

fn walk(who: Who, passage: Passage) -> Duty { Duty { who, task: :walk(passage) } }

// Runs the clock, and lists the minutes at which it would stop for someone who's stuck.
fn stops_until(edit day: Day, minute: Int) -> List<Int> {
  var minutes = List<Int>()
  while day.now < minute {
    before = copy day
    day.tick()
    if status.brings_soup_to_the_stuck(before, day) { minutes.push(day.now) }
  }

  minutes
}

// Mr Singh goes down the drain with two spoonfuls, and is stuck there from minute 27.
fn singh_in_the_drain() -> Day {
  var day = sample_day()
  load_flask(edit day, :singh, 2)
  day.after([walk(:singh, :kitchen_door), walk(:singh, :sink_pipe)])
}

test "only the spoonful that frees someone is a rescue, and they get a new last call" {
  var day = singh_in_the_drain()
  expect stops_until(edit day, 65) == [27]
  expect day.size_of(:singh) == 4 and status.spoonfuls_to_free(day, :singh) == 2
  day.serve(:singh)
  expect status.spoonfuls_to_free(day, :singh) == 1 and status.news(day).is_empty()
  expect stops_until(edit day, 70).is_empty()

  day.serve(:singh)
  expect status.news(day)
    == [News.rescued(Rescue { holder: :singh, freed: :singh, place: :drain, minute: 70 })]
  run_until(edit day, 96)
  expect status.news(day) == [News.last_call(:singh, :drain)]
  run_until(edit day, 150)
  expect day.rescues.size == 1 and report.stuck_count(day) == 1
}

test "someone who still fits, but not for long enough, needs a spoonful too" {
  var day = singh_in_the_drain()
  run_until(edit day, 27)
  expect day.size_of(:singh) == 2 and status.spoonfuls_to_free(day, :singh) == 1
  day.serve(:singh)
  expect day.rescues.size == 1 and status.news(day) == [News.rescued(day.rescues[0])]
}

test "a spoonful at the last call is no rescue" {
  var day = singh_in_the_drain()
  run_until(edit day, 26)
  day.serve(:singh)
  expect day.rescues.is_empty() and status.leave_by(day, :singh) == 82
}

test "the clock stops for each teacher who's stuck beside the flask" {
  var day = singh_in_the_drain().after([walk(:tuttle, :crumb_run)])
  expect stops_until(edit day, 150) == [27, 57]
}

test "someone who's freed too late to get out before the bell isn't counted as stuck" {
  var day = sample_day()
  run_until(edit day, 100)
  for _ in 0..2 { day.serve(:tuttle) }
  load_flask(edit day, :tuttle, 1)
  day = day.after([walk(:tuttle, :kitchen_door), walk(:tuttle, :sink_pipe)])
  run_until(edit day, 149)
  expect report.stuck_count(day) == 1
  day.serve(:tuttle)
  day.tick()
  expect report.stuck_count(day) == 0 and day.rescues.size == 1
}
