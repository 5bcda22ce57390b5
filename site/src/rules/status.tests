import ./samples { run_until, sample_day }
import ./steps { Duty }

// Plays to the final bell, and lists the minutes at which the clock would have stopped.
fn stops(take day: Day) -> List<Int> {
  var minutes = List<Int>(), played = day
  while not played.is_over() {
    played.tick()
    if needs_a_decision(played) { minutes.push(played.now) }
  }

  minutes
}

test "a trouble is open from when it begins until it's due, and then it's missed" {
  trouble = Trouble { mishap: :noise, begins: 5, due: 20 }
  var day = sample_day(troubles: [trouble])
  expect standing(day, trouble) == :to_come and ongoing(day).is_empty()
  run_until(edit day, 5)
  expect news(day) == [News.began(:noise)]
  run_until(edit day, 19)
  expect standing(day, trouble) == :open and missed_count(day) == 0
  day.tick()
  expect news(day) == [News.missed(:noise)] and missed_count(day) == 1
}

test "a job that ends just as it's due is fixed, and not missed" {
  var day = sample_day(troubles: [Trouble { mishap: :copier, begins: 0, due: 8 }])
    .after([Duty { who: :quill, task: :work(:copier) }])
  expect ongoing(day).size == 1 and waiting(day).is_empty()
  run_until(edit day, 8)
  expect news(day) is [:fixed(_)] and missed_count(day) == 0
}

test "a teacher in a nook gets a last call, and is stuck a minute later" {
  var day = sample_day().after([Duty { who: :tuttle, task: :walk(:crumb_run) }])
  expect stops(day) == [56]
  run_until(edit day, 56)
  expect news(day) == [News.last_call(:tuttle, :drain)] and not is_stuck(day, :tuttle)
  _ = day.after([Duty { who: :tuttle, task: :walk(:sink_pipe) }])
  day.tick()
  expect news(day) == [News.stuck(:tuttle, :drain)] and is_stuck(day, :tuttle)
}

test "someone coming free only stops the clock while there's trouble waiting" {
  stroll = [Duty { who: :okafor, task: :walk(:staff_door) }]
  expect stops(sample_day().after(stroll)).is_empty()
  troubles = [
    Trouble { mishap: :noise, begins: 0, due: 20 },
    Trouble { mishap: :keys, begins: 40, due: 60 },
  ]
  expect stops(sample_day(troubles: troubles).after(stroll)) == [2, 40]
}
