import ./mishaps { Trouble }
import ./samples { carry, run_until, sample_day, walk, work }

test "the grade goes by the share fixed, and the top one needs everybody out" {
  expect [12, 11, 9, 8, 6, 5, 0].map(fixed => grade_for(fixed, 12, 0).stars)
    == [3, 2, 2, 1, 1, 0, 0]
  expect grade_for(12, 12, 1) == :good
}

test "the history of sizes matches the sizes that were seen" (spoonfuls: List<(Who, u8)>) {
  var day = sample_day(spoonfuls: 20), seen = List<List<Stature>>()
  while not day.is_over() {
    for (who, minute) in spoonfuls {
      if Int(minute) == day.now and day.why_no_soup(who) is none { day.serve(who) }
    }

    seen.push(Who.all.map(who => day.size_of(who)))
    day.tick()
  }

  for minute, sizes in seen {
    expect Who.all.map(who => size_back_then(day, who, minute)) == sizes
  }
}

test "everyone is mentioned for what they did" {
  var day = sample_day(troubles: [Trouble { mishap: :copier, begins: 0, due: 50 }]).after([
    work(:quill, :copier),
    carry(:okafor, :singh, :staff_door),
    walk(:tuttle, :crumb_run),
  ])
  day.serve(:lin)
  run_until(edit day, 150)
  expect mentions(day) == [
    Mention.idle,
    :feat(:carrying, 2),
    :feat(:spoonfuls, 1),
    :feat(:jobs, 1),
    :feat(:riding, 2),
    :stuck(:drain),
  ]
  expect grade(day) == :good
}
