import ./samples { carry, day_with, run_until, sample_day, walk, work }

fn times(day: Day) -> List<(Int, Int)> { day.agenda.map(step => (step.starts, step.ends)) }

test "a route is judged by the size that the teacher will be on reaching each passage" {
  route = [walk(:singh, :kitchen_door), walk(:singh, :sink_pipe)]
  var day = sample_day()
  expect times(day.after(route)) == [(0, 6), (6, 9)]

  // He fits the pipe as he sets off, but he's grown by the time that he gets there.
  run_until(edit day, 26)
  expect day.size_of(:singh) == 2
  expect day.after(route) fails Refusal.too_tight(:sink_pipe, 3, 31)
}

test "nobody may start through a passage that they'd outgrow halfway" {
  var day = sample_day()
  run_until(edit day, 26)
  expect times(day.after([walk(:tuttle, :crumb_run)])) == [(26, 29)]
  day.tick()
  expect day.after([walk(:tuttle, :crumb_run)]) fails Refusal.too_tight(:crumb_run, 2, 30)
}

test "a route can't jump, and a job can't be done from another room" {
  day = day_with(:noise)
  expect day.after([walk(:lin, :gym_door)]) fails Refusal.elsewhere
  expect day.after([work(:lin, :noise)]) fails Refusal.elsewhere
}

test "a job is fixed when its work ends, and not before" {
  var day = day_with(:custard).after([walk(:okafor, :kitchen_door), work(:okafor, :custard)])
  run_until(edit day, 7)
  expect day.fixes.is_empty()
  run_until(edit day, 20)
  expect day.fixes.map(fix => (fix.who, fix.minute, Int(fix.size))) == [(Who.okafor, 8, 5)]
}

test "someone too big for a job is refused, even if they only get that way during it" {
  var day = day_with(:copier)
  expect day.after([work(:lin, :copier)]) fails Refusal.wrong_size(4)
  run_until(edit day, 21)
  expect times(day.after([work(:quill, :copier)])) == [(21, 29)]
  day.tick()
  expect day.after([work(:quill, :copier)]) fails Refusal.wrong_size(4)
}

test "someone too small for a job waits to grow, if it can wait too" {
  order = [work(:tuttle, :copier)]
  expect times(day_with(:copier, due: 38).after(order)) == [(30, 38)]
  expect day_with(:copier, due: 37).after(order) fails Refusal.too_late(38)
}

test "a job can't be taken twice, or before it has come to light" {
  order = [work(:quill, :copier)]
  expect day_with(:copier).after(order).after([work(:singh, :copier)]) fails Refusal.not_needed
  later = sample_day(troubles: [Trouble { mishap: :copier, begins: 1, due: 50 }])
  expect later.after(order) fails Refusal.not_needed
}

test "a lift goes at the carrier's pace, once both are free" {
  order = [
    walk(:tuttle, :kitchen_door), walk(:lin, :kitchen_door), carry(:lin, :tuttle, :kitchen_door),
  ]
  day = sample_day().after(order)
  expect times(day) == [(0, 8), (0, 3), (8, 11)]
  expect day.teacher(:tuttle).bound_for == :staff_room and day.teacher(:tuttle).free_at == 11
}

test "a carrier is in the same room as the rider, and at least two sizes bigger" {
  day = sample_day()
  expect day.after([carry(:quill, :singh, :staff_door)]) fails Refusal.too_heavy
  expect day.after([carry(:lin, :lin, :staff_door)]) fails Refusal.too_heavy
  expect day.after([
    walk(:lin, :staff_door), carry(:lin, :tuttle, :office_door),
  ]) fails Refusal.elsewhere
}

test "nothing can be ordered that would end after the final bell" {
  var day = sample_day()
  run_until(edit day, 149)
  expect day.after([walk(:okafor, :staff_door)]) fails Refusal.too_late(151)
}

test "a lift goes on while both grow, so long as the carrier stays two sizes bigger" {
  var day = sample_day()
  run_until(edit day, 28)

  // She goes from size 4 to 5 in the doorway, in the minute that he goes from 2 to 3.
  expect times(day.after([carry(:lin, :singh, :staff_door)])) == [(28, 31)]
}
