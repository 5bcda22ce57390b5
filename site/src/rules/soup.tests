import ./samples { run_until, sample_day, walk }

test "a spoonful takes off one size, which lasts for half an hour" {
  var day = sample_day()
  run_until(edit day, 29)
  day.serve(:quill)
  expect day.size_of(:quill) == 2 and day.pot() == 2
  run_until(edit day, 58)
  expect day.size_of(:quill) == 2
  day.tick()
  expect day.size_of(:quill) == 3 and day.pot() == 2
}

test "a crouton gets no soup, and none is wasted on the attempt" {
  var day = sample_day()
  expect day.serve(:tuttle) fails Spill.small_enough
  expect day.pot() == 3
}

test "the pot runs out, and stays empty" {
  var day = sample_day(spoonfuls: 1)
  day.serve(:pomfret)
  run_until(edit day, 100)
  expect day.serve(:okafor) fails Spill.pot_empty
}

test "there's no soup for someone who's on their way back, until they arrive" {
  var day = sample_day().after([walk(:okafor, :staff_door), walk(:okafor, :staff_door)])
  run_until(edit day, 3)
  expect day.serve(:okafor) fails Spill.busy_or_away
  day.tick()
  day.serve(:okafor)
  expect day.size_of(:okafor) == 4
}
