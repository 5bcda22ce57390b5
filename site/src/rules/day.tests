import ./samples { run_until, sample_day }

test "a spoonful takes off one size, which lasts for half an hour" {
  var day = sample_day()
  run_until(edit day, 29)
  day.serve(:quill)
  expect day.size_of(:quill) == 2 and day.pot() == 2
  run_until(edit day, 58)
  expect day.size_of(:quill) == 2
  day.tick()
  expect day.size_of(:quill) == 3 and day.pot() == 2
}

test "a crouton gets no soup, and none is wasted on the attempt" {
  var day = sample_day()
  expect day.serve(:tuttle) fails Spill.small_enough
  expect day.pot() == 3
}

test "the pot runs out, and stays empty" {
  var day = sample_day(spoonfuls: 1)
  day.serve(:pomfret)
  run_until(edit day, 100)
  expect day.serve(:okafor) fails Spill.pot_empty
}

test "the final bell stops the clock and the soup" {
  var day = sample_day()
  for _ in 0..200 { day.tick() }
  expect day.now == 150 and day.is_over()
  expect day.serve(:pomfret) fails Spill.school_is_out
}
