import ../rules/samples { carry, run_until, sample_day, walk }

test "a walker goes from their spot to their spot, whichever way the passage is listed" {
  var day = sample_day().after([walk(:okafor, :kitchen_door)])
  expect position(day, :okafor, 0.0) == spot(:okafor, :staff_room)
  day.tick()
  expect 100.0 < position(day, :okafor, 0.0).x < 250.0 and pose(day, :okafor) == :walking
  day.tick()
  expect position(day, :okafor, 0.5) == spot(:okafor, :kitchen) and pose(day, :okafor) == :standing
}

test "a rider is on top of the carrier, and then gets down" {
  var day = sample_day().after([carry(:okafor, :tuttle, :staff_door)])
  feet = position(day, :okafor, 0.5)
  expect position(day, :tuttle, 0.5) == Point { x: feet.x, y: feet.y - 86.0 }
  run_until(edit day, 2)
  expect position(day, :tuttle, 0.0) == spot(:tuttle, :hall)
}
