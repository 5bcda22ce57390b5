test "a crouton goes up a size every half hour, and stops at full height" {
  body = Body { size: 1, since: -10 }
  expect [0, 19, 20, 49, 50, 109, 110, 500].map(minute => body.size_at(minute))
    == [1, 1, 2, 2, 3, 4, 5, 5]
}

test "the next growth is the first minute at the new size" {
  body = Body { size: 3, since: 5 }
  expect body.next_growth(5) == 35
  expect body.next_growth(34) == 35
  expect body.next_growth(35) == 65
  expect body.next_growth(65) is none
}
