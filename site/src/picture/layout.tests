// A door's one point is in the wall, so it's allowed to be a little outside the room.
fn is_on_floor(point: Point, place: Place) -> Bool {
  it = room(place)
  point.y == F64(it.floor) and F64(it.left - 5) <= point.x <= F64(it.left + it.width + 5)
}

test "each passage is drawn between the two places that the rules say it joins" {
  passage = each(Passage.all)
  expect is_on_floor(along(course(passage), 0.0), passage.start)
  expect is_on_floor(along(course(passage), 1.0), passage.end)
}

test "a share of a line goes by length, and not by corners" {
  line = [Point { x: 0.0, y: 0.0 }, Point { x: 30.0, y: 0.0 }, Point { x: 30.0, y: 10.0 }]
  expect along(line, 0.5) == Point { x: 20.0, y: 0.0 }
  expect along(line, 0.875) == Point { x: 30.0, y: 5.0 }
}
