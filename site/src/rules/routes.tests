type Start = Int where 0 <= it <= 70

fn way(size: Stature, from: Place, to: Place, minute: Int = 0) -> (List<Passage>, Int)? {
  route = try quickest(Body { size, since: 0 }, from, minute).get(to)
  (route.passages, route.arrives)
}

test "a small teacher takes the pipe, and a big one goes round by the stairs" {
  expect way(2, :staff_room, :classroom) == some(([Passage.radiator_pipe], 3))
  expect way(5, :staff_room, :classroom)
    == some(([Passage.staff_door, :main_stairs, :class_door], 7))
  expect way(5, :staff_room, :drain) is none
}

// Tries every route that doesn't cross itself, minute by minute.
fn earliest(body: Body, trail: [Place], to: Place, minute: Int) -> Int? {
  here = trail[trail.size - 1]
  if here == to { return minute }
  var best: Int? = none
  for passage in Passage.all {
    next = passage.leads_from(here) else continue
    if trail.has(next) { continue }
    out = minute + passage.minutes(body, minute)
    if not every_minute_fits(body, passage, minute, out) { continue }
    arrives = earliest(body, trail + [next], to, out) else continue
    best = min(best else arrives, arrives)
  }

  best
}

fn every_minute_fits(body: Body, passage: Passage, from: Int, to: Int) -> Bool {
  for minute in from..=to {
    if body.size_at(minute) > passage.kind.limit { return false }
  }

  true
}

test "no route is quicker than the one that's found" (
  size: Stature,
  from: Place,
  to: Place,
  minute: Start,
) {
  body = Body { size, since: 0 }
  expect quickest(body, from, minute).get(to)?.arrives == earliest(body, [from], to, minute)
}

test "the last exit is the last minute at which a route leads out" {
  place = each(Place.all)
  body = Body { size: 1, since: -7 }
  if last_exit(body, place, 150) is some(minute) {
    expect quickest(body, place, minute).has(:staff_room)
    expect not quickest(body, place, minute + 1).has(:staff_room)
  } else {
    expect not place.is_nook
  }
}

test "there's no last exit for someone who will still fit at the horizon" {
  body = Body { size: 2, since: 0 }
  expect last_exit(body, :drain, 29) is none
  expect last_exit(body, :drain, 30) == 26
}
