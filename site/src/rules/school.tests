fn fresh(size: Stature) -> Body { Body { size, since: 0 } }

test "each kind of passage takes the sizes that the page says it does" {
  all: List<Stature> = [1, 2, 3, 4, 5]
  expect all.filter(size => Passage.sock_run.fits(size)) == [1]
  expect all.filter(size => Passage.sink_pipe.fits(size)) == [1, 2]
  expect all.filter(size => Passage.trapdoor.fits(size)) == [1, 2, 3]
  expect all.all(size => Passage.gym_door.fits(size) and Passage.main_stairs.fits(size))
}

test "short legs are slow in a corridor, but not in a pipe" {
  all: List<Stature> = [1, 2, 3, 4, 5]
  expect all.map(size => Passage.gym_door.minutes(fresh(size), 0)) == [8, 6, 4, 3, 2]
  expect all.map(size => Passage.main_stairs.minutes(fresh(size), 0)) == [10, 7, 5, 4, 3]
  expect Passage.sink_pipe.minutes(fresh(1), 0) == 3
}

test "someone who grows halfway along a corridor speeds up" {
  // That's two minutes at 2 paces, and four at 3.
  expect Passage.gym_door.minutes(fresh(1), 28) == 6
}

test "a passage leads both ways, and only from its own ends" {
  expect Passage.sink_pipe.leads_from(:kitchen) == Place.drain
  expect Passage.sink_pipe.leads_from(:drain) == Place.kitchen
  expect Passage.sink_pipe.leads_from(:gym) is none
}

test "the nooks are the places that only tight passages lead to" {
  place = each(Place.all)
  ways_in = Passage.all.filter(passage => passage.leads_from(place) is not none)
  expect not ways_in.is_empty()
  expect place.is_nook == ways_in.all(passage => passage.is_tight())
}
