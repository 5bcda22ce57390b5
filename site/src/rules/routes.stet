// Finding a way through the school. A route from here is only a proposal, which `Day.after` checks.
import ./school { Passage, Place }
import ./sizes { Body, Stature }

pub data Route { passages: List<Passage> = [], arrives: Int }

// The quickest route to each place that can be reached by setting off at `minute`. It leaves out
// the passages that are too tight for the size `clearance`, even if this body would fit them.
pub fn quickest(body: Body, from: Place, minute: Int, clearance: Stature = 1) -> Map<Place, Route> {
  var settled = Map<Place, Route>()
  var frontier: List<(Place, Route)> = [(from, Route { arrives: minute })]
  while not frontier.is_empty() {
    frontier.sort_by(((_, route)) => (route.arrives, route.passages.size))
    (place, route) = frontier.remove(0)
    if settled.has(place) { continue }

    for passage in Passage.all {
      next = passage.leads_from(place) else continue
      if settled.has(next) or not passage.fits(clearance) { continue }
      arrives = route.arrives + passage.minutes(body, route.arrives)
      if passage.fits(body.size_at(arrives)) {
        frontier.push((next, Route { passages: route.passages + [passage], arrives }))
      }
    }

    settled[place] = route
  }

  settled
}

pub fn roomiest_exit(place: Place) -> Passage? {
  exits = Passage.all.filter(passage => passage.leads_from(place) is not none)
  exits.max_by(passage => passage.kind.limit)
}

// The last minute at which someone can set off and still get out of `place`. It's none if they
// won't outgrow its roomiest exit by the minute `horizon`.
pub fn last_exit(body: Body, place: Place, horizon: Int) -> Int? {
  roomiest = try roomiest_exit(place)
  if roomiest.fits(body.size_at(horizon)) { return none }
  too_big_at = body.reaches(roomiest.kind.limit + 1, 0)
  too_big_at - 1 - roomiest.minutes(body, too_big_at)
}
