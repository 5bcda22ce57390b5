// A slow, plain version of the rules, written from the README. It shares no code with the real
// ones, and has to stay that way.
import ./cast { Who }
import ./day { Day }
import ./mishaps { Mishap }
import ./school { Kind, Passage, Place }

// Their size at a minute from now on, if they have no more soup.
pub fn size(day: Day, who: Who, minute: Int) -> Int {
  lunch = day.setup.lunch[Int(who)]
  serving = day.servings.last_where(it => it.who == who)
  min((serving?.size else lunch.size) + (minute - (serving?.minute else lunch.since)) / 30, 5)
}

pub table headroom(kind: Kind) -> Int {
  :mouse_hole => 1
  :pipe       => 2
  :hatch      => 3
  else        => 5
}

// Where and when their orders run out.
pub fn ready(day: Day, who: Who) -> (Place, Int) {
  last = day.agenda.last_where(
    step => step.who == who or (step.task is :carry(_, rider) and rider == who)
  )
  (last?.to else :staff_room, max(day.now, last?.ends else 0))
}

// When they'd come out of a passage, if they fit it all the way.
fn crossing(day: Day, who: Who, kind: Kind, starts: Int) -> Int? {
  if headroom(kind) < 5 {
    return if size(day, who, starts + 3) <= headroom(kind) { starts + 3 } else { none }
  }

  var minute = starts, paces = 0
  while paces < (if kind == :stairs { 20 } else { 16 }) {
    paces += [2, 3, 4, 6, 8][size(day, who, minute) - 1]
    minute += 1
  }

  minute
}

// The soonest that they could get to each place from any of these starts, even if that's after the
// final bell. With a rider, they have to be two sizes bigger at every minute.
fn spread(day: Day, who: Who, starts: Map<Place, Int>, rider: Who? = none) -> Map<Place, Int> {
  var soonest = copy starts
  loop {
    before = copy soonest
    for passage in Passage.all {
      for (from, to) in [(passage.start, passage.end), (passage.end, passage.start)] {
        enters = soonest.get(from) else continue
        out = crossing(day, who, passage.kind, enters) else continue
        if rider is some(small) and not can_carry(day, who, small, enters, out) { continue }
        soonest[to] = min(out, soonest.get(to) else out)
      }
    }

    if soonest == before { return soonest }
  }
}

fn can_carry(day: Day, who: Who, rider: Who, from: Int, to: Int) -> Bool {
  for minute in from..=to {
    if size(day, who, minute) - size(day, rider, minute) < 2 { return false }
  }

  true
}

fn only(place: Place, minute: Int) -> Map<Place, Int> { Map.of([place], it => (it, minute)) }

// The soonest that they could walk to each place.
pub fn arrivals(day: Day, who: Who) -> Map<Place, Int> {
  (start, minute) = ready(day, who)
  spread(day, who, only(start, minute))
}

// The same, if a colleague may first come straight to fetch them, and set them down anywhere.
pub fn arrivals_with_a_lift(day: Day, who: Who) -> Map<Place, Int> {
  (start, minute) = ready(day, who)
  var set_down = only(start, minute)
  for carrier in Who.all {
    fetched = max(minute, arrivals(day, carrier).get(start) else continue)
    for place, then in spread(day, carrier, only(start, fetched), rider: who) {
      set_down[place] = min(then, set_down.get(place) else then)
    }
  }

  spread(day, who, set_down)
}

// When they'd finish a job by waiting until they're big enough, whatever its deadline, and even if
// they'd be too big by then.
pub fn finish(day: Day, who: Who, mishap: Mishap, arrives: Int) -> Int {
  var starts = arrives
  while size(day, who, starts) < mishap.least { starts += 1 }
  starts + mishap.minutes
}

// Whether they've no orders, and will have outgrown every way out, before the bell and before they
// could be through it.
pub fn is_trapped(day: Day, who: Who) -> Bool {
  (place, minute) = ready(day, who)
  exits = Passage.all.filter(passage => passage.start == place or passage.end == place)
  minute == day.now
    and exits.all(exit => size(day, who, min(minute + 3, 150)) > headroom(exit.kind))
}

// Where the soup is. A test keeps this beside the real afternoon.
pub data Soup { pot: Int, flask: Int = 0, holder: Who? = none }

// The room that they're in, if they have no orders and the bell hasn't gone.
fn idle_in(day: Day, who: Who) -> Place? {
  (place, minute) = ready(day, who)
  if minute == day.now and day.now < 150 { place } else { none }
}

fn flask_room(day: Day, soup: Soup) -> Place? { idle_in(day, soup.holder else return :staff_room) }

// Each of these is none if the move is refused.
pub fn after_taking(day: Day, soup: Soup, who: Who) -> Soup? {
  if soup.holder == who or soup.flask > size(day, who, day.now) { return none }
  if (try idle_in(day, who)) == flask_room(day, soup) { Soup { ..soup, holder: who } } else { none }
}

pub fn after_filling(day: Day, soup: Soup) -> Soup? {
  holder = try soup.holder
  if idle_in(day, holder) != :staff_room or soup.pot == 0 { return none }
  if soup.flask + 1 > size(day, holder, day.now) { return none }
  Soup { ..soup, pot: soup.pot - 1, flask: soup.flask + 1 }
}

pub fn after_a_spoonful(day: Day, soup: Soup, who: Who) -> Soup? {
  room = try idle_in(day, who)
  if size(day, who, day.now) == 1 { return none }
  (from_pot, from_flask) =
    (Soup { ..soup, pot: soup.pot - 1 }, Soup { ..soup, flask: soup.flask - 1 })
  if soup.holder == who and soup.flask > 0 { return from_flask }
  if room == :staff_room and soup.pot > 0 { return from_pot }
  if room == flask_room(day, soup) and soup.flask > 0 { from_flask } else { none }
}

// How many spoonfuls someone who's trapped has to have, to fit a way out.
pub fn spoonfuls_to_free(day: Day, who: Who) -> Int? {
  place = ready(day, who).0
  exits = Passage.all.filter(passage => passage.start == place or passage.end == place)
  for count in 1..size(day, who, day.now) {
    if exits.any(exit => size(day, who, day.now) - count <= headroom(exit.kind)) { return count }
  }

  none
}
