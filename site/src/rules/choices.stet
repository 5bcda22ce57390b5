// The ways in which a teacher could be sent somewhere, for the player to choose from.
import ./cast { Who }
import ./day { Day, Refusal, final_bell }
import ./mishaps { Mishap }
import ./routes { Route }
import ./school { Passage, Place }
import ./sizes { Body, Stature }
import ./status
import ./steps { Duty, Step }

const most_lifts = 2

pub type Goal = go(Place) | fix(Mishap)

pub fn Goal.place(self) -> Place {
  match self {
    :go(place) => place
    :fix(mishap) => mishap.place
  }
}

// An order that the rules accept, with the steps that it would add to the agenda. `strands` says
// whether it would leave the teacher stuck.
pub data Choice { order: List<Duty>, carrier: Who?, steps: List<Step>, ends: Int, strands: Bool }

// The choices are in order of when they end. `dead_end` is why a tempting route isn't among them.
pub data Advice { choices: List<Choice> = [], dead_end: Refusal? = none }

spec fn has_no_work(order: [Duty]) -> Bool {
  every duty in order { duty.task is not :work(_) }
}

pub fn advise(day: Day, who: Who, goal: Goal) -> Advice {
  // Just going somewhere never sets anyone to work, whatever is wrong there.
  claim if goal is :go(_) {
    every choice in result.choices { has_no_work(choice.order) }
  }

  teacher = day.teacher(who)
  size = teacher.body.size_at(ready_at(day, who))
  if goal == :go(teacher.bound_for) { return Advice {} }
  if goal is :fix(mishap) and size > mishap.most { return Advice { dead_end: :wrong_size(size) } }

  var choices = on_foot(day, who, goal)
  to_beat = choices.first()?.ends else Int.max_value()
  var lifts = Who.all.filter_map(carrier => best_lift(day, carrier, who, goal))
  lifts.retain(lift => lift.ends < to_beat)
  lifts.sort_by(lift => lift.ends)
  lifts.truncate(most_lifts)
  prove if goal is :go(_) {
    every lift in lifts { has_no_work(lift.order) }
  }

  choices.append(lifts)
  Advice {
    choices: choices.sorted_by(choice => choice.ends),
    dead_end: dead_end(day, who, goal, size),
  }
}

fn ready_at(day: Day, who: Who) -> Int { max(day.now, day.teacher(who).free_at) }

// The duties that take someone along these passages, and then do the job if there is one.
fn errand(who: Who, passages: [Passage], goal: Goal) -> List<Duty> {
  var order = passages.map(passage => Duty { who, task: :walk(passage) })
  if goal is :fix(mishap) { order.push(Duty { who, task: :work(mishap) }) }
  order
}

fn accepted(day: Day, order: [Duty], carrier: Who?) -> Choice? {
  claim if result is some(choice) { choice.order == order }

  next = day.after(order) catch _ { return none }
  added = next.agenda[day.agenda.size..]
  last = try added.last()
  Choice {
    order,
    carrier,
    steps: added,
    ends: last.ends,
    strands: status.is_doomed(next, last.who),
  }
}

// The quickest route, and then the quickest that keep to roomier and roomier passages.
fn on_foot(day: Day, who: Who, goal: Goal) -> List<Choice> {
  claim if goal is :go(_) {
    every choice in result { has_no_work(choice.order) }
  }

  teacher = day.teacher(who)
  var choices = List<Choice>()
  for clearance in 1..=4 {
    found =
      routes.quickest(teacher.body, teacher.bound_for, ready_at(day, who), clearance: clearance)
    route = found.get(goal.place()) else break
    choice = accepted(day, errand(who, route.passages, goal), none) else break
    if not choices.has(choice) { choices.push(choice) }
  }

  choices
}

// The carrier fetches the rider, and sets them down in whichever room gets them there soonest.
fn best_lift(day: Day, carrier: Who, rider: Who, goal: Goal) -> Choice? {
  claim if goal is :go(_) and result is some(lift) { has_no_work(lift.order) }

  (big, small) = (day.teacher(carrier), day.teacher(rider))
  if carrier == rider { return none }
  approaches = routes.quickest(big.body, big.bound_for, ready_at(day, carrier))
  fetch = try approaches.get(small.bound_for)
  sets_off = max(fetch.arrives, ready_at(day, rider))
  if small.body.size_at(sets_off) + steps.carrying_gap > big.body.size_at(sets_off) { return none }

  var lifts = List<Choice>()
  for place, ride in routes.quickest(big.body, small.bound_for, sets_off) {
    if place.is_nook or ride.passages.is_empty() { continue }
    onward = routes.quickest(small.body, place, ride.arrives)
    rest = onward.get(goal.place()) else continue
    order = errand(carrier, fetch.passages, :go(small.bound_for))
      + ride.passages.map(passage => Duty { who: carrier, task: :carry(passage, rider) })
      + errand(rider, rest.passages, goal)
    lifts.push(accepted(day, order, carrier) else continue)
  }

  lifts.min_by(lift => (lift.ends, lift.order.size))
}

// Why walking won't do. If there's a route that they fit, then the fault is with the job at the end
// of it. Failing that, it's the route that they'd take if they never grew, or if they were smaller.
fn dead_end(day: Day, who: Who, goal: Goal, size: Stature) -> Refusal? {
  if route_for(day, who, day.teacher(who).body, goal) is some(route) {
    if refusal_of(day, who, route, goal) is some(found) { return found }
  }

  for pretended in reverse 1..=size {
    never_grows = Body { size: pretended, since: final_bell }
    return refusal_of(day, who, route_for(day, who, never_grows, goal) else continue, goal)
  }

  none
}

fn route_for(day: Day, who: Who, body: Body, goal: Goal) -> Route? {
  routes.quickest(body, day.teacher(who).bound_for, ready_at(day, who)).get(goal.place())
}

fn refusal_of(day: Day, who: Who, route: Route, goal: Goal) -> Refusal? {
  _ = day.after(errand(who, route.passages, goal)) catch reason { return reason }
  none
}
