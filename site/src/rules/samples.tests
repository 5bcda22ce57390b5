// Small afternoons, and the duties that orders are made of, for the tests.
import random
import ./cast { Who }
import ./choices { Choice, Goal, advise }
import ./day { Day, Setup }
import ./mishaps { Mishap, Trouble }
import ./routes
import ./school { Passage, Place }
import ./sizes { Body }
import ./status
import ./steps { Duty }

// Pomfret is size 5, Okafor 5, Lin 4, Quill 3, Singh 2 and Tuttle 1. They all grow at minute 30.
pub fn sample_day(troubles: List<Trouble> = [], spoonfuls: Size = 3) -> Day {
  lunch = [5, 5, 4, 3, 2, 1].map(size => Body { size, since: 0 })
  Day(Setup { lunch, spoonfuls, troubles })
}

pub fn day_with(mishap: Mishap, due: Int = 100) -> Day {
  sample_day(troubles: [Trouble { mishap, begins: 0, due }])
}

pub fn walk(who: Who, passage: Passage) -> Duty { Duty { who, task: :walk(passage) } }

pub fn work(who: Who, mishap: Mishap) -> Duty { Duty { who, task: :work(mishap) } }

pub fn carry(who: Who, rider: Who, passage: Passage) -> Duty {
  Duty { who, task: :carry(passage, rider) }
}

pub fn run_until(edit day: Day, minute: Int) {
  while day.now < minute { day.tick() }
}

// Has this teacher take the flask, and fill it so many times.
pub fn load_flask(edit day: Day, who: Who, spoonfuls: Int) {
  day.take_flask(who) catch _ { panic("the flask couldn't be taken") }
  for _ in 0..spoonfuls {
    day.fill_flask() catch _ { panic("the flask couldn't be filled") }
  }
}

// It's 1:25, and each teacher has gone to their room in `rooms`, as big as its way out allows. So
// those in nooks have a last call at 1:26, and are stuck from 1:27, or a minute sooner if they're
// `early`. The flask is full.
pub fn day_before_last_calls(rooms: [Place], holder: Who, early: List<Who> = []) -> Day {
  exits = rooms.filter_map(room => routes.roomiest_exit(room))
  lunch = Who.all.map(who => Body {
    size: exits[Int(who)].kind.limit,
    since: if early.has(who) { -1 } else { 0 },
  })

  var day = Day(Setup { lunch, spoonfuls: 9, troubles: [] })
  load_flask(edit day, holder, day.size_of(holder))
  for who in Who.all {
    ways = advise(day, who, :go(rooms[Int(who)])).choices
    on_foot = ways.first_where(way => way.carrier is none) else continue
    day = day.after(on_foot.order) catch _ { panic("an order that was offered has been refused") }
  }

  run_until(edit day, 25)
  day
}

// Any mix of sizes, with every mishap. Some deadlines are roomy, and some can't be met.
pub fn random_day(edit rng: random.Rng) -> Day {
  var lunch = List<Body>(), troubles = List<Trouble>()
  for _ in Who.all {
    lunch.push(Body { size: 1 + rng.below(5), since: -rng.below(30) })
  }

  for mishap in Mishap.all {
    begins = rng.below(145)
    troubles.push(Trouble { mishap, begins, due: min(begins + 1 + rng.below(45), 150) })
  }

  Day(Setup { lunch, spoonfuls: rng.below(16), troubles })
}

// Something that the page would let a player pick: a trouble that's waiting, or any place.
pub fn random_goal(day: Day, edit rng: random.Rng) -> Goal {
  if rng.below(3) > 0 and rng.choice(status.waiting(day)) is some(trouble) {
    return :fix(trouble.mishap)
  }

  :go(Place.all[rng.below(Place.all.size)])
}

// Perhaps gives this teacher the flask or soup, and perhaps an order, which it returns.
pub fn meddle(edit day: Day, who: Who, edit rng: random.Rng) -> Choice? {
  if day.why_no_taking(who) is none and rng.below(3) == 0 { load_flask(edit day, who, 0) }
  while day.flask.holder == who and rng.below(4) > 0 {
    day.fill_flask() catch _ { break }
  }

  while day.why_no_soup(who) is none and rng.below(2) == 0 {
    day.serve(who) catch _ { break }
  }

  if not day.is_free(who) and rng.below(4) > 0 { return none }
  goal = if rng.below(4) == 0 { Goal.go(:staff_room) } else { random_goal(day, edit rng) }
  choice = try rng.choice(advise(day, who, goal).choices)
  day = day.after(choice.order) catch _ { panic("an order that was offered has been refused") }
  choice
}
