import random
import ./cast { Who }
import ./choices { advise }
import ./day { Day, Rescue }
import ./plain_rules { Soup, is_trapped }
import ./report
import ./samples { load_flask, random_day, run_until, sample_day, walk }
import ./school { Place }
import ./sitting { Move, Sitting }
import ./status { News }

// Runs the clock, and lists the minutes at which it would stop for someone who's stuck.
fn stops_until(edit day: Day, minute: Int) -> List<Int> {
  var minutes = List<Int>()
  while day.now < minute {
    before = copy day
    day.tick()
    if status.brings_soup_to_the_stuck(before, day) { minutes.push(day.now) }
  }

  minutes
}

// Mr Singh goes down the drain with two spoonfuls, and is stuck there from minute 27.
fn singh_in_the_drain() -> Day {
  var day = sample_day()
  load_flask(edit day, :singh, 2)
  day.after([walk(:singh, :kitchen_door), walk(:singh, :sink_pipe)])
}

test "only the spoonful that frees someone is a rescue, and they get a new last call" {
  var day = singh_in_the_drain()
  expect stops_until(edit day, 65) == [27]
  expect day.size_of(:singh) == 4 and status.spoonfuls_to_free(day, :singh) == 2
  day.serve(:singh)
  expect status.spoonfuls_to_free(day, :singh) == 1 and status.news(day).is_empty()
  expect stops_until(edit day, 70).is_empty()

  day.serve(:singh)
  expect status.news(day)
    == [News.rescued(Rescue { holder: :singh, freed: :singh, place: :drain, minute: 70 })]
  run_until(edit day, 96)
  expect status.news(day) == [News.last_call(:singh, :drain)]
  run_until(edit day, 150)
  expect day.rescues.size == 1 and report.stuck_count(day) == 1
}

test "someone who still fits, but not for long enough, needs a spoonful too" {
  var day = singh_in_the_drain()
  run_until(edit day, 27)
  expect day.size_of(:singh) == 2 and status.spoonfuls_to_free(day, :singh) == 1
  day.serve(:singh)
  expect day.rescues.size == 1 and status.news(day) == [News.rescued(day.rescues[0])]
}

test "a spoonful at the last call is no rescue" {
  var day = singh_in_the_drain()
  run_until(edit day, 26)
  day.serve(:singh)
  expect day.rescues.is_empty() and status.leave_by(day, :singh) == 82
}

test "the clock stops for each teacher who's stuck beside the flask" {
  var day = singh_in_the_drain().after([walk(:tuttle, :crumb_run)])
  expect stops_until(edit day, 150) == [27, 57]
}

test "someone who's freed too late to get out before the bell isn't counted as stuck" {
  var day = sample_day()
  run_until(edit day, 100)
  for _ in 0..2 { day.serve(:tuttle) }
  load_flask(edit day, :tuttle, 1)
  day = day.after([walk(:tuttle, :kitchen_door), walk(:tuttle, :sink_pipe)])
  run_until(edit day, 149)
  expect report.stuck_count(day) == 1
  day.serve(:tuttle)
  day.tick()
  expect report.stuck_count(day) == 0 and day.rescues.size == 1
}

// Makes the move if it's allowed, and expects what the plain rules say.
fn try_move(edit day: Day, edit soup: Soup, move: Move) {
  expected = match move {
    :take_flask(who) => plain_rules.after_taking(day, soup, who)
    :spoonful(who) => plain_rules.after_a_spoonful(day, soup, who)
    else => plain_rules.after_filling(day, soup)
  }

  after = Sitting(:pot_luck, day).after(move)?.day
  expect after.map(it => Soup { pot: it.pot(), flask: it.flask.spoonfuls, holder: it.flask.holder })
    == expected
  next = after else return
  freed = Who.all.filter(who => is_trapped(day, who) and not is_trapped(next, who))
  expect next.rescues[day.rescues.size..].map(
    it => (some(it.holder), it.freed, it.place, it.minute)
  ) == freed.map(who => (soup.holder, who, plain_rules.ready(day, who).0, day.now))
  soup = expected else return
  day = next
}

// People go into nooks and stay, and the holder mostly goes after them.
fn send_somewhere(edit day: Day, who: Who, edit rng: random.Rng) {
  taken = Who.all.map(other => day.teacher(other).bound_for).filter(place => place.is_nook)
  place = match rng.below(4) {
    0 => Place.staff_room
    1 => Place.all[rng.below(Place.all.size)]
    else => rng.choice(taken) else :drain
  }

  day = day.after(rng.choice(advise(day, who, :go(place)).choices)?.order else return)
}

fn stuck_with_soup(day: Day, soup: Soup) -> List<Who> {
  Who.all.filter(
    who => is_trapped(day, who) and plain_rules.after_a_spoonful(day, soup, who) is not none
  )
}

// Plays an afternoon at random beside the plain rules, and returns its rescues.
fn play_beside_the_plain_rules(seed: Int) -> List<Rescue> {
  var rng = random.new(seed)
  var day = random_day(edit rng)
  var soup = Soup { pot: day.setup.spoonfuls }
  while not day.is_over() {
    who = Who.all[rng.below(6)]
    match rng.below(8) {
      0 => try_move(edit day, edit soup, :take_flask(who))
      1 | 2 | 3 => try_move(edit day, edit soup, :fill_flask)
      4 => try_move(edit day, edit soup, :spoonful(who))
      else => if day.is_free(who) { send_somewhere(edit day, who, edit rng) }
    }

    for stuck in Who.all.filter(other => is_trapped(day, other)) {
      expect status.spoonfuls_to_free(day, stuck) == plain_rules.spoonfuls_to_free(day, stuck)
      if rng.below(4) == 0 { try_move(edit day, edit soup, :spoonful(stuck)) }
    }

    before = copy day
    day.tick()
    expect status.brings_soup_to_the_stuck(before, day)
      == stuck_with_soup(day, soup).any(other => not stuck_with_soup(before, soup).has(other))
  }

  day.rescues
}

test "the flask, rescues and the stops for them agree with the plain rules" (seed: u32) {
  set_time_limit(120s)
  _ = play_beside_the_plain_rules(Int(seed))
}

test "the afternoons that are played at random do have rescues, of colleagues and of the holder" {
  set_time_limit(120s)
  var rescues = List<Rescue>()
  for seed in 0..500 { rescues.append(play_beside_the_plain_rules(seed)) }
  expect rescues.count(it => it.holder == it.freed) >= 5
  expect rescues.count(it => it.holder != it.freed) >= 5
}
