import random
import ./choices { advise }
import ./samples { random_day, random_goal, sample_day, walk }

fn stroll(who: Who) -> Move { :order([walk(who, :staff_door)]) }

fn played(moves: [Move], from: Day = sample_day()) -> Sitting {
  var sitting = Sitting(:monday, from)
  for move in moves {
    sitting = sitting.after(move) else panic("a move was refused")
  }

  sitting
}

test "orders are taken back one at a time, the latest first" {
  expect played([stroll(:lin), stroll(:quill), :take_back]) == played([stroll(:lin)])
  expect played([stroll(:lin), stroll(:quill), :take_back, :take_back]) == played([])
  expect played([]).after(:take_back) is none
}

test "soup and the clock make the orders final" {
  move = each(Move.spoonful(:quill), :start_clock, :minute)
  expect played([stroll(:lin)]).can_take_back()
  expect not played([stroll(:lin), move]).can_take_back()
  expect played([stroll(:lin), move]).after(:take_back) is none
}

test "taking and filling the flask make the orders final, and a take-back leaves them alone" {
  move = each(Move.take_flask(:singh), :fill_flask)
  expect not played([:take_flask(:quill), stroll(:lin), move]).can_take_back()
  expect played([:take_flask(:quill), move, stroll(:lin), :take_back])
    == played([:take_flask(:quill), move])
}

test "a move that the rules refuse isn't made" {
  expect played([]).after(:spoonful(:tuttle)) is none
  expect played([]).after(:fill_flask) is none
  expect played([stroll(:lin)]).after(:take_flask(:lin)) is none
  expect played([]).after(:order([walk(:lin, :crumb_run)])) is none
}

fn run_for(minutes: Int) -> List<Move> { [Move.start_clock] + List.filled(minutes, Move.minute) }

// The afternoon, and the orders that can be taken back, are as those moves alone would leave them.
fn winds_back_to(kept: List<Move>, dropped: List<Move>) -> Bool {
  (wound, then) = (played(kept + dropped).after(:wind_back) else return false, played(kept))
  wound.day == then.day and wound.earlier == then.earlier
}

fn snag(moves: [Move]) -> Snag? {
  sitting = played(moves)
  expect (sitting.after(:wind_back) is none) == (sitting.why_no_winding() is not none)
  sitting.why_no_winding()
}

test "winding back undoes the last run and the orders since, and brings back the take-backs" {
  kept = run_for(3) + [stroll(:lin), stroll(:quill)]
  expect winds_back_to(kept, run_for(each(1, 146)))
  expect winds_back_to(kept, run_for(5) + [stroll(:singh)])
  expect played(kept + run_for(5)).last_run_began() == 3
  expect played(kept + run_for(5) + [:wind_back, :take_back, :take_back]).day
    == played(run_for(3)).day
}

test "a run in which no minute passed doesn't count, but it still made the orders final" {
  expect snag(run_for(0)) == :not_run_today
  expect winds_back_to([stroll(:lin)], run_for(2) + [stroll(:quill)] + run_for(0))
  expect winds_back_to([stroll(:lin)] + run_for(0), run_for(2))
  expect not played([stroll(:lin)] + run_for(0) + run_for(2) + [:wind_back]).can_take_back()
}

test "winding back only goes back one run, until the clock has run again" {
  wound = run_for(2) + run_for(3) + [:wind_back]
  expect snag(wound) == :wound_back and snag(wound + run_for(0)) == :wound_back
  expect winds_back_to(wound, run_for(1))
}

test "there's nothing to wind back on a new day, in one that's taken up, or after the bell" {
  expect snag([]) == :not_run_today and snag(run_for(150)) == :school_is_out
  expect Sitting(:monday, played(run_for(2)).day).why_no_winding() == :not_run_here
}

test "winding back never returns soup to the pot or the flask, but earlier soup is no obstacle" {
  loaded: List<Move> = [:take_flask(:quill), :fill_flask]
  spent: List<Move> = each(
    [Move.spoonful(:lin)],
    [Move.spoonful(:quill)],
    [Move.fill_flask],
    [Move.spoonful(:quill), :fill_flask],
  )
  expect snag(loaded + run_for(2) + spent) == :soup_is_spent
  expect snag(loaded + run_for(2) + spent + run_for(0)) == :soup_is_spent
  expect winds_back_to(loaded + run_for(2) + spent, run_for(2))
}

test "winding back never puts the flask down, and only returns it between two people in one room" {
  expect snag(run_for(2) + [:take_flask(:lin)]) == :flask_is_taken

  held: List<Move> = [:take_flask(:quill)]
  handed_on = run_for(9) + [:take_flask(:lin)]
  expect winds_back_to(held, handed_on)
  expect snag(held + handed_on + [stroll(:lin)]) == :flask_is_handed_on(:quill)

  // Dr Lin is in the hall when this run begins, and comes back for the flask.
  apart = held + [stroll(:lin)] + run_for(9) + [stroll(:lin)]
  expect snag(apart + handed_on) == :flask_is_handed_on(:quill)
  expect winds_back_to(apart, handed_on + [:take_flask(:quill)])
}

// The plain rule keeps every move. Winding back tears off those from the start of the last run, and
// plays the rest again from lunch.
fn start_of_last_run(moves: [Move]) -> Int? {
  for i in reverse 1..moves.size {
    if moves[i - 1] == :start_clock and moves[i] == :minute { return i - 1 }
  }

  none
}

fn random_moves(day: Day, edit rng: random.Rng) -> List<Move> {
  who = Who.all[rng.below(6)]
  match rng.below(12) {
    0 => [:spoonful(who)]
    1 => [:take_flask(who)]
    2 => [:fill_flask]
    3 => [:take_back]
    4 | 5 => advise(day, who, random_goal(day, edit rng)).choices.map(it => Move.order(it.order))
    6 | 7 | 8 => run_for(rng.below(3) * rng.below(9))
    else => [:wind_back]
  }
}

test "winding back is the same as never having made those moves, in afternoons played at random" {
  set_time_limit(120s)
  var rng = random.new(each(0..30))
  lunch = random_day(edit rng)
  var sitting = Sitting(:monday, lunch), kept = List<Move>(), windings = 0

  // A run that began before this many moves is out of reach.
  var floor = 0
  for _ in 0..200 {
    for move in random_moves(sitting.day, edit rng) {
      next = sitting.after(move)
      if move != :wind_back {
        sitting = next else continue
        kept.push(move)
        continue
      }

      start = floor + (start_of_last_run(kept[floor..]) else {
        expect next is none
        continue
      })

      then = played(kept[..start], from: lunch)
      is_too_late =
        sitting.day.now == 150 or kept[start..].any(it => it is :spoonful(_) | :fill_flask)
      if is_too_late or then.day.flask.holder == sitting.day.flask.holder {
        expect (next is none) == is_too_late
      }

      sitting = next else continue
      expect sitting.day == then.day and sitting.earlier == then.earlier
      kept.truncate(start)
      floor = start
      windings += 1
    }
  }

  expect windings > 0
}
