import ./samples { sample_day }

fn stroll(who: Who) -> Move { :order([Duty { who, task: :walk(:staff_door) }]) }

fn played(moves: [Move]) -> Sitting {
  var sitting = Sitting(:monday, sample_day())
  for move in moves {
    sitting = sitting.after(move) else panic("a move was refused")
  }

  sitting
}

test "orders are taken back one at a time, the latest first" {
  expect played([stroll(:lin), stroll(:quill), :take_back]) == played([stroll(:lin)])
  expect played([stroll(:lin), stroll(:quill), :take_back, :take_back]) == played([])
  expect played([]).after(:take_back) is none
}

test "soup and the clock make the orders final" {
  move = each(Move.spoonful(:quill), :start_clock, :minute)
  expect played([stroll(:lin)]).can_take_back()
  expect not played([stroll(:lin), move]).can_take_back()
  expect played([stroll(:lin), move]).after(:take_back) is none
}

test "so do taking and filling the flask, which a take-back leaves alone" {
  move = each(Move.take_flask(:singh), :fill_flask)
  expect not played([:take_flask(:quill), stroll(:lin), move]).can_take_back()
  expect played([:take_flask(:quill), move, stroll(:lin), :take_back])
    == played([:take_flask(:quill), move])
}

test "a move that the rules refuse isn't made" {
  expect played([]).after(:spoonful(:tuttle)) is none
  expect played([]).after(:fill_flask) is none
  expect played([stroll(:lin)]).after(:take_flask(:lin)) is none
  expect played([]).after(:order([Duty { who: :lin, task: :walk(:crumb_run) }])) is none
}

fn run_for(minutes: Int) -> List<Move> { [Move.start_clock] + List.filled(minutes, Move.minute) }

// The afternoon, and the orders that can be taken back, are as those moves alone would leave them.
fn winds_back_to(kept: List<Move>, dropped: List<Move>) -> Bool {
  (wound, then) = (played(kept + dropped).after(:wind_back) else return false, played(kept))
  wound.day == then.day and wound.earlier == then.earlier
}

fn snag(moves: [Move]) -> Snag? {
  sitting = played(moves)
  expect (sitting.after(:wind_back) is none) == (sitting.why_no_winding() is not none)
  sitting.why_no_winding()
}

test "winding back undoes the last run and the orders since, and brings back the take-backs" {
  kept = run_for(3) + [stroll(:lin), stroll(:quill)]
  expect winds_back_to(kept, run_for(each(1, 146)))
  expect winds_back_to(kept, run_for(5) + [stroll(:singh)])
  expect played(kept + run_for(5)).last_run_began() == 3
  expect played(kept + run_for(5) + [:wind_back, :take_back, :take_back]).day
    == played(run_for(3)).day
}

test "a run in which no minute passed doesn't count, but it still made the orders final" {
  expect snag(run_for(0)) == :not_run_today
  expect winds_back_to([stroll(:lin)], run_for(2) + [stroll(:quill)] + run_for(0))
  expect winds_back_to([stroll(:lin)] + run_for(0), run_for(2))
  expect not played([stroll(:lin)] + run_for(0) + run_for(2) + [:wind_back]).can_take_back()
}

test "it only goes back one run, until the clock has run again" {
  wound = run_for(2) + run_for(3) + [:wind_back]
  expect snag(wound) == :wound_back and snag(wound + run_for(0)) == :wound_back
  expect winds_back_to(wound, run_for(1))
}

test "there's nothing to wind back on a new day, in one that's taken up, or after the bell" {
  expect snag([]) == :not_run_today and snag(run_for(150)) == :school_is_out
  expect Sitting(:monday, played(run_for(2)).day).why_no_winding() == :not_run_here
}

test "it never brings soup back, to the pot or the flask, but earlier soup is no obstacle" {
  loaded: List<Move> = [:take_flask(:quill), :fill_flask]
  spent: List<Move> = each(
    [Move.spoonful(:lin)],
    [Move.spoonful(:quill)],
    [Move.fill_flask],
    [Move.spoonful(:quill), :fill_flask],
  )
  expect snag(loaded + run_for(2) + spent) == :soup_is_spent
  expect snag(loaded + run_for(2) + spent + run_for(0)) == :soup_is_spent
  expect winds_back_to(loaded + run_for(2) + spent, run_for(2))
}

test "the flask isn't put back on the table, and only goes back between two people in one room" {
  expect snag(run_for(2) + [:take_flask(:lin)]) == :flask_is_taken

  held: List<Move> = [:take_flask(:quill)]
  handed_on = run_for(9) + [:take_flask(:lin)]
  expect winds_back_to(held, handed_on)
  expect snag(held + handed_on + [stroll(:lin)]) == :flask_is_handed_on(:quill)

  // Dr Lin is in the hall when this run begins, and comes back for the flask.
  apart = held + [stroll(:lin)] + run_for(9) + [stroll(:lin)]
  expect snag(apart + handed_on) == :flask_is_handed_on(:quill)
  expect winds_back_to(apart, handed_on + [:take_flask(:quill)])
}
