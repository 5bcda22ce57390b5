import ./samples { sample_day }

fn stroll(who: Who) -> Move { :order([Duty { who, task: :walk(:staff_door) }]) }

fn played(moves: [Move]) -> Sitting {
  var sitting = Sitting(:monday, sample_day())
  for move in moves {
    sitting = sitting.after(move) else panic("a move was refused")
  }

  sitting
}

test "orders are taken back one at a time, the latest first" {
  expect played([stroll(:lin), stroll(:quill), :take_back]) == played([stroll(:lin)])
  expect played([stroll(:lin), stroll(:quill), :take_back, :take_back]) == played([])
  expect played([]).after(:take_back) is none
}

test "soup and the clock make the orders final" {
  move = each(Move.spoonful(:quill), :start_clock, :minute)
  expect played([stroll(:lin)]).can_take_back()
  expect not played([stroll(:lin), move]).can_take_back()
  expect played([stroll(:lin), move]).after(:take_back) is none
}

test "so do taking and filling the flask, which a take-back leaves alone" {
  move = each(Move.take_flask(:singh), :fill_flask)
  expect not played([:take_flask(:quill), stroll(:lin), move]).can_take_back()
  expect played([:take_flask(:quill), move, stroll(:lin), :take_back])
    == played([:take_flask(:quill), move])
}

test "a move that the rules refuse isn't made" {
  expect played([]).after(:spoonful(:tuttle)) is none
  expect played([]).after(:fill_flask) is none
  expect played([stroll(:lin)]).after(:take_flask(:lin)) is none
  expect played([]).after(:order([Duty { who: :lin, task: :walk(:crumb_run) }])) is none
}
