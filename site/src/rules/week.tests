import ./cast { Who }
import ./day { Day, final_bell }
import ./samples { run_until }

fn expect_winnable(recipe: Recipe, seed: Int) {
  dealt = dealer.deal(recipe, seed)
  var day = Day(dealt.setup)
  for answer in dealt.answers {
    run_until(edit day, answer.minute)
    dealer.play(edit day, answer)
  }

  run_until(edit day, final_bell)
  expect day.fixes.size == dealt.setup.troubles.size
  expect day.fixes.size >= recipe.troubles - 3
  expect Who.all.all(who => not day.teacher(who).bound_for.is_nook)
}

test "each dealt day of the week can be played with nothing missed and nobody stuck" {
  weekday = each(Weekday.tuesday, :wednesday, :thursday, :friday)
  (recipe, seed) = weekday.recipe(0) else panic("no recipe")
  expect_winnable(recipe, seed)
}

test "so can pot luck" {
  (recipe, seed) = Weekday.pot_luck.recipe(each(0..25)) else panic("no recipe")
  expect_winnable(recipe, seed)
}

test "only pot luck changes from one game to the next" {
  expect Weekday.friday.setup(1) == Weekday.friday.setup(2)
  expect Weekday.pot_luck.setup(1) != Weekday.pot_luck.setup(2)
}

test "the week leads on to pot luck" {
  expect Weekday.all.map(weekday => weekday.next())
    == [Weekday.tuesday, :wednesday, :thursday, :friday, :pot_luck, :pot_luck]
}
