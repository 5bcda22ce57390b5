import ./cast { Who }
import ./choices
import ./day { Day, final_bell }
import ./prospects
import ./samples { run_until }
import ./status

fn expect_winnable(recipe: Recipe, seed: Int) {
  dealt = dealer.deal(recipe, seed)
  var day = Day(dealt.setup)
  for answer in dealt.answers {
    run_until(edit day, answer.minute)
    dealer.play(edit day, answer)
  }

  run_until(edit day, final_bell)
  expect day.fixes.size == dealt.setup.troubles.size
  expect day.fixes.size >= recipe.troubles - 3
  expect Who.all.all(who => not day.teacher(who).bound_for.is_nook)
}

test "each dealt day of the week can be played with nothing missed and nobody stuck" {
  weekday = each(Weekday.tuesday, :wednesday, :thursday, :friday)
  (recipe, seed) = weekday.recipe(0) else panic("no recipe")
  expect_winnable(recipe, seed)
}

test "25 pot lucks can each be played with nothing missed and nobody stuck" {
  (recipe, seed) = Weekday.pot_luck.recipe(each(0..25)) else panic("no recipe")
  expect_winnable(recipe, seed)
}

type Luck = Int where 0 <= it < 1_000_000

test "any pot luck that the page might draw can be won with nothing missed" (luck: Luck) {
  set_time_limit(120s)
  (recipe, seed) = Weekday.pot_luck.recipe(luck) else panic("no recipe")
  expect_winnable(recipe, seed)
}

test "only pot luck changes from one game to the next" {
  expect Weekday.friday.setup(1) == Weekday.friday.setup(2)
  expect Weekday.pot_luck.setup(1) != Weekday.pot_luck.setup(2)
}

// They're dealt by playing them, so a change to the rules or the routes can deal a different day.
test "the days that players have learned stay as they are" {
  days = Weekday.all[1..5].map(weekday => weekday.setup(0))
  fingerprints = days.map(it => it.troubles.sum(trouble => trouble.due * Int(trouble.mishap)))
  expect days.map(it => Int(it.spoonfuls)) == [8, 9, 8, 7]
  expect fingerprints == [11931, 17443, 25958, 21565]
}

test "the week leads on to pot luck" {
  expect Weekday.all.map(weekday => weekday.next())
    == [Weekday.tuesday, :wednesday, :thursday, :friday, :pot_luck, :pot_luck]
}

// Plays as a hasty newcomer might: whoever's quickest goes, and nobody plans ahead.
fn play_greedily(setup: Setup) -> Day {
  var day = Day(setup)
  while not day.is_over() {
    for trouble in status.waiting(day) { answer_greedily(edit day, :fix(trouble.mishap)) }
    for who in Who.all {
      if not day.is_free(who) { continue }
      day = day.after(prospects.way_home(day, who)?.order else continue)
    }

    day.tick()
  }

  day
}

fn answer_greedily(edit day: Day, goal: choices.Goal) {
  if quickest_choice(day, goal) is none {
    for who in Who.all {
      :needs_soup(count) = prospects.prospect(day, who, goal) else continue
      for _ in 0..count { day.serve(who) }
      break
    }
  }

  day = day.after(quickest_choice(day, goal)?.order else return)
}

fn quickest_choice(day: Day, goal: choices.Goal) -> choices.Choice? {
  Who.all.filter_map(who => choices.advise(day, who, goal).choices.first()).min_by(it => it.ends)
}

test "hasty play wins Monday and Tuesday, and after that it takes thought" {
  days = Weekday.all[..5].map(weekday => play_greedily(weekday.setup(0)))
  expect days.map(day => status.missed_count(day)) == [0, 0, 1, 2, 4]
}
