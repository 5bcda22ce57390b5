// The best grade for each day is kept, whichever tab won it.
import json { Json }
import random
import test_tabs { css }
import ../playing { open_game, open_two_tabs, run, run_to, win_monday }
import ../rules/day { Day }
import ../rules/mishaps { Trouble }
import ../rules/samples { run_until, sample_day, work }
import ../rules/week { Weekday }
import ../storing { grades_key, read_grades, take_up }

with test_tabs

test "a worse try doesn't take away a day's stars" {
  set_time_limit(120s)
  tab = open_game()
  win_monday(tab)
  tab.click("Try Monday again")
  run_to(tab, "3:30")
  tab.reload()
  tab.click("Choose a day")
  expect tab.count(css(".tile.soup-monday .won")) == 3 and tab.count(css(".tile .won")) == 3
}

test "stars are saved once there's room again, beside those that another tab has won" {
  set_time_limit(120s)
  tab = open_game()
  tab.set_storage_full(true)
  run_to(tab, "3:30")
  tab.set_storage_full(false)
  tab.store(:unsent, grades_key, `{"stars":[["friday",2]]}`)
  tab.click("Try Monday again")
  win_monday(tab)
  tab.reload()
  tab.click("Choose a day")
  expect tab.count(css(".tile.soup-monday .won")) == 3
  expect tab.count(css(".tile.soup-friday .won")) == 2
}

// An afternoon with a minute to go, in which none, one or both of two troubles were fixed.
fn nearly_over(fixed: Int) -> Day {
  jobs = [work(:quill, :copier), work(:tuttle, :biscuit)]
  troubles = [
    Trouble { mishap: :copier, begins: 0, due: 20 },
    Trouble { mishap: :biscuit, begins: 0, due: 20 },
  ]
  var day = sample_day(troubles: troubles).after(jobs[..fixed])
  run_until(edit day, 149)
  day
}

data SavedGrades { stars: Map<Weekday, Int> = Map() }
SavedGrades is Json

test "each bell with room saves that tab's best stars, and loses none of another's" {
  set_time_limit(120s)
  (first, second) = open_two_tabs()
  var rng = random.new(each(0..4))

  // For each day, the best that each tab has won, and the best that should have been saved.
  var won = List.filled(2, List.filled(Weekday.all.size, 0))
  var saved = List.filled(Weekday.all.size, 0)
  for _ in 0..10 {
    (turn, day, fixed, is_full) = (rng.below(2), rng.below(6), rng.below(3), rng.below(3) == 0)
    tab = if turn == 0 { first } else { second }
    take_up(tab, nearly_over(fixed), weekday: Weekday.all[day])
    tab.set_storage_full(is_full)
    expect run(tab) == "3:30"
    tab.set_storage_full(false)

    won[turn][day] = max(won[turn][day], [0, 1, 3][fixed])
    for i, stars in won[turn] {
      if not is_full { saved[i] = max(saved[i], stars) }
    }

    kept = json.decode<SavedGrades>(read_grades(tab) else `{}`)
    expect Weekday.all.map(weekday => kept.stars.get(weekday) else 0) == saved
  }
}
