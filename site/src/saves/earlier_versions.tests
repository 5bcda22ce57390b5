// What earlier versions saved still opens.
import test_tabs { BrowserTab, css, open_blank_tab }
import ../playing { dispatch, holder, load_flask, mute, open_game, pot, run_to, soup }
import ../storing { afternoon_key, grades_key, one_spoonful_in, write_save }

with test_tabs

fn open_with_earlier_saves() -> BrowserTab {
  tab = open_blank_tab()
  tab.store(:local, afternoon_key, one_spoonful_in())
  tab.store(:local, grades_key, `{"stars":[["monday",3]]}`)
  mute(tab)
  tab.visit("/")
  tab
}

test "an afternoon and grades that an earlier version saved carry on" {
  set_time_limit(120s)
  tab = open_with_earlier_saves()
  expect pot(tab) == "8 spoonfuls" and tab.texts(css(".who-lin .size")) == ["3 satchel"]
  tab.click("Choose a day")
  expect tab.count(css(".tile.soup-monday .won")) == 3
  tab.click("Back to Monday")

  // The old pot doesn't come back, and a worse try leaves the old stars.
  tab.click("Spoonful for Dr Lin")
  run_to(tab, "3:30")
  tab.reload()
  expect pot(tab) == "7 spoonfuls"
  tab.click("Choose a day")
  expect tab.count(css(".tile.soup-monday .won")) == 3 and tab.count(css(".tile .won")) == 3
}

test "playing on without saving gives up an earlier version's save too" {
  tab = open_with_earlier_saves()
  if each(false, true) { dispatch(tab, "tuttle") }
  tab.set_storage_full(true)
  tab.click("Spoonful for Dr Lin")
  tab.click("Play on without saving")
  expect pot(tab) == "7 spoonfuls"
  tab.reload()
  expect tab.is_visible("Something got into the soup")
}

test "an afternoon that was saved before there was a flask carries on, with one on the table" {
  tab = open_game()
  before_flasks = one_spoonful_in().replace(`,"flask":{"spoonfuls":0},"rescues":[]`, "")
  expect not before_flasks.contains("flask")
  write_save(tab, before_flasks, is_heard: false)
  tab.reload()
  expect soup(tab) == (8, 0) and holder(tab).is_empty()
  expect tab.texts(css(".who-lin .size")) == ["3 satchel"]
  load_flask(tab, "Dr Lin", 1)
  tab.reload()
  expect soup(tab) == (7, 1)
}
