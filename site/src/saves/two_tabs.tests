// All of a browser's tabs play one afternoon, with one pot.
import test_tabs { css, open_tab, wait }
import ../playing {
  choose_day, dispatch, heading, holder, news, open_game, open_two_tabs, pick, pot, run, run_to,
  soup, time, who_can_have_soup,
}
import ../storing { read_save, write_save }

with test_tabs

test "a second tab's save doesn't put a spoonful back in the pot" {
  (first, second) = open_two_tabs()
  first.click("Spoonful for Dr Lin")
  expect pot(second) == "8 spoonfuls"
  dispatch(second, "pomfret")
  first.reload()
  expect pot(first) == "8 spoonfuls" and first.count(css(".trouble.open")) == 0
}

test "a tab can't take back an order once another has served soup" {
  (first, second) = open_two_tabs()
  expect first.is_visible("Take back the last order")
  second.click("Spoonful for Dr Lin")
  first.press("z")
  first.reload()
  expect pot(first) == "8 spoonfuls"
  expect first.texts(css(".who-tuttle .doing")) == ["Free at 1:08, in the drain"]
}

test "a running clock stops for another tab's spoonful, and doesn't save over it" {
  (first, second) = open_two_tabs()
  first.click("Run the clock")
  wait(1s)
  second.click("Spoonful for Dr Lin")
  expect first.is_visible("Run the clock") and time(first) == "1:00"
  expect run(first) == "1:08"
  second.reload()
  expect pot(second) == "8 spoonfuls" and second.is_visible("1 fixed, 0 missed")
}

test "a tab that slept through another's spoonful catches up, and doesn't save over it" {
  tab = open_game()
  dispatch(tab, "tuttle")
  before = read_save(tab)
  tab.click("Spoonful for Dr Lin")
  after = read_save(tab)
  write_save(tab, before)
  tab.reload()
  expect pot(tab) == "9 spoonfuls"

  write_save(tab, after, is_heard: false)
  match each("order", "soup", "clock") {
    "order" => dispatch(tab, "pomfret")
    "soup" => tab.click("Spoonful for Ms Quill")
    else => _ = run(tab)
  }

  expect pot(tab) == "8 spoonfuls" and read_save(tab) == after
}

test "a tab that slept through a filling catches up, and doesn't pour it back" {
  tab = open_game()
  tab.click("Take flask, Ms Quill")
  before = read_save(tab)
  tab.click("Fill flask, Ms Quill")
  after = read_save(tab)
  write_save(tab, before)
  write_save(tab, after, is_heard: false)
  expect soup(tab) == (9, 0)
  tab.click(each("Take flask, Dr Lin", "Fill flask, Ms Quill"))
  expect soup(tab) == (8, 1) and read_save(tab) == after
}

test "the flask ends take-backs, and is the same after a reload and in a second tab" {
  first = open_game()
  first.click("The classroom")
  dispatch(first, "pomfret")
  second = open_tab("/")
  first.click("Take flask, Miss Tuttle")
  expect not first.is_visible("Take back the last order") and holder(second) == ["Miss Tuttle"]
  dispatch(first, "singh")
  first.click("Fill flask, Miss Tuttle")
  expect not first.is_visible("Take back the last order")
  first.reload()
  for tab in [first, second] {
    expect soup(tab) == (8, 1) and holder(tab) == ["Miss Tuttle"]
  }

  choose_day(second, "monday")
  for tab in [first, second] { expect soup(tab) == (9, 0) and holder(tab).is_empty() }
}

test "another tab's new day replaces this one's report and picks" {
  set_time_limit(120s)
  first = open_game()
  run_to(first, "3:30")
  second = open_tab("/")
  second.click("Read the report")
  second.click("Play Tuesday")
  expect first.count(css("dialog")) == 0 and first.is_visible("Tuesday: Tomato soup")
  expect news(first) == news(second)

  pick(first, "lin")
  second.click("Spoonful for {who_can_have_soup(second)[0]}")
  expect heading(first) == "Who'll see to it?"
}
