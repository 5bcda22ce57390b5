import test_tabs { css }
import ./playing { choose_day, dispatch, open_game, pot, run, time }

with test_tabs

test "an order can be taken back, with its lift, and given to someone else" {
  tab = open_game()
  dispatch(tab, "singh")
  expect tab.texts(css(".who-pomfret .doing")) == ["Free at 1:02, in the kitchen"]
  tab.click("Take back the last order")
  expect tab.texts(css(".doing")) == List.filled(6, "In the staff room")
  tab.reload()
  dispatch(tab, "tuttle")
  expect tab.texts(css(".when"))[0] == "Miss Tuttle, done at 1:08"
}

test "taking back never refills the pot, rewinds the clock or reaches another day" {
  tab = open_game()
  dispatch(tab, "tuttle")
  tab.click("Spoonful for Dr Lin")
  tab.press("z")
  expect pot(tab) == "8 spoonfuls"

  dispatch(tab, "pomfret")
  expect tab.is_visible("Take back the last order")
  expect run(tab) == "1:20"
  expect not tab.is_visible("Take back the last order")
  tab.press("z")
  expect time(tab) == "1:20"

  dispatch(tab, "singh")
  choose_day(tab, "friday")
  tab.press("z")
  expect time(tab) == "1:00"
}
