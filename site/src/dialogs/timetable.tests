import test_tabs { wait }
import ../playing { open_game, time }

with test_tabs

test "the clock doesn't run while a day is being chosen" {
  tab = open_game()
  tab.click("Run the clock")
  tab.click("Choose a day")
  wait(5s)
  tab.click("Back to Monday")
  expect time(tab) == "1:00"
}
