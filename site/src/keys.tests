import test_tabs { css, wait }
import ./playing { dispatch, find_all, heading, open_game, pick, run_to }

with test_tabs

test "the keys pick a teacher, drop the pick, and run the clock" {
  tab = open_game()
  tab.press("6")
  expect heading(tab) == "Miss Tuttle → Key down the drain"
  tab.press("escape")
  expect heading(tab) == "Who'll see to it?"
  tab.press("r")
  expect tab.is_visible("Stop the clock")
}

test "the keys do nothing behind a dialog, and Escape closes it" {
  tab = open_game()
  tab.click("Choose a day")
  tab.press("r")
  tab.press("escape")
  expect tab.count(css("dialog")) == 0 and tab.is_visible("Run the clock")
}

test "the keyboard can find out why someone can't have soup" {
  tab = open_game()
  tab.focus(css(".who-tuttle .pick"))
  tab.press("tab")
  wait(1s)
  expect tab.is_visible("Any smaller and we'd lose them")
}

test "no screen has a hint that only the pointer can bring up" {
  tab = open_game()
  dispatch(tab, "singh")
  match each("orders", "welcome", "timetable", "report") {
    "orders" => pick(tab, "tuttle")
    "welcome" => tab.click("How to play")
    "timetable" => tab.click("Choose a day")
    else => run_to(tab, "3:30")
  }

  expect tab.count(css("main [title], main title")) == 0
  expect tab.count(css("[data-tip]")) == tab.count(css("button[data-tip]:enabled"))
  expect tab.count(css("[data-tip]")) > 0
}

test "Space picks the room that has the focus, and doesn't scroll the page" {
  tab = open_game()
  tab.resize(360, 500)
  tab.focus("The landing")
  before = tab.bounding_box("The landing")
  tab.press("space")
  wait(1s)
  expect heading(tab) == "Who should go to the landing?"
  expect tab.bounding_box("The landing") == before
}

test "whatever acts as a button without being one answers Space as it does Enter" {
  set_time_limit(120s)
  tab = open_game()
  buttons = find_all(tab, "[role=button]:not(button)")
  expect buttons.size >= 16
  screens = ["enter", "space"].map(key => {
    tab.press("escape")
    buttons.map(button => {
      tab.press_in(css(button), key)
      tab.screen()
    })
  })

  expect Set.of(screens[0]).size == buttons.size
  for i, screen in screens[0] { expect screens[1][i] == screen }
}
