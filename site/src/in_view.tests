import test_tabs { css }
import ./looking { Screen, open_screen }
import ./playing { soup }

with test_tabs

// Presses Tab or Shift+Tab from one control to another, and returns the names of those on the way.
// Each has to be in view while it has the focus.
fn tab_through(screen: Screen, key: Str, from: Str, to: Str) -> List<Text> {
  var names = List<Text>()
  screen.tab.focus(from)
  while not screen.tab.is_focused(to) {
    screen.tab.press(key)
    names.push(screen.tab.name_of(css(":focus")))
    expect screen.shows(":focus")
  }

  names
}

test "with the routes up in a narrow window, whatever Tab reaches is in view" {
  set_time_limit(120s)
  (width, height) = each((960, 900), (1024, 700))
  screen = open_screen(width, height)
  screen.tab.press("5")
  (first, last) = ("Choose a day", "Take flask, Miss Tuttle")
  names = tab_through(screen, "tab", first, last)
  expect names.count(name => name.starts_with("Spoonful for") or name.starts_with("Take flask"))
    == 12
  expect tab_through(screen, "shift+tab", last, first).size == names.size
  expect soup(screen.tab) == (9, 0) and screen.shows(".dismiss")
}
