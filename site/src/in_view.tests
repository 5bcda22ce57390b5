import test_tabs { css, role, wait }
import ./looking { Screen, open_screen, windows }
import ./playing { run, soup }
import ./rules/cast { Who }
import ./rules/samples { day_before_last_calls }
import ./rules/school { Place }
import ./storing { take_up }

with test_tabs

// Presses Tab or Shift+Tab from one control to another, and returns the names of those on the way.
// Each has to be in view while it has the focus.
fn tab_through(screen: Screen, key: Str, from: Str, to: Str) -> List<Text> {
  var names = List<Text>()
  screen.tab.focus(from)
  while not screen.tab.is_focused(to) {
    screen.tab.press(key)
    names.push(screen.tab.name_of(css(":focus")))
    expect screen.shows(":focus")
  }

  names
}

test "with the routes up in a narrow window, whatever Tab reaches is in view" {
  set_time_limit(120s)
  (width, height) = each((960, 900), (1024, 700))
  screen = open_screen(width, height)
  screen.tab.press("5")
  (first, last) = (role(:button, "Choose a day"), "Take flask, Miss Tuttle")
  names = tab_through(screen, "tab", first, last)
  expect names.count(name => name.starts_with("Spoonful for") or name.starts_with("Take flask"))
    == 12
  expect tab_through(screen, "shift+tab", last, first).size == names.size
  expect soup(screen.tab) == (9, 0) and screen.shows(".dismiss")
}

test "in any window, the focus can be seen with the routes or a rescue up, or the school zoomed" {
  set_time_limit(5m)
  (width, height) = each(windows)
  screen = open_screen(width, height)
  tab = screen.tab
  (first, last) = (role(:button, "Choose a day"), "Take flask, Miss Tuttle")
  tab.press_in("The library", "enter")
  tab.press("6")
  expect tab.count(css(".choice")) == 6
  expect tab_through(screen, "tab", first, last).size >= 48
  _ = tab_through(screen, "shift+tab", last, first)

  await_rescue(screen)
  expect run(tab) == "1:26"
  tab.press_in("Zoom in", "enter")
  _ = tab_through(screen, "shift+tab", last, first)
}

// At 1:26, Mrs Pomfret will be stuck in the belfry with the flask.
fn await_rescue(screen: Screen) {
  rooms = Who.all.map(who => if who == :pomfret { Place.belfry } else { :staff_room })
  take_up(screen.tab, day_before_last_calls(rooms, :pomfret, early: [:pomfret]))
}

test "the focus isn't hidden by routes or a rescue that come up over it, or lost when they go" {
  set_time_limit(5m)
  (width, height) = each(windows)
  screen = open_screen(width, height)
  tab = screen.tab
  for (control, key) in [
    ("Spoonful for Dr Lin", "5"),
    (css(".who-tuttle .pick"), "enter"),
    ("The drain", "6"),
  ] {
    focus_at_the_foot(screen, control)
    tab.press(key)
    expect screen.shows(":focus")
      and screen.shows(".dismiss")
      and screen.shows("li:first-child > .choice")
    tab.press("escape")
    expect screen.shows(":focus")
  }

  tab.press("5")
  tab.press_in("Never mind", "enter")
  expect screen.shows(":focus")

  await_rescue(screen)
  focus_at_the_foot(screen, "Spoonful for Dr Lin")
  tab.press("r")
  wait(1s)
  expect screen.shows(":focus") and screen.shows(".spoons button")
}

fn focus_at_the_foot(screen: Screen, control: Str) {
  screen.tab.focus(control)
  screen.tab.press("tab")
  screen.tab.press("shift+tab")
  box = screen.tab.bounding_box(control)
  screen.scroll_page(box.y + box.height - F64(screen.height))
}

test "the focus stays in view when the screen is turned on its side, and back" {
  screen = open_screen(360, 740)
  screen.tab.press("5")
  focus_at_the_foot(screen, "Spoonful for Dr Lin")
  for (width, height) in [(740, 360), (360, 740)] {
    screen.tab.resize(width, height)
    wait(100ms)
    turned = Screen { tab: screen.tab, width, height }
    expect turned.shows(":focus") and turned.shows(".dismiss")
  }
}

test "the focus isn't hidden by the news, where that lies over the school" {
  set_time_limit(120s)
  (width, height) = each((1081, 561), (1280, 620), (1280, 800))
  tab = open_screen(width, height).tab
  take_up(tab, day_before_last_calls(List.filled(6, Place.belfry), :pomfret))
  expect run(tab) == "1:26" and tab.count(css(".bulletin p")) == 6
  tab.focus("The school")
  for place in Place.all {
    tab.press("tab")
    expect not tab.bounding_box(css(".news")).overlaps(tab.bounding_box("The {place.label}"))
  }
}

test "the focus isn't hidden by the buttons at the foot of a dialog" {
  set_time_limit(120s)
  (width, height) = each((320, 320), (740, 360), (360, 640), (1081, 561))
  screen = open_screen(width, height)
  screen.tab.press_in("Choose a day", "enter")
  (first, last) = (css(".tile.soup-monday"), "Back to Monday")
  expect tab_through(screen, "tab", first, last).size == 6
  _ = tab_through(screen, "shift+tab", last, first)
}
