import test_tabs { css }
import ../looking { Screen, open_screen }
import ../playing { dispatch, pick }

with test_tabs

// Each route can be scrolled to, and the heading and "Never mind" stay in view all the while.
fn expect_routes_in_reach(screen: Screen) {
  for position in 1..=screen.tab.count(css(".choice")) {
    expect screen.shows(".orders h2") and screen.shows(".dismiss")
    expect screen.scroll_orders_to(".orders li:nth-child({position}) .choice")
  }

  expect screen.shows(".orders h2") and screen.shows(".dismiss")
}

test "on a phone on its side, the routes can be read, reached and put away" {
  set_time_limit(120s)
  (width, height) = each((740, 360), (667, 375))
  screen = open_screen(width, height, has_touch: true)
  tab = screen.tab
  tab.tap(css(".who-singh .pick"))
  expect tab.texts(css(".orders h2")) == ["Mr Singh → Key down the drain"]
  expect tab.texts(css(".choice .ends")) == ["done at 1:10", "done at 1:11", "done at 1:14"]
  expect_routes_in_reach(screen)
  screen.tap(".dismiss")
  expect tab.texts(css("time, #run, .choice")) == ["1:00", "Run the clock"]
  expect tab.texts(css(".doing")) == List.filled(6, "In the staff room")

  tab.press_in("The classroom", "enter")
  dispatch(tab, "okafor")
  pick(tab, "singh")
  expect_routes_in_reach(screen)
  screen.tap(".dismiss")
  expect tab.count(css(".choice")) == 0 and tab.is_visible("Take back the last order")
}

test "so can six routes on a small upright phone" {
  set_time_limit(120s)
  screen = open_screen(375, 553, has_touch: true)
  screen.tab.press_in("The library", "enter")
  pick(screen.tab, "tuttle")
  expect screen.tab.count(css(".choice")) == 6
  expect_routes_in_reach(screen)
  screen.tap(".dismiss")
  expect screen.tab.texts(css(".doing, .choice")) == List.filled(6, "In the staff room")
}
