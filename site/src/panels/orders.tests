import random
import test_tabs { BrowserTab, css }
import ../looking { Screen, open_screen, windows }
import ../playing { dispatch, find_all, heading, pick, run }
import ../rules/choices { Goal }
import ../rules/samples { day_before_last_calls, random_day, random_goal, run_until }
import ../rules/school { Place }
import ../storing { read_save, take_up }

with test_tabs

// Each route can be scrolled to, and the heading and "Never mind" stay in view all the while.
fn expect_routes_in_reach(screen: Screen) {
  for position in 1..=screen.tab.count(css(".choice")) {
    expect screen.shows(".orders h2") and screen.shows(".dismiss")
    expect screen.scroll_orders_to(".orders li:nth-child({position}) .choice")
  }

  expect screen.shows(".orders h2") and screen.shows(".dismiss")
}

test "on a phone on its side, the routes can be read, reached and put away" {
  set_time_limit(120s)
  (width, height) = each((740, 360), (667, 375))
  screen = open_screen(width, height, has_touch: true)
  tab = screen.tab
  tab.tap(css(".who-singh .pick"))
  expect heading(tab) == "Mr Singh → Key down the drain"
  expect tab.texts(css(".choice .ends")) == ["done at 1:10", "done at 1:11", "done at 1:14"]
  expect_routes_in_reach(screen)
  screen.tap(".dismiss")
  expect tab.texts(css("time, #run, .choice")) == ["1:00", "Run the clock"]
  expect tab.texts(css(".doing")) == List.filled(6, "In the staff room")

  tab.press_in("The classroom", "enter")
  dispatch(tab, "okafor")
  pick(tab, "singh")
  expect_routes_in_reach(screen)
  screen.tap(".dismiss")
  expect tab.count(css(".choice")) == 0 and tab.is_visible("Take back the last order")
}

test "on a small upright phone, six routes can be read, reached and put away" {
  set_time_limit(120s)
  screen = open_screen(375, 553, has_touch: true)
  screen.tab.press_in("The library", "enter")
  pick(screen.tab, "tuttle")
  expect screen.tab.count(css(".choice")) == 6
  expect_routes_in_reach(screen)
  screen.tap(".dismiss")
  expect screen.tab.texts(css(".doing, .choice")) == List.filled(6, "In the staff room")
}

test "in any window, wherever it's scrolled, any routes can be read, reached and closed" {
  set_time_limit(5m)
  (width, height) = each(windows)
  screen = open_screen(width, height, has_touch: width < 960)
  tab = screen.tab
  var rng = random.new(width * height)
  for scroll in [-5000.0, 300.0, 5000.0] {
    var day = random_day(edit rng)
    run_until(edit day, rng.below(100))
    errands = List.filled_by(40, _ => (Who.all[rng.below(6)], random_goal(day, edit rng)))
    (who, goal) = errands.max_by(((who, goal)) => choices.advise(day, who, goal).choices.size)
      else panic("no errands")
    take_up(tab, day)
    if scroll > 0.0 {
      // This leaves an order to take back.
      aim_at(tab, :go(:hall))
      tab.press(if who == :pomfret { "2" } else { "1" })
      tab.press_in(css(".orders li:last-child .choice"), "enter")
    }

    aim_at(tab, goal)
    tab.press("{Int(who) + 1}")
    screen.scroll_page(scroll)
    expect tab.count(css(".choice")) > 0
    expect_routes_in_reach(screen)
    saved = read_save(tab)
    screen.tap(".dismiss")
    expect tab.count(css(".choice")) == 0 and read_save(tab) == saved
  }
}

fn aim_at(tab: BrowserTab, goal: Goal) {
  match goal {
    :fix(mishap) => tab.press_in(css(".trouble", showing: mishap.title), "enter")
    :go(place) => {
      tab.press_in("The {place.label}", "enter")
      if tab.is_visible("Just go there") { tab.press_in("Just go there", "enter") }
    }
  }
}

test "in any window, wherever it's scrolled, everyone the clock stops for gets an offer in view" {
  set_time_limit(5m)
  (width, height) = each(windows)
  screen = open_screen(width, height, has_touch: width < 960)
  tab = screen.tab
  var rng = random.new(width * height)
  several = 2 + rng.below(4)

  // So many are in the belfry with the flask. Some are stuck, and the rest have their last call.
  for (count, stuck) in [(1, 1), (6, 6), (6, 0), (several, 1 + rng.below(several - 1))] {
    rooms = Who.all.map(who => if Int(who) < count { Place.belfry } else { :staff_room })
    take_up(tab, day_before_last_calls(rooms, :pomfret, early: Who.all[..stuck]))
    screen.scroll_page(-5000.0)
    screen.scroll_page(F64(rng.below(3) * 500))
    expect run(tab) == "1:26"
    for who in Who.all[stuck..count].reversed() {
      expect heading(tab) == "{who.full_name()} → the staff room"
      expect screen.shows(".orders h2") and screen.shows(".orders li:first-child .choice")
      expect shows_spoonful(screen, who)
      screen.tap(if rng.below(2) == 0 { ".dismiss" } else { ".orders li:first-child .choice" })
    }

    for who in Who.all[..stuck] { expect shows_spoonful(screen, who) }
  }
}

fn shows_spoonful(screen: Screen, who: Who) -> Bool {
  find_all(screen.tab, "button", parent: ".orders").any(
    button => screen.tab.texts(css(button)) == ["Give {who.full_name()} a spoonful"]
      and screen.shows(button)
  )
}
