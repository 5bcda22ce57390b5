import test_tabs { BrowserTab, css, wait }
import ./looking { Screen, open_screen }
import ./playing {
  choose_to_walk, find_all, heading, load_flask, news, open_game, pick, run, run_to, send_on_foot,
  soup, time,
}

with test_tabs

fn card(tab: BrowserTab, surname: Str) -> List<Text> {
  tab.texts(css(".who-{surname} :is(.doing, .remedy, .relief, .send)"))
}

// It's 1:36, and he's size 3.
fn strand_singh(tab: BrowserTab) {
  send_on_foot(tab, "singh")
  run_to(tab, "1:26")
  expect tab.count(css(".offer")) == 0
  expect run(tab) == "1:36"
}

test "the flask is sent to someone who's stuck, and a spoonful frees them" {
  tab = open_game()
  strand_singh(tab)
  expect card(tab, "singh")
    == ["Stuck in the drain", "1 spoonful would free him", "The flask is empty"]
  load_flask(tab, "Miss Tuttle", 0)
  expect card(tab, "singh")[2] == "The flask is empty"
  for _ in 0..2 { tab.click("Fill flask, Miss Tuttle") }
  tab.click("Send the flask to Mr Singh")
  expect heading(tab) == "Miss Tuttle → the drain"
  expect tab.texts(css(".choice .ends")).last() == "there at 1:45"
  choose_to_walk(tab)
  expect card(tab, "singh")[2] == "The flask is already bound here"
  expect tab.is_disabled("Spoonful for Mr Singh")

  expect run(tab) == "1:45" and card(tab, "singh")[2] == "The flask is here"
  tab.click("Spoonful for Mr Singh")
  expect tab.texts(css(".who-singh .size")) == ["2 teacup"] and soup(tab) == (7, 1)
  expect card(tab, "singh") == ["Must leave the drain by 2:11"]
  expect news(tab) == ["Miss Tuttle freed Mr Singh in the drain!"]
  tab.reload()
  expect news(tab) == ["Miss Tuttle freed Mr Singh in the drain!"]

  tab.click("Back to the pot, Mr Singh")
  tab.click("Back to the pot, Miss Tuttle")
  expect card(tab, "singh") + card(tab, "tuttle")
    == List.filled(2, "Free at 1:54, in the staff room")
  run_to(tab, "3:30")
  expect tab.texts(css(".totals dd"))[1..] == ["8 of 9", "0"] and tab.is_visible("The rescues")
  expect tab.texts(css(".rescue")) == [
    "Miss Tuttle freed Mr Singh in the drain at 1:45. The pop was heard in every sink in the building.",
  ]
}

test "a last call offers a spoonful, which is no rescue" {
  tab = open_game()
  load_flask(tab, "Mr Singh", 1)
  send_on_foot(tab, "singh")
  run_to(tab, "1:20")
  expect tab.count(css(".offer")) == 0
  expect run(tab) == "1:26" and tab.count(css(".choice")) > 0
  tab.click("Give Mr Singh a spoonful")
  expect tab.texts(css(".who-singh .size")) == ["1 crouton"]
  expect card(tab, "singh") == ["Must leave the drain by 2:22"]
  expect news(tab).is_empty() and tab.count(css(".offer")) == 0
  run_to(tab, "3:30")
  expect tab.count(css(".rescue")) == 0
}

test "a crouton who's stuck with the flask waits to grow, and then frees herself" {
  tab = open_game()
  load_flask(tab, "Miss Tuttle", 1)
  tab.click("The burrow")
  send_on_foot(tab, "tuttle")
  run_to(tab, "1:26")
  expect tab.count(css(".offer")) == 0 and tab.is_disabled("Spoonful for Miss Tuttle")
  if each(false, true) {
    tab.set_frame_rate(60)
    tab.click("Run the clock")
    wait(800ms)
    tab.click("Stop the clock")
    expect time(tab) == "1:28" and news(tab) == ["Miss Tuttle is stuck in the burrow."]
    expect card(tab, "tuttle")
      == ["Stuck in the burrow", "Big enough for soup at 1:30", "The flask's holder is stuck"]
  }

  expect run(tab) == "1:30" and card(tab, "tuttle")[1] == "1 spoonful would free her"
  tab.click("Give Miss Tuttle a spoonful")
  expect news(tab).has("Miss Tuttle freed herself in the burrow!")
  expect card(tab, "tuttle") == ["Must leave the burrow by 1:56"]
  expect [run(tab), run(tab), run(tab)] == ["1:36", "1:50", "1:56"]

  // She lingers, so she's stuck again by the bell.
  run_to(tab, "3:30")
  expect tab.texts(css(".totals dd"))[1..] == ["8 of 9", "1"]
  expect tab.texts(css(".rescue")) == [
    "Miss Tuttle freed herself in the burrow at 1:30. The mice are calling it the best picnic that they weren't asked to.",
  ]

  // She grew and shrank in the same minute.
  expect tab.attribute(css(".who-tuttle .growth-line"), "d")
    == "M0 40V33H30V26V33H60V26H90V19H120V12H150V5H150V40"
}

test "the clock stops only once for someone who's left stuck with the flask" {
  tab = open_game()
  load_flask(tab, "Mr Singh", 2)
  send_on_foot(tab, "singh")
  run_to(tab, "1:26")
  expect [run(tab), run(tab), run(tab), run(tab)] == ["1:27", "1:36", "1:50", "2:08"]
  expect card(tab, "singh")[1] == "2 spoonfuls would free him"
  run_to(tab, "3:30")
  expect card(tab, "singh") == ["Stuck in the drain"] and tab.count(css(".offer")) == 0
}

test "the flask can be sent with too little in it, and its spoonful leaves them stuck" {
  tab = open_game()
  send_on_foot(tab, "singh")
  run_to(tab, "2:08")
  expect card(tab, "singh")[1] == "2 spoonfuls would free him"
  tab.click("Spoonful for Miss Tuttle")
  load_flask(tab, "Miss Tuttle", 1)
  tab.click("Send the flask to Mr Singh")
  choose_to_walk(tab)
  run_to(tab, "2:17")
  tab.click("Give Mr Singh a spoonful")
  expect card(tab, "singh")[..2] == ["Stuck in the drain", "1 spoonful would free him"]
}

test "someone who's stuck is offered a spoonful first, unless a colleague has been picked" {
  (his, hers) = ("Give Mr Singh a spoonful", "Give Miss Tuttle a spoonful")
  tab = open_game()
  load_flask(tab, "Mr Singh", 2)
  send_on_foot(tab, "singh")
  tab.press_in("The drain", "enter")
  send_on_foot(tab, "tuttle")
  run_to(tab, "1:57")
  expect tab.texts(css(".spoons button")) == [his, hers]
  pick(tab, "tuttle")
  expect tab.texts(css(".spoons button")) == [hers, his]
}

test "sending the flask says why, if its holder can't get there" {
  tab = open_game()
  strand_singh(tab)
  load_flask(tab, "Mrs Pomfret", 1)
  tab.click("Send the flask to Mr Singh")
  expect tab.count(css(".choice")) == 0
  expect tab.texts(css(".refusal"))
    == ["Mrs Pomfret would be size 5 at 1:38, and the pipe only takes up to size 2."]
}

test "the keyboard can send the flask, and carries on to the routes" {
  tab = open_game()
  strand_singh(tab)
  load_flask(tab, "Miss Tuttle", 1)
  tab.press_in("Send the flask to Mr Singh", "enter")
  for key in ["tab", "tab", "enter"] { tab.press(key) }
  expect card(tab, "singh")[2] == "The flask is already bound here"
}

test "a finger can carry out a rescue, on a phone" {
  set_time_limit(120s)
  tab = open_game()
  tab.resize(360, 740)
  strand_singh(tab)
  for label in [
    "Take flask, Miss Tuttle",
    "Fill flask, Miss Tuttle",
    "Send the flask to Mr Singh",
  ] {
    tab.tap(label)
  }

  // The routes come up under the finger, so a tap at once would count as a double press.
  wait(1s)
  tab.tap(css(".orders li:last-child .choice"))
  run_to(tab, "1:45")
  expect not tab.overflows_horizontally(css("html"))
  tab.tap(each("Spoonful for Mr Singh", "Give Mr Singh a spoonful"))
  expect card(tab, "singh") == ["Must leave the drain by 2:11"]
}

const spoonful_offered = ".offer button:last-child"

test "when the clock stops for a rescue, the spoonful can be tapped without scrolling" {
  set_time_limit(120s)
  (width, height) = each((360, 640), (390, 844), (740, 360), (960, 900))
  screen = open_screen(width, height, has_touch: true)
  tab = screen.tab
  load_flask(tab, "Miss Tuttle", 1)
  tab.press_in("The burrow", "enter")
  send_on_foot(tab, "tuttle")
  screen.scroll_page(-5000.0)
  run_to(tab, "1:26")
  expect run(tab) == "1:30" and tab.texts(css(spoonful_offered)) == ["Give Miss Tuttle a spoonful"]
  screen.tap(spoonful_offered)
  expect tab.texts(css(".who-tuttle .size")) == ["1 crouton"] and soup(tab) == (8, 0)
}

test "a rescue that the flask has come for is in view on a phone, and leaves the cards in reach" {
  set_time_limit(120s)
  screen = open_screen(360, 640, has_touch: true)
  tab = screen.tab
  strand_singh(tab)
  load_flask(tab, "Miss Tuttle", 2)
  tab.tap("Send the flask to Mr Singh")
  wait(1s)
  choose_to_walk(tab)
  screen.scroll_page(-5000.0)
  expect run(tab) == "1:45" and tab.texts(css(spoonful_offered)) == ["Give Mr Singh a spoonful"]
  expect screen.shows(spoonful_offered)
  expect_cards_in_reach(screen)
  screen.tap(spoonful_offered)
  expect tab.texts(css(".who-singh .size")) == ["2 teacup"] and soup(tab) == (7, 1)
}

test "a rescue that's declined gets out of the way, and comes back if the clock is wound back" {
  set_time_limit(120s)
  screen = open_screen(360, 640, has_touch: true)
  tab = screen.tab
  load_flask(tab, "Mr Singh", 1)
  send_on_foot(tab, "singh")
  run_to(tab, "1:27")
  screen.scroll_page(-5000.0)
  expect screen.shows(spoonful_offered)
  match each("button", "key", "clock") {
    "button" => screen.tap(".not-now")
    "key" => {
      // The first Escape only closes the routes.
      tab.press("1")
      tab.press("escape")
      expect screen.shows(spoonful_offered)
      tab.press("escape")
    }
    else => expect run(tab) == "1:36"
  }

  expect tab.bounding_box(css(".orders")).y > 640.0 and tab.is_visible("Give Mr Singh a spoonful")
  if time(tab) == "1:27" { expect run(tab) == "1:36" }
  tab.click("Wind back to 1:27")
  screen.tap(spoonful_offered)
  expect news(tab).has("Mr Singh freed himself in the drain!")
}

fn expect_cards_in_reach(screen: Screen) {
  buttons = find_all(screen.tab, "button", parent: ".roster")
  expect buttons.size >= 18
  for button in buttons {
    // This puts it just under the top bar, or as near as the page will go.
    bar = screen.tab.bounding_box(css(".top"))
    screen.scroll_page(screen.tab.bounding_box(css(button)).y - bar.height)
    expect screen.shows(button)
  }
}
