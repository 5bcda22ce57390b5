import test_tabs { BrowserTab, css }
import ../playing { dispatch, holder, load_flask, open_game, pick, run, soup, who_can_have_soup }
import ../storing { read_save }

with test_tabs

// Presses a button that's refused, and returns the reason that the card gives.
fn refusal(tab: BrowserTab, label: Str) -> Text {
  before = read_save(tab)
  expect tab.is_disabled(label)
  tab.press_in(label, "enter")
  expect read_save(tab) == before
  tab.texts(css(".why-not")).join("|")
}

test "the flask is taken, filled up to the holder's size, handed on and drunk from" {
  tab = open_game()
  expect tab.texts(css(".in-flask")) == ["0 in the flask"] and tab.count(css(".holding")) == 0
  load_flask(tab, "Mr Singh", 2)
  expect soup(tab) == (7, 2) and tab.texts(css(".who-singh .size")) == ["2 teacup"]
  expect tab.texts(css(".who-singh .holding")) == ["Has the flask: 2"]
  expect refusal(tab, "Fill flask, Mr Singh") == "Mr Singh can only hold 2 spoonfuls at size 2"
  expect refusal(tab, "Take flask, Miss Tuttle") == "Miss Tuttle can only hold 1 spoonful at size 1"

  load_flask(tab, "Ms Quill", 1)
  expect soup(tab) == (6, 3) and tab.count(css(".why-not")) == 0
  expect holder(tab) == ["Ms Quill"]
  tab.click("Spoonful for Dr Lin")
  expect soup(tab) == (5, 3)
  tab.click("Spoonful for Ms Quill")
  expect soup(tab) == (5, 2) and tab.texts(css(".who-quill .size")) == ["2 teacup"]
}

test "soup that has travelled is counted on the card, and can be had once the walk is over" {
  tab = open_game()
  load_flask(tab, "Ms Quill", 2)
  tab.click("The kitchen")
  pick(tab, "quill")
  tab.click(css(".choice", showing: "By corridor"))
  expect refusal(tab, "Spoonful for Ms Quill")
    == "Soup is only for someone who's free, at the pot or the flask"
  expect run(tab) == "1:04"
  expect tab.texts(css(".who-quill .verdict")) == ["Needs 1 spoonful"]
  expect tab.is_enabled("Back to the pot, Ms Quill")
  expect refusal(tab, "Fill flask, Ms Quill") == "The flask can only be filled in the staff room"
  expect refusal(tab, "Take flask, Dr Lin") == "The flask is in another room"
  tab.click("Spoonful for Ms Quill")
  expect soup(tab) == (7, 1)
  expect tab.texts(css(".who-quill :is(.size, .growth, .verdict)"))
    == ["2 teacup", "Size 3 at 1:34", "Done at 1:12"]
}

test "once the pot is empty everyone drinks from the flask, unless its holder has orders" {
  tab = open_game()
  load_flask(tab, "Mrs Pomfret", 5)
  for name in ["Mr Okafor", "Mr Okafor", "Mr Okafor", "Dr Lin"] { tab.click("Spoonful for {name}") }
  expect soup(tab) == (0, 5)
  tab.click("Spoonful for Dr Lin")
  expect soup(tab) == (0, 4) and tab.texts(css(".who-lin .size")) == ["2 teacup"]

  tab.click("The classroom")
  dispatch(tab, "pomfret")
  expect tab.count(css(":is(.spoon, .flask)[aria-disabled=false]")) == 0
  for label in ["Spoonful for Dr Lin", "Take flask, Ms Quill"] {
    expect refusal(tab, label) == "Mrs Pomfret has orders, so the flask has to wait"
  }

  // They're all too small to take four spoonfuls, until Mrs Pomfret has had one.
  tab.click("Take back the last order")
  expect who_can_have_soup(tab) == ["Mrs Pomfret", "Dr Lin", "Ms Quill", "Mr Singh"]
  expect refusal(tab, "Take flask, Ms Quill") == "Ms Quill can only hold 3 spoonfuls at size 3"
  tab.click("Spoonful for Mrs Pomfret")
  tab.click("Take flask, Ms Quill")
  expect tab.texts(css(".who-quill .holding")) == ["Has the flask: 3"]
}

test "the keyboard can take the flask and fill it, without moving the focus" {
  tab = open_game()
  tab.focus("Spoonful for Dr Lin")
  for key in ["tab", "enter", "space", "enter"] { tab.press(key) }
  expect soup(tab) == (7, 2) and tab.is_focused("Fill flask, Dr Lin")
}

test "a finger can take the flask and fill it on a phone, and is told why it can't fill any more" {
  tab = open_game()
  tab.resize(360, 740)
  tab.tap("Take flask, Miss Tuttle")
  for _ in 0..2 { tab.tap("Fill flask, Miss Tuttle") }
  expect soup(tab) == (8, 1) and tab.is_visible("Miss Tuttle can only hold 1 spoonful at size 1")
  expect not tab.overflows_horizontally(css("html"))
  tab.tap(css(".who-lin .pick"))
  expect tab.count(css(".why-not")) == 0
}

test "every verdict fits its pill, and the pill its card" {
  tab = open_game()
  for width in [360, 320, 390, 461, 821, 1081, 1280] {
    tab.resize(width, 740)
    expect tab.texts(css(".who-pomfret .verdict")) == ["Needs 3 spoonfuls"]
    expect not tab.overflows_horizontally(css(".verdict, html"))
    pill = tab.bounding_box(css(".who-pomfret .verdict"))
    card = tab.bounding_box(css(".teacher.who-pomfret"))
    expect card.x <= pill.x and pill.x + pill.width <= card.x + card.width
  }
}

test "Mrs Pomfret's name fits her card" {
  tab = open_game()
  for width in [320, 1081, 1100] {
    tab.resize(width, 740)
    expect not tab.overflows_horizontally(css(".who-pomfret .pick strong, html"))
  }
}

test "at any width, nothing on any card is cut off at its side" {
  set_time_limit(120s)
  tab = open_game()
  load_flask(tab, "Mrs Pomfret", 1)
  height = each(600, 700)
  for width in 320..=1800 by 20 {
    // The cards are narrowest just past a change of layout, which comes at a round number.
    tab.resize(if width == 320 { width } else { width + 1 }, height)
    expect not tab.overflows_horizontally(css("html, .teacher, .teacher > *, .pick > :not(svg)"))
  }
}
