import test_tabs { BrowserTab, css }
import ../playing { dispatch, load_flask, open_game, run_to }

with test_tabs

fn style_of(tab: BrowserTab, selector: Str) -> Text {
  tab.attribute(css(selector), "style") else ""
}

test "a marker hangs in its own room, and its fuse burns down to the deadline" {
  tab = open_game()
  run_to(tab, "1:20")

  // The key has 5 of its 25 minutes left, and the bell has all of its time.
  expect tab.attribute(css(".marker.urgent:has(.fuse[width='11.2'])"), "transform")
    == "translate(207 592)"
  expect tab.attribute(css(".marker:has(.fuse[width='56.0'])"), "transform") == "translate(527 105)"
}

test "a teacher is drawn where they've gone, and at the size that they are" {
  tab = open_game()
  expect style_of(tab, ".person.who-tuttle").contains("523px")
  expect style_of(tab, ".person.who-tuttle .figure").contains("scale: 0.23")
  dispatch(tab, "tuttle")
  run_to(tab, "1:36")
  expect style_of(tab, ".person.who-tuttle").contains("672px")
  expect style_of(tab, ".person.who-tuttle .figure").contains("scale: 0.36")
}

test "the flask is drawn on the table, and then with whoever holds it, as full as it is" {
  tab = open_game()
  expect tab.count(css(".thermos")) == 1 and tab.count(css(".person .thermos")) == 0
  expect tab.attribute(css(".thermos .level"), "height") == "0"
  load_flask(tab, "Ms Quill", 2)
  expect tab.count(css(".thermos")) == 1 and tab.count(css(".person.who-quill .thermos")) == 1
  tab.click("Take flask, Mr Singh")
  expect tab.count(css(".thermos")) == 1
  expect tab.attribute(css(".person.who-singh .thermos .level"), "height") == "6"
}
