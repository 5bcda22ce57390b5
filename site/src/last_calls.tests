import test_tabs { BrowserTab, css }
import ./playing { choose_to_walk, open_game, run, run_to, send_on_foot }

with test_tabs

fn heading(tab: BrowserTab) -> Text { tab.texts(css(".orders h2")).join("") }

// It's 1:26, with Mr Singh in the drain and Miss Tuttle in the burrow.
fn open_at_two_last_calls() -> BrowserTab {
  tab = open_game()
  send_on_foot(tab, "singh")
  tab.press_in("The burrow", "enter")
  send_on_foot(tab, "tuttle")
  run_to(tab, "1:26")
  tab
}

fn send_both_out(tab: BrowserTab) {
  for (name, arrival) in [("Miss Tuttle", "1:41"), ("Mr Singh", "1:34")] {
    expect heading(tab) == "{name} → the staff room"
    expect tab.texts(css(".choice .ends")).has("there at {arrival}")
    choose_to_walk(tab)
  }

  expect tab.texts(css(".trouble[aria-pressed=true] strong")) == ["Jammed bell"]
  expect heading(tab) == "Who'll see to it?"
  run_to(tab, "3:30")
  expect tab.texts(css(".totals dd")) == ["1 of 9", "9 of 9", "0"]
}

test "two last calls in one minute are offered their ways out in turn" {
  send_both_out(open_at_two_last_calls())
}

test "both can be declined, and winding back offers both again" {
  tab = open_at_two_last_calls()
  tab.click("Never mind")
  expect heading(tab) == "Mr Singh → the staff room"
  tab.click("Never mind")
  expect tab.texts(css(".trouble[aria-pressed=true] strong")) == ["Jammed bell"]
  expect run(tab) == "1:36"
  expect tab.texts(css(".who-singh .doing, .who-tuttle .doing"))
    == ["Stuck in the drain", "Stuck in the burrow"]
  tab.click("Wind back to 1:26")
  send_both_out(tab)
}
