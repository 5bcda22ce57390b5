import test_tabs { BrowserTab, css, open_tab, wait }
import ./playing {
  choose_day, choose_to_walk, dispatch, heading, holder, load_flask, news, open_game, pick, run,
  run_to, send_on_foot, soup, time, win_monday,
}
import ./storing { read_grades, read_save, write_save }

with test_tabs

fn label(tab: BrowserTab) -> Text { tab.texts(css(".wind-back")).join("") }

// Tries to wind back in vain, and returns the reason that the page gives.
fn refusal(tab: BrowserTab) -> Text {
  facts = css("time, .pot, .bulletin, .agenda, .orders, .roster, .run")
  before = (tab.texts(facts), read_save(tab))
  expect tab.is_disabled(label(tab))
  tab.press("w")
  expect (tab.texts(facts), read_save(tab)) == before
  tab.texts(css(".snag")).join("|")
}

// Sets the clock running, and returns with it still running at `until`.
fn run_past(tab: BrowserTab, until: Str) {
  tab.set_frame_rate(20)
  tab.click("Run the clock")
  while time(tab) < until { wait(100ms) }
  expect time(tab) == until and tab.is_visible("Stop the clock")
}

test "winding back undoes a run once, and the order before it can be taken back" {
  tab = open_game()
  expect label(tab) == "Nothing to wind back" and refusal(tab) == "The clock hasn't run yet today"
  tab.click(css(".trouble", showing: "Noisy class"))
  dispatch(tab, "pomfret")
  expect run(tab) == "1:17" and tab.is_visible("1 fixed, 0 missed")
  tab.click("Wind back to 1:00")
  expect time(tab) == "1:00" and tab.is_visible("0 fixed, 0 missed")
  expect tab.texts(css(".who-pomfret .doing")) == ["Free at 1:17, in the classroom"]
  expect label(tab) == "Nothing to wind back" and tab.count(css(".snag")) == 0
  expect refusal(tab) == "It only goes back one run, so the clock has to run again first"
  tab.click("Take back the last order")
  expect tab.texts(css(".who-pomfret .doing")) == ["In the staff room"]
  expect tab.texts(css(".trouble.open strong")) == ["Key down the drain", "Noisy class"]
}

test "a last call that was run past is offered again, and the report forgets who was stuck" {
  tab = open_game()
  send_on_foot(tab, "singh")
  expect [run(tab), run(tab), run(tab), run(tab)] == ["1:14", "1:20", "1:26", "1:36"]
  expect tab.texts(css(".who-singh :is(.size, .doing)")) == ["3 satchel", "Stuck in the drain"]
  expect tab.is_visible("1 fixed, 1 missed")

  tab.click("Wind back to 1:26")
  expect tab.texts(css(".who-singh .size")) == ["2 teacup"] and tab.is_visible("1 fixed, 0 missed")
  expect tab.texts(css(".trouble strong")) == ["Noisy class", "Jammed bell"]
  expect tab.texts(css(".rumor span")) == ["Something in the kitchen, at 1:36"]
  expect news(tab) == ["Mr Singh is outgrowing the drain. It's now or never!"]
  expect heading(tab) == "Mr Singh → the staff room"
  expect tab.texts(css(".choice .ends")).last() == "there at 1:34"
  choose_to_walk(tab)
  run_to(tab, "3:30")
  expect tab.texts(css(".totals dd")) == ["1 of 9", "9 of 9", "0"]
}

test "winding back drops the orders given since the run, and the same run comes out the same" {
  tab = open_game()
  expect run(tab) == "1:20"
  first_time = tab.screen()
  tab.click(css(".trouble", showing: "Jammed bell"))
  dispatch(tab, "singh")
  pick(tab, "lin")
  tab.press("w")
  expect time(tab) == "1:00" and tab.texts(css(".doing")) == List.filled(6, "In the staff room")
  expect not tab.is_visible("Take back the last order") and tab.is_visible("Who'll see to it?")
  expect tab.texts(css(".rumor span")) == ["Something in the belfry, at 1:20"]
  expect run(tab) == "1:20" and tab.screen() == first_time
}

test "winding back passes over a run in which no minute passed" {
  tab = open_game()
  opening = news(tab)
  expect run(tab) == "1:20"
  tab.click("Run the clock")
  tab.click("Stop the clock")
  expect time(tab) == "1:20"
  tab.click("Wind back to 1:00")
  expect time(tab) == "1:00" and news(tab) == opening
}

test "a run in which no minute passed makes the orders final, and leaves nothing to wind back" {
  tab = open_game()
  send_on_foot(tab, "singh")
  expect tab.is_visible("Take back the last order")
  for _ in 0..2 { tab.press("r") }
  expect time(tab) == "1:00" and not tab.is_visible("Take back the last order")
  expect label(tab) == "Nothing to wind back"
}

test "winding back stops a running clock, but a refusal leaves one running" {
  tab = open_game()
  tab.click("Run the clock")
  expect refusal(tab) == "The clock hasn't run yet today" and tab.is_visible("Stop the clock")
  tab.click("Stop the clock")
  run_past(tab, "1:05")
  expect tab.count(css(".snag")) == 0
  tab.click("Wind back to 1:00")
  wait(10s)
  expect time(tab) == "1:00" and tab.is_visible("Run the clock")
}

test "winding back brings back older news, but not the offer for a last call that was answered" {
  tab = open_game()
  send_on_foot(tab, "singh")
  run_to(tab, "1:26")
  last_call = news(tab)
  choose_to_walk(tab)
  if each(false, true) {
    run_past(tab, "1:28")
    tab.click("Stop the clock")
  }

  expect run(tab) == "1:34" and news(tab) != last_call
  tab.press("w")
  expect news(tab) == last_call and tab.count(css(".choice")) == 0
}

test "the reason for not winding back is a tooltip, and a press shows it for a few seconds" {
  tab = open_game()
  tab.focus("Nothing to wind back")
  expect tab.attribute("Nothing to wind back", "data-tip") == "The clock hasn't run yet today"
  tab.press("enter")
  expect tab.texts(css(".snag")) == ["The clock hasn't run yet today"]
  wait(7s)
  expect tab.count(css(".snag")) == 0
}

test "the help lists the key for winding back, which does nothing behind a dialog" {
  tab = open_game()
  expect run(tab) == "1:20"
  tab.click("How to play")
  tab.click("Keys")
  expect tab.has_text(css("dialog details"), "Wind the clock back")
  tab.press("w")
  expect time(tab) == "1:20"
}

test "a finger can run past a last call and wind back, on a phone that never scrolls sideways" {
  set_time_limit(120s)
  tab = open_game()
  tab.resize(360, 740)
  tab.set_frame_rate(5)
  touch(tab, "Nothing to wind back")
  expect tab.is_visible("The clock hasn't run yet today")
  touch(tab, css(".who-singh .pick"))
  touch(tab, css(".orders li:last-child .choice"))
  for stop in ["1:14", "1:20", "1:26", "1:36"] { expect run_by_touch(tab) == stop }
  touch(tab, "Wind back to 1:26")
  expect tab.texts(css(".who-singh .size")) == ["2 teacup"] and tab.is_visible("1 fixed, 0 missed")
  touch(tab, css(".orders li:last-child .choice"))
  expect tab.texts(css(".who-singh .doing")) == ["Free at 1:34, in the staff room"]
  while run_by_touch(tab) < "3:30" {}
  expect tab.texts(css(".totals dd")) == ["1 of 9", "9 of 9", "0"]
}

// It waits afterward, since two taps at once would count as a double press.
fn touch(tab: BrowserTab, target: Str) {
  tab.tap(target)
  wait(1s)
  expect not tab.overflows_horizontally(css("html"))
}

fn run_by_touch(tab: BrowserTab) -> Text {
  touch(tab, "Run the clock")
  while tab.is_visible("Stop the clock") { wait(1s) }
  time(tab)
}

test "a second tab follows a wind-back, and so does a reload" {
  first = open_game()
  second = open_tab("/")
  if each(false, true) {
    expect run(first) == "1:20" and time(second) == "1:20"
  } else {
    run_past(first, "1:05")
  }

  first.click("Wind back to 1:00")
  expect time(first) == "1:00" and time(second) == "1:00" and time(open_tab("/")) == "1:00"
  first.reload()
  expect time(first) == "1:00" and label(first) == "Nothing to wind back"
}

const not_run_here = "The clock hasn't run since this page was loaded, or another tab saved"

test "there's nothing to wind back after a reload, after the bell or on a new day" {
  set_time_limit(120s)
  tab = open_game()
  expect run(tab) == "1:20"
  tab.reload()
  expect time(tab) == "1:20" and label(tab) == "Nothing to wind back"
  expect refusal(tab) == not_run_here
  run_to(tab, "3:30")
  tab.click("Close")
  expect label(tab) == "Nothing to wind back" and refusal(tab) == "The final bell has rung"
  choose_day(tab, "monday")
  expect run(tab) == "1:20"
  choose_day(tab, "tuesday")
  expect label(tab) == "Nothing to wind back" and refusal(tab) == "The clock hasn't run yet today"
}

test "there's nothing to wind back after another tab's save, even one that this tab slept through" {
  first = open_game()
  expect run(first) == "1:20"
  second = open_tab("/")
  second.click("Spoonful for Dr Lin")
  expect label(first) == "Nothing to wind back" and refusal(first) == not_run_here

  fed = read_save(first)
  choose_day(first, "monday")
  expect run(first) == "1:20"
  write_save(first, fed, is_heard: false)
  first.click("Wind back to 1:00")
  expect time(first) == "1:20" and soup(first) == (8, 0) and first.is_visible(not_run_here)
  expect read_save(first) == fed
}

test "another tab hears of a wind-back to the very afternoon that was saved, and goes no further" {
  first = open_game()
  expect run(first) == "1:20"
  second = open_tab("/")
  run_past(second, "1:22")
  second.click("Wind back to 1:20")
  expect label(first) == "Nothing to wind back" and refusal(first) == not_run_here

  // It stops the other's clock too.
  first.click("Run the clock")
  run_past(second, "1:22")
  second.click("Wind back to 1:20")
  expect time(first) == "1:20" and first.is_visible("Run the clock")
}

test "a wind-back goes ahead when it can't be saved, as a take-back does" {
  tab = open_game()
  expect run(tab) == "1:20"
  tab.set_storage_full(true)
  tab.click("Wind back to 1:00")
  expect time(tab) == "1:00" and tab.count(css("dialog")) == 0
  tab.reload()
  expect time(tab) == "1:20"
}

test "winding back won't bring soup back, but the next run can be undone with that soup still spent" {
  (button, left) = each(
    ("Spoonful for Dr Lin", (7, 1)),
    ("Spoonful for Ms Quill", (8, 0)),
    ("Fill flask, Ms Quill", (7, 2)),
  )
  tab = open_game()
  load_flask(tab, "Ms Quill", 1)
  expect run(tab) == "1:20"
  tab.click(button)
  expect label(tab) == "Can't wind back now"
  expect refusal(tab)
    == "Soup has been served or poured since the clock ran, and it never goes back"
  expect run(tab) == "1:36"
  tab.click("Wind back to 1:20")
  expect time(tab) == "1:20" and soup(tab) == left
}

test "winding back won't put the flask down, or pass it to another room" {
  tab = open_game()
  expect run(tab) == "1:20"
  tab.click("Take flask, Ms Quill")
  expect refusal(tab) == "The flask has been taken since the clock ran, and it's never put down"

  tab.click("The kitchen")
  send_on_foot(tab, "lin")
  expect run(tab) == "1:23"
  tab.click("The kitchen")
  send_on_foot(tab, "quill")
  expect run(tab) == "1:27"
  tab.click("Take flask, Dr Lin")
  expect refusal(tab) == "Ms Quill has to take the flask back first"
  tab.click("Take flask, Ms Quill")
  tab.click("Wind back to 1:23")
  expect holder(tab) == ["Ms Quill"]
}

test "for handing the flask back, someone in a passage counts as in the room that they'd left" {
  tab = open_game()
  load_flask(tab, "Mr Singh", 1)
  tab.press_in("The classroom", "enter")
  tab.click("Just go there")
  send_on_foot(tab, "singh")
  tab.click("Back to the pot, Mr Singh")
  run_past(tab, "1:02")
  tab.click("Stop the clock")
  expect run(tab) == "1:06"
  tab.click("Take flask, Dr Lin")
  tab.click("Wind back to 1:02")
  expect holder(tab) == ["Mr Singh"] and soup(tab) == (8, 1)
}

test "winding back costs no stars, and leaves the best grades alone" {
  set_time_limit(120s)
  tab = open_game()
  expect run(tab) == "1:20"
  tab.press("w")
  expect read_grades(tab) is none
  win_monday(tab)
  expect tab.count(css(".stamp .won")) == 3
  best = read_grades(tab)
  tab.click("Close")
  tab.press("w")
  choose_day(tab, "monday")
  expect run(tab) == "1:20"
  tab.click("Wind back to 1:00")
  expect best is not none and read_grades(tab) == best
}
