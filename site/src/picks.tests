import test_tabs { css, wait }
import ./playing { choose_day, dispatch, heading, open_game, pick, run, run_to, send_on_foot, time }

with test_tabs

test "a teacher of the right size is offered routes, goes, and fixes the trouble" {
  tab = open_game()
  pick(tab, "tuttle")
  expect heading(tab) == "Miss Tuttle → Key down the drain"
  expect tab.texts(css(".choice strong")) == ["By mouse hole", "By corridor and pipe"]
  expect tab.texts(css(".choice .directions")) == ["", "Via the kitchen."]
  expect tab.texts(css(".choice .ends")) == ["done at 1:08", "done at 1:16"]
  tab.click(css(".orders li:first-child .choice"))
  expect tab.texts(css(".when")) == ["Miss Tuttle, done at 1:08", "In the classroom, by 1:30"]
  expect tab.texts(css(".who-tuttle .doing")) == ["Free at 1:08, in the drain"]

  // She comes free while the class is still noisy, so the clock stops.
  expect run(tab) == "1:08"
  expect tab.texts(css(".tally")) == ["1 fixed, 0 missed"]
  expect tab.texts(css(".who-tuttle .doing")) == ["Must leave the drain by 1:56"]
}

test "a teacher outside the size range isn't offered the job" {
  tab = open_game()
  pick(tab, "quill")
  expect tab.count(css(".choice")) == 0
  expect tab.texts(css(".refusal")) == ["Ms Quill would be size 3, and this job needs size 1–2."]
  tab.click(css(".trouble:has(.range[aria-label='Size 4–5'])"))
  expect tab.count(css(".choice")) == 0
  expect tab.texts(css(".refusal")) == ["Ms Quill won't grow to size 4 in time."]
}

test "a route is refused when the teacher fits now, but won't on reaching the passage" {
  tab = open_game()
  expect run(tab) == "1:20"
  tab.set_frame_rate(60)
  tab.click("Run the clock")
  wait(800ms)
  pick(tab, "tuttle")
  tab.click("The burrow")
  expect time(tab) == "1:22"
  expect tab.texts(css(".choice strong")) == ["Carried by Mrs Pomfret"]
  expect tab.texts(css(".choice .directions"))[0] == "To the office, then by mouse hole."
  expect tab.texts(css(".choice .caution")) == ["Will be too big to get out again!"]
  expect tab.texts(css(".refusal")) == [
    "Another way is ruled out: Miss Tuttle would be size 2 at 1:30, and the mouse hole only takes up to size 1.",
  ]
}

test "someone a size too small can be sent ahead, to wait and grow" {
  tab = open_game()
  expect run(tab) == "1:20"
  tab.click("The belfry")
  pick(tab, "tuttle")
  expect tab.texts(css(".choice .ends"))[0] == "done at 1:37"
  expect tab.texts(css(".choice .caution"))[0] == "Waits until 1:30 to grow to size 2."
}

test "picking someone stops the clock, and running it drops a half-made order" {
  tab = open_game()
  tab.click("Run the clock")
  wait(1100ms)
  tab.click(css(".person.who-lin"))
  wait(5s)
  expect time(tab) == "1:03"
  expect heading(tab) == "Dr Lin → Key down the drain"
  tab.click("Run the clock")
  expect heading(tab) == "Time passes…"
  tab.click("Stop the clock")
  expect heading(tab) == "Who'll see to it?"
}

test "each card says how its teacher is placed for the trouble, and soup changes that" {
  tab = open_game()
  expect tab.texts(css(".verdict")) == [
    "Needs 3 spoonfuls", "Needs 2 spoonfuls", "Needs 2 spoonfuls", "Needs 1 spoonful",
    "Done at 1:10", "Done at 1:08",
  ]
  tab.click("Spoonful for Ms Quill")
  expect tab.texts(css(".who-quill .verdict")) == ["Done at 1:10"]

  // With the key in hand, the cards turn to the noisy class.
  dispatch(tab, "tuttle")
  expect tab.texts(css(".verdict"))
    == ["Done at 1:17", "Done at 1:20", "Done at 1:20", "Too small", "Too small", "Too small"]
}

test "a teacher who's called back finishes the job first, and gets no soup until they arrive" {
  tab = open_game()
  dispatch(tab, "tuttle")
  dispatch(tab, "pomfret")
  tab.click("Back to the pot, Mrs Pomfret")
  expect tab.texts(css(".who-pomfret .doing")) == ["Free at 1:24, in the staff room"]
  expect run(tab) == "1:20"
  expect tab.is_disabled("Spoonful for Mrs Pomfret")
  expect run(tab) == "1:24"
  expect not tab.is_disabled("Spoonful for Mrs Pomfret")
}

test "the picture draws the route that's pointed at, and keeps it once it's been taken" {
  tab = open_game()
  pick(tab, "tuttle")
  expect tab.count(css(".leg.preview")) == 1
  expect (tab.attribute(css(".leg.preview .dots"), "points") else "").contains("440,523 425,562")
  tab.hover(css(".orders li:last-child .choice"))
  expect tab.count(css(".leg.preview")) == 2
  expect (tab.attribute(css(".leg.preview:last-child .dots"), "points") else "").contains(
    "205,523 205,572"
  )
  tab.click(css(".orders li:last-child .choice"))
  expect tab.count(css(".leg.preview")) == 0 and tab.count(css(".leg.who-tuttle")) == 2
}

test "the picture crosses out the passage that someone wouldn't fit" {
  tab = open_game()
  pick(tab, "quill")
  expect tab.count(css(".blocked")) == 0
  tab.click("The loft")
  expect tab.attribute(css(".blocked polyline"), "points") == "268,523 268,360"
}

test "Never mind drops the picks, and sends nobody" {
  tab = open_game()
  pick(tab, "lin")
  tab.click("The gym")
  tab.click("Never mind")
  expect heading(tab) == "Who'll see to it?"
  expect tab.texts(css(".doing")) == List.filled(6, "In the staff room")
}

test "with no trouble waiting, a teacher is asked where to go, and needn't move to stay put" {
  tab = open_game()
  send_on_foot(tab, "singh")
  dispatch(tab, "pomfret")
  expect heading(tab) == "All in hand"
  pick(tab, "lin")
  expect heading(tab) == "Where should Dr Lin go?"
  tab.press_in("The staff room", "enter")
  expect tab.texts(css(".prompt")) == ["That's where Dr Lin will be anyway."]
  expect tab.count(css(".choice")) == 0
  expect tab.texts(css(".who-lin .verdict")) == ["No need to move"]
}

test "a trouble that's past saving gives way to one that isn't" {
  tab = open_game()
  expect run(tab) == "1:20"
  expect tab.texts(css(".trouble strong")) == ["Key down the drain", "Noisy class", "Jammed bell"]
  expect tab.texts(css(".trouble[aria-pressed=true] strong")) == ["Jammed bell"]
}

test "trouble is seen brewing twenty minutes ahead, and someone can be sent to wait for it" {
  tab = open_game()
  expect tab.texts(css(".rumor > *")) == ["Something in the belfry, at 1:20", "size 2–3"]
  expect tab.texts(css(".rumble")) == ["2–3 soon"]
  tab.click(css(".rumor"))
  dispatch(tab, "quill")
  run_to(tab, "1:20")
  expect tab.texts(css(".rumor span")) == ["Something in the kitchen, at 1:36"]
  pick(tab, "quill")
  expect tab.texts(css(".choice strong")) == ["Right here"]
  expect tab.texts(css(".choice .ends")) == ["done at 1:27"]
  expect tab.texts(css(".choice .caution")) == ["Will be too big to get out again!"]
}

test "someone can be sent ahead of brewing trouble to a room that already has other trouble" {
  tab = open_game()
  choose_day(tab, "thursday")
  expect tab.texts(css(".when")).has("In the hall, by 1:19")
  tab.click(css(".rumor", text: "Something in the hall, at 1:12 size 3–4"))
  pick(tab, "pomfret")
  expect heading(tab) == "Mrs Pomfret → the hall"
  expect tab.texts(css(".choice strong")) == ["Carried by Mr Okafor", "By corridor"]
  tab.click(css(".orders li:last-child .choice"))
  expect tab.texts(css(".who-pomfret .doing")) == ["Free at 1:04, in the hall"]
}

test "someone can just go to a room that has trouble, which stays open for anyone" {
  tab = open_game()
  tab.click("The classroom")
  expect tab.texts(css(".trouble[aria-pressed=true] strong")) == ["Noisy class"]
  tab.click("Just go there")
  pick(tab, "singh")
  expect tab.texts(css(".who-singh .verdict")) == ["There at 1:03"]
  expect tab.texts(css(".choice strong"))[0] == "By pipe"
  tab.click(css(".orders li:first-child .choice"))
  expect tab.texts(css(".who-singh .doing")) == ["Free at 1:03, in the classroom"]
  tab.click(css(".trouble.open", showing: "Noisy class"))
  expect tab.texts(css(".who-pomfret .verdict")) == ["Done at 1:17"]
}

test "someone who just goes there does no job until they're told to" {
  tab = open_game()
  pick(tab, "tuttle")
  tab.click("Just go there")
  expect tab.texts(css(".who-singh .verdict, .who-tuttle .verdict"))
    == ["There at 1:05", "There at 1:03"]
  tab.click(css(".orders li:first-child .choice"))
  run_to(tab, "1:20")
  expect tab.texts(css(".tally")) == ["0 fixed, 0 missed"]
  tab.click(css(".trouble.open", showing: "Key down the drain"))
  expect tab.texts(css(".who-tuttle .verdict")) == ["Done at 1:25"]
}

test "picking the trouble again goes back to fixing it" {
  tab = open_game()
  pick(tab, "tuttle")
  tab.click("Just go there")
  expect heading(tab) == "Miss Tuttle → the drain"
  expect not tab.is_visible("Just go there")
  tab.click(each(css(".trouble", showing: "Key"), css(".marker", text: "1–2"), "The drain"))
  expect heading(tab) == "Miss Tuttle → Key down the drain"
  expect tab.texts(css(".who-tuttle .verdict")) == ["Done at 1:08"]
}

test "the keyboard can just go there, and carries on to the routes" {
  tab = open_game()
  tab.press("6")
  tab.focus(css(".orders li:last-child .choice"))
  tab.press("tab")
  expect tab.is_focused("Just go there")
  tab.press(each("enter", "space"))
  for key in ["tab", "tab", "enter"] { tab.press(key) }
  expect tab.texts(css(".who-tuttle .doing")) == ["Free at 1:03, in the drain"]
}

test "a finger can just go there, on a phone" {
  tab = open_game()
  tab.resize(360, 740)
  tab.tap("Just go there")
  tab.tap(css(".who-tuttle .pick"))
  tab.tap(css(".orders li:first-child .choice"))
  expect tab.texts(css(".who-tuttle .doing")) == ["Free at 1:03, in the drain"]
}
