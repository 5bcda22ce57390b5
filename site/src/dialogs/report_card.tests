import test_tabs { css }
import ../playing {
  choose_day, dispatch, heading, load_flask, open_game, pick, run_to, time, win_monday,
}

with test_tabs

test "a perfect Monday is outstanding, and leads on to Tuesday" {
  tab = open_game()
  win_monday(tab)
  expect tab.texts(css(".stamp")) == ["Outstanding"]
  expect tab.count(css(".stamp .won")) == 3
  expect tab.texts(css(".totals dd")) == ["9 of 9", "7 of 9", "0"]
  expect tab.texts(css(".incidents .badge")) == List.filled(9, "Fixed")
  expect tab.texts(css(".who-tuttle .remark"))
    == ["Saw off 4 emergencies, and will be mentioning it for years."]

  // She grew at 1:30, 2:20, 2:50 and 3:24, and had soup at 1:50 and 2:54.
  expect tab.attribute(css(".who-tuttle .growth-line"), "d")
    == "M0 40V33H30V26H50V33H80V26H110V19H114V26H144V19H150V40"
  expect tab.count(css("dialog .who-tuttle [role=img] circle")) == 4
  expect tab.count(css("dialog .who-tuttle polygon")) == 2 and not tab.is_visible("The rescues")
  expect tab.attribute(css("dialog .who-tuttle [role=img] circle[cx='8']"), "cy") == "33"

  tab.click("Play Tuesday")
  expect tab.count(css("dialog")) == 0 and time(tab) == "1:00"
  expect tab.is_visible("Tuesday: Tomato soup") and tab.is_visible("0 fixed, 0 missed")
}

test "a bad day's report names what was missed and who was left in the drain" {
  tab = open_game()
  dispatch(tab, "tuttle")
  run_to(tab, "3:30")
  expect tab.texts(css(".stamp")) == ["Special measures"]
  expect tab.texts(css(".totals dd")) == ["1 of 9", "9 of 9", "1"]
  expect tab.texts(css(".incidents .story"))[..2] == [
    "Class 3B has been picked up by a seismograph.",
    "Miss Tuttle surfaced with the key, smelling of adventure.",
  ]
  expect tab.texts(css(".who-tuttle .remark"))
    == ["Is still in the drain, and will be teaching from there until further notice."]
  expect tab.texts(css(".who-quill .remark"))
    == ["Never left the staff room, but did finish the crossword."]
}

test "after the bell there's only the report, which can be closed and read again" {
  tab = open_game()
  run_to(tab, "3:30")
  tab.click("Close")
  expect tab.is_disabled("Spoonful for Dr Lin")
  pick(tab, "lin")
  tab.click("The gym")
  expect tab.count(css(".choice")) == 0
  tab.click("Read the report")
  tab.click("Try Monday again")
  expect tab.texts(css(".tag")) == ["5", "4", "4", "3", "2", "1"]
  expect heading(tab) == "Who'll see to it?"
}

test "pot luck's report offers another pot luck, but not the same one again" {
  set_time_limit(120s)
  tab = open_game()
  choose_day(tab, "pot_luck")
  run_to(tab, "3:30")
  expect tab.texts(css("dialog > footer button")) == ["Close", "Play Pot luck"]
  tab.click("Close")
  expect heading(tab) == "School's out"
  expect tab.texts(css("#run")) == ["Read the report"]
}

test "the chart has each spoonful that was swallowed, even at 1:00, and none that was only poured" {
  tab = open_game()
  load_flask(tab, "Mrs Pomfret", 4)
  for name in ["Mrs Pomfret", "Mrs Pomfret", "Dr Lin"] { tab.click("Spoonful for {name}") }
  run_to(tab, "3:30")
  expect tab.texts(css(".totals dd"))[1] == "6 of 9"
  expect tab.attribute(css(".who-pomfret .growth-line"), "d") == "M0 40V5V19H30V12H60V5H150V40"
  expect tab.count(css("dialog polygon[transform^='translate(0 ']")) == 3
  for place in ["translate(0 12)", "translate(0 19)"] {
    expect tab.count(css("dialog .who-pomfret polygon[transform='{place}']")) == 1
  }
}
