import random
import test_tabs { BrowserTab, css, open_blank_tab, open_tab, wait }
import ./playing {
  choose_day, dispatch, heading, holder, load_flask, mute, news, open_game, pick, pot, run, run_to,
  soup, time, who_can_have_soup, win_monday,
}
import ./rules/mishaps { Trouble }
import ./rules/samples { run_until, sample_day, work }
import ./storing { afternoon_key, grades_key, read_grades, read_save, save_of, take_up, write_save }

with test_tabs

test "a reload carries on with the same orders, and doesn't refill the pot" {
  tab = open_game()
  tab.click("Spoonful for Dr Lin")
  tab.reload()
  expect pot(tab) == "8 spoonfuls"
  dispatch(tab, "tuttle")
  tab.reload()
  expect run(tab) == "1:08"
  tab.reload()
  expect time(tab) == "1:08" and tab.is_visible("1 fixed, 0 missed")
  expect tab.texts(css(".tag")) == ["5", "4", "3", "3", "2", "1"]
}

test "pot luck is the same afternoon after a reload, and another when it's chosen again" {
  tab = open_game()
  choose_day(tab, "pot_luck")
  troubles = tab.texts(css(".trouble"))
  tab.reload()
  expect tab.is_visible("Pot luck: Unidentified soup") and tab.texts(css(".trouble")) == troubles
  choose_day(tab, "pot_luck")
  expect tab.texts(css(".trouble")) != troubles
}

test "a worse try doesn't take away a day's stars" {
  set_time_limit(120s)
  tab = open_game()
  win_monday(tab)
  tab.click("Try Monday again")
  run_to(tab, "3:30")
  tab.reload()
  tab.click("Choose a day")
  expect tab.count(css(".tile.soup-monday .won")) == 3 and tab.count(css(".tile .won")) == 3
}

test "stars are saved once there's room again, beside those that another tab has won" {
  set_time_limit(120s)
  tab = open_game()
  tab.set_storage_full(true)
  run_to(tab, "3:30")
  tab.set_storage_full(false)
  tab.store(:unsent, grades_key, `{"stars":[["friday",2]]}`)
  tab.click("Try Monday again")
  win_monday(tab)
  tab.reload()
  tab.click("Choose a day")
  expect tab.count(css(".tile.soup-monday .won")) == 3
  expect tab.count(css(".tile.soup-friday .won")) == 2
}

test "a save that breaks the rules is set aside, and Monday starts afresh" {
  tab = open_game()
  dispatch(tab, "tuttle")
  saved = read_save(tab) else panic("nothing was saved")

  // This would put a satchel-sized Miss Tuttle down the mouse hole.
  write_save(tab, saved.replace(`"size":1`, `"size":3`))
  tab.reload()
  expect tab.texts(css(".who-tuttle .doing")) == ["In the staff room"]
}

test "a save with a time that no afternoon could have is set aside too" {
  (original, damaged) =
    each((`"free_at":8`, `"free_at":9223372036854775807`), (`"due":30`, `"due":9007199254740991`))
  tab = open_game()
  dispatch(tab, "tuttle")
  saved = read_save(tab) else panic("nothing was saved")
  write_save(tab, saved.replace(original, damaged), is_heard: false)
  tab.reload()
  expect tab.texts(css(".when")) == ["In the drain, by 1:25", "In the classroom, by 1:30"]
  tab.click("To the staff room")
  expect time(tab) == "1:00" and pot(tab) == "9 spoonfuls"
  dispatch(tab, "tuttle")
  expect run(tab) == "1:08" and tab.is_visible("1 fixed, 0 missed")
  expect tab.stored(:unsent, "{afternoon_key}.unread") == saved.replace(original, damaged)
}

test "a save that's cut short is set aside, and the welcome opens on a new Monday" {
  tab = open_game()
  choose_day(tab, "monday")
  saved = read_save(tab) else panic("nothing was saved")
  write_save(tab, saved[..90], is_heard: false)
  tab.reload()
  expect tab.is_visible("Something got into the soup")
  tab.click("To the staff room")
  expect tab.is_visible("Monday: Pea soup") and time(tab) == "1:00"
}

test "the clock doesn't run while a day is being chosen" {
  tab = open_game()
  tab.click("Run the clock")
  tab.click("Choose a day")
  wait(5s)
  tab.click("Back to Monday")
  expect time(tab) == "1:00"
}

test "the game goes on when the browser has no room to save it" {
  tab = open_game()
  tab.set_storage_full(true)
  dispatch(tab, "tuttle")
  expect run(tab) == "1:08"
}

// Two tabs that are both on Monday at 1:00, with Miss Tuttle sent for the key.
fn open_two_tabs() -> (BrowserTab, BrowserTab) {
  first = open_game()
  dispatch(first, "tuttle")
  (first, open_tab("/"))
}

test "a second tab's save doesn't put a spoonful back in the pot" {
  (first, second) = open_two_tabs()
  first.click("Spoonful for Dr Lin")
  expect pot(second) == "8 spoonfuls"
  dispatch(second, "pomfret")
  first.reload()
  expect pot(first) == "8 spoonfuls" and first.count(css(".trouble.open")) == 0
}

test "a tab can't take back an order once another has served soup" {
  (first, second) = open_two_tabs()
  expect first.is_visible("Take back the last order")
  second.click("Spoonful for Dr Lin")
  first.press("z")
  first.reload()
  expect pot(first) == "8 spoonfuls"
  expect first.texts(css(".who-tuttle .doing")) == ["Free at 1:08, in the drain"]
}

test "a running clock stops for another tab's spoonful, and doesn't save over it" {
  (first, second) = open_two_tabs()
  first.click("Run the clock")
  wait(1s)
  second.click("Spoonful for Dr Lin")
  expect first.is_visible("Run the clock") and time(first) == "1:00"
  expect run(first) == "1:08"
  second.reload()
  expect pot(second) == "8 spoonfuls" and second.is_visible("1 fixed, 0 missed")
}

test "a tab that slept through another's spoonful catches up, and doesn't save over it" {
  tab = open_game()
  dispatch(tab, "tuttle")
  before = read_save(tab)
  tab.click("Spoonful for Dr Lin")
  after = read_save(tab)
  write_save(tab, before)
  tab.reload()
  expect pot(tab) == "9 spoonfuls"

  write_save(tab, after, is_heard: false)
  match each("order", "soup", "clock") {
    "order" => dispatch(tab, "pomfret")
    "soup" => tab.click("Spoonful for Ms Quill")
    else => _ = run(tab)
  }

  expect pot(tab) == "8 spoonfuls" and read_save(tab) == after
}

test "another tab's new day replaces this one's report and picks" {
  set_time_limit(120s)
  first = open_game()
  run_to(first, "3:30")
  second = open_tab("/")
  second.click("Read the report")
  second.click("Play Tuesday")
  expect first.count(css("dialog")) == 0 and first.is_visible("Tuesday: Tomato soup")
  expect news(first) == news(second)

  pick(first, "lin")
  second.click("Spoonful for {who_can_have_soup(second)[0]}")
  expect heading(first) == "Who'll see to it?"
}

test "a spoonful that can't be saved isn't served, so a reload has none to put back" {
  tab = open_game()
  if each(true, false) { dispatch(tab, "tuttle") }
  tab.set_storage_full(true)
  tab.click("Spoonful for Dr Lin")
  expect tab.is_visible("This spoonful can't be saved")
  tab.click("Leave it in the pot")
  expect pot(tab) == "9 spoonfuls" and tab.texts(css(".who-lin .size")) == ["4 desk"]

  // Once there's room, the next one is saved, and the one that was left isn't.
  tab.set_storage_full(false)
  tab.click("Spoonful for Ms Quill")
  tab.reload()
  expect pot(tab) == "8 spoonfuls" and tab.texts(css(".tag")) == ["5", "4", "4", "2", "2", "1"]
}

// The saved afternoon has had one spoonful, and the one on the screen has had three.
fn play_on_without_saving(tab: BrowserTab) {
  tab.click("Spoonful for Dr Lin")
  tab.set_storage_full(true)
  tab.click("Spoonful for Dr Lin")
  tab.click("Play on without saving")
  tab.click("Spoonful for Dr Lin")
  expect pot(tab) == "6 spoonfuls" and tab.count(css("dialog")) == 0
}

test "playing on without saving gives up the old save, so its fuller pot can't come back" {
  tab = open_game()
  play_on_without_saving(tab)
  dispatch(tab, "lin")
  expect run(tab) == "1:08" and pot(tab) == "6 spoonfuls"
  tab.reload()
  expect tab.is_visible("Something got into the soup") and time(tab) == "1:00"
}

test "another tab gives up that afternoon too, and takes it up again once it's saved" {
  (first, second) = open_two_tabs()
  play_on_without_saving(first)
  expect second.texts(css(".doing")) == List.filled(6, "In the staff room")
  first.set_storage_full(false)
  dispatch(first, "pomfret")
  expect pot(second) == "6 spoonfuls"
}

test "another tab's Monday doesn't replace an afternoon that's being played without saving" {
  (first, second) = open_two_tabs()
  play_on_without_saving(first)
  expect run(first) == "1:08"
  first.set_storage_full(false)
  second.click("Spoonful for Ms Quill")
  expect pot(first) == "6 spoonfuls" and time(first) == "1:08"

  // Nor does it save over that Monday.
  first.click("Spoonful for Mrs Pomfret")
  second.reload()
  expect pot(first) == "5 spoonfuls" and pot(second) == "8 spoonfuls"
}

test "agreeing to lose one afternoon doesn't give up the save of a later one" {
  tab = open_game()
  play_on_without_saving(tab)
  tab.set_storage_full(false)
  choose_day(tab, "friday")
  expect run(tab) == "1:11"
  tab.set_storage_full(true)
  expect run(tab) == "1:25"
  tab.reload()
  expect tab.is_visible("Friday: Leftover soup") and time(tab) == "1:11"
}

test "the question about a spoonful goes when another tab replaces its afternoon" {
  (first, second) = open_two_tabs()
  first.set_storage_full(true)
  first.click("Spoonful for Dr Lin")
  expect first.is_visible("Play on without saving")
  first.set_storage_full(false)
  choose_day(second, "friday")
  expect not first.is_visible("Play on without saving")
  expect first.is_visible("Friday: Leftover soup") and pot(first) == "7 spoonfuls"
}

test "a yes doesn't give up a save that the tab hasn't heard of" {
  tab = open_game()
  monday = read_save(tab)
  choose_day(tab, "thursday")
  thursday = read_save(tab)
  write_save(tab, monday)
  tab.set_storage_full(true)
  tab.click("Spoonful for Dr Lin")
  tab.set_storage_full(false)
  write_save(tab, thursday, is_heard: false)
  tab.click("Play on without saving")
  expect read_save(tab) == thursday and pot(tab) == "8 spoonfuls"
  expect tab.is_visible("Thursday: Beetroot soup")
}

test "a tab whose save has failed still hears of another's spoonful" {
  (first, second) = open_two_tabs()
  first.set_storage_full(true)
  dispatch(first, "pomfret")
  first.set_storage_full(false)
  second.click("Spoonful for Dr Lin")
  expect pot(first) == "8 spoonfuls"
  first.hide()
  wait(1m)
  first.reload()
  expect pot(first) == "8 spoonfuls" and pot(second) == "8 spoonfuls"
}

type Deed = spoonful | order | take_back | tick | new_day | reload | fill_storage | free_storage

fn perform(tab: BrowserTab, deed: Deed) {
  match deed {
    :spoonful => if who_can_have_soup(tab).first() is some(name) {
      tab.click("Spoonful for {name}")
    }
    :order => {
      // Two clicks on a room in no time at all would zoom in, so this uses the keyboard.
      tab.press_in("The staff room", "enter")
      pick(tab, "tuttle")
      if tab.count(css(".choice")) == 0 { tab.press_in("The kitchen", "enter") }
      tab.click(css(".orders li:first-child .choice"))
    }
    :take_back => tab.press("z")
    :tick => {
      tab.press("r")
      wait(400ms)
      tab.press("r")
    }
    :new_day => choose_day(tab, "monday")
    :reload => tab.reload()
    :fill_storage | :free_storage => tab.set_storage_full(deed == :fill_storage)
  }
}

test "whatever two tabs and the storage do, the pot only falls, and by the spoonfuls served" {
  set_time_limit(120s)
  deeds = Deed.all.filter(deed => deed != :new_day)
  (first, second) = open_two_tabs()
  var left = 9, is_full = false
  var rng = random.new(each(0..4))
  for _ in 0..40 {
    (tab, other) = if rng.below(2) == 0 { (first, second) } else { (second, first) }
    deed = deeds[rng.below(deeds.size)]
    asks_for_soup = deed == :spoonful and not who_can_have_soup(tab).is_empty()
    perform(tab, deed)
    if deed is :fill_storage | :free_storage {
      perform(other, deed)
      is_full = deed == :fill_storage
    }

    if asks_for_soup {
      if is_full { tab.click("Leave it in the pot") } else { left -= 1 }
    }

    expected = left.with_noun("spoonful", "spoonfuls")
    expect pot(first) == expected and pot(second) == expected
  }
}

// One of two tabs, and what its player has been told.
data Player { tab: BrowserTab, is_unsaved: Bool = false }

fn progress(tab: BrowserTab) -> List<Text> { tab.texts(css("time, .spoonfuls, .tag")) }

// Returns whether they were asked to play on without saving, to which they always agree.
fn perform_and_agree(tab: BrowserTab, deed: Deed) -> Bool {
  perform(tab, deed)
  if deed == :reload and tab.is_visible("To the staff room") { tab.click("To the staff room") }
  is_asked = tab.is_visible("Play on without saving")
  if is_asked { tab.click("Play on without saving") }
  is_asked
}

test "a save only goes at a yes, and nothing in another tab touches an unsaved afternoon" {
  set_time_limit(120s)
  deeds = Deed.all.filter(deed => deed is not :order | :take_back)
  (first, second) = open_two_tabs()
  var players = [Player { tab: first }, Player { tab: second }]
  var rng = random.new(each(0..4))
  first.set_storage_full(true)
  for _ in 0..30 {
    turn = rng.below(2)
    (tab, other) = (players[turn].tab, players[1 - turn])
    (saved, elsewhere) = (read_save(tab), progress(other.tab))
    deed = if rng.below(3) == 0 { Deed.spoonful } else { deeds[rng.below(deeds.size)] }
    agreed = perform_and_agree(tab, deed)
    saved_now = read_save(tab)

    expect agreed or saved is none or saved_now is not none
    if other.is_unsaved { expect progress(other.tab) == elsewhere }
    if deed is :new_day | :reload or saved_now != saved { players[turn].is_unsaved = false }
    if agreed { players[turn].is_unsaved = true }
  }
}

// An afternoon with a minute to go, in which none, one or both of two troubles were fixed.
fn nearly_over(fixed: Int) -> Day {
  jobs = [work(:quill, :copier), work(:tuttle, :biscuit)]
  troubles = [
    Trouble { mishap: :copier, begins: 0, due: 20 },
    Trouble { mishap: :biscuit, begins: 0, due: 20 },
  ]
  var day = sample_day(troubles: troubles).after(jobs[..fixed])
  run_until(edit day, 149)
  day
}

test "each bell with room saves that tab's best stars, and loses none of another's" {
  set_time_limit(120s)
  (first, second) = open_two_tabs()
  var rng = random.new(each(0..4))

  // For each day, the best that each tab has won, and the best that should have been saved.
  var won = List.filled(2, List.filled(Weekday.all.size, 0))
  var saved = List.filled(Weekday.all.size, 0)
  for _ in 0..10 {
    (turn, day, fixed, is_full) = (rng.below(2), rng.below(6), rng.below(3), rng.below(3) == 0)
    tab = if turn == 0 { first } else { second }
    take_up(tab, nearly_over(fixed), weekday: Weekday.all[day])
    tab.set_storage_full(is_full)
    expect run(tab) == "3:30"
    tab.set_storage_full(false)

    won[turn][day] = max(won[turn][day], [0, 1, 3][fixed])
    for i, stars in won[turn] {
      if not is_full { saved[i] = max(saved[i], stars) }
    }

    kept = json.decode<Record>(read_grades(tab) else `{}`)
    expect Weekday.all.map(weekday => kept.stars.get(weekday) else 0) == saved
  }
}

// Monday at 1:00, after a spoonful for Dr Lin.
fn one_spoonful_in() -> Text {
  var day = Day(Weekday.monday.setup(0))
  day.serve(:lin)
  save_of(day)
}

test "a save that comes back after a crash ends the greeting, but not help that was asked for" {
  tab = open_tab("/")
  is_asked_for = each(false, true)
  if is_asked_for {
    tab.click("To the staff room")
    tab.click("How to play")
  }

  write_save(tab, one_spoonful_in())
  expect tab.is_visible("Something got into the soup") == is_asked_for
  expect pot(tab) == "8 spoonfuls"
}

fn open_with_earlier_saves() -> BrowserTab {
  tab = open_blank_tab()
  tab.store(:local, afternoon_key, one_spoonful_in())
  tab.store(:local, grades_key, `{"stars":[["monday",3]]}`)
  mute(tab)
  tab.visit("/")
  tab
}

test "an afternoon and grades that an earlier version saved carry on" {
  set_time_limit(120s)
  tab = open_with_earlier_saves()
  expect pot(tab) == "8 spoonfuls" and tab.texts(css(".who-lin .size")) == ["3 satchel"]
  tab.click("Choose a day")
  expect tab.count(css(".tile.soup-monday .won")) == 3
  tab.click("Back to Monday")

  // The old pot doesn't come back, and a worse try leaves the old stars.
  tab.click("Spoonful for Dr Lin")
  run_to(tab, "3:30")
  tab.reload()
  expect pot(tab) == "7 spoonfuls"
  tab.click("Choose a day")
  expect tab.count(css(".tile.soup-monday .won")) == 3 and tab.count(css(".tile .won")) == 3
}

test "playing on without saving gives up an earlier version's save too" {
  tab = open_with_earlier_saves()
  if each(false, true) { dispatch(tab, "tuttle") }
  tab.set_storage_full(true)
  tab.click("Spoonful for Dr Lin")
  tab.click("Play on without saving")
  expect pot(tab) == "7 spoonfuls"
  tab.reload()
  expect tab.is_visible("Something got into the soup")
}

test "the flask ends take-backs, and is the same after a reload and in a second tab" {
  first = open_game()
  first.click("The classroom")
  dispatch(first, "pomfret")
  second = open_tab("/")
  first.click("Take flask, Miss Tuttle")
  expect not first.is_visible("Take back the last order") and holder(second) == ["Miss Tuttle"]
  dispatch(first, "singh")
  first.click("Fill flask, Miss Tuttle")
  expect not first.is_visible("Take back the last order")
  first.reload()
  for tab in [first, second] {
    expect soup(tab) == (8, 1) and holder(tab) == ["Miss Tuttle"]
  }

  choose_day(second, "monday")
  for tab in [first, second] { expect soup(tab) == (9, 0) and holder(tab).is_empty() }
}

test "an afternoon that was saved before there was a flask carries on, with one on the table" {
  tab = open_game()
  before_flasks = one_spoonful_in().replace(`,"flask":{"spoonfuls":0},"rescues":[]`, "")
  expect not before_flasks.contains("flask")
  write_save(tab, before_flasks, is_heard: false)
  tab.reload()
  expect soup(tab) == (8, 0) and holder(tab).is_empty()
  expect tab.texts(css(".who-lin .size")) == ["3 satchel"]
  load_flask(tab, "Dr Lin", 1)
  tab.reload()
  expect soup(tab) == (7, 1)
}

test "nothing is done with the flask that can't be saved, unless the player agrees" {
  (button, decline, agreed) = each(
    ("Take flask, Dr Lin", "Leave it where it is", ((8, 1), "Dr Lin")),
    ("Fill flask, Ms Quill", "Leave it in the pot", ((7, 2), "Ms Quill")),
    ("Spoonful for Ms Quill", "Leave it in the flask", ((8, 0), "Ms Quill")),
  )
  tab = open_game()
  load_flask(tab, "Ms Quill", 1)
  tab.set_storage_full(true)
  tab.click(button)
  tab.click(decline)
  expect soup(tab) == (8, 1) and holder(tab) == ["Ms Quill"]
  tab.click(button)
  tab.click("Play on without saving")
  expect soup(tab) == agreed.0 and holder(tab) == [agreed.1]
  tab.reload()
  expect tab.is_visible("Something got into the soup")
}

test "a tab that slept through a filling catches up, and doesn't pour it back" {
  tab = open_game()
  tab.click("Take flask, Ms Quill")
  before = read_save(tab)
  tab.click("Fill flask, Ms Quill")
  after = read_save(tab)
  write_save(tab, before)
  write_save(tab, after, is_heard: false)
  expect soup(tab) == (9, 0)
  tab.click(each("Take flask, Dr Lin", "Fill flask, Ms Quill"))
  expect soup(tab) == (8, 1) and read_save(tab) == after
}
