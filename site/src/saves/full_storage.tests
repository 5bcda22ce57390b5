// What happens when the browser can't save, in one tab or two.
import random
import test_tabs { BrowserTab, css, wait }
import ../playing {
  choose_day, dispatch, holder, load_flask, open_game, open_two_tabs, pick, pot, run, soup, time,
  who_can_have_soup,
}
import ../storing { read_save, write_save }

with test_tabs

test "the game goes on when the browser has no room to save it" {
  tab = open_game()
  tab.set_storage_full(true)
  dispatch(tab, "tuttle")
  expect run(tab) == "1:08"
}

test "a spoonful that can't be saved isn't served, so a reload has none to put back" {
  tab = open_game()
  if each(true, false) { dispatch(tab, "tuttle") }
  tab.set_storage_full(true)
  tab.click("Spoonful for Dr Lin")
  expect tab.is_visible("This spoonful can't be saved")
  tab.click("Leave it in the pot")
  expect pot(tab) == "9 spoonfuls" and tab.texts(css(".who-lin .size")) == ["4 desk"]

  // Once there's room, the next one is saved, and the one that was left isn't.
  tab.set_storage_full(false)
  tab.click("Spoonful for Ms Quill")
  tab.reload()
  expect pot(tab) == "8 spoonfuls" and tab.texts(css(".tag")) == ["5", "4", "4", "2", "2", "1"]
}

test "nothing is done with the flask that can't be saved, unless the player agrees" {
  (button, decline, agreed) = each(
    ("Take flask, Dr Lin", "Leave it where it is", ((8, 1), "Dr Lin")),
    ("Fill flask, Ms Quill", "Leave it in the pot", ((7, 2), "Ms Quill")),
    ("Spoonful for Ms Quill", "Leave it in the flask", ((8, 0), "Ms Quill")),
  )
  tab = open_game()
  load_flask(tab, "Ms Quill", 1)
  tab.set_storage_full(true)
  tab.click(button)
  tab.click(decline)
  expect soup(tab) == (8, 1) and holder(tab) == ["Ms Quill"]
  tab.click(button)
  tab.click("Play on without saving")
  expect soup(tab) == agreed.0 and holder(tab) == [agreed.1]
  tab.reload()
  expect tab.is_visible("Something got into the soup")
}

// The saved afternoon has had one spoonful, and the one on the screen has had three.
fn play_on_without_saving(tab: BrowserTab) {
  tab.click("Spoonful for Dr Lin")
  tab.set_storage_full(true)
  tab.click("Spoonful for Dr Lin")
  tab.click("Play on without saving")
  tab.click("Spoonful for Dr Lin")
  expect pot(tab) == "6 spoonfuls" and tab.count(css("dialog")) == 0
}

test "playing on without saving gives up the old save, so its fuller pot can't come back" {
  tab = open_game()
  play_on_without_saving(tab)
  dispatch(tab, "lin")
  expect run(tab) == "1:08" and pot(tab) == "6 spoonfuls"
  tab.reload()
  expect tab.is_visible("Something got into the soup") and time(tab) == "1:00"
}

test "another tab drops an afternoon whose save is given up, and takes it up again once it's saved" {
  (first, second) = open_two_tabs()
  play_on_without_saving(first)
  expect second.texts(css(".doing")) == List.filled(6, "In the staff room")
  first.set_storage_full(false)
  dispatch(first, "pomfret")
  expect pot(second) == "6 spoonfuls"
}

test "another tab's Monday doesn't replace an afternoon that's being played without saving" {
  (first, second) = open_two_tabs()
  play_on_without_saving(first)
  expect run(first) == "1:08"
  first.set_storage_full(false)
  second.click("Spoonful for Ms Quill")
  expect pot(first) == "6 spoonfuls" and time(first) == "1:08"

  // Nor does it save over that Monday.
  first.click("Spoonful for Mrs Pomfret")
  second.reload()
  expect pot(first) == "5 spoonfuls" and pot(second) == "8 spoonfuls"
}

test "agreeing to lose one afternoon doesn't give up the save of a later one" {
  tab = open_game()
  play_on_without_saving(tab)
  tab.set_storage_full(false)
  choose_day(tab, "friday")
  expect run(tab) == "1:11"
  tab.set_storage_full(true)
  expect run(tab) == "1:25"
  tab.reload()
  expect tab.is_visible("Friday: Leftover soup") and time(tab) == "1:11"
}

test "the question about a spoonful goes when another tab replaces its afternoon" {
  (first, second) = open_two_tabs()
  first.set_storage_full(true)
  first.click("Spoonful for Dr Lin")
  expect first.is_visible("Play on without saving")
  first.set_storage_full(false)
  choose_day(second, "friday")
  expect not first.is_visible("Play on without saving")
  expect first.is_visible("Friday: Leftover soup") and pot(first) == "7 spoonfuls"
}

test "a yes doesn't give up a save that the tab hasn't heard of" {
  tab = open_game()
  monday = read_save(tab)
  choose_day(tab, "thursday")
  thursday = read_save(tab)
  write_save(tab, monday)
  tab.set_storage_full(true)
  tab.click("Spoonful for Dr Lin")
  tab.set_storage_full(false)
  write_save(tab, thursday, is_heard: false)
  tab.click("Play on without saving")
  expect read_save(tab) == thursday and pot(tab) == "8 spoonfuls"
  expect tab.is_visible("Thursday: Beetroot soup")
}

test "a tab whose save has failed still hears of another's spoonful" {
  (first, second) = open_two_tabs()
  first.set_storage_full(true)
  dispatch(first, "pomfret")
  first.set_storage_full(false)
  second.click("Spoonful for Dr Lin")
  expect pot(first) == "8 spoonfuls"
  first.hide()
  wait(1m)
  first.reload()
  expect pot(first) == "8 spoonfuls" and pot(second) == "8 spoonfuls"
}

type Deed = spoonful | order | take_back | tick | new_day | reload | fill_storage | free_storage

fn perform(tab: BrowserTab, deed: Deed) {
  match deed {
    :spoonful => if who_can_have_soup(tab).first() is some(name) {
      tab.click("Spoonful for {name}")
    }
    :order => {
      // Two clicks on a room in no time at all would zoom in, so this uses the keyboard.
      tab.press_in("The staff room", "enter")
      pick(tab, "tuttle")
      if tab.count(css(".choice")) == 0 { tab.press_in("The kitchen", "enter") }
      tab.click(css(".orders li:first-child .choice"))
    }
    :take_back => tab.press("z")
    :tick => {
      tab.press("r")
      wait(400ms)
      tab.press("r")
    }
    :new_day => choose_day(tab, "monday")
    :reload => tab.reload()
    :fill_storage | :free_storage => tab.set_storage_full(deed == :fill_storage)
  }
}

test "whatever two tabs and the storage do, the pot only falls, and by the spoonfuls served" {
  set_time_limit(120s)
  deeds = Deed.all.filter(deed => deed != :new_day)
  (first, second) = open_two_tabs()
  var left = 9, is_full = false
  var rng = random.new(each(0..4))
  for _ in 0..40 {
    (tab, other) = if rng.below(2) == 0 { (first, second) } else { (second, first) }
    deed = deeds[rng.below(deeds.size)]
    asks_for_soup = deed == :spoonful and not who_can_have_soup(tab).is_empty()
    perform(tab, deed)
    if deed is :fill_storage | :free_storage {
      perform(other, deed)
      is_full = deed == :fill_storage
    }

    if asks_for_soup {
      if is_full { tab.click("Leave it in the pot") } else { left -= 1 }
    }

    expected = left.with_noun("spoonful", "spoonfuls")
    expect pot(first) == expected and pot(second) == expected
  }
}

// One of two tabs, and what its player has been told.
data Player { tab: BrowserTab, is_unsaved: Bool = false }

fn progress(tab: BrowserTab) -> List<Text> { tab.texts(css("time, .spoonfuls, .tag")) }

// Returns whether they were asked to play on without saving, to which they always agree.
fn perform_and_agree(tab: BrowserTab, deed: Deed) -> Bool {
  perform(tab, deed)
  if deed == :reload and tab.is_visible("To the staff room") { tab.click("To the staff room") }
  is_asked = tab.is_visible("Play on without saving")
  if is_asked { tab.click("Play on without saving") }
  is_asked
}

test "a save only goes at a yes, and nothing in another tab touches an unsaved afternoon" {
  set_time_limit(120s)
  deeds = Deed.all.filter(deed => deed is not :order | :take_back)
  (first, second) = open_two_tabs()
  var players = [Player { tab: first }, Player { tab: second }]
  var rng = random.new(each(0..4))
  first.set_storage_full(true)
  for _ in 0..30 {
    turn = rng.below(2)
    (tab, other) = (players[turn].tab, players[1 - turn])
    (saved, elsewhere) = (read_save(tab), progress(other.tab))
    deed = if rng.below(3) == 0 { Deed.spoonful } else { deeds[rng.below(deeds.size)] }
    agreed = perform_and_agree(tab, deed)
    saved_now = read_save(tab)

    expect agreed or saved is none or saved_now is not none
    if other.is_unsaved { expect progress(other.tab) == elsewhere }
    if deed is :new_day | :reload or saved_now != saved { players[turn].is_unsaved = false }
    if agreed { players[turn].is_unsaved = true }
  }
}
