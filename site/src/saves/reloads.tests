// What a reload or a crash brings back, and what happens to a save that can't be read.
import test_tabs { css, open_tab }
import ../playing { choose_day, dispatch, open_game, pot, run, time }
import ../storing { afternoon_key, one_spoonful_in, read_save, write_save }

with test_tabs

test "a reload carries on with the same orders, and doesn't refill the pot" {
  tab = open_game()
  tab.click("Spoonful for Dr Lin")
  tab.reload()
  expect pot(tab) == "8 spoonfuls"
  dispatch(tab, "tuttle")
  tab.reload()
  expect run(tab) == "1:08"
  tab.reload()
  expect time(tab) == "1:08" and tab.is_visible("1 fixed, 0 missed")
  expect tab.texts(css(".tag")) == ["5", "4", "3", "3", "2", "1"]
}

test "pot luck is the same afternoon after a reload, and another when it's chosen again" {
  tab = open_game()
  choose_day(tab, "pot_luck")
  troubles = tab.texts(css(".trouble"))
  tab.reload()
  expect tab.is_visible("Pot luck: Unidentified soup") and tab.texts(css(".trouble")) == troubles
  choose_day(tab, "pot_luck")
  expect tab.texts(css(".trouble")) != troubles
}

test "a save that comes back after a crash ends the greeting, but not help that was asked for" {
  tab = open_tab("/")
  is_asked_for = each(false, true)
  if is_asked_for {
    tab.click("To the staff room")
    tab.click("How to play")
  }

  write_save(tab, one_spoonful_in())
  expect tab.is_visible("Something got into the soup") == is_asked_for
  expect pot(tab) == "8 spoonfuls"
}

test "a save that breaks the rules is set aside, and Monday starts afresh" {
  tab = open_game()
  dispatch(tab, "tuttle")
  saved = read_save(tab) else panic("nothing was saved")

  // This would put a satchel-sized Miss Tuttle down the mouse hole.
  write_save(tab, saved.replace(`"size":1`, `"size":3`))
  tab.reload()
  expect tab.texts(css(".who-tuttle .doing")) == ["In the staff room"]
}

test "a save with a time that no afternoon could have is set aside" {
  (original, damaged) =
    each((`"free_at":8`, `"free_at":9223372036854775807`), (`"due":30`, `"due":9007199254740991`))
  tab = open_game()
  dispatch(tab, "tuttle")
  saved = read_save(tab) else panic("nothing was saved")
  write_save(tab, saved.replace(original, damaged), is_heard: false)
  tab.reload()
  expect tab.texts(css(".when")) == ["In the drain, by 1:25", "In the classroom, by 1:30"]
  tab.click("To the staff room")
  expect time(tab) == "1:00" and pot(tab) == "9 spoonfuls"
  dispatch(tab, "tuttle")
  expect run(tab) == "1:08" and tab.is_visible("1 fixed, 0 missed")
  expect tab.stored(:unsent, "{afternoon_key}.unread") == saved.replace(original, damaged)
}

test "a save that's cut short is set aside, and the welcome opens on a new Monday" {
  tab = open_game()
  choose_day(tab, "monday")
  saved = read_save(tab) else panic("nothing was saved")
  write_save(tab, saved[..90], is_heard: false)
  tab.reload()
  expect tab.is_visible("Something got into the soup")
  tab.click("To the staff room")
  expect tab.is_visible("Monday: Pea soup") and time(tab) == "1:00"
}
