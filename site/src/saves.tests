import test_tabs { css, wait }
import ./playing { dispatch, open_game, run, run_to, win_monday }

with test_tabs

test "a reload carries on with the same orders, and doesn't refill the pot" {
  tab = open_game()
  tab.click("Spoonful for Dr Lin")
  tab.reload()
  expect tab.texts(css(".spoonfuls")) == ["8 spoonfuls"]
  dispatch(tab, "tuttle")
  tab.reload()
  expect run(tab) == "1:08"
  tab.reload()
  expect tab.texts(css("time")) == ["1:08"] and tab.is_visible("1 fixed, 0 missed")
  expect tab.texts(css(".tag")) == ["5", "4", "3", "3", "2", "1"]
}

test "pot luck is the same afternoon after a reload, and another when it's chosen again" {
  tab = open_game()
  tab.click("Choose a day")
  tab.click(css(".tile.soup-pot_luck"))
  troubles = tab.texts(css(".trouble"))
  tab.reload()
  expect tab.is_visible("Pot luck: Unidentified soup") and tab.texts(css(".trouble")) == troubles
  tab.click("Choose a day")
  tab.click(css(".tile.soup-pot_luck"))
  expect tab.texts(css(".trouble")) != troubles
}

test "a worse try doesn't take away a day's stars" {
  set_time_limit(120s)
  tab = open_game()
  win_monday(tab)
  tab.click("Try Monday again")
  run_to(tab, "3:30")
  tab.reload()
  tab.click("Choose a day")
  expect tab.count(css(".tile.soup-monday .won")) == 3 and tab.count(css(".tile .won")) == 3
}

test "a save that breaks the rules is set aside, and Monday starts afresh" {
  tab = open_game()
  dispatch(tab, "tuttle")
  saved = tab.stored(:local, "soup.afternoon") else panic("nothing was saved")

  // This would put a satchel-sized Miss Tuttle down the mouse hole.
  tab.store(:local, "soup.afternoon", saved.replace(`"size":1`, `"size":3`))
  tab.reload()
  expect tab.texts(css(".who-tuttle .doing")) == ["In the staff room"]
}

test "the clock doesn't run while a day is being chosen" {
  tab = open_game()
  tab.click("Run the clock")
  tab.click("Choose a day")
  wait(5s)
  tab.click("Back to Monday")
  expect tab.texts(css("time")) == ["1:00"]
}

test "the game goes on when the browser has no room to save it" {
  tab = open_game()
  tab.set_storage_full(true)
  dispatch(tab, "tuttle")
  expect run(tab) == "1:08"
}
