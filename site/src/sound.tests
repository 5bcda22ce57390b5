import test_tabs
import ./playing { dispatch, open_game, pot, run }

with test_tabs

test "sound stays off over a reload, and the game plays the same with it on" {
  tab = open_game()
  tab.click("Turn sound on")
  tab.click("Turn sound off")
  tab.click("Spoonful for Dr Lin")
  tab.reload()
  tab.click("Turn sound on")
  tab.click("Spoonful for Dr Lin")
  dispatch(tab, "tuttle")
  expect [run(tab), run(tab)] == ["1:08", "1:20"]
  expect pot(tab) == "7 spoonfuls" and tab.is_visible("Turn sound off")
}
