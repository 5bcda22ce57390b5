import test_tabs { css, open_tab, wait }
import ./playing { news, open_game, pick, pot, run, time }

with test_tabs

test "Monday's first job goes as README.md shows" {
  tab = open_game()
  expect tab.texts(css(".trouble[aria-pressed=true] strong")) == ["Key down the drain"]
  expect tab.is_visible("It needs size 1–2, for 5 minutes. Pick a teacher.")
  pick(tab, "tuttle")
  route = ".orders li:first-child .choice"
  expect tab.texts(css("{route} :is(strong, .ends)")) == ["By mouse hole", "done at 1:08"]
  tab.click(css(route))
  expect run(tab) == "1:08" and tab.is_visible("1 fixed, 0 missed")
  expect news(tab) == ["Miss Tuttle surfaced with the key, smelling of adventure."]
}

test "the picture names every place, and marks each tight passage with its limit" {
  tab = open_game()
  expect tab.count(css(".nameplate")) == 16
  expect tab.texts(css(".hatch.limit")) == List.filled(3, "≤3")
  expect tab.texts(css(".pipe.limit")) == List.filled(6, "≤2")
  expect tab.texts(css(".mouse_hole.limit")) == List.filled(7, "≤1")
}

test "a spoonful takes one size off one teacher, and one spoonful out of the pot" {
  tab = open_game()
  expect tab.texts(css(".tag")) == ["5", "4", "4", "3", "2", "1"]
  expect pot(tab) == "9 spoonfuls"
  tab.click("Spoonful for Dr Lin")
  expect tab.texts(css(".tag")) == ["5", "4", "3", "3", "2", "1"]
  expect tab.texts(css(".who-lin .size")) == ["3 satchel"]
  expect tab.texts(css(".who-lin .growth")) == ["Size 4 at 1:30"]
  expect pot(tab) == "8 spoonfuls"
  expect tab.is_disabled("Spoonful for Miss Tuttle")
}

test "the clock waits to be run, stops itself for new trouble, and people grow as it goes" {
  tab = open_game()
  wait(5s)
  expect time(tab) == "1:00"
  tab.click("Run the clock")
  wait(20s)
  expect time(tab) == "1:20"
  tab.click("Run the clock")
  wait(20s)
  expect time(tab) == "1:36"
  expect tab.texts(css(".tag")) == ["5", "5", "5", "4", "3", "2"]
}

test "each trouble shows its place, its deadline and its size range, most urgent first" {
  tab = open_game()
  expect tab.texts(css(".trouble strong")) == ["Key down the drain", "Noisy class"]
  expect tab.texts(css(".when")) == ["In the drain, by 1:25", "In the classroom, by 1:30"]
  expect tab.texts(css(".range .fits")) == ["1", "2", "4", "5"]
  expect tab.texts(css(".marker")) == ["1–2", "4–5"]
}

test "trouble that's left alone is missed, and the news says what came of it" {
  tab = open_game()
  tab.click("Run the clock")
  wait(20s)
  expect news(tab) == ["Jammed bell! If it doesn't ring, nobody can ever go home."]
  tab.click("Run the clock")
  wait(2s)
  expect news(tab) == ["The key is on its way to the sea."]
  expect tab.texts(css(".tally")) == ["0 fixed, 1 missed"]
  expect tab.texts(css(".trouble strong")) == ["Noisy class", "Jammed bell"]
}

test "a new player is told how to play, and one who's back goes straight to their game" {
  tab = open_tab("/")
  expect tab.is_visible("Something got into the soup")
  expect tab.texts(css(".lineup small"))
    == ["corridors only", "corridors only", "fits a hatch", "fits a pipe", "fits a mouse hole"]
  expect tab.texts(css(".advice strong"))[4..]
    == ["Soup travels", "Rescue the stuck", "Wind the clock back"]
  tab.click("To the staff room")
  tab.click("Spoonful for Dr Lin")
  tab.reload()
  expect not tab.is_visible("Something got into the soup")
  tab.click("How to play")
  expect tab.is_visible("Something got into the soup")
}

test "on a phone nothing runs off the side, and a teacher can be sent by touching the picture" {
  tab = open_game()
  tab.resize(360, 740)
  tab.click(css(".person.who-pomfret .tag"))
  tab.click("The kitchen")
  expect not tab.overflows_horizontally(css("html"))
  tab.click(css(".choice"))
  expect tab.texts(css(".who-pomfret .doing")) == ["Free at 1:02, in the kitchen"]
}

test "clicking about at random breaks nothing" {
  set_time_limit(120s)
  tab = open_game()
  tab.set_frame_rate(5)
  tab.run_random_steps(120)
}

test "the pot's level falls to nothing, and then nobody can have any" {
  tab = open_game()
  expect tab.attribute(css(".pot .soup"), "height") == "22"
  for name in ["Mrs Pomfret", "Mr Okafor", "Dr Lin"] {
    for _ in 0..3 { tab.click("Spoonful for {name}") }
  }

  expect tab.attribute(css(".pot .soup"), "height") == "0"
  expect pot(tab) == "0 spoonfuls" and tab.count(css(".broth.gone")) == 1
  expect tab.count(css(".spoon[aria-disabled=true]")) == 6
  expect tab.texts(css(".who-quill .verdict")) == ["Too big"]
}
