import random
import test_tabs { BrowserTab, css }
import ./playing {
  choose_to_walk, dispatch, heading, news, open_game, pick, run, run_to, send_on_foot,
}
import ./rules/cast { Who }
import ./rules/samples { day_before_last_calls }
import ./rules/school { Place }
import ./storing { take_up }

with test_tabs

test "the last call stops the clock with a way out ready, and ignoring it leaves them stuck" {
  tab = open_game()
  dispatch(tab, "singh")
  expect [run(tab), run(tab), run(tab), run(tab)] == ["1:02", "1:10", "1:20", "1:26"]
  expect heading(tab) == "Mr Singh → the staff room"
  expect tab.count(css(".choice")) > 0
  expect run(tab) == "1:36"
  expect tab.texts(css(".who-singh .doing")) == ["Stuck in the drain"]
  expect tab.count(css(".figure.stuck")) == 1
}

test "answering the last call gets them out, and the news still names the nook" {
  tab = open_game()
  dispatch(tab, "singh")
  run_to(tab, "1:26")
  tab.click(css(".orders li:first-child .choice"))
  expect news(tab) == ["Mr Singh is outgrowing the drain. It's now or never!"]
  run_to(tab, "1:36")
  expect tab.texts(css(".who-singh .doing")) == ["In the staff room"]
}

test "a way out that's taken back isn't offered again, even by a reload, but the news still warns" {
  warning = "Mr Singh is outgrowing the drain. It's now or never!"
  tab = open_game()
  send_on_foot(tab, "singh")
  run_to(tab, "1:26")
  choose_to_walk(tab)
  tab.press("z")
  expect heading(tab) == "Who'll see to it?" and news(tab) == [warning]
  tab.reload()
  expect heading(tab) == "Who'll see to it?" and news(tab) == [warning]
}

test "two last calls in the same minute are both announced, and both can be answered" {
  tab = open_game()
  dispatch(tab, "singh")
  tab.press_in("The burrow", "enter")
  dispatch(tab, "tuttle")
  run_to(tab, "1:26")
  expect news(tab) == [
    "Mr Singh is outgrowing the drain. It's now or never!",
    "Miss Tuttle is outgrowing the burrow. It's now or never!",
  ]
  tab.click(css(".orders li:first-child .choice"))
  tab.click("Back to the pot, Mr Singh")
  run_to(tab, "1:50")
  expect tab.texts(css(".who-singh .doing, .who-tuttle .doing"))
    == List.filled(2, "In the staff room")
}

// It's 1:26, with Mr Singh in the drain and Miss Tuttle in the burrow.
fn open_at_two_last_calls() -> BrowserTab {
  tab = open_game()
  send_on_foot(tab, "singh")
  tab.press_in("The burrow", "enter")
  send_on_foot(tab, "tuttle")
  run_to(tab, "1:26")
  tab
}

fn send_both_out(tab: BrowserTab) {
  for (name, arrival) in [("Miss Tuttle", "1:41"), ("Mr Singh", "1:34")] {
    expect heading(tab) == "{name} → the staff room"
    expect tab.texts(css(".choice .ends")).has("there at {arrival}")
    choose_to_walk(tab)
  }

  expect tab.texts(css(".trouble[aria-pressed=true] strong")) == ["Jammed bell"]
  expect heading(tab) == "Who'll see to it?"
  run_to(tab, "3:30")
  expect tab.texts(css(".totals dd")) == ["1 of 9", "9 of 9", "0"]
}

test "two last calls in one minute are offered their ways out in turn" {
  send_both_out(open_at_two_last_calls())
}

test "two ways out can both be declined, and winding back offers both again" {
  tab = open_at_two_last_calls()
  tab.click("Never mind")
  expect heading(tab) == "Mr Singh → the staff room"
  tab.click("Never mind")
  expect tab.texts(css(".trouble[aria-pressed=true] strong")) == ["Jammed bell"]
  expect run(tab) == "1:36"
  expect tab.texts(css(".who-singh .doing, .who-tuttle .doing"))
    == ["Stuck in the drain", "Stuck in the burrow"]
  tab.click("Wind back to 1:26")
  send_both_out(tab)
}

test "the keyboard goes from one way out to the next, and only then to the clock" {
  tab = open_at_two_last_calls()
  tab.press_in(css(".orders li:last-child .choice"), "enter")
  expect heading(tab) == "Mr Singh → the staff room" and tab.is_focused(css("#orders"))
  for key in ["tab", "tab", "enter"] { tab.press(key) }
  expect heading(tab) == "Who'll see to it?" and tab.is_focused("Run the clock")
}

test "taking back one teacher's way out leaves the next one's offer up" {
  tab = open_at_two_last_calls()
  choose_to_walk(tab)
  tab.press("z")
  expect tab.texts(css(".who-tuttle .doing")) == ["Must leave the burrow by 1:26"]
  expect heading(tab) == "Mr Singh → the staff room"
  tab.press("escape")
  expect heading(tab) == "Who'll see to it?"
}

test "a way out that the player has found for themselves isn't offered again" {
  tab = open_at_two_last_calls()
  pick(tab, "singh")
  expect heading(tab) == "Mr Singh → the staff room"
  tab.click("Never mind")
  expect heading(tab) == "Who'll see to it?"
}

test "however last calls are answered, each teacher who still needs a way out is offered it once" {
  set_time_limit(120s)
  var rng = random.new(each(0..12))
  places: List<Place> = [:staff_room, :drain, :belfry, :belfry, :burrow, :loft]
  rooms = [Place.belfry] + List.filled_by(5, _ => places[rng.below(places.size)])
  called = Who.all.filter(who => rooms[Int(who)].is_nook)
  tab = open_game()
  take_up(tab, day_before_last_calls(rooms, :pomfret))
  expect run(tab) == "1:26"
  if rng.below(2) == 0 {
    // Running on drops the offers, and winding back brings them all back.
    if rng.below(2) == 0 { tab.press("escape") }
    expect run(tab) == "1:27" and offered(tab) is none
    tab.press("w")
  }

  var owed = called
  var answer = Answer.send
  while not owed.is_empty() {
    who = offered(tab) else panic("{owed.size} had no offer")
    expect owed.has(who) and tab.count(css(".choice")) > 0
    owed.retain(other => other != who)

    // Soup or an order for someone else answers their call, and leaves this one up.
    if rng.below(3) == 0 and owed.pop() is some(other) {
      is_fed = rng.below(2) == 0 and give_spoonful(tab, other)
      if not is_fed { tab.click("Back to the pot, {other.full_name()}") }
      expect offered(tab) == who
    }

    answer = Answer.all[rng.below(Answer.all.size)]
    match answer {
      :send => choose_to_walk(tab)
      :never_mind => tab.click("Never mind")
      :escape => tab.press("escape")
      :spoonful => if not give_spoonful(tab, who) { tab.press("escape") }
      :send_elsewhere => {
        tab.press_in("The hall", "enter")
        expect heading(tab) == "{who.full_name()} → the hall"
        choose_to_walk(tab)
      }
      :look_at_another => {
        pick(tab, Who.all[(Int(who) + 1) % 6].name)
        tab.press_in("The gym", "enter")
        tab.press("escape")
      }
      :send_by_card => tab.click("Back to the pot, {who.full_name()}")
    }
  }

  expect answer == :spoonful or heading(tab) == "All in hand"
}

type Answer =
  | send
  | never_mind
  | escape
  | spoonful
  | send_elsewhere
  | look_at_another
  | send_by_card

// Whose way out is up.
fn offered(tab: BrowserTab) -> Who? {
  Who.all.first_where(who => heading(tab) == "{who.full_name()} → the staff room")
}

fn give_spoonful(tab: BrowserTab, who: Who) -> Bool {
  label = "Give {who.full_name()} a spoonful"
  if not tab.is_visible(label) { return false }
  tab.click(label)
  true
}
