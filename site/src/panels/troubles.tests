// Reads back every size range on the screen. The rules are proved against the same `least` and
// `most`.
import test_tabs { BrowserTab, css }
import ../picture/layout
import ../playing { heading, open_game, pick }
import ../rules/cast { Who }
import ../rules/samples { sample_day }
import ../storing { take_up }

with test_tabs

// Opens an afternoon with all 32 mishaps, each due a minute after the one before.
fn open_with_every_mishap(begins: Int) -> BrowserTab {
  open_with(Mishap.all.map(mishap => Trouble { mishap, begins, due: 100 + Int(mishap) }))
}

fn open_with(troubles: List<Trouble>) -> BrowserTab {
  tab = open_game()
  take_up(tab, sample_day(troubles: troubles), weekday: :pot_luck)
  tab
}

fn range(mishap: Mishap) -> Text {
  Set.of([mishap.least, mishap.most]).keys().map(size => "{size}").join("–")
}

fn hangs_in_its_room(tab: BrowserTab, target: Str, mishap: Mishap) -> Bool {
  numbers =
    (tab.attribute(css(target), "transform") else "").replace("translate(", "").replace(")", "")
  [x, y] = numbers.words().list().filter_map(word => word.to_int()) else return false
  room = layout.room(mishap.place)
  room.left < x < room.left + room.width and room.top() - 20 < y < room.floor
}

test "each mishap's row, marker and prompt show the range that the rules use" {
  set_time_limit(120s)
  tab = open_with_every_mishap(begins: 0)
  expect tab.texts(css(".trouble strong")) == Mishap.all.map(mishap => Text(mishap.title))
  expect tab.texts(css(".marker")) == Mishap.all.map(mishap => range(mishap))
  for i, mishap in Mishap.all {
    row = ".agenda li:nth-child({i + 1}) .trouble"
    lit = [1, 2, 3, 4, 5].filter(size => mishap.least <= size <= mishap.most)
    expect tab.texts(css("{row} .fits")) == lit.map(size => "{size}")

    // No other size is written at all, so no style or theme can bring one out.
    expect tab.texts(css("{row} .range i")).join("") == lit.map(size => "{size}").join("")
    expect tab.attribute(css("{row} .range"), "aria-label") == "Size {range(mishap)}"
    expect hangs_in_its_room(tab, ".marker:nth-last-child({32 - i})", mishap)
    tab.click(css(row))
    expect tab.texts(css(".prompt"))
      == ["It needs size {range(mishap)}, for {mishap.minutes} minutes. Pick a teacher."]
  }
}

test "each mishap's refusal gives the range that the rules use" {
  set_time_limit(120s)
  tab = open_with_every_mishap(begins: 0)
  pick(tab, "pomfret")
  for i, mishap in Mishap.all {
    tab.click(css(".agenda li:nth-child({i + 1}) .trouble"))
    expect (tab.count(css(".choice")) > 0) == (mishap.most == 5)
    if mishap.most < 5 {
      expect tab.texts(css(".refusal"))
        == ["Mrs Pomfret would be size 5, and this job needs size {range(mishap)}."]
    }
  }
}

test "each mishap's warning shows the range that the rules use, while it's brewing" {
  tab = open_with_every_mishap(begins: 20)
  expect tab.texts(css(".rumor")) == Mishap.all.map(
    mishap => "Something in the {mishap.place.label}, at 1:20 size {range(mishap)}"
  )
  expect tab.texts(css(".rumble")) == Mishap.all.map(mishap => "{range(mishap)} soon")
  for i, mishap in Mishap.all {
    expect hangs_in_its_room(tab, ".rumble:nth-last-child({32 - i})", mishap)
  }
}

test "each warning, in the list or the picture, picks its room whatever else is wrong there" {
  set_time_limit(120s)

  // The mishaps come in pairs that share a room. One of each is open, and the other is brewing.
  half = each(0, 1)
  brewing = Mishap.all.filter(mishap => Int(mishap) % 2 == half)
  tab = open_with(Mishap.all.map(mishap => Trouble {
    mishap,
    begins: if brewing.has(mishap) { 20 } else { 0 },
    due: 100,
  }))

  is_in_picture = each(false, true)
  for i, mishap in brewing {
    tab.click(
      css(
        if is_in_picture {
          ".rumble:nth-last-child({32 - i})"
        } else {
          "li:nth-child({i + 1}) > .rumor"
        }
      )
    )
    expect heading(tab) == "Who should go to the {mishap.place.label}?"
  }
}

// The cards, and the routes with their lifts, warnings and refusals, in words and in the picture.
fn offer(tab: BrowserTab) -> (List<Text>, Int, Int) {
  (tab.texts(css(".orders, .verdict")), tab.count(css(".leg")), tab.count(css(".blocked")))
}

test "for each mishap, just going there offers what the room does when it has no trouble" {
  set_time_limit(120s)
  who = each(Who.all)
  mishaps = Mishap.all.filter(mishap => Int(mishap) % 6 == Int(who))
  tab = open_with_every_mishap(begins: 0)
  pick(tab, who.name)
  offers = mishaps.map(mishap => {
    tab.click(css(".trouble", showing: mishap.title))
    expect heading(tab) == "{who.full_name()} → {mishap.title}"
    tab.click("Just go there")
    offer(tab)
  })

  take_up(tab, sample_day(), weekday: :pot_luck)
  pick(tab, who.name)
  for i, mishap in mishaps {
    tab.press_in("The {mishap.place.label}", "enter")
    expect offer(tab) == offers[i]
  }
}
