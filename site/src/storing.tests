// What the browser has stored, for the page tests. The keys and the layout are written out here,
// and not taken from saves.stet, so that a change which would lose players' saves fails a test.
import json
import test_tabs { BrowserTab }
import ./rules/day { Day }
import ./rules/week { Weekday }
import ./saves { Bookmark }

pub const afternoon_key = "soup.afternoon"
pub const grades_key = "soup.record"

pub fn read_save(tab: BrowserTab) -> Text? { tab.stored(:unsent, afternoon_key) }

// The page takes it for another tab's save. If it isn't heard, it's one that the page slept
// through.
pub fn write_save(tab: BrowserTab, text: Str?, is_heard: Bool = true) {
  tab.store(:unsent, afternoon_key, text, is_heard: is_heard)
}

pub fn save_of(day: Day, weekday: Weekday = :monday) -> Text {
  "\{\"bookmark\":{json.encode(Bookmark { weekday, day })}\}"
}

// Monday at 1:00, after a spoonful for Dr Lin.
pub fn one_spoonful_in() -> Text {
  var day = Day(Weekday.monday.setup(0))
  day.serve(:lin)
  save_of(day)
}

pub fn saved_day(tab: BrowserTab) -> Day? {
  shelf = json.try_decode<Map<Text, Bookmark>>(try read_save(tab))
  (try (try shelf).get("bookmark")).day
}

// Hands the page an afternoon, as another tab would, which is much quicker than a reload. The old
// save goes first, since the page wouldn't notice one that's the same.
pub fn take_up(tab: BrowserTab, day: Day, weekday: Weekday = :monday) {
  write_save(tab, none)
  write_save(tab, save_of(day, weekday: weekday))
}

pub fn read_grades(tab: BrowserTab) -> Text? { tab.stored(:unsent, grades_key) }
