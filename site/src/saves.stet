// What the browser remembers: the afternoon that was last played, and the best grade for each day.
import json { Json }
import storage
import ./rules/day { Day }
import ./rules/week { Weekday }

pub data Bookmark { weekday: Weekday, day: Day }
Bookmark is Json

data Shelf { bookmark: Bookmark? = none }
Shelf is Json

data Record { stars: Map<Weekday, Int> = Map() }
Record is Json

live shelf = storage.slot("soup.afternoon", Shelf {})
live record = storage.slot("soup.record", Record {})

// What was on the shelf when this tab last read or wrote it.
var seen = @shelf.value

// Whether another tab has saved since then.
pub live is_overtaken = @shelf.value != @seen

pub fn bookmark() -> Bookmark? { @shelf.value.bookmark }

pub fn catch_up() {
  @shelf.read_again()
  @seen = @shelf.value
}

// Returns false, and saves nothing, if that would undo another tab's moves. It reads the shelf
// again, since a tab that was asleep isn't told of them.
pub fn keep(weekday: Weekday, day: Day) -> Bool {
  @shelf.read_again()
  if @is_overtaken { return false }
  @seen = Shelf { bookmark: Bookmark { weekday, day } }
  @shelf.set(@seen)
  true
}

pub fn best_stars(weekday: Weekday) -> Int { @record.value.stars.get(weekday) else 0 }

pub fn note_stars(weekday: Weekday, stars: Int) {
  @record.change(it => it.stars[weekday] = max(stars, it.stars.get(weekday) else 0))
}
