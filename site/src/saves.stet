// What the browser remembers: the afternoon that was last played, and the best grade for each day.
import json { Json }
import storage
import ./rules/day { Day }
import ./rules/week { Weekday }

pub data Bookmark { weekday: Weekday, day: Day }
Bookmark is Json

data Shelf { bookmark: Bookmark? = none }
Shelf is Json

data Record { stars: Map<Weekday, Int> = Map() }
Record is Json

live shelf = storage.slot("soup.afternoon", Shelf {})
live record = storage.slot("soup.record", Record {})

pub fn bookmark() -> Bookmark? { @shelf.value.bookmark }

pub fn keep(weekday: Weekday, day: Day) {
  @shelf.set(Shelf { bookmark: Bookmark { weekday, day } })
}

pub fn best_stars(weekday: Weekday) -> Int { @record.value.stars.get(weekday) else 0 }

pub fn note_stars(weekday: Weekday, stars: Int) {
  @record.change(it => it.stars[weekday] = max(stars, it.stars.get(weekday) else 0))
}
