// What the browser remembers: the afternoon that was last played, and the best grade for each day.
import json { Json }
import storage
import ./rules/day { Day }
import ./rules/week { Weekday }

// Other tabs only notice a save that differs from the last. A `stamp` makes sure that it does.
pub data Bookmark { weekday: Weekday, day: Day, stamp: Int? = none }
Bookmark is Json

data Shelf { bookmark: Bookmark? = none }
Shelf is Json

data Record { stars: Map<Weekday, Int> = Map() }
Record is Json

const shelf_key = "soup.afternoon"
const record_key = "soup.record"

// Only the area `:unsent` outlasts a crash. What the crash took comes back a moment after the page
// opens, as if another tab had saved it.
live shelf = storage.slot(shelf_key, Shelf {}, area: :unsent)
live record = storage.slot(record_key, Record {}, area: :unsent)

// Earlier versions saved in `:local`. Their grades still count, and so does their afternoon until
// there's something on the shelf.
live earlier_record = storage.slot(record_key, Record {}, area: :local)

// A slot whose save has failed no longer hears of other tabs' saves. So the shelf is written
// through its slot, but read as text.
live watcher = storage.watch(shelf_key, on.outside_change: look())

// What was on the shelf when this tab last read or wrote it.
var seen = stored()

// Whether another tab has saved since then, so that this one has to take up that afternoon.
pub var is_overtaken = false

// Whether the player has agreed to play on without saving. That lasts until the afternoon is saved
// again or replaced. Until then this tab has the only copy, which no other tab's save may replace.
var is_given_up = false

fn stored() -> Text? {
  Storage.get(:unsent, shelf_key) else try Storage.get(:local, shelf_key)
}

fn look() { @is_overtaken = stored() != @seen and not @is_given_up }

pub fn catch_up() {
  @seen = stored()
  @is_overtaken = false
  @is_given_up = false
}

pub fn bookmark() -> Bookmark? { json.try_decode<Shelf>(try @seen)?.bookmark }

// The save has to go before soup is served without one, since it has more soup in it. Removing it
// takes no room. If another tab has saved since, it isn't the one that the player was asked about.
pub fn give_up() {
  look()
  if @is_overtaken { return }
  _ = Storage.set(:local, shelf_key, none)
  _ = Storage.set(:unsent, shelf_key, none)

  // A crash can bring back what was in `:local`, so an empty shelf is left to hide it.
  _ = Storage.set(:unsent, shelf_key, json.encode(Shelf {}))
  catch_up()
  @is_given_up = true
}

// After `overtaken` or `no_room`, an earlier save is still there.
pub type Saving = kept | forgotten | overtaken | no_room

// It never saves over another tab's moves. It looks for them first, since a tab that was asleep
// isn't told of them.
pub fn keep(weekday: Weekday, day: Day, stamp: Int? = none) -> Saving {
  look()
  if @is_overtaken { return :overtaken }
  if @is_given_up and stored() != @seen { return :forgotten }
  @shelf.set(Shelf { bookmark: Bookmark { weekday, day, stamp } })
  if @shelf.has_failed {
    return if @is_given_up { :forgotten } else { :no_room }
  }

  catch_up()
  :kept
}

pub fn best_stars(weekday: Weekday) -> Int {
  max(@record.value.stars.get(weekday) else 0, @earlier_record.value.stars.get(weekday) else 0)
}

// Once a save has failed, the slot's `change` never saves again if another tab has saved since. So
// this merges the slot's stars with the saved ones itself.
pub fn note_stars(weekday: Weekday, stars: Int) {
  var best = json.try_decode<Record>(Storage.get(:unsent, record_key) else "") else Record {}
  for day, won in @record.value.stars { best.note(day, won) }
  best.note(weekday, stars)
  @record.set(best)
}

fn Record.note(edit self, weekday: Weekday, stars: Int) {
  @stars[weekday] = max(stars, @stars.get(weekday) else 0)
}
