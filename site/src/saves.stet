// What the browser remembers: the afternoon that was last played, and the best grade for each day.
import json { Json }
import storage
import ./rules/day { Day }
import ./rules/week { Weekday }

part earlier_saves

// Other tabs only notice a save that differs from the last. A `stamp` makes sure that it does.
pub data Bookmark { weekday: Weekday, day: Day, stamp: Int? = none }
Bookmark is Json

data Shelf { bookmark: Bookmark? = none }
Shelf is Json

data Record { stars: Map<Weekday, Int> = Map() }
Record is Json

const shelf_key = "soup.afternoon"
const record_key = "soup.record"

// Only the area `:unsent` outlasts a crash. What the crash took comes back a moment after the page
// opens, as if another tab had saved it.
live shelf = storage.slot(shelf_key, Shelf {}, area: :unsent)
live record = storage.slot(record_key, Record {}, area: :unsent)

// A slot whose save has failed no longer hears of other tabs' saves. So the shelf is written
// through its slot, but watched and read as text.
live watcher = storage.watch(shelf_key, on.outside_change: look_for_another_tabs_save())

// What was on the shelf when this tab last read or wrote it.
var last_seen = stored()

// How this tab's afternoon stands with the saved one.
type Standing =
  // No other tab has saved since `last_seen`.
  | in_step
  // Another tab has, so this one has to take up that afternoon before it saves again.
  | overtaken
  // The player has agreed to play on without saving. This tab has the only copy, which no other
  // tab's save may replace. That lasts until the afternoon is saved again, or a new one is started.
  | given_up

var standing = Standing.in_step

pub live is_overtaken = @standing == :overtaken

fn stored() -> Text? { Storage.get(:unsent, shelf_key) else try earlier_afternoon() }

fn has_another_tab_saved() -> Bool { stored() != @last_seen }

fn look_for_another_tabs_save() {
  if @standing == :given_up { return }
  @standing = if has_another_tab_saved() { :overtaken } else { :in_step }
}

// Accepts whatever is on the shelf now, which `bookmark` then reads.
pub fn catch_up() {
  @last_seen = stored()
  @standing = :in_step
}

pub fn bookmark() -> Bookmark? { json.try_decode<Shelf>(try @last_seen)?.bookmark }

// Why a reload would bring back some other save, and not the afternoon that was to be kept.
pub type Obstacle = overtaken | no_room

// Saves an afternoon, or returns what's in the way. It never saves over another tab's moves, and
// looks for them first, since a tab that was asleep isn't told of them.
pub fn keep(weekday: Weekday, day: Day, stamp: Int? = none) -> Obstacle? {
  look_for_another_tabs_save()
  match @standing {
    :in_step => if shelve(Bookmark { weekday, day, stamp }) { none } else { :no_room }
    :overtaken => :overtaken

    // It's saved if it can be. If not, the player has agreed to lose it, so that's no obstacle.
    :given_up => {
      if not has_another_tab_saved() { _ = shelve(Bookmark { weekday, day, stamp }) }
      none
    }
  }
}

// Returns whether there was room.
fn shelve(take latest: Bookmark) -> Bool {
  @shelf.set(Shelf { bookmark: latest })
  if @shelf.has_failed { return false }
  catch_up()
  true
}

// The save has to go before soup is served without one, since it has more soup in it. If another
// tab has saved since, it isn't the one that the player was asked about.
pub fn give_up() {
  look_for_another_tabs_save()
  if @standing == :overtaken { return }
  erase_earlier_afternoon()

  // An empty shelf hides an earlier version's save, which a crash could bring back. There may be no
  // room even for that, so this version's save is removed first.
  _ = Storage.set(:unsent, shelf_key, none)
  _ = Storage.set(:unsent, shelf_key, json.encode(Shelf {}))
  @last_seen = stored()
  @standing = :given_up
}

pub fn best_stars(weekday: Weekday) -> Int {
  max(@record.value.stars.get(weekday) else 0, earlier_stars(weekday))
}

// Once a save has failed, the slot's `change` never saves again if another tab has saved since. So
// this merges the slot's stars with the saved ones itself.
pub fn note_stars(weekday: Weekday, stars: Int) {
  var best = json.try_decode<Record>(Storage.get(:unsent, record_key) else "") else Record {}
  for day, won in @record.value.stars { best.note(day, won) }
  best.note(weekday, stars)
  @record.set(best)
}

fn Record.note(edit self, weekday: Weekday, stars: Int) {
  @stars[weekday] = max(stars, @stars.get(weekday) else 0)
}
