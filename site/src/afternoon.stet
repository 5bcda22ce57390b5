// The afternoon that's being played. No other file can change it, so keep this one small: `play`
// makes a move, and `start` begins a new day.
import ./rules/day { Day }
import ./rules/sitting { Move, Sitting, is_fair }
import ./rules/week { Weekday }
import ./saves

pub var current = resumed()

fn resumed() -> Sitting {
  bookmark = saves.bookmark() else return Sitting(:monday, Day(Weekday.monday.setup(0)))
  Sitting(bookmark.weekday, bookmark.day)
}

pub fn start(weekday: Weekday) {
  @current = Sitting(weekday, Day(weekday.setup(Random.below(1_000_000))))
  save()
}

// Returns false if the move is refused.
pub fn play(move: Move) -> Bool {
  claim result == ((old @current).after(move) is not none)
  claim @current.weekday == old @current.weekday
  claim if result {
    is_fair(old @current.day, move, @current.day)
  } else {
    @current == old @current
  }

  next = @current.after(move) else return false
  if move is not :start_clock | :minute { saves.keep(next.weekday, next.day) }
  @current = next
  true
}

pub fn save() { saves.keep(@current.weekday, @current.day) }
