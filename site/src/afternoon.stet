// The afternoon that's being played. No other file can change it, so keep this one small: `play`
// makes a move, `start` begins a new day, and `resume` takes up what another tab has saved.
import ./rules/day { Day }
import ./rules/sitting { Move, Sitting, is_fair }
import ./rules/week { Weekday }
import ./saves

pub var current = resumed()

fn resumed() -> Sitting {
  bookmark = saves.bookmark() else return Sitting(:monday, Day(Weekday.monday.setup(0)))
  Sitting(bookmark.weekday, bookmark.day)
}

pub fn resume() {
  saves.catch_up()
  @current = resumed()
}

pub fn start(weekday: Weekday) {
  saves.catch_up()
  @current = Sitting(weekday, Day(weekday.setup(Random.below(1_000_000))))
  save()
}

// A move is `refused` by the rules, and `held_up` if it has to be saved and can't be.
pub type Outcome = made | refused | held_up(saves.Obstacle)

pub fn play(move: Move) -> Outcome {
  claim (result == :refused) == ((old @current).after(move) is none)
  claim @current.weekday == old @current.weekday
  claim if result == :made {
    is_fair(old @current.day, move, @current.day) and (old @current).after(move) == @current
  } else {
    @current == old @current
  }

  before = @current
  next = before.after(move) else return :refused
  outcome = record(move, next)
  @current = if outcome == :made { next } else { before }
  outcome
}

// A move is saved before it's shown. The clock is saved when it stops.
fn record(move: Move, next: Sitting) -> Outcome {
  if move is :start_clock | :minute { return :made }

  // Winding back a running clock comes to the very afternoon that's already saved.
  stamp = if move == :wind_back { some(Random.below(1_000_000_000)) } else { none }
  obstacle = saves.keep(next.weekday, next.day, stamp: stamp) else return :made

  // With no room, a reload will undo the move. Only the soup and the flask mustn't be put back.
  is_for_good = move is :spoonful(_) | :take_flask(_) | :fill_flask
  if obstacle == :no_room and not is_for_good { :made } else { :held_up(obstacle) }
}

pub fn save() { _ = saves.keep(@current.weekday, @current.day) }
