// Which dialog is open. The clock never runs behind one.
import ./game
import ./saves

pub type Sheet = welcome | timetable | report

pub var sheet: Sheet? = if saves.bookmark() is none { :welcome } else { none }

pub fn open(wanted: Sheet) {
  game.stop_clock()
  @sheet = wanted
}

pub fn close() { @sheet = none }
