// Which dialog is open. The clock never runs behind one.
import ./game

pub type Sheet = report | timetable

pub var sheet: Sheet? = none

pub fn open(wanted: Sheet) {
  game.stop_clock()
  @sheet = wanted
}

pub fn close() { @sheet = none }
