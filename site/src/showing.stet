// Which dialog is open. The clock never runs behind one.
import ./game
import ./saves

// The greeting is the welcome when nobody has asked for it, because nothing is saved.
pub type Sheet = greeting | welcome | timetable | report

pub var sheet: Sheet? = if saves.bookmark() is none { :greeting } else { none }

pub fn open(wanted: Sheet) {
  game.stop_clock()
  @sheet = wanted
}

pub fn close() { @sheet = none }
