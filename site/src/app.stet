import widgets/dialog
import widgets/tooltips
import ./afternoon
import ./dialogs/report_card { ReportCard }
import ./dialogs/timetable { Timetable }
import ./dialogs/welcome { Welcome }
import ./game
import ./in_view
import ./keys
import ./panels/bulletin { Bulletin }
import ./panels/orders { Orders }
import ./panels/roster { Roster }
import ./panels/top_bar { TopBar }
import ./panels/troubles { Troubles }
import ./picture/school_frame { SchoolFrame }
import ./rules/sitting { Sitting }
import ./saves
import ./showing
import ./sound

// Only the afternoon's own file makes a move, begins a day or saves one.
claim never uses Sitting.after except [afternoon.play]
claim never uses Sitting.new except [afternoon.start, afternoon.resumed]
claim never uses saves.keep except [afternoon.record, afternoon.save]
claim never uses Storage.set except [saves.keep, saves.give_up, saves.note_stars, sound.toggle]

// A new pot only comes from a button in the timetable or the report.
claim never uses afternoon.start except [Timetable, ReportCard]

// A grade is only recorded as a minute passes, so winding back can't touch one.
claim never uses saves.note_stars except [game.pass_minute]

// A save is only given up for want of room, or erased at all, when the player has just agreed.
claim before saves.give_up() { dialog.confirm returned true }
claim before Storage.set(_, _, text) { text is not none or dialog.confirm returned true }

view Page() {
  <main
    class="light soup-{game.weekday.name}"
    style.--bar-height="{in_view.bar_height}px"
    on.keydown={keys.press(event)}
    on.focusin={in_view.note_focus()}
    on.focusout={in_view.note_focus()}
  >
    <div class="top"><TopBar/></div>
    <div class="stage"><SchoolFrame/></div>
    <div class="news"><Bulletin/></div>
    <div class="side">
      <div class="agenda"><Troubles/></div>
      <div class="orders" class.docked={in_view.is_docked} style.bottom="{-in_view.tuck}px">
        <Orders/>
      </div>
    </div>
    <div class="staff"><Roster/></div>
    match showing.sheet {
      some(:report) => <ReportCard/>
      some(:timetable) => <Timetable/>
      some(:greeting | :welcome) => <Welcome/>
      none => {}
    }
    <dialog.ConfirmDialog/>
    <tooltips.Tooltips/>
  </main>
}
