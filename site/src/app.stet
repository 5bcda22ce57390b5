import ./game
import ./panels/roster { Roster }
import ./panels/top_bar { TopBar }
import ./picture/school_map { SchoolMap }

view Page() {
  <main class="light soup-{game.weekday.name}">
    <div class="top"><TopBar/></div>
    <div class="stage"><SchoolMap/></div>
    <div class="staff"><Roster/></div>
  </main>
}
