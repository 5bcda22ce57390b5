// The choice of afternoons, with the best grade so far for each.
import widgets/dialog
import ../game
import ../rules/week { Weekday }
import ../saves
import ../showing
import ./stars { Stars }

pub view Timetable() {
  <dialog.Dialog aria-label="Choose a day" class="paper" on.close={showing.close()}>
    <hgroup>
      <p class="eyebrow">"This week's menu"</p>
      <h2>"Choose a day"</h2>
      <p>
        "The week gets busier, but every day can be won with nothing missed. Choosing one ends the afternoon that you're in."
      </p>
    </hgroup>
    <ul>
      for weekday in Weekday.all { <li><Tile weekday={weekday}/></li> }
    </ul>
    <footer>
      <button autofocus on.click={showing.close()}>"Back to {game.weekday.label}"</button>
    </footer>
  </dialog.Dialog>
}

view Tile(weekday: Weekday) {
  <button class="plain tile soup-{weekday.name}" on.click={game.start(weekday)}>
    <svg viewBox="0 0 60 44" aria-hidden="true">
      <path class="steam" d="M20 12q-4-4 0-9M30 11q-4-4 0-9M40 12q-4-4 0-9"/>
      <path class="bowl" d="M4 21q1 17 16 19v2h20v-2q15-2 16-19z"/>
      <ellipse cx="30" cy="21" rx="26" ry="6"/>
    </svg>
    <strong>{weekday.label}</strong>
    <span class="flavor">"{weekday.soup} soup"</span>
    <Stars count={saves.best_stars(weekday)}/>
    <span class="blurb">{weekday.blurb}</span>
  </button>
}
