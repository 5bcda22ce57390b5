// The report that the final bell brings.
import widgets/dialog
import ../game
import ../picture/figure { Figure }
import ../report_words
import ../rules/cast { Who }
import ../rules/report { Mention }
import ../showing
import ./growth_chart { GrowthChart }
import ./incident_book { IncidentBook }
import ./stars { Stars }

pub view ReportCard() {
  live grade = report.grade(game.today)
  live mentions = report.mentions(game.today)

  <dialog.Dialog aria-label="School report" class="paper" on.close={showing.close()}>
    <header>
      <hgroup>
        <p class="eyebrow">"School report for {game.weekday.label}"</p>
        <h2 tabindex="-1" autofocus>"The final bell"</h2>
        <p>{report_words.summary(@grade)}</p>
      </hgroup>
      <div class="stamp" class.poor={@grade == :special_measures}>
        <strong>{@grade.label}</strong>
        <Stars count={@grade.stars}/>
      </div>
    </header>
    <dl class="totals">
      <div>
        <dt>"Troubles fixed"</dt>
        <dd>"{game.today.fixes.size} of {game.today.setup.troubles.size}"</dd>
      </div>
      <div>
        <dt>"Spoonfuls left"</dt><dd>"{game.today.soup_left()} of {game.today.setup.spoonfuls}"</dd>
      </div>
      <div><dt>"Teachers stuck"</dt><dd>"{report.stuck_count(game.today)}"</dd></div>
    </dl>
    <h3>
      "The staff "
      <small>
        "with their size from lunch to the bell, a dot for each job and an arrow for each spoonful"
      </small>
    </h3>
    <ul>
      for who in Who.all { <Remark who={who} mention={@mentions[Int(who)]}/> }
    </ul>
    if not game.today.rescues.is_empty() {
      <h3>"The rescues"</h3>
      for i, rescue in game.today.rescues key i {
        <p class="rescue">{report_words.rescue_story(rescue)}</p>
      }
    }
    <h3>"The incident book"</h3>
    <IncidentBook day={game.today}/>
    <footer>
      <button class="ghost" on.click={showing.close()}>"Close"</button>
      if game.weekday != :pot_luck {
        <button on.click={game.start(game.weekday)}>"Try {game.weekday.label} again"</button>
      }
      <button class="primary" on.click={game.start(game.weekday.next())}>
        "Play {game.weekday.next().label}"
      </button>
    </footer>
  </dialog.Dialog>
}

view Remark(who: Who, mention: Mention) {
  <li class="who-{who.name}">
    <svg viewBox="-26 -94 52 96" aria-hidden="true">
      <Figure
        who={who}
        size={game.today.size_of(who)}
        pose={if mention is :stuck(_) { :stuck } else { :standing }}
      />
    </svg>
    <div>
      <strong>"{who.full_name()} " <small>{who.subject}</small></strong>
      <p class="remark">{report_words.remark(who, mention)}</p>
    </div>
    <GrowthChart day={game.today} who={who}/>
  </li>
}
