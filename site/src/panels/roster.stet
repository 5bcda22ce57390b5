// A card for each teacher.
import icons { Icon }
import ../game
import ../picks
import ../picture/figure { Figure }
import ../rules/cast { Who }
import ../rules/sizes
import ../words

pub view Roster() {
  <ul class="roster" aria-label="Staff">
    for who in Who.all { <Card who={who}/> }
  </ul>
}

view Card(who: Who) {
  live size = game.today.size_of(who)
  live spill = game.today.why_no_soup(who)

  <li class="teacher who-{who.name}">
    <button
      class="plain pick"
      aria-pressed={picks.teacher == who}
      on.click={picks.choose_teacher(who)}
    >
      <svg viewBox="-24 -94 48 96" aria-hidden="true"><Figure who={who} size={@size}/></svg>
      <strong>{who.full_name()}</strong>
      <span class="size"><b>"{@size}"</b>" {sizes.size_name(@size)}"</span>
      <span class="growth">{words.growth(game.today, who)}</span>
      <span class="doing">{words.doing(game.today, who)}</span>
    </button>
    <button
      class="spoon"
      aria-label="Spoonful for {who.full_name()}"
      title={@spill.map(reason => words.spill(reason))}
      disabled={@spill is not none}
      on.click={game.serve(who)}
    >
      <Icon name={icons.soup}/>"Spoonful"
    </button>
  </li>
}
