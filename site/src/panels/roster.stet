// A card for each teacher.
import icons { Icon }
import ../game
import ../order_words
import ../picks
import ../picture/figure { Figure }
import ../rules/cast { Who }
import ../rules/choices { Goal }
import ../rules/prospects
import ../rules/sizes
import ../rules/status
import ../words

pub view Roster() {
  <ul class="roster" aria-label="Staff">
    for who in Who.all { <Card who={who}/> }
  </ul>
}

view Card(who: Who) {
  live size = game.today.size_of(who)

  <li class="teacher who-{who.name}">
    <button
      class="plain pick"
      aria-pressed={picks.teacher == who}
      on.click={picks.choose_teacher(who)}
    >
      <svg viewBox="-24 -94 48 96" aria-hidden="true"><Figure who={who} size={@size}/></svg>
      <strong>{who.full_name()}</strong>
      <span class="size"><b>"{@size}"</b>" {sizes.size_name(@size)}"</span>
      <span class="growth">{words.growth(game.today, who)}</span>
      <span class="doing">{words.doing(game.today, who)}</span>
      if picks.goal is some(goal) { <Verdict who={who} goal={goal}/> }
    </button>
    if game.today.teacher(who).bound_for == :staff_room {
      <Spoon who={who}/>
    } else {
      <Recall who={who}/>
    }
  </li>
}

view Verdict(who: Who, goal: Goal) {
  live prospect = prospects.prospect(game.today, who, goal)

  <span
    class="verdict"
    class.ready={@prospect is :ready(choice) and not choice.strands}
    class.soup={@prospect is :needs_soup(_)}
  >
    {order_words.verdict(game.today, who, goal, @prospect)}
  </span>
}

// It takes the focus even when there's no soup, so that the keyboard can bring up the reason.
view Spoon(who: Who) {
  live spill = game.today.why_no_soup(who)

  <button
    class="action spoon"
    aria-label="Spoonful for {who.full_name()}"
    data-tip={@spill.map(reason => words.spill(reason))}
    aria-disabled={@spill is not none}
    on.click={if @spill is none { game.serve(who) }}
  >
    <Icon name={icons.soup}/>"Spoonful"
  </button>
}

view Recall(who: Who) {
  <button
    class="action recall"
    aria-label="Back to the pot, {who.full_name()}"
    disabled={status.is_doomed(game.today, who) or game.today.is_over()}
    on.click={picks.send_home(who)}
  >
    <Icon name={icons.corner_down_left}/>"Back to the pot"
  </button>
}
