// A card for each teacher.
import icons { Icon }
import ../game
import ../order_words
import ../picks
import ../picture/figure { Figure }
import ../rules/cast { Who }
import ../rules/choices { Goal }
import ../rules/day { Spill }
import ../rules/prospects
import ../rules/sitting { Move }
import ../rules/sizes
import ../rules/status
import ../words

// The label of the button that was last pressed in vain, which says why until the focus moves.
var refused: Text? = none

pub view Roster() {
  <ul class="roster" aria-label="Staff">
    for who in Who.all { <Card who={who}/> }
  </ul>
}

view Card(who: Who) {
  live size = game.today.size_of(who)
  live place = game.today.teacher(who).bound_for
  live flask = game.today.flask
  live needs_rescuing = status.is_stuck(game.today, who) and not game.today.is_over()

  // With a tabindex, the card takes the focus when the button that had it goes.
  <li class="teacher who-{who.name}" tabindex="-1" on.focusout={@refused = none}>
    <button
      class="plain pick"
      aria-pressed={picks.teacher == who}
      on.click={picks.choose_teacher(who)}
    >
      <svg viewBox="-24 -94 48 96" aria-hidden="true"><Figure who={who} size={@size}/></svg>
      <strong>{who.full_name()}</strong>
      <span class="size"><b>"{@size}"</b>" {sizes.size_name(@size)}"</span>
      <span class="growth">{words.growth(game.today, who)}</span>
      <span class="lines">
        <span class="doing">{words.doing(game.today, who)}</span>
        if @needs_rescuing {
          <span class="remedy">{words.remedy(game.today, who)}</span>
        }
        if @flask.holder == who {
          <span class="holding">"Has the flask: {@flask.spoonfuls}"</span>
        }
      </span>
      if picks.goal is some(goal) { <Verdict who={who} goal={goal}/> }
    </button>
    if @place == :staff_room { <Spoon who={who}/> } else { <Recall who={who}/> }
    <FlaskButton who={who}/>
    if @place != :staff_room and @place == game.today.flask_bound_for() and @flask.spoonfuls > 0 {
      <Spoon who={who}/>
    }
    if @needs_rescuing { <SendFlask who={who}/> }
  </li>
}

view Verdict(who: Who, goal: Goal) {
  live prospect = prospects.prospect(game.today, who, goal)

  <span
    class="verdict"
    class.ready={@prospect is :ready(choice) and not choice.strands}
    class.soup={@prospect is :needs_soup(_)}
  >
    {order_words.verdict(game.today, who, goal, @prospect)}
  </span>
}

view Spoon(who: Who) {
  <SoupButton
    kind="spoon"
    label="Spoonful for {who.full_name()}"
    move={:spoonful(who)}
    spill={game.today.why_no_soup(who)}
  >
    <Icon name={icons.soup}/>"Spoonful"
  </SoupButton>
}

// Taking and filling share a button, so that it keeps the focus from the one to the other.
view FlaskButton(who: Who) {
  live is_holder = game.today.flask.holder == who
  live verb = if @is_holder { "Fill" } else { "Take" }

  <SoupButton
    kind="flask"
    label="{@verb} flask, {who.full_name()}"
    move={if @is_holder { :fill_flask } else { :take_flask(who) }}
    spill={if @is_holder { game.today.why_no_filling() } else { game.today.why_no_taking(who) }}
  >
    <Icon name={icons.milk}/>"{@verb} flask"
  </SoupButton>
}

// It takes the focus even when it's refused, so that the keyboard can bring up the reason. A finger
// gets no tooltip, so a press says it too.
view SoupButton(kind: Literal, label: Str, move: Move, spill: Spill?, children: view()) {
  live reason = spill.map(it => words.spill(it))

  <button
    class="action {kind}"
    aria-label={label}
    data-tip={if @refused == label { none } else { @reason }}
    aria-disabled={spill is not none}
    on.click={
      @refused = spill.map(_ => Text(label))
      if spill is none { game.use_pot_or_flask(move) }
    }
  >
    children()
  </button>
  if @refused == label and @reason is some(reason) { <p class="why-not" role="alert">{reason}</p> }
}

view Recall(who: Who) {
  <button
    class="action recall"
    aria-label="Back to the pot, {who.full_name()}"
    disabled={status.is_doomed(game.today, who) or game.today.is_over()}
    on.click={picks.send_home(who)}
  >
    <Icon name={icons.corner_down_left}/>"Back to the pot"
  </button>
}

view SendFlask(who: Who) {
  match prospects.relief(game.today, who) {
    :can_be_sent(holder) => <button
      class="action send"
      aria-label="Send the flask to {who.full_name()}"
      on.click={picks.suggest_sending(holder, game.today.teacher(who).bound_for)}
    >
      <Icon name={icons.life_buoy}/>"Send the flask"
    </button>
    :empty => <p class="relief">"The flask is empty"</p>
    :holder_is_stuck => <p class="relief">"The flask's holder is stuck"</p>
    :on_its_way => <p class="relief">"The flask is already bound here"</p>
    :here => <p class="relief">"The flask is here"</p>
  }
}
