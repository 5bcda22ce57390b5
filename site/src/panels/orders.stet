// The panel where a route is chosen, and a teacher is sent on their way.
import icons { Icon }
import ../game
import ../offers
import ../order_words
import ../picks
import ../rules/cast { Who }
import ../rules/choices { Advice, Choice, Goal }
import ../words

pub view Orders() {
  // With a tabindex, the panel takes the focus when the button that had it goes.
  <section id="orders" aria-label="Orders" tabindex="-1">
    if picks.teacher is some(who) and picks.goal is some(goal) {
      <header>
        <h2 class="who-{who.name}"><b>{who.full_name()}</b>" → {goal_title(goal)}"</h2>
        <button
          class="ghost icon small dismiss"
          aria-label="Never mind"
          on.click={offers.follow(:never_mind)}
        >
          <Icon name={icons.x}/>
        </button>
      </header>
    }
    <Question key={(picks.teacher, picks.goal)}/>
    <Offer/>
    if game.can_take_back {
      <button class="link take-back" on.click={game.take_back()}>
        <Icon name={icons.undo_2}/>"Take back the last order"
      </button>
    }
  </section>
}

// This is the part that scrolls when there's too little room. Each new pick starts it at the top.
view Question() {
  <div class="question">
    match (picks.teacher, picks.goal) {
      _ if game.today.is_over() => <Prompt title="School's out" text="The report has the details."/>
      (some(who), some(goal)) => if picks.advice is some(advice) {
        <Options who={who} goal={goal} advice={advice}/>
      }
      (some(who), none) => <Prompt
        title="Where should {who.full_name()} go?"
        text="Pick any room in the school."
      />
      (none, some(:fix(mishap))) => <Prompt
        title="Who'll see to it?"
        text="It needs size {words.size_range(mishap)}, for {mishap.minutes} minutes. Pick a teacher."
      />
      (none, some(:go(place))) => <Prompt
        title="Who should go to the {place.label}?"
        text="Pick a teacher."
      />
      (none, none) => if game.is_running {
        <Prompt title="Time passes…" text="The clock stops by itself when you're needed."/>
      } else {
        <Prompt title="All in hand" text="Run the clock, or pick a teacher and move them first."/>
      }
    }
    if picks.goal is some(:fix(mishap)) {
      <button class="ghost just-go" on.click={picks.just_go_to(mishap)}>
        <Icon name={icons.footprints}/>"Just go there"
      </button>
    }
  </div>
}

fn goal_title(goal: Goal) -> Text {
  match goal {
    :go(place) => "the {place.label}"
    :fix(mishap) => mishap.title
  }
}

view Prompt(title: Str, text: Str) {
  <h2>{title}</h2>
  <p class="prompt">{text}</p>
}

// Everyone who's offered a spoonful is in the flask's room.
view Offer() {
  if offers.spoonful_for.is_empty() { return }
  <div class="offer" class.rescue-alone={offers.is_rescue_alone}>
    <p class="prompt">"There's soup in the {game.today.flask_bound_for().label}."</p>
    if offers.is_rescue_alone {
      <button class="link not-now" on.click={offers.follow(:not_now)}>"Not now"</button>
    }
    <div class="spoons" key={picks.teacher}>
      for who in offers.spoonful_for {
        <button on.click={game.use_pot_or_flask(:spoonful(who))}>
          <Icon name={icons.soup}/>"Give {who.full_name()} a spoonful"
        </button>
      }
    </div>
  </div>
}

view Options(who: Who, goal: Goal, advice: Advice) {
  if not advice.choices.is_empty() {
    <p class="prompt">"Pick a way, and off they go."</p>
  } else if advice.dead_end is none {
    <p class="prompt">"That's where {who.full_name()} will be anyway."</p>
  }
  <ol>
    for i, choice in advice.choices key i {
      <li><Way who={who} goal={goal} choice={choice}/></li>
    }
  </ol>
  if advice.dead_end is some(reason) {
    <p class="refusal">
      <Icon name={icons.ban}/>
      <span>
        if not advice.choices.is_empty() { "Another way is ruled out: " }
        {order_words.refusal(game.today, who, goal, reason)}
      </span>
    </p>
  }
}

view Way(who: Who, goal: Goal, choice: Choice) {
  <button
    class="plain choice"
    class.previewed={picks.preview == choice}
    on.pointerenter={picks.point_at(choice)}
    on.focus={picks.point_at(choice)}
    on.click={picks.send(choice)}
  >
    <strong>{order_words.title(choice)}</strong>
    <span class="ends">
      <small>
        if goal is :fix(_) { "done at " } else { "there at " }
      </small>
      {words.clock_time(choice.ends)}
    </span>
    <span class="directions">{order_words.directions(choice, who)}</span>
    if order_words.wait_to_grow(game.today, choice) is some(wait) {
      <span class="caution">{wait}</span>
    }
    if choice.strands {
      <span class="caution">"Will be too big to get out again!"</span>
    }
  </button>
}
