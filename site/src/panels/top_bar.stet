// The bar along the top: the day, the time, the pot and the buttons that work the clock.
import icons { Icon }
import ../game
import ../rules/day { final_bell }
import ../showing
import ../sound
import ../words

pub view TopBar() {
  <header>
    <hgroup>
      <h1>"Soup in the Staff Room"</h1>
      <p>"{game.weekday.label}: {game.weekday.soup} soup"</p>
    </hgroup>
    <div class="clock">
      <time>{words.clock_time(game.today.now)}</time>
      <progress
        aria-label="The afternoon so far"
        max={final_bell}
        value={game.today.now}
      ></progress>
      <span class="bell"><Icon name={icons.bell}/>{words.clock_time(final_bell)}</span>
    </div>
    <Pot/>
    <nav aria-label="Game">
      <Tool label="Choose a day" icon={icons.calendar_days} on.press={showing.open(:timetable)}/>
      <Tool
        label="How to play"
        icon={icons.circle_question_mark}
        on.press={showing.open(:welcome)}
      />
      <Tool
        label={if sound.is_on { "Turn sound off" } else { "Turn sound on" }}
        icon={if sound.is_on { icons.volume_2 } else { icons.volume_x }}
        on.press={sound.toggle()}
      />
    </nav>
    <div class="winders"><WindBackButton/><RunButton/></div>
  </header>
}

view Tool(label: Str, icon: icons.Drawing, on.press) {
  <button class="ghost icon" aria-label={label} data-tip={label} on.click={on.press()}>
    <Icon name={icon}/>
  </button>
}

// As on a card, it takes the focus even when it's refused, and a press says why.
view WindBackButton() {
  live reason = game.why_no_winding.map(it => words.snag(it))

  <button
    class="wind-back"
    data-tip={if game.explain_winding.running { none } else { @reason }}
    aria-disabled={@reason is not none}
    on.click={game.wind_back()}
  >
    <Icon name={icons.rewind}/>
    match game.last_run_began {
      some(minute) if @reason is none => "Wind back to {words.clock_time(minute)}"
      some(_) if not game.today.is_over() => "Can't wind back now"
      else => "Nothing to wind back"
    }
  </button>
  if game.explain_winding.running and @reason is some(reason) {
    <p class="snag" role="alert">{reason}</p>
  }
}

view RunButton() {
  <button
    id="run"
    class="run"
    on.click={if game.today.is_over() { showing.open(:report) } else { game.toggle_clock() }}
  >
    if game.today.is_over() {
      <Icon name={icons.scroll_text}/>"Read the report"
    } else if game.is_running {
      <Icon name={icons.pause}/>"Stop the clock"
    } else {
      <Icon name={icons.play}/>"Run the clock"
    }
  </button>
}

view Pot() {
  live level = 22.0 * F64(game.today.pot()) / F64(max(game.today.setup.spoonfuls, 1))

  <div class="pot">
    <svg viewBox="0 0 44 32" aria-hidden="true">
      <rect class="soup" x="8" y={29.0 - @level} width="28" height={@level}/>
      <path d="M4 4h36M7 4v22q0 4 4 4h22q4 0 4-4V4M7 10H2v6h5M37 10h5v6h-5"/>
    </svg>
    <p>
      <span class="spoonfuls">{game.today.pot().with_noun("spoonful", "spoonfuls")}</span>
      <span class="in-flask">"{game.today.flask.spoonfuls} in the flask"</span>
    </p>
  </div>
}
