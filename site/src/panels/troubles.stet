// The list of what's going wrong now.
import icons { Icon }
import ../game
import ../picks
import ../picture/symbols { symbol }
import ../rules/mishaps { Mishap, Trouble }
import ../rules/sizes
import ../rules/status
import ../words

pub view Troubles() {
  live ongoing = status.ongoing(game.today)
  live brewing = status.brewing(game.today)

  <section>
    <header>
      <h2>"Trouble"</h2>
      <p class="tally">"{game.today.fixes.size} fixed, {status.missed_count(game.today)} missed"</p>
    </header>
    if @ongoing.is_empty() { <p class="quiet">"It's quiet. Suspiciously quiet."</p> }
    <ul>
      for trouble in @ongoing key trouble.mishap { <Row trouble={trouble}/> }
    </ul>
    if not @brewing.is_empty() {
      <h3>"Brewing"</h3>
      <ul>
        for trouble in @brewing key trouble.mishap { <Rumor trouble={trouble}/> }
      </ul>
    }
  </section>
}

view Row(trouble: Trouble) {
  live mishap = trouble.mishap
  live standing = status.standing(game.today, trouble)

  <li>
    <button
      class="plain trouble"
      class.open={@standing == :open}
      disabled={@standing != :open}
      aria-pressed={picks.goal == :fix(@mishap)}
      on.click={picks.choose_trouble(@mishap)}
    >
      <Icon name={symbol(@mishap)} class="symbol"/>
      <strong>{@mishap.title}</strong>
      <span class="when">
        if @standing is :claimed(step) {
          "{step.who.full_name()}, done at {words.clock_time(step.ends)}"
        } else {
          "In the {@mishap.place.label}, by {words.clock_time(trouble.due)}"
        }
      </span>
      <SizeRange mishap={@mishap}/>
    </button>
  </li>
}

view Rumor(trouble: Trouble) {
  <li>
    <button class="plain rumor" on.click={picks.just_go_to(trouble.mishap)}>
      <span>
        "Something in the {trouble.mishap.place.label}, at {words.clock_time(trouble.begins)}"
      </span>
      <b>"size {words.size_range(trouble.mishap)}"</b>
    </button>
  </li>
}

view SizeRange(mishap: Mishap) {
  <span class="range" role="img" aria-label="Size {words.size_range(mishap)}">
    for size in sizes.smallest..=sizes.full_height {
      <i class.fits={mishap.suits(size)} style.height="{12 + size * 4}px">
        if mishap.suits(size) { "{size}" }
      </i>
    }
  </span>
}
