// The things in the picture that show how the afternoon is going: the troubles, and the pot.
import icons { Icon }
import ../game
import ../picks
import ../rules/mishaps { Mishap, Trouble }
import ../rules/status
import ../words
import ./layout
import ./symbols { symbol }

const urgent_minutes = 10

// Each place has two mishaps, which hang side by side from its ceiling.
fn perch(mishap: Mishap) -> (Int, Int) {
  room = layout.room(mishap.place)
  is_first = Mishap.all.first_where(other => other.place == mishap.place) == mishap
  (room.middle() + (if is_first { -38 } else { 38 }), min(room.top() + 20, room.floor - 80))
}

pub view Marker(trouble: Trouble) {
  live at = perch(trouble.mishap)
  live left = trouble.due - game.today.now
  live share = F64(@left) / F64(trouble.due - trouble.begins)
  live is_open = status.standing(game.today, trouble) == :open

  <g
    class="marker"
    class.open={@is_open}
    class.urgent={@is_open and @left <= urgent_minutes}
    transform="translate({@at.0} {@at.1})"
    role="presentation"
    on.click={picks.choose_trouble(trouble.mishap)}
  >
    <g class="bubble">
      <rect class="plate" x="-36" y="-19" width="72" height="38" rx="11"/>
      <Icon name={symbol(trouble.mishap)} x="-30" y="-14" width="22" height="22"/>
      <text x="13" y="3">{words.size_range(trouble.mishap)}</text>
      <rect class="fuse" x="-28" y="11" width="{(56.0 * @share).to_fixed(1)}" height="4" rx="2"/>
    </g>
  </g>
}

pub view Rumble(mishap: Mishap) {
  live at = perch(mishap)

  <g
    class="rumble"
    transform="translate({@at.0} {@at.1})"
    role="presentation"
    on.click={picks.just_go_to(mishap)}
  >
    <rect x="-36" y="-14" width="72" height="28" rx="14"/>
    <text y="5">"{words.size_range(mishap)} soon"</text>
  </g>
}

pub view Cauldron() {
  <g class="cauldron" transform="translate(439 469)">
    if game.today.pot() > 0 {
      <path class="steam" d="M-12-44q-6-7 0-13t0-13M0-46q-6-7 0-13t0-13M12-44q-6-7 0-13t0-13"/>
    }
    <path class="iron" d="M-23-34h46v24q0 10-10 10h-26q-10 0-10-10zM-23-28h-6v8h6M23-28h6v8h-6"/>
    <ellipse class="broth" class.gone={game.today.pot() == 0} cy="-34" rx="23" ry="6"/>
    <path class="ladle" d="M8-34l14-20"/>
  </g>
}
