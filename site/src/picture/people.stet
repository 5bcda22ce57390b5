// The teachers in the picture, each with their size over their head.
import ../game
import ../picks
import ../rules/cast { Who }
import ../rules/status
import ./figure { Figure }
import ./flask { Flask }
import ./layout
import ./motion

pub view Person(who: Who) {
  live size = game.today.size_of(who)
  live pose = motion.pose(game.today, who)
  live at = motion.position(game.today, who, game.fraction)

  // Someone who has outgrown a nook is squashed against its ceiling.
  live headroom = F64(layout.room(status.place_of(game.today, who)).height) - 4.0
  live squash = min(1.0, @headroom / figure.height(@size))

  // A carrier's tag goes to one side, out of the rider's way.
  live tag_x = if @pose == :carrying { 26.0 } else { 0.0 }
  live tag_y = (if @pose == :carrying { 12.0 } else { -12.0 }) - figure.height(@size) * @squash

  <g
    class="person who-{who.name}"
    class.picked={picks.teacher == who}
    style.translate="{@at.x}px {@at.y}px"
    role="presentation"
    on.click={picks.choose_teacher(who)}
  >
    <g transform="scale({1.0 / @squash} {@squash})">
      <Figure who={who} size={@size} pose={@pose}/>
    </g>
    if game.today.flask.holder == who {
      <Flask
        x={-6.0 - figure.height(@size) / 6.0}
        y={(20.0 - figure.height(@size) * @squash) / 4.0}
      />
    }
    <g class="tag" style.translate="{@tag_x}px {@tag_y}px">
      <circle r="10"/>
      <text y="4.7">"{@size}"</text>
    </g>
  </g>
}
