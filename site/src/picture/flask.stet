// The flask, drawn with its base at the origin. A window in its side shows how full it is.
import ../game
import ../rules/sizes

pub view Flask(x: F64, y: F64) {
  live level = 15 * game.today.flask.spoonfuls / sizes.full_height

  <g class="thermos" transform="translate({x} {y})">
    <rect class="cup" x="-4.5" y="-27" width="9" height="7" rx="2"/>
    <rect class="shell" x="-6.5" y="-21" width="13" height="21" rx="3"/>
    <rect class="glass" x="-3" y="-18" width="6" height="15"/>
    <rect class="level" x="-3" y={-3 - @level} width="6" height={@level}/>
  </g>
}
