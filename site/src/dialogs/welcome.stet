// How to play. It's the first thing that a new player sees.
import icons { Icon }
import widgets/dialog
import widgets/shortcuts
import ../keys
import ../picture/figure { Figure }
import ../rules/cast { Who }
import ../rules/school { Kind }
import ../rules/sizes { Stature }
import ../showing

const lineup: List<(Who, Stature)> = [
  (:pomfret, 5), (:okafor, 4), (:quill, 3), (:singh, 2), (:tuttle, 1),
]

pub view Welcome() {
  <dialog.Dialog aria-label="How to play" class="paper" on.close={showing.close()}>
    <hgroup>
      <p class="eyebrow">"Urgent notice to all staff"</p>
      <h2 tabindex="-1" autofocus>"Something got into the soup"</h2>
      <p>
        "The teachers have shrunk, some to less than a thimble, and there's a school to run until half past three."
      </p>
    </hgroup>
    <ul class="lineup">
      for (who, size) in lineup key size { <Specimen who={who} size={size}/> }
    </ul>
    <ul class="advice">
      <Tip icon={icons.siren} title="Match the size">
        "Each trouble shows the sizes that can fix it. Pick a teacher, pick a route, and run the clock."
      </Tip>
      <Tip icon={icons.sprout} title="Everyone grows back">
        "It's a size every half hour. A route is refused if they'd outgrow it on the way. Don't leave anyone to grow in a drain."
      </Tip>
      <Tip icon={icons.soup} title="Soup shrinks">
        "A spoonful from the pot in the staff room takes off one size, and starts the half hour again. The pot never refills."
      </Tip>
      <Tip icon={icons.hand_helping} title="Give lifts">
        "Short legs are slow in corridors. A colleague who's at least two sizes bigger can carry them."
      </Tip>
      <Tip icon={icons.milk} title="Soup travels">
        "Take the flask, and fill it at the pot with as many spoonfuls as the holder's size. Anyone in its room can have one, or take it, once they and the holder have no orders."
      </Tip>
      <Tip icon={icons.life_buoy} title="Rescue the stuck">
        "Someone who's stuck is free again once they've shrunk enough. Their card says how many spoonfuls that takes, and can send the flask."
      </Tip>
      <Tip icon={icons.rewind} title="Wind the clock back">
        "Ran it once too often? The button beside it, or W, goes back to when it was last set running, at no cost in stars. That drops any orders since, and only goes back one run. It can't undo a spoonful or a filling, or put the flask down."
      </Tip>
    </ul>
    <details class="wide-only">
      <summary>"Keys"</summary>
      <shortcuts.Sheet commands={keys.commands()}/>
    </details>
    <footer><button class="primary" on.click={showing.close()}>"To the staff room"</button></footer>
  </dialog.Dialog>
}

view Specimen(who: Who, size: Stature) {
  live tightest =
    Kind.all.filter(kind => kind.limit >= size).min_by(kind => kind.limit) else :corridor

  <li class="who-{who.name}">
    <svg viewBox="-30 -94 60 96" preserveAspectRatio="xMidYMax" aria-hidden="true">
      <Figure who={who} size={size}/>
    </svg>
    <strong><b>"{size}"</b>" {sizes.size_name(size)}"</strong>
    <small>
      if @tightest == :corridor { "corridors only" } else { "fits a {@tightest.label}" }
    </small>
  </li>
}

view Tip(icon: icons.Drawing, title: Str, children: view()) {
  <li>
    <Icon name={icon}/>
    <strong>{title}</strong>
    <p>children()</p>
  </li>
}
