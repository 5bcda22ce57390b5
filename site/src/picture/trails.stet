// Routes, drawn over the school: those that people are on, and the one that's being considered.
import ../game
import ../picks
import ../rules/school { Passage }
import ../rules/steps { Step }
import ./layout
import ./motion

pub view Trails() {
  <g class="trails">
    for i, step in game.today.agenda key i {
      if step.ends > game.today.now { <Leg step={step} is_preview={false}/> }
    }
    if picks.advice?.dead_end is some(:too_tight(passage, _, _)) { <Blocked passage={passage}/> }
    if picks.preview is some(choice) {
      for i, step in choice.steps key i { <Leg step={step} is_preview={true}/> }
    }
  </g>
}

view Leg(step: Step, is_preview: Bool) {
  live line = layout.points(motion.trail(step))

  if step.task.passage() is not none {
    <g class="leg who-{step.who.name}" class.preview={is_preview}>
      <polyline class="halo" points={@line}/>
      <polyline class="dots" points={@line}/>
    </g>
  }
}

// A cross on the passage that they wouldn't fit.
view Blocked(passage: Passage) {
  live course = layout.course(passage)
  live at = layout.along(@course, 0.25)

  <g class="blocked">
    <polyline points={layout.points(@course)}/>
    <g transform="translate({@at.x} {@at.y})"><circle r="13"/><path d="M-5-5 5 5M5-5-5 5"/></g>
  </g>
}
