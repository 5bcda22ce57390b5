// Where each teacher is in the picture, at any moment.
import ../rules/cast { Who }
import ../rules/day { Day, staff_count }
import ../rules/school { Place }
import ../rules/status
import ../rules/steps { Step }
import ./figure { Pose }
import ./layout { Point }

// Everyone has a spot of their own in each room, so that nobody hides anyone else.
pub fn spot(who: Who, place: Place) -> Point {
  room = layout.room(place)
  share = (F64(Int(who)) + 1.0) / (F64(staff_count) + 1.0)
  Point { x: F64(room.left) + F64(room.width) * share, y: F64(room.floor) }
}

pub fn trail(step: Step) -> List<Point> {
  passage = step.task.passage() else return [spot(step.who, step.to)]
  var line = layout.course(passage)
  if step.from != passage.start { line.reverse() }
  line.insert(0, spot(step.who, step.from))
  line.push(spot(step.who, step.to))
  line
}

// `fraction` is how much of the current minute has gone.
pub fn position(day: Day, who: Who, fraction: F64) -> Point {
  step = status.current_step(day, who) else return spot(who, status.place_of(day, who))
  share = (F64(day.now - step.starts) + fraction) / F64(step.ends - step.starts)
  feet = layout.along(trail(step), share)
  if step.who == who { return feet }

  // A rider is held over the carrier's head.
  Point { x: feet.x, y: feet.y - figure.height(day.size_of(step.who)) }
}

pub fn pose(day: Day, who: Who) -> Pose {
  if status.is_stuck(day, who) { return :stuck }
  step = status.current_step(day, who) else return :standing
  match step.task {
    :walk(_) => :walking
    :work(_) => :working
    :carry(_, rider) => if rider == who { :standing } else { :carrying }
  }
}
