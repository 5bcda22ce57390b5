// Where things are in the picture of the school, which is a cutaway seen from the side.
import ../rules/school { Passage, Place }

pub const width = 1100
pub const height = 700

pub data Point { x: F64, y: F64 }

pub data Room { left: Int, floor: Int, width: Int, height: Int }

pub fn Room.top(self) -> Int { @floor - @height }

pub fn Room.middle(self) -> Int { @left + @width / 2 }

pub table room(place: Place) -> Room {
  :kitchen     => Room { left: 40, floor: 523, width: 200, height: 145 }
  :staff_room  => Room { left: 250, floor: 523, width: 230, height: 145 }
  :hall        => Room { left: 490, floor: 523, width: 150, height: 145 }
  :office      => Room { left: 650, floor: 523, width: 200, height: 145 }
  :gym         => Room { left: 860, floor: 523, width: 200, height: 145 }
  :library     => Room { left: 40, floor: 360, width: 200, height: 145 }
  :classroom   => Room { left: 250, floor: 360, width: 230, height: 145 }
  :landing     => Room { left: 490, floor: 360, width: 150, height: 145 }
  :lab         => Room { left: 650, floor: 360, width: 200, height: 145 }
  :music_room  => Room { left: 860, floor: 360, width: 200, height: 145 }
  :boiler_room => Room { left: 470, floor: 672, width: 220, height: 122 }
  :loft        => Room { left: 170, floor: 197, width: 260, height: 72 }
  :belfry      => Room { left: 490, floor: 197, width: 150, height: 112 }
  :tank_room   => Room { left: 700, floor: 197, width: 230, height: 72 }
  :drain       => Room { left: 130, floor: 672, width: 230, height: 72 }
  :burrow      => Room { left: 790, floor: 672, width: 220, height: 66 }
}

// The line that someone's feet follow, from a passage's start to its end.
table corners(passage: Passage) -> List<(Int, Int)> {
  :kitchen_door  => [(245, 523)]
  :staff_door    => [(485, 523)]
  :office_door   => [(645, 523)]
  :gym_door      => [(855, 523)]
  :library_door  => [(245, 360)]
  :class_door    => [(485, 360)]
  :lab_door      => [(645, 360)]
  :music_door    => [(855, 360)]
  :main_stairs   => [(505, 523), (628, 360)]
  :cellar_stairs => [(622, 523), (500, 672)]
  :dumbwaiter    => [(60, 523), (60, 360)]
  :trapdoor      => [(514, 360), (514, 197)]
  :air_vent      => [(1040, 523), (1040, 360)]
  :sink_pipe     => [(205, 523), (205, 572), (90, 572), (90, 672), (144, 672)]
  :sewer_pipe    => [(346, 672), (394, 672), (394, 632), (436, 632), (436, 672), (482, 672)]
  :radiator_pipe => [(268, 523), (268, 360)]
  :stovepipe     => [(222, 360), (222, 197)]
  :speaking_tube => [(668, 523), (668, 360)]
  :tank_pipe     => [(832, 360), (832, 242), (880, 242), (880, 197)]
  :crumb_run     => [(440, 523), (425, 562), (372, 574), (330, 596), (316, 672)]
  :chalk_run     => [(462, 360), (470, 305), (462, 255), (462, 222), (396, 212), (388, 197)]
  :west_rafter   => [(420, 197), (442, 166), (468, 170), (494, 197)]
  :east_rafter   => [(630, 197), (656, 168), (684, 168), (710, 197)]
  :warm_run      => [(680, 672), (714, 646), (752, 676), (800, 672)]
  :paper_run     => [(812, 523), (790, 562), (806, 592), (826, 612), (826, 672)]
  :sock_run      => [(1000, 523), (1012, 562), (1052, 592), (1050, 650), (1000, 672)]
}

pub fn course(passage: Passage) -> List<Point> {
  corners(passage).map(((x, y)) => Point { x: F64(x), y: F64(y) })
}

fn distance(a: Point, b: Point) -> F64 {
  ((b.x - a.x) * (b.x - a.x) + (b.y - a.y) * (b.y - a.y)).sqrt()
}

// The point that's `share` of the way along a line, where 0 is its start and 1 is its end.
pub fn along(line: [Point], share: F64) -> Point {
  var left = 0.0
  for i in 1..line.size { left += distance(line[i - 1], line[i]) * share }
  for i in 1..line.size {
    (from, to) = (line[i - 1], line[i])
    length = distance(from, to)
    if left < length {
      return Point {
        x: from.x + (to.x - from.x) * left / length,
        y: from.y + (to.y - from.y) * left / length,
      }
    }

    left -= length
  }

  line[line.size - 1]
}

// A line as SVG's `points` attribute.
pub fn points(line: [Point]) -> Text { line.map(point => "{point.x},{point.y}").join(" ") }
