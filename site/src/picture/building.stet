// The parts of the picture that never move: the school, its rooms and its passages.
import ../rules/school { Passage, Place }
import ./layout

table wallpaper(place: Place) -> Literal {
  :kitchen            => "#e3f0ec"
  :staff_room         => "#fbe7b8"
  :hall or :landing   => "#f0e4d0"
  :office             => "#dfe6f3"
  :gym                => "#f8dfc6"
  :library            => "#ecdcea"
  :classroom          => "#e7f0cf"
  :lab                => "#d6edf2"
  :music_room         => "#f9dcdc"
  :boiler_room        => "#c9bdb0"
  :loft or :tank_room => "#d9c3a0"
  :belfry             => "#e4eef2"
  :drain              => "#a9bcae"
  :burrow             => "#dab98b"
}

pub view Outside() {
  <defs>
    <pattern id="bricks" width="28" height="14" patternUnits="userSpaceOnUse">
      <rect width="28" height="14" fill="#b5573c"/>
      <path d="M0 .5h28M0 7.5h28M7 0v7M21 7v7" stroke="#9c4630"/>
    </pattern>
    <pattern id="slates" width="20" height="12" patternUnits="userSpaceOnUse">
      <rect width="20" height="12" fill="#55627a"/>
      <path d="M0 4q10 14 20 0" fill="none" stroke="#46516a" stroke-width="1.5"/>
    </pattern>
    <pattern id="soil" width="70" height="50" patternUnits="userSpaceOnUse">
      <rect width="70" height="50" fill="#85603f"/>
      <path
        d="M10 12h5M48 20h3M28 40h6M60 44h2"
        stroke="#73502f"
        stroke-width="4"
        stroke-linecap="round"
      />
    </pattern>
  </defs>
  <g class="clouds">
    <path d="M70 70a18 18 0 0 1 26-20 26 26 0 0 1 50 2 14 14 0 0 1 8 18z"/>
    <path d="M800 56a14 14 0 0 1 22-15 22 22 0 0 1 42 0 12 12 0 0 1 12 15z"/>
    <path d="M1000 112a12 12 0 0 1 18-13 18 18 0 0 1 34 2 9 9 0 0 1 8 11z"/>
  </g>
  <rect x="-1000" y="532" width="3100" height="600" fill="url(#soil)"/>
  <rect x="-1000" y="524" width="3100" height="12" fill="#6fa24b"/>
  <g class="shell">
    <path d="M300 108V66h34v42M294 66h46v-9h-46z" fill="url(#bricks)"/>
    <path d="M12 215 140 104h820l128 111z" fill="url(#slates)"/>
    <path d="M28 215h1044v326H28zM480 215V76h170v139" fill="url(#bricks)"/>
    <path d="M468 78 565 14l97 64z" fill="url(#slates)"/>
  </g>
}

pub view Walls(place: Place) {
  live room = layout.room(place)

  <rect
    class="walls"
    x={@room.left}
    y={@room.top()}
    width={@room.width}
    height={@room.height}
    rx={if place is :drain | :burrow { 20 } else { 2 }}
    fill={wallpaper(place)}
  />
  <rect
    class="floor"
    x={@room.left - 5}
    y={@room.floor}
    width={@room.width + 10}
    height="18"
    rx="2"
  />
}

pub view Nameplate(place: Place) {
  live room = layout.room(place)

  <text class="nameplate" x={@room.middle()} y={@room.floor + 13}>{place.label}</text>
}

pub view Way(passage: Passage) {
  live course = layout.course(passage)

  match passage.kind {
    :corridor => <rect
      class="doorway"
      x={@course[0].x - 6.0}
      y={@course[0].y - 96.0}
      width="12"
      height="96"
    />
    :stairs => <path class="stairs" d={staircase(@course[0], @course[1])}/>
    else => <Tube passage={passage}/>
  }
}

fn staircase(from: layout.Point, to: layout.Point) -> Text {
  (low, high) = if from.y > to.y { (from, to) } else { (to, from) }
  stair = " v{(high.y - low.y) / 12.0} h{(high.x - low.x) / 12.0}"
  "M{low.x} {low.y}{stair.repeat(12)} v16 L{low.x + 14.0} {low.y}z"
}

view Tube(passage: Passage) {
  live course = layout.course(passage)
  live line = layout.points(@course)

  <g class="tube {passage.kind.name}">
    <polyline class="casing" points={@line}/>
    <polyline class="bore" points={@line}/>
    <polyline class="ribs" points={@line}/>
    for i, mouth in [@course[0], @course[@course.size - 1]] key i {
      <circle class="mouth" cx={mouth.x} cy={mouth.y}/>
    }
  </g>
}

// The largest size that a tight passage takes.
pub view Limit(passage: Passage) {
  live middle = layout.along(layout.course(passage), 0.5)

  <g class="limit {passage.kind.name}" transform="translate({@middle.x} {@middle.y - 7.0})">
    <rect x="-14" y="-9" width="28" height="18" rx="9"/>
    <text y="4.5">"≤{passage.kind.limit}"</text>
  </g>
}
