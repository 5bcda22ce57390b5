// The whole picture, in layers from the back to the front.
import ../game
import ../picks
import ../rules/cast { Who }
import ../rules/school { Passage, Place }
import ../rules/status
import ./building
import ./flask { Flask }
import ./furniture { Furniture }
import ./layout
import ./markers
import ./people { Person }
import ./trails { Trails }

pub view SchoolMap() {
  <svg
    viewBox="0 0 {layout.width} {layout.height}"
    class.running={game.is_running}
    role="group"
    aria-label="Rooms"
  >
    <building.Outside/>
    for place in Place.all {
      <building.Walls place={place}/>
      <Furniture place={place}/>
    }
    for passage in Passage.all { <building.Way passage={passage}/> }
    for place in Place.all { <building.Nameplate place={place}/> }
    <markers.Cauldron/>
    for place in Place.all { <Target place={place}/> }
    <Trails/>
    for passage in Passage.all {
      if passage.is_tight() { <building.Limit passage={passage}/> }
    }
    for who in Who.all { <Person who={who}/> }

    // The table is behind the staff, who would hide the flask once they'd grown.
    if game.today.flask.holder is none { <Flask x={398.0} y={485.0}/> }
    for trouble in status.brewing(game.today) key trouble.mishap {
      <markers.Rumble mishap={trouble.mishap}/>
    }
    for trouble in status.ongoing(game.today) key trouble.mishap {
      <markers.Marker trouble={trouble}/>
    }
  </svg>
}

view Target(place: Place) {
  live room = layout.room(place)

  <rect
    class="target"
    class.west={@room.middle() * 2 < layout.width}
    x={@room.left}
    y={@room.top()}
    width={@room.width}
    height={@room.height + 18}
    rx="4"
    role="button"
    tabindex="0"
    aria-label="The {place.label}"
    aria-pressed={picks.goal?.place() == place}
    on.click={picks.choose_place(place)}
    on.keydown.enter={picks.choose_place(place)}
    on.keydown.space.prevent={picks.choose_place(place)}
  />
}
