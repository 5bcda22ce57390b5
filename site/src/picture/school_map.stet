// The whole picture, in layers from the back to the front.
import ../game
import ../rules/cast { Who }
import ../rules/school { Passage, Place }
import ../rules/status
import ./building
import ./furniture { Furniture }
import ./layout
import ./markers
import ./people { Person }

pub view SchoolMap() {
  <svg
    viewBox="0 0 {layout.width} {layout.height}"
    class.running={game.is_running}
    role="group"
    aria-label="The school"
  >
    <building.Outside/>
    for place in Place.all {
      <building.Walls place={place}/>
      <Furniture place={place}/>
    }
    for passage in Passage.all { <building.Way passage={passage}/> }
    for place in Place.all { <building.Nameplate place={place}/> }
    <markers.Cauldron/>
    for who in Who.all { <Person who={who}/> }
    for trouble in status.ongoing(game.today) key trouble.mishap {
      <markers.Marker trouble={trouble}/>
    }
  </svg>
}
