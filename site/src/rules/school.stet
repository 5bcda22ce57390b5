// The places in the school, and the passages between them.
import ./sizes { Body, Stature }

// A nook is a place that no corridor leads to, so someone who grows there may never get out.
pub table Place | label: Str    | is_nook: Bool {
  kitchen       | "kitchen"     | false
  staff_room    | "staff room"  | false
  hall          | "hall"        | false
  office        | "office"      | false
  gym           | "gym"         | false
  library       | "library"     | false
  classroom     | "classroom"   | false
  landing       | "landing"     | false
  lab           | "lab"         | false
  music_room    | "music room"  | false
  boiler_room   | "boiler room" | false
  loft          | "loft"        | true
  belfry        | "belfry"      | true
  tank_room     | "tank room"   | true
  drain         | "drain"       | true
  burrow        | "burrow"      | true
}

// `limit` is the largest size that fits.
pub table Kind | label: Str   | limit: Stature {
  corridor     | "corridor"   | 5
  stairs       | "stairs"     | 5
  hatch        | "hatch"      | 3
  pipe         | "pipe"       | 2
  mouse_hole   | "mouse hole" | 1
}

pub table Passage | kind: Kind  | start: Place | end: Place {
  kitchen_door    | :corridor   | :kitchen     | :staff_room
  staff_door      | :corridor   | :staff_room  | :hall
  office_door     | :corridor   | :hall        | :office
  gym_door        | :corridor   | :office      | :gym
  library_door    | :corridor   | :library     | :classroom
  class_door      | :corridor   | :classroom   | :landing
  lab_door        | :corridor   | :landing     | :lab
  music_door      | :corridor   | :lab         | :music_room
  main_stairs     | :stairs     | :hall        | :landing
  cellar_stairs   | :stairs     | :hall        | :boiler_room
  dumbwaiter      | :hatch      | :kitchen     | :library
  trapdoor        | :hatch      | :landing     | :belfry
  air_vent        | :hatch      | :gym         | :music_room
  sink_pipe       | :pipe       | :kitchen     | :drain
  sewer_pipe      | :pipe       | :drain       | :boiler_room
  radiator_pipe   | :pipe       | :staff_room  | :classroom
  stovepipe       | :pipe       | :library     | :loft
  speaking_tube   | :pipe       | :office      | :lab
  tank_pipe       | :pipe       | :lab         | :tank_room
  crumb_run       | :mouse_hole | :staff_room  | :drain
  chalk_run       | :mouse_hole | :classroom   | :loft
  west_rafter     | :mouse_hole | :loft        | :belfry
  east_rafter     | :mouse_hole | :belfry      | :tank_room
  warm_run        | :mouse_hole | :boiler_room | :burrow
  paper_run       | :mouse_hole | :office      | :burrow
  sock_run        | :mouse_hole | :gym         | :burrow
}

pub fn Passage.fits(self, size: Stature) -> Bool { size <= @kind.limit }

pub fn Passage.is_tight(self) -> Bool { not @fits(sizes.full_height) }

// Where this comes out, or none if it doesn't open onto `place`.
pub fn Passage.leads_from(self, place: Place) -> Place? {
  if place == @start { @end } else if place == @end { @start } else { none }
}

const crawling_minutes = 3
const corridor_paces = 16
const stairs_paces = 20

table paces_a_minute(size: Stature) -> Int {
  1    => 2
  2    => 3
  3    => 4
  4    => 6
  else => 8
}

// How long it takes someone who sets off at `minute`. Short legs are slow in the open, but a crawl
// takes the same time for anyone who fits.
pub fn Passage.minutes(self, body: Body, minute: Int) -> Int {
  claim result >= 1

  if @is_tight() { return crawling_minutes }

  var paces = if @kind == :stairs { stairs_paces } else { corridor_paces }, taken = 0
  loop {
    paces -= paces_a_minute(body.size_at(minute + taken))
    taken += 1
    if paces <= 0 { return taken }
  }
}
