// Everything that can go wrong. Each happens at most once in an afternoon.
import ./school { Place }
import ./sizes { Stature }

// The page shows `least` to `most` as the job's size range, and the work takes `minutes`.
pub table Mishap | title: Str                      | place: Place | least: Stature | most: Stature | minutes: Int {
  custard        | "Custard boiling over"          | :kitchen     | 4              | 5             | 6
  coins          | "Dinner money under the fridge" | :kitchen     | 1              | 2             | 5
  copier         | "Photocopier jam"               | :staff_room  | 2              | 3             | 8
  biscuit        | "Last biscuit in the teapot"    | :staff_room  | 1              | 1             | 4
  inspector      | "Inspector at the door"         | :hall        | 5              | 5             | 12
  mittens        | "Lost property landslide"       | :hall        | 3              | 4             | 7
  parent         | "Furious parent on the phone"   | :office      | 3              | 5             | 10
  safe           | "Safe locked from inside"       | :office      | 1              | 1             | 5
  dodgeball      | "Dodgeball mutiny"              | :gym         | 4              | 5             | 10
  horse          | "Child in the vaulting horse"   | :gym         | 3              | 3             | 6
  shelf          | "Toppling bookcase"             | :library     | 4              | 5             | 7
  bookworm       | "Bookworm in the atlas"         | :library     | 1              | 2             | 6
  noise          | "Noisy class"                   | :classroom   | 4              | 5             | 10
  hamster        | "Hamster on the run"            | :classroom   | 2              | 3             | 7
  locker         | "Something in locker 12"        | :landing     | 3              | 4             | 6
  running        | "Running in the corridor"       | :landing     | 3              | 5             | 4
  volcano        | "Volcano project erupting"      | :lab         | 3              | 5             | 8
  frog           | "Frog refuses to negotiate"     | :lab         | 2              | 2             | 6
  recorders      | "Thirty unattended recorders"   | :music_room  | 4              | 5             | 9
  tuba           | "Sandwich in the tuba"          | :music_room  | 2              | 3             | 5
  boiler         | "Boiler making that noise"      | :boiler_room | 4              | 5             | 8
  fuse           | "Blown fuse"                    | :boiler_room | 3              | 4             | 5
  pigeons        | "Pigeons in the costumes"       | :loft        | 2              | 3             | 6
  squirrel       | "Squirrel has the exam papers"  | :loft        | 1              | 2             | 7
  bell           | "Jammed bell"                   | :belfry      | 2              | 3             | 7
  clock          | "Clock running backward"        | :belfry      | 1              | 2             | 6
  goldfish       | "Goldfish in the water tank"    | :tank_room   | 2              | 3             | 6
  leak           | "Drip over the piano"           | :tank_room   | 1              | 2             | 5
  keys           | "Key down the drain"            | :drain       | 1              | 2             | 5
  sprout         | "Sprout blocking the drain"     | :drain       | 2              | 2             | 7
  register       | "Mice have the register"        | :burrow      | 1              | 1             | 6
  cable          | "Mice eating the internet"      | :burrow      | 1              | 1             | 5
}

claim every mishap: Mishap { mishap.least <= mishap.most and mishap.minutes >= 1 }

pub fn Mishap.suits(self, size: Stature) -> Bool { @least <= size <= @most }

// A mishap that comes to light at the minute `begins`, and has to be put right by `due`.
pub data Trouble { mishap: Mishap, begins: Int, due: Int }
