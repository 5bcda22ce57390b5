// The afternoons that there are to play.
import ./day { Setup }
import ./dealer { Recipe }
import ./mishaps { Trouble }
import ./sizes { Body }

pub table Weekday | label: Str  | soup: Str      | blurb: Str {
  monday          | "Monday"    | "Pea"          | "A gentle start, considering."
  tuesday         | "Tuesday"   | "Tomato"       | "The children have noticed."
  wednesday       | "Wednesday" | "Pumpkin"      | "Why did everyone have it again?"
  thursday        | "Thursday"  | "Beetroot"     | "The mice are getting organized."
  friday          | "Friday"    | "Leftover"     | "All the week's soups, in one pot."
  pot_luck        | "Pot luck"  | "Unidentified" | "A new afternoon every time."
}

pub fn Weekday.next(self) -> Weekday { Weekday.all.get(Int(self) + 1) else :pot_luck }

// `luck` only matters to pot luck. The other days are the same each time, so they can be learned.
pub fn Weekday.setup(self, luck: Int) -> Setup {
  (recipe, seed) = @recipe(luck) else return monday()
  dealer.deal(recipe, seed).setup
}

// The seeds were picked so that from Wednesday on, hasty play misses more each day.
table Weekday.recipe(self, luck: Int) -> (Recipe, Int)? {
  :monday    | _ => none
  :tuesday   | _ => (Recipe { troubles: 12, spoonfuls: 8, spare: 3, slack: 10 }, 4)
  :wednesday | _ => (Recipe { troubles: 15, spoonfuls: 10, spare: 2, slack: 7 }, 7)
  :thursday  | _ => (Recipe { troubles: 18, spoonfuls: 10, spare: 1, slack: 5 }, 19)
  :friday    | _ => (Recipe { troubles: 22, spoonfuls: 12, spare: 0, slack: 3 }, 20)
  :pot_luck  | _ => (Recipe { troubles: 17, spoonfuls: 10, spare: 1, slack: 5 }, luck)
}

// Monday is written by hand, to bring in one idea at a time: corridors, pipes, soup and lifts.
fn monday() -> Setup {
  Setup {
    lunch: [5, 4, 4, 3, 2, 1].map(size => Body { size, since: 0 }),
    spoonfuls: 9,
    troubles: [
      Trouble { mishap: :noise, begins: 0, due: 30 },
      Trouble { mishap: :keys, begins: 0, due: 25 },
      Trouble { mishap: :bell, begins: 20, due: 55 },
      Trouble { mishap: :custard, begins: 36, due: 60 },
      Trouble { mishap: :register, begins: 50, due: 85 },
      Trouble { mishap: :inspector, begins: 68, due: 95 },
      Trouble { mishap: :hamster, begins: 82, due: 115 },
      Trouble { mishap: :recorders, begins: 100, due: 130 },
      Trouble { mishap: :squirrel, begins: 114, due: 145 },
    ],
  }
}
