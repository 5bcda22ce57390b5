// Small afternoons for the tests of the rules.
import ./day { Day, Setup }
import ./mishaps { Trouble }
import ./sizes { Body }

// Pomfret is size 5, Okafor 5, Lin 4, Quill 3, Singh 2 and Tuttle 1. They all grow at minute 30.
pub fn sample_day(troubles: List<Trouble> = [], spoonfuls: Size = 3) -> Day {
  lunch = [5, 5, 4, 3, 2, 1].map(size => Body { size, since: 0 })
  Day(Setup { lunch, spoonfuls, troubles })
}

pub fn run_until(edit day: Day, minute: Int) {
  while day.now < minute { day.tick() }
}
