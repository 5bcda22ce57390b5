// One afternoon, as it's played. Only `serve`, `give` and `tick` can change it.
import ./cast { Who }
import ./mishaps { Mishap, Trouble }
import ./school { Passage, Place }
import ./sizes { Body, Stature }

pub const final_bell = 150
pub const staff_count = 6

// What an afternoon begins with, and has in store. `lunch` has a body for each of `Who.all`.
pub data Setup { lunch: List<Body>, spoonfuls: Size, troubles: List<Trouble> }
  where lunch.size == staff_count

// Once their orders run out, at the minute `free_at`, a teacher will be in `bound_for`.
pub data Teacher { body: Body, bound_for: Place = :staff_room, free_at: Int = 0 }

// A spoonful, and the size that it left someone.
pub data Serving { who: Who, minute: Int, size: Stature }

pub type Spill = pot_empty | not_at_the_pot | small_enough | school_is_out

pub type Day {
  pub readonly setup: Setup,
  pub readonly now: Int = 0,
  pub readonly staff: List<Teacher>,
  pub readonly servings: List<Serving> = [],
}
  claim 0 <= @now <= final_bell and @staff.size == staff_count
  // No more soup is ever served than there was to begin with.
  claim @servings.size <= @setup.spoonfuls

pub fn Day.new(take setup: Setup) -> Day {
  staff = setup.lunch.map(body => Teacher { body })
  Day { setup, staff }
}

pub fn Day.teacher(self, who: Who) -> Teacher { @staff[Int(who)] }

pub fn Day.size_of(self, who: Who) -> Stature { @teacher(who).body.size_at(@now) }

pub fn Day.is_free(self, who: Who) -> Bool { @teacher(who).free_at <= @now }

pub fn Day.pot(self) -> Int { @setup.spoonfuls - @servings.size }

pub fn Day.is_over(self) -> Bool { @now == final_bell }

// Why this teacher can't have a spoonful now. Someone with orders can't, since a job that they've
// taken on might then be too big for them.
pub fn Day.why_no_soup(self, who: Who) -> Spill? {
  if @is_over() { return :school_is_out }
  if @pot() == 0 { return :pot_empty }
  if not @is_free(who) or @teacher(who).bound_for != :staff_room { return :not_at_the_pot }
  if @size_of(who) == sizes.smallest { return :small_enough }
  none
}

// Gives a teacher a spoonful, which also starts their half hour of growing afresh.
pub fn Day.serve(edit self, who: Who) {
  spec is_at_the_pot = old @is_free(who) and old @teacher(who).bound_for == :staff_room
  claim succeeds == (is_at_the_pot and old @pot() > 0 and old @size_of(who) > 1 and not @is_over())
  claim if fails { identical(self, old self) }
  claim if succeeds {
    @size_of(who) == old @size_of(who) - 1 and @pot() == old @pot() - 1
  }

  claim every other: Who { other == who or @teacher(other) == old @teacher(other) }
  claim @now == old @now

  if @why_no_soup(who) is some(spill) { fail spill }
  size: Stature = @size_of(who) - 1
  @staff[Int(who)].body = Body { size, since: @now }
  @servings.push(Serving { who, minute: @now, size })
}

// Lets a minute pass.
pub fn Day.tick(edit self) {
  claim @now == min(old @now + 1, final_bell)
  claim @pot() == old @pot() and @staff == old @staff

  if @is_over() { return }
  @now += 1
}
