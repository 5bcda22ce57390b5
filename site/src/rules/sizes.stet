// How big a teacher is, and how that changes with time and soup.

pub const smallest = 1
pub const full_height = 5
pub const minutes_to_grow = 30

pub type Stature = Int where smallest <= it <= full_height

pub table size_name(size: Stature) -> Str {
  1    => "crouton"
  2    => "teacup"
  3    => "satchel"
  4    => "desk"
  else => "full height"
}

// Minutes count from the end of lunch, and the whole story takes place within a day of it.
pub type Minute = Int where -1440 <= it <= 1440

// Someone who became `size` at the minute `since`, and has been growing back from then on. That's
// negative for soup that was eaten at the table.
pub data Body { size: Stature, since: Minute }

pub fn Body.size_at(self, minute: Int) -> Stature {
  fully_grown_at = @since + (full_height - @size) * minutes_to_grow
  @size + (minute.clamp(@since, fully_grown_at) - @since) / minutes_to_grow
}

// The first minute from `minute` on at which they're at least `size`.
pub fn Body.reaches(self, size: Stature, minute: Int) -> Int {
  claim result >= minute and @size_at(result) >= size
  claim result == minute or @size_at(result - 1) < size

  if @size_at(minute) >= size { minute } else { @since + (size - @size) * minutes_to_grow }
}

// When they next go up a size, which is never for someone at full height.
pub fn Body.next_growth(self, minute: Int) -> Int? {
  claim (result is none) == (@size_at(minute) == 5)
  claim if result is some(then) {
    then > minute
      and @size_at(then - 1) == @size_at(minute)
      and @size_at(then) == @size_at(minute) + 1
  }

  Stature.of(@size_at(minute) + 1).map(size => @reaches(size, minute))
}

pub proof fn everyone_slowly_grows_back(body: Body, earlier: Int, later: Int) {
  require earlier <= later
  claim body.size_at(earlier) <= body.size_at(later)
  claim if later - earlier <= 30 { body.size_at(later) <= body.size_at(earlier) + 1 }
  claim if later - body.since >= 120 { body.size_at(later) == full_height }
}

// Nobody grows early or late: a size comes back as each whole half hour since the soup ends.
pub proof fn each_size_lasts_half_an_hour(body: Body, minute: Int) {
  require minute >= body.since
  claim body.size_at(minute) == min(body.size + (minute - body.since) / 30, 5)
  claim if minute - body.since < 30 { body.size_at(minute) == body.size }
}
