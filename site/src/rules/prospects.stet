// A glance at how each teacher is placed for a goal, so that the player needn't try them all.
import ./cast { Who }
import ./choices { Choice, Goal, advise }
import ./day { Day, Refusal }
import ./mishaps { Trouble }
import ./school { Place }
import ./status

pub type Prospect = ready(Choice) | needs_soup(spoonfuls: Int) | refused(Refusal) | already_there

pub fn prospect(day: Day, who: Who, goal: Goal) -> Prospect {
  advice = advise(day, who, goal)
  if advice.choices.first() is some(best) { return :ready(best) }
  reason = advice.dead_end else return :already_there
  if spoonfuls_needed(day, who, goal) is some(count) {
    :needs_soup(count)
  } else {
    :refused(reason)
  }
}

// The fewest spoonfuls, served now from the pot or the flask, after which there would be a way.
fn spoonfuls_needed(day: Day, who: Who, goal: Goal) -> Int? {
  var fed = copy day
  loop {
    fed.serve(who) catch _ { return none }
    if not advise(fed, who, goal).choices.is_empty() { return day.soup_left() - fed.soup_left() }
  }
}

// The quickest way back to the pot that doesn't take up a colleague's time.
pub fn way_home(day: Day, who: Who) -> Choice? {
  advise(day, who, :go(:staff_room)).choices.first_where(choice => choice.carrier is none)
}

pub fn has_last_call(day: Day, who: Who) -> Bool {
  status.news(day).has(:last_call(who, day.teacher(who).bound_for))
}

// Where to send someone who has to leave a nook. That's the staff room, unless the final bell is so
// near that they can only reach the nearest proper room.
pub fn refuge(day: Day, who: Who) -> Place {
  if not day.teacher(who).bound_for.is_nook or way_home(day, who) is not none { return :staff_room }
  rooms = Place.all.filter(place => not place.is_nook)
  escapes = rooms.filter_map(room => (room, (try advise(day, who, :go(room)).choices.first()).ends))
  escapes.min_by(((_, ends)) => ends).map(((room, _)) => room) else :staff_room
}

pub type Relief = can_be_sent(holder: Who) | empty | holder_is_stuck | on_its_way | here

// Whether the flask can be sent to someone who's stuck.
pub fn relief(day: Day, who: Who) -> Relief {
  holder = day.flask.holder else return :empty
  if day.flask.spoonfuls == 0 { return :empty }
  if status.is_stuck(day, holder) { return :holder_is_stuck }
  if day.flask_bound_for() != day.teacher(who).bound_for { return :can_be_sent(holder) }
  if day.is_free(holder) { :here } else { :on_its_way }
}

// Those who are stuck or at their last call, and could have a spoonful now.
pub fn in_want_of_soup(day: Day) -> List<Who> {
  Who.all.filter(
    who => day.why_no_soup(who) is none
      and status.leave_by(day, who) is some(last)
      and last <= day.now
  )
}

// The most urgent trouble that someone could still fix, or else simply the most urgent.
pub fn most_pressing(day: Day) -> Trouble? {
  waiting = status.waiting(day)
  waiting.first_where(trouble => has_hope(day, trouble)) else try waiting.first()
}

fn has_hope(day: Day, trouble: Trouble) -> Bool {
  Who.all.any(who => prospect(day, who, :fix(trouble.mishap)) is :ready(_) | :needs_soup(_))
}
