// The order that the player is putting together: who's to go, and where.
import ./game
import ./offers
import ./rules/cast { Who }
import ./rules/choices { Advice, Choice, Goal }
import ./rules/mishaps { Mishap }
import ./rules/prospects
import ./rules/school { Place }
import ./rules/status

pub var teacher: Who? = none
var chosen_goal: Goal? = none
var pointed_at: Choice? = none

// Until the player picks something else, it's the most urgent trouble that wants an answer.
pub live goal = current_goal()
pub live advice = current_advice()

// The route to draw, which is the best one unless the player is pointing at another.
pub live preview = current_preview()

fn current_goal() -> Goal? {
  if game.is_running or game.today.is_over() { return none }
  @chosen_goal else :fix((try prospects.most_pressing(game.today)).mishap)
}

fn current_advice() -> Advice? { choices.advise(game.today, try @teacher, try @goal) }

fn current_preview() -> Choice? {
  offered = (try @advice).choices
  offered.first_where(choice => choice == @pointed_at) else try offered.first()
}

pub fn point_at(choice: Choice) { @pointed_at = choice }

pub fn clear() {
  @teacher = none
  @chosen_goal = none
}

pub fn choose_teacher(who: Who) {
  game.stop_clock()
  @teacher = if @teacher == who { none } else { who }
}

pub fn choose_trouble(mishap: Mishap) {
  game.stop_clock()
  if game.today.unclaimed(mishap) is not none { @chosen_goal = :fix(mishap) }
}

// Picking a room that has trouble in it means dealing with the trouble.
pub fn choose_place(place: Place) {
  game.stop_clock()
  here = status.waiting(game.today).first_where(trouble => trouble.mishap.place == place)
  @chosen_goal = if here is some(trouble) { :fix(trouble.mishap) } else { :go(place) }
}

// Going to a mishap's room with no job to do, whatever is wrong or brewing there.
pub fn just_go_to(mishap: Mishap) {
  game.stop_clock()
  @chosen_goal = :go(mishap.place)
}

pub fn suggest_leaving(who: Who) {
  @teacher = who
  @chosen_goal = :go(prospects.refuge(game.today, who))
}

// The focus goes to the orders, which now have the holder's ways there, or why there are none.
pub fn suggest_sending(holder: Who, place: Place) {
  game.stop_clock()
  @teacher = holder
  @chosen_goal = :go(place)
  Window.focus("orders")
}

// The focus only goes on to the clock once there's no last call left to answer.
pub fn send(choice: Choice) {
  game.give(choice.order)
  Window.focus(if offers.is_way_out_showing() { "orders" } else { "run" })
}

// If they can't walk back, this shows the lifts that there are, or the reason.
pub fn send_home(who: Who) {
  game.stop_clock()
  if prospects.way_home(game.today, who) is some(choice) {
    send(choice)
  } else {
    suggest_leaving(who)
  }
}
