// The order that the player is putting together: who's to go, and where.
import ./game
import ./rules/cast { Who }
import ./rules/choices { Advice, Choice, Goal }
import ./rules/mishaps { Mishap }
import ./rules/prospects
import ./rules/school { Place }
import ./rules/status

pub var teacher: Who? = none
var chosen_goal: Goal? = none
var pointed_at: Choice? = none

// Those who have had a last call this minute, but haven't yet been offered their way out.
var still_to_offer: List<Who> = []

// A rescue is pressed on the player from when the clock stops for it, until they decline it.
var may_urge_rescue = false

pub live is_urging_rescue =
  @may_urge_rescue and Who.all.any(who => status.is_stuck_with_soup(game.today, who))

// Until the player picks something else, it's the most urgent trouble that wants an answer.
pub live goal = current_goal()
pub live advice = current_advice()

// The route to draw, which is the best one unless the player is pointing at another.
pub live preview = current_preview()

fn current_goal() -> Goal? {
  if game.is_running or game.today.is_over() { return none }
  @chosen_goal else :fix((try prospects.most_pressing(game.today)).mishap)
}

fn current_advice() -> Advice? { choices.advise(game.today, try @teacher, try @goal) }

fn current_preview() -> Choice? {
  offered = (try @advice).choices
  offered.first_where(choice => choice == @pointed_at) else try offered.first()
}

pub fn point_at(choice: Choice) { @pointed_at = choice }

pub fn clear() {
  @still_to_offer = []
  decline_rescue()
  move_on()
}

pub fn urge_rescue() { @may_urge_rescue = true }

pub fn decline_rescue() { @may_urge_rescue = false }

// The routes go first, and a rescue's offer only once they have.
pub fn never_mind() {
  if @advice is none { decline_rescue() }
  move_on()
}

// Drops what's picked, and brings up the next last call if there is one.
fn move_on() {
  if is_showing_a_way_out() { @still_to_offer.retain(who => who != @teacher) }
  @teacher = none
  @chosen_goal = none
  offer_next_way_out()
}

// After an order or a take-back, someone else's way out still wants its answer.
pub fn finish_order() {
  if not is_showing_a_way_out() { move_on() }
}

pub fn offer_ways_out() {
  @still_to_offer = Who.all.filter(who => prospects.has_last_call(game.today, who))
  offer_next_way_out()
}

// It doesn't replace a way out that's still waiting for its answer.
pub fn offer_next_way_out() {
  if is_showing_a_way_out() { return }
  next = @still_to_offer.last_where(who => prospects.has_last_call(game.today, who)) else return
  @still_to_offer.retain(who => who != next)
  suggest_leaving(next)
}

fn is_showing_a_way_out() -> Bool {
  who = @teacher else return false
  prospects.has_last_call(game.today, who) and @goal == :go(prospects.refuge(game.today, who))
}

pub fn choose_teacher(who: Who) {
  game.stop_clock()
  @teacher = if @teacher == who { none } else { who }
}

pub fn choose_trouble(mishap: Mishap) {
  game.stop_clock()
  if game.today.unclaimed(mishap) is not none { @chosen_goal = :fix(mishap) }
}

// Picking a room that has trouble in it means dealing with the trouble.
pub fn choose_place(place: Place) {
  game.stop_clock()
  here = status.waiting(game.today).first_where(trouble => trouble.mishap.place == place)
  @chosen_goal = if here is some(trouble) { :fix(trouble.mishap) } else { :go(place) }
}

// Going to a mishap's room with no job to do, whatever is wrong or brewing there.
pub fn just_go_to(mishap: Mishap) {
  game.stop_clock()
  @chosen_goal = :go(mishap.place)
}

fn suggest_leaving(who: Who) {
  @teacher = who
  @chosen_goal = :go(prospects.refuge(game.today, who))
}

// The focus goes to the orders, which now have the holder's ways there, or why there are none.
pub fn suggest_sending(holder: Who, place: Place) {
  game.stop_clock()
  @teacher = holder
  @chosen_goal = :go(place)
  Window.focus("orders")
}

// The focus only goes on to the clock once there's no last call left to answer.
pub fn send(choice: Choice) {
  game.give(choice.order)
  finish_order()
  Window.focus(if is_showing_a_way_out() { "orders" } else { "run" })
}

// If they can't walk back, this shows the lifts that there are, or the reason.
pub fn send_home(who: Who) {
  game.stop_clock()
  if prospects.way_home(game.today, who) is some(choice) {
    send(choice)
  } else {
    suggest_leaving(who)
  }
}
