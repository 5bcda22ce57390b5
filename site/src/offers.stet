// What the page offers without being asked: a way out for each teacher at their last call, and a
// spoonful for whoever needs one. `follow` says when an offer comes up, and when it goes.
import ./game
import ./picks
import ./rules/cast { Who }
import ./rules/day { Day }
import ./rules/prospects
import ./rules/status

// Those who have had a last call this minute, but haven't yet been offered their way out.
var queue: List<Who> = []

// Whether a rescue is to be urged on the player, if there's one to make.
var may_urge_rescue = false

// A spoonful is on offer for as long as someone who's stuck or at their last call can have one.
// There may not be room to show them all, so the picked teacher is first, and then the stuck.
pub live spoonful_for = prospects.in_want_of_soup(game.today)
  .sorted_by(who => (picks.teacher != who, not status.is_stuck(game.today, who)))

// Urging a rescue brings its spoonful into view on a small screen.
pub live is_urging_rescue =
  @may_urge_rescue and Who.all.any(who => status.is_stuck_with_soup(game.today, who))

// It's being urged with no routes above it, so Escape or "Not now" would decline it.
pub live is_rescue_alone = @is_urging_rescue and picks.advice is none

// What has just happened. `before` is the afternoon as it was until then.
pub type Cue =
  | afternoon_replaced
  | clock_started
  | clock_stopped_itself(is_for_a_rescue: Bool)
  | wound_back
  | orders_changed
  | spoonful_served(who: Who, before: Day)
  | never_mind
  | not_now

pub fn follow(cue: Cue) {
  match cue {
    :afternoon_replaced | :clock_started => {
      @queue = []
      @may_urge_rescue = false
    }
    :clock_stopped_itself(is_for_a_rescue) => {
      queue_last_calls()
      if is_for_a_rescue { @may_urge_rescue = true }
    }
    :wound_back => {
      queue_last_calls()
      @may_urge_rescue = true
    }

    // An order or a take-back drops the picks, unless they're a way out that's still unanswered.
    :orders_changed => if not is_way_out_showing() {
      picks.clear()
      show_next_way_out()
    }
    :spoonful_served(who, before) => if prospects.has_last_call(before, who) { show_next_way_out() }

    // This closes the routes, and only declines a rescue if there were none to close. A way out
    // that the player picked for themselves is still in the queue, but now counts as offered.
    :never_mind => {
      if picks.advice is none { @may_urge_rescue = false }
      if is_way_out_showing() { @queue.retain(who => who != picks.teacher) }
      picks.clear()
      show_next_way_out()
    }
    :not_now => @may_urge_rescue = false
  }
}

// A way out has no panel of its own. It's shown by picking that teacher and their refuge.
pub fn is_way_out_showing() -> Bool {
  who = picks.teacher else return false
  prospects.has_last_call(game.today, who) and picks.goal == :go(prospects.refuge(game.today, who))
}

fn queue_last_calls() {
  @queue = Who.all.filter(who => prospects.has_last_call(game.today, who))
  show_next_way_out()
}

// It never replaces one that's showing, and skips anyone who has since had soup or an order. The
// queue is in the order of the news, and is read from its end so that the first offer answers the
// news's last line. No rule depends on that order, but it's the one that players know.
fn show_next_way_out() {
  if is_way_out_showing() { return }
  next = @queue.last_where(who => prospects.has_last_call(game.today, who)) else return
  @queue.retain(who => who != next)
  picks.suggest_leaving(next)
}
