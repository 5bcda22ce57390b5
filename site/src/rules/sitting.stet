// An afternoon as the player has it, with the orders that can still be taken back, and the run of
// the clock that can still be wound back.
import ./cast { Who }
import ./day { Day, only_the_flask_differs }
import ./status
import ./steps { Duty }
import ./week { Weekday }

// Starting the clock makes the orders final, even before a minute has passed.
pub type Move =
  | spoonful(Who)
  | take_flask(Who)
  | fill_flask
  | order(List<Duty>)
  | take_back
  | start_clock
  | minute
  | wind_back

// How things stood just before the clock was set running.
type Mark { day: Day, earlier: List<Day> }
  claim leads_up_to(@earlier, @day)

type Run = none_yet | wound_back | since(Mark)

pub type Sitting {
  pub readonly weekday: Weekday,
  pub readonly day: Day,
  // The afternoon before each of the latest orders, oldest first.
  earlier: List<Day> = [],
  // A run that has only just begun. It becomes the last run if a minute passes.
  new_run: Mark? = none,
  last_run: Run = :none_yet,
}
  claim leads_up_to(@earlier, @day)
  claim if @new_run is some(mark) { mark.day == @day }
  claim if @last_run is :since(mark) {
    mark.day.setup == @day.setup and (mark.day.now < @day.now or @day.is_over())
  }

spec fn leads_up_to(earlier: [Day], day: Day) -> Bool {
  (every before in earlier { only_orders_between(before, day) }) and every i, after in earlier {
    every before in earlier[..i] { only_orders_between(before, after) }
  }
}

// The two differ only by steps that hadn't begun.
pub spec fn only_orders_between(before: Day, after: Day) -> Bool {
  before.setup == after.setup
    and before.now == after.now
    and before.servings == after.servings
    and before.fixes == after.fixes
    and before.flask == after.flask
    and before.rescues == after.rescues
    and (every who in Who.all { before.teacher(who).body == after.teacher(who).body })
    and before.agenda.size <= after.agenda.size
    and every i, step in after.agenda {
      if i < before.agenda.size { step == before.agenda[i] } else { step.starts >= after.now }
    }
}

// All that a move may do to an afternoon, in the player's terms.
pub spec fn is_fair(before: Day, move: Move, after: Day) -> Bool {
  after.setup == before.setup and match move {
    :spoonful(who) => after.pot() + after.flask.spoonfuls
        == before.pot() + before.flask.spoonfuls - 1
      and after.pot() <= before.pot()
      and after.flask.spoonfuls <= before.flask.spoonfuls
      and after.flask.holder == before.flask.holder
      and after.size_of(who) == before.size_of(who) - 1
      and (every other: Who {
        other == who or after.teacher(other) == before.teacher(other)
      })
      and after.now == before.now
      and after.agenda == before.agenda
      and after.fixes == before.fixes
    :take_flask(who) => only_the_flask_differs(before, after)
      and before.is_at_the_flask(who)
      and after.flask.holder == who
      and after.flask.spoonfuls == before.flask.spoonfuls
    :fill_flask => only_the_flask_differs(before, after)
      and after.flask.holder == before.flask.holder
      and after.flask.spoonfuls == before.flask.spoonfuls + 1
      and after.pot() == before.pot() - 1
    :order(duties) =>
      only_orders_between(before, after) and after.agenda.size == before.agenda.size + duties.size
    :take_back => only_orders_between(after, before)
    :start_clock => after == before
    :minute => after.now == min(before.now + 1, 150)
      and after.pot() == before.pot()
      and after.flask == before.flask
      and after.staff == before.staff
      and after.agenda == before.agenda
    :wind_back => after.now < before.now < 150
      and after.servings == before.servings
      and after.flask.spoonfuls == before.flask.spoonfuls
      and (after.flask.holder == before.flask.holder
        or (before.flask.holder is some(giver)
          and after.flask.holder is some(taker)
          and before.is_at_the_flask(taker)
          and status.place_of(after, giver) == status.place_of(after, taker)))
  }
}

pub fn Sitting.new(weekday: Weekday, take day: Day) -> Sitting { Sitting { weekday, day } }

// The prover has to see that there is such a value, before it proves anything of a var that has
// one.
pub spec fn some_sitting() -> Sitting { Sitting(:monday, Day(Weekday.monday.setup(0))) }

pub fn Sitting.can_take_back(self) -> Bool { not @earlier.is_empty() }

// Why the clock can't be wound back.
pub type Snag =
  | school_is_out
  | not_run_today
  | not_run_here
  | wound_back
  | soup_is_spent
  | flask_is_taken
  | flask_is_handed_on(from: Who)

// The minute at which the last run began, if it's remembered.
pub fn Sitting.last_run_began(self) -> Int? {
  if @last_run is :since(mark) { mark.day.now } else { none }
}

pub fn Sitting.why_no_winding(self) -> Snag? {
  if @day.is_over() { return :school_is_out }
  match @last_run {
    :none_yet => if @day.now == 0 { :not_run_today } else { :not_run_here }
    :wound_back => :wound_back
    :since(mark) => why_no_return(@day, mark.day)
  }
}

// The rules about soup and the flask hold even when time goes backward. No soup comes back, and the
// flask is never put down, or passed to another room.
fn why_no_return(day: Day, then: Day) -> Snag? {
  if day.servings != then.servings or day.flask.spoonfuls != then.flask.spoonfuls {
    return :soup_is_spent
  }

  if day.flask.holder == then.flask.holder { return none }
  (some(giver), some(taker)) = (then.flask.holder, day.flask.holder) else return :flask_is_taken
  were_together = status.place_of(then, giver) == status.place_of(then, taker)
  if were_together and day.why_no_taking(giver) is none { return none }
  :flask_is_handed_on(giver)
}

// How things would stand after this move, or none if the rules refuse it.
pub fn Sitting.after(self, move: Move) -> Sitting? {
  claim (result is not none) == match move {
    :spoonful(who) => @day.why_no_soup(who) is none
    :take_flask(who) => @day.why_no_taking(who) is none
    :fill_flask => @day.why_no_filling() is none
    :order(duties) => @day.after(duties) succeeds
    :take_back => @can_take_back()
    :start_clock | :minute => true
    :wind_back => @why_no_winding() is none
  }

  claim if result is some(next) { next.weekday == @weekday and is_fair(@day, move, next.day) }
  claim if result is some(next) and move != :wind_back { next.day.now >= @day.now }
  claim if result is some(next) and move is not :order(_) | :take_back | :wind_back {
    not next.can_take_back()
  }

  var next = Sitting { weekday: @weekday, day: @day, last_run: @last_run }
  match move {
    :spoonful(who) => next.day.serve(who) catch _ { return none }
    :take_flask(who) => next.day.take_flask(who) catch _ { return none }
    :fill_flask => next.day.fill_flask() catch _ { return none }
    :order(duties) => {
      next.day = @day.after(duties) catch _ { return none }
      next.earlier = @earlier + [@day]
    }
    :take_back => {
      next.day = try @earlier.last()
      next.earlier = @earlier[..@earlier.size - 1]
    }
    :start_clock => next.new_run = Mark { day: @day, earlier: @earlier }
    :minute => {
      next.day.tick()
      if @new_run is some(mark) { next.last_run = :since(mark) }
    }
    :wind_back => {
      :since(mark) = @last_run else return none
      if @why_no_winding() is not none { return none }
      next.day = mark.day
      next.earlier = mark.earlier
      next.last_run = :wound_back
    }
  }

  next
}

// How things would stand after all of these moves, or none if one is refused.
spec fn Sitting.after_all(self, moves: [Move]) -> Sitting? {
  last = moves.last() else return self
  (try @after_all(moves[..moves.size - 1])).after(last)
}

// They have the same afternoon, and the same orders to take back.
spec fn are_alike(one: Sitting, other: Sitting) -> Bool {
  one.weekday == other.weekday and one.day == other.day and one.earlier == other.earlier
}

// None of these winds back, or begins a run in which a minute passes.
spec fn has_no_new_run(moves: [Move]) -> Bool {
  not moves.has(:wind_back)
    and every i in 1..moves.size { moves[i - 1] != :start_clock or moves[i] != :minute }
}

proof fn the_last_run_is_kept(start: Sitting, moves: [Move]) {
  require start.new_run is none and has_no_new_run(moves)
  claim if start.after_all(moves) is some(end) {
    end.weekday == start.weekday
      and end.last_run == start.last_run
      and (end.new_run is none or moves.last() == :start_clock)
  }

  if moves.size > 0 { the_last_run_is_kept(start, moves[..moves.size - 1]) }
}

// Whatever has been done since a run began, winding back goes to just before it. Only the bell, the
// soup or the flask can stand in the way.
pub proof fn winding_back_undoes_the_last_run(start: Sitting, since: [Move]) {
  require has_no_new_run(since)

  spec running = start.after(:start_clock)?.after(:minute)
  claim if running?.after_all(since) is some(end) {
    end.last_run_began() == start.day.now and match end.after(:wind_back) {
      some(wound) => are_alike(wound, start)
      none => end.day.now == 150
        or end.day.servings != start.day.servings
        or end.day.flask != start.day.flask
    }
  }

  if running is some(it) { the_last_run_is_kept(it, since) }
}

// There's nothing to wind back in a day that's been started or taken up, or after winding back,
// until the clock has run.
pub proof fn there_is_no_way_further_back(start: Sitting, before: Sitting, moves: [Move]) {
  require start == Sitting(before.weekday, before.day) or before.after(:wind_back) == start
  require has_no_new_run(moves)
  claim if start.after_all(moves) is some(end) { end.after(:wind_back) is none }

  the_last_run_is_kept(start, moves)
}

// So nothing that was wound back leaves a trace in what follows.
pub proof fn the_same_moves_give_the_same_afternoon(one: Sitting, other: Sitting, moves: [Move]) {
  require are_alike(one, other) and not moves.has(:wind_back)
  claim match (one.after_all(moves), other.after_all(moves)) {
    (some(this), some(that)) => are_alike(this, that)
    (none, none) => true
    else => false
  }

  if moves.size > 0 {
    the_same_moves_give_the_same_afternoon(one, other, moves[..moves.size - 1])
  }
}
