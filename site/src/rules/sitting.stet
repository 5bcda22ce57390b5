// An afternoon as the player has it, with the orders that can still be taken back.
import ./cast { Who }
import ./day { Day, only_the_flask_differs }
import ./steps { Duty }
import ./week { Weekday }

// Starting the clock makes the orders final, even before a minute has passed.
pub type Move =
  | spoonful(Who)
  | take_flask(Who)
  | fill_flask
  | order(List<Duty>)
  | take_back
  | start_clock
  | minute

pub type Sitting {
  pub readonly weekday: Weekday,
  pub readonly day: Day,
  // The afternoon before each of the latest orders, oldest first.
  earlier: List<Day> = [],
}
  claim every before in @earlier { only_orders_between(before, @day) }
  claim every i, after in @earlier {
    every before in @earlier[..i] { only_orders_between(before, after) }
  }

// The two differ only by steps that hadn't begun.
pub spec fn only_orders_between(before: Day, after: Day) -> Bool {
  before.setup == after.setup
    and before.now == after.now
    and before.servings == after.servings
    and before.fixes == after.fixes
    and before.flask == after.flask
    and before.rescues == after.rescues
    and (every who in Who.all { before.teacher(who).body == after.teacher(who).body })
    and before.agenda.size <= after.agenda.size
    and every i, step in after.agenda {
      if i < before.agenda.size { step == before.agenda[i] } else { step.starts >= after.now }
    }
}

// All that a move may do to an afternoon, in the player's terms.
pub spec fn is_fair(before: Day, move: Move, after: Day) -> Bool {
  after.setup == before.setup and match move {
    :spoonful(who) => after.pot() + after.flask.spoonfuls
        == before.pot() + before.flask.spoonfuls - 1
      and after.pot() <= before.pot()
      and after.flask.spoonfuls <= before.flask.spoonfuls
      and after.flask.holder == before.flask.holder
      and after.size_of(who) == before.size_of(who) - 1
      and (every other: Who {
        other == who or after.teacher(other) == before.teacher(other)
      })
      and after.now == before.now
      and after.agenda == before.agenda
      and after.fixes == before.fixes
    :take_flask(who) => only_the_flask_differs(before, after)
      and before.is_at_the_flask(who)
      and after.flask.holder == who
      and after.flask.spoonfuls == before.flask.spoonfuls
    :fill_flask => only_the_flask_differs(before, after)
      and after.flask.holder == before.flask.holder
      and after.flask.spoonfuls == before.flask.spoonfuls + 1
      and after.pot() == before.pot() - 1
    :order(duties) =>
      only_orders_between(before, after) and after.agenda.size == before.agenda.size + duties.size
    :take_back => only_orders_between(after, before)
    :start_clock => after == before
    :minute => after.now == min(before.now + 1, 150)
      and after.pot() == before.pot()
      and after.flask == before.flask
      and after.staff == before.staff
      and after.agenda == before.agenda
  }
}

pub fn Sitting.new(weekday: Weekday, take day: Day) -> Sitting { Sitting { weekday, day } }

// The prover has to see that there is such a value, before it proves anything of a var that has
// one.
pub spec fn some_sitting() -> Sitting { Sitting(:monday, Day(Weekday.monday.setup(0))) }

pub fn Sitting.can_take_back(self) -> Bool { not @earlier.is_empty() }

// How things would stand after this move, or none if the rules refuse it.
pub fn Sitting.after(self, move: Move) -> Sitting? {
  claim (result is not none) == match move {
    :spoonful(who) => @day.why_no_soup(who) is none
    :take_flask(who) => @day.why_no_taking(who) is none
    :fill_flask => @day.why_no_filling() is none
    :order(duties) => @day.after(duties) succeeds
    :take_back => @can_take_back()
    :start_clock | :minute => true
  }

  claim if result is some(next) { next.weekday == @weekday and is_fair(@day, move, next.day) }
  claim if result is some(next) { next.day.pot() <= @day.pot() and next.day.now >= @day.now }
  claim if result is some(next) and move is not :order(_) | :take_back { not next.can_take_back() }

  var next = Sitting { weekday: @weekday, day: @day }
  match move {
    :spoonful(who) => next.day.serve(who) catch _ { return none }
    :take_flask(who) => next.day.take_flask(who) catch _ { return none }
    :fill_flask => next.day.fill_flask() catch _ { return none }
    :order(duties) => {
      next.day = @day.after(duties) catch _ { return none }
      next.earlier = @earlier + [@day]
    }
    :take_back => {
      next.day = try @earlier.last()
      next.earlier = @earlier[..@earlier.size - 1]
    }
    :start_clock => {}
    :minute => next.day.tick()
  }

  next
}
