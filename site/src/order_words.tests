// Checks what a card or a refusal says against the plain rules, in afternoons played at random.
import random
import ./rules/choices { advise }
import ./rules/day { Setup }
import ./rules/mishaps { Trouble }
import ./rules/plain_rules { size }
import ./rules/prospects
import ./rules/samples { meddle, random_day, random_goal, run_until, sample_day }
import ./rules/school { Kind, Place }
import ./rules/sizes { Body }

fn card(day: Day, who: Who, goal: Goal) -> Text {
  verdict(day, who, goal, prospects.prospect(day, who, goal))
}

fn deadline(day: Day, goal: Goal) -> Int {
  day.setup.troubles.first_where(trouble => goal == :fix(trouble.mishap))?.due else 150
}

// When they'd be done, if they can get there at all.
fn ends_after(arrivals: Map<Place, Int>, day: Day, who: Who, goal: Goal) -> Int? {
  arrives = try arrivals.get(goal.place())
  if goal is :fix(mishap) { plain_rules.finish(day, who, mishap, arrives) } else { arrives }
}

fn walk_ends(day: Day, who: Who, goal: Goal) -> Int? {
  ends_after(plain_rules.arrivals(day, who), day, who, goal)
}

fn will_do(day: Day, who: Who, goal: Goal, ends: Int) -> Bool {
  ends <= deadline(day, goal) and not (goal is :fix(mishap) and size(day, who, ends) > mishap.most)
}

fn can_walk(day: Day, who: Who, goal: Goal) -> Bool {
  will_do(day, who, goal, walk_ends(day, who, goal) else return false)
}

// The soonest that one order could get it done, on foot or with a lift.
fn soonest(day: Day, who: Who, goal: Goal) -> Int? {
  ends = try ends_after(plain_rules.arrivals_with_a_lift(day, who), day, who, goal)
  if will_do(day, who, goal, ends) { ends } else { none }
}

// Their size, if it's too big for the job as they set off, or else as they'd finish it.
fn oversize(day: Day, who: Who, goal: Goal) -> Int? {
  :fix(mishap) = goal else return none
  sets_off = plain_rules.ready(day, who).1
  sizes = [size(day, who, sets_off), size(day, who, walk_ends(day, who, goal) else sets_off)]
  sizes.first_where(it => it > mishap.most)
}

// They're too small now, and still would be when the work had to start.
fn is_undersized(day: Day, who: Who, goal: Goal) -> Bool {
  :fix(mishap) = goal else return false
  size(day, who, day.now) < mishap.least
    and size(day, who, deadline(day, goal) - mishap.minutes) < mishap.least
}

// Someone with no way through is late too, if the bell would go while they were still walking.
fn is_late(day: Day, who: Who, goal: Goal) -> Bool {
  if walk_ends(day, who, goal) is some(ends) { return ends > deadline(day, goal) }
  plain_rules.arrivals(day, who).any((_, minute) => minute > 150)
}

// Sends them the best way, and expects things to turn out as the card said.
fn expect_promise_kept(day: Day, who: Who, goal: Goal, best: Choice) {
  var later = day.after(best.order)
  ends = plain_rules.ready(later, who).1
  run_until(edit later, ends)
  expect plain_rules.ready(later, who).0 == goal.place()
  if goal is :fix(mishap) {
    expect later.fixes.any(fix => (fix.who, fix.mishap, fix.minute) == (who, mishap, ends))
  }

  expect soonest(day, who, goal) == ends
  expect card(day, who, goal)
    == if plain_rules.is_trapped(later, who) {
      "Would get stuck"
    } else {
      "{if goal is :fix(_) { "Done" } else { "There" }} at {clock_time(ends)}"
    }
}

// The fewest spoonfuls after which there would be a way.
fn soup_needed(day: Day, who: Who, goal: Goal) -> Int? {
  var fed = day
  for count in 1..=4 {
    fed.serve(who) catch _ { return none }
    if soonest(fed, who, goal) is not none { return count }
  }

  none
}

fn expect_true_card(day: Day, who: Who, goal: Goal) {
  if advise(day, who, goal).choices.first() is some(best) {
    return expect_promise_kept(day, who, goal, best)
  }

  said = card(day, who, goal)
  if goal == :go(plain_rules.ready(day, who).0) {
    expect said == "No need to move"
    return
  }

  expect soonest(day, who, goal) is none
  if soup_needed(day, who, goal) is some(count) {
    expect said == "Needs {count.with_noun("spoonful", "spoonfuls")}"
    return
  }

  match said {
    "Too big" => expect oversize(day, who, goal) is not none
    "Too small" => expect is_undersized(day, who, goal)
    "Won't fit through" => expect walk_ends(day, who, goal) is none
    else => expect said == "Too late" and is_late(day, who, goal)
  }
}

// Every sentence that would be a true reason for them not to walk there.
fn true_reasons(day: Day, who: Who, goal: Goal) -> List<Text> {
  var reasons = List<Text>()
  if goal is :fix(mishap) {
    if oversize(day, who, goal) is some(too_big) {
      reasons.push("would be size {too_big}, and this job needs size {words.size_range(mishap)}.")
    }

    if is_undersized(day, who, goal) { reasons.push("won't grow to size {mishap.least} in time.") }
    if is_late(day, who, goal) { reasons.push("couldn't finish it in time.") }
  } else if is_late(day, who, goal) {
    reasons.push("wouldn't get there before the final bell.")
  }

  // If they can walk there, a passage can still be too tight on some other route.
  if can_walk(day, who, goal) or walk_ends(day, who, goal) is none {
    for minute in plain_rules.ready(day, who).1..=200 {
      for kind in Kind.all {
        (then, most) = (size(day, who, minute), plain_rules.headroom(kind))
        if then <= most { continue }
        reasons.push(
          "would be size {then} at {clock_time(minute)}, and the {kind.label} only takes up to size {most}."
        )
      }
    }
  }

  reasons.map(reason => "{who.full_name()} {reason}")
}

fn expect_true_refusal(day: Day, who: Who, goal: Goal) {
  reason = advise(day, who, goal).dead_end else return
  said = refusal(day, who, goal, reason)
  untrue = if true_reasons(day, who, goal).has(said) { "" } else { said }
  expect untrue == ""
}

test "what a card or a refusal says is true of that teacher at that minute" (seed: u32) {
  set_time_limit(120s)
  var rng = random.new(Int(seed))
  var day = random_day(edit rng)
  while not day.is_over() {
    who = Who.all[rng.below(6)]
    goal = random_goal(day, edit rng)
    expect_true_card(day, who, goal)
    expect_true_refusal(day, who, goal)
    if rng.below(3) == 0 { _ = meddle(edit day, who, edit rng) }
    day.tick()
  }
}

test "a card has the quickest lift, whoever grows on the way" {
  set_time_limit(120s)

  // Mrs Pomfret grows at 1:29, and the rest just before, with her or just after.
  rider = Body { size: each(1, 2, 3), since: each(-1, 0, 1) - 1 }
  carrier = Body { size: each(3, 4, 5), since: -1 }
  var day = Day(Setup { lunch: [carrier] + List.filled(5, rider), spoonfuls: 0, troubles: [] })
  for minute in 22..=31 {
    run_until(edit day, minute)
    for place in [Place.hall, :library, :lab, :burrow] {
      expect_true_card(day, :tuttle, :go(place))
    }
  }
}

test "someone who has grown enough, but only just too late, isn't called too small" {
  var day = sample_day(troubles: [Trouble { mishap: :inspector, begins: 0, due: 40 }])
  goal = Goal.fix(:inspector)
  run_until(edit day, 29)
  expect day.size_of(:lin) == 4 and card(day, :lin, goal) == "Too small"
  day.tick()
  expect day.size_of(:lin) == 5 and card(day, :lin, goal) == "Too late"
  reason = advise(day, :lin, goal).dead_end else panic("no reason")
  expect refusal(day, :lin, goal, reason) == "Dr Lin couldn't finish it in time."
}
