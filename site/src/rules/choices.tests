import ./samples { day_with, run_until, sample_day, walk }

fn summary(advice: Advice) -> List<(Who?, Int)> {
  advice.choices.map(choice => (choice.carrier, choice.ends))
}

test "a teacup can go by the pipe, the dumbwaiter or the stairs" {
  advice = advise(sample_day(), :singh, :go(:classroom))
  expect summary(advice) == [(none, 3), (none, 15), (none, 19)]
  expect advice.dead_end is none
}

test "a lift is offered when it beats walking, and the carrier stops at the mouse hole" {
  advice = advise(day_with(:register), :tuttle, :fix(:register))
  expect summary(advice) == [(Who.pomfret, 13), (Who.okafor, 13), (none, 15)]
  expect advice.choices[0].steps.map(step => (step.who, step.to))
    == [(Who.pomfret, Place.hall), (:pomfret, :office), (:tuttle, :burrow), (:tuttle, :burrow)]
}

test "a lift can be the only way to get there before growing" {
  var day = sample_day()
  run_until(edit day, 22)
  advice = advise(day, :tuttle, :go(:burrow))
  expect summary(advice) == [(Who.pomfret, 29), (Who.okafor, 29)]
  expect advice.dead_end is some(:too_tight(:warm_run, 2, 30))
}

test "a carrier who's elsewhere comes to fetch the rider" {
  day = sample_day().after([walk(:pomfret, :kitchen_door)])
  lift = best_lift(day, :pomfret, :tuttle, :go(:hall)) else panic("no lift")
  expect lift.steps.map(step => (step.starts, step.ends)) == [(2, 4), (4, 6)]
}

test "someone who can't go is told why" {
  expect advise(day_with(:keys), :lin, :fix(:keys)).dead_end == Refusal.wrong_size(4)
  expect advise(sample_day(), :quill, :go(:drain)).dead_end == Refusal.too_tight(:sink_pipe, 3, 4)
  expect advise(day_with(:noise, due: 16), :okafor, :fix(:noise)).dead_end == Refusal.too_late(17)
}

type Start = Int where 0 <= it < 150

test "there's always a choice or a reason" (who: Who, mishap: Mishap, minute: Start) {
  var day = day_with(mishap, due: 150)
  run_until(edit day, minute)
  advice = advise(day, who, :fix(mishap))
  expect not advice.choices.is_empty() or advice.dead_end is not none
  for choice in advice.choices {
    var next = day.after(choice.order)
    run_until(edit next, choice.ends)
    expect next.fixes.map(fix => (fix.who, fix.mishap, fix.minute)) == [(who, mishap, choice.ends)]
  }
}

test "someone who could walk there, but too slowly, is told that and not about a shortcut" {
  var day = day_with(:tuba, due: 35)
  run_until(edit day, 22)
  expect advise(day, :singh, :fix(:tuba)).dead_end is some(:too_late(_))
}
