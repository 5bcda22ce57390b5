import random
import ./choices { advise }
import ./plain_rules { is_trapped }
import ./prospects
import ./samples { meddle, random_day, run_until, sample_day, walk, work }

// Plays to the final bell, and lists the minutes at which the clock would have stopped.
fn stops(take day: Day) -> List<Int> {
  var minutes = List<Int>(), played = day
  while not played.is_over() {
    played.tick()
    if needs_a_decision(played) { minutes.push(played.now) }
  }

  minutes
}

test "a trouble is open from when it begins until it's due, and then it's missed" {
  trouble = Trouble { mishap: :noise, begins: 5, due: 20 }
  var day = sample_day(troubles: [trouble])
  expect standing(day, trouble) == :to_come and ongoing(day).is_empty()
  run_until(edit day, 5)
  expect news(day) == [News.began(:noise)]
  run_until(edit day, 19)
  expect standing(day, trouble) == :open and missed_count(day) == 0
  day.tick()
  expect news(day) == [News.missed(:noise)] and missed_count(day) == 1
}

test "a job that ends just as it's due is fixed, and not missed" {
  var day = sample_day(troubles: [Trouble { mishap: :copier, begins: 0, due: 8 }])
    .after([work(:quill, :copier)])
  expect ongoing(day).size == 1 and waiting(day).is_empty()
  run_until(edit day, 8)
  expect news(day) is [:fixed(_)] and missed_count(day) == 0
}

test "a teacher in a nook gets a last call, and is stuck a minute later" {
  var day = sample_day().after([walk(:tuttle, :crumb_run)])
  expect stops(day) == [56]
  run_until(edit day, 56)
  expect news(day) == [News.last_call(:tuttle, :drain)] and not is_stuck(day, :tuttle)
  _ = day.after([walk(:tuttle, :sink_pipe)])
  day.tick()
  expect news(day) == [News.stuck(:tuttle, :drain)] and is_stuck(day, :tuttle)
}

test "someone coming free only stops the clock while there's trouble waiting" {
  stroll = [walk(:okafor, :staff_door)]
  expect stops(sample_day().after(stroll)).is_empty()
  troubles = [
    Trouble { mishap: :noise, begins: 0, due: 20 },
    Trouble { mishap: :keys, begins: 40, due: 60 },
  ]
  expect stops(sample_day(troubles: troubles).after(stroll)) == [2, 40]
}

// The way out that the page has ready at a last call has to lead somewhere safe.
fn expect_a_way_out(day: Day, who: Who) {
  refuge = prospects.refuge(day, who)
  way = advise(day, who, :go(refuge)).choices.first() else panic("there's no way out")
  var saved = day.after(way.order)
  run_until(edit saved, final_bell)
  expect not is_trapped(saved, who)
}

fn is_called(day: Day, who: Who) -> Bool {
  news(day).has(:last_call(who, plain_rules.ready(day, who).0))
}

test "nobody gets stuck without a last call or a warning on their route, and both come true" (
  seed: u32,
) {
  set_time_limit(120s)
  var rng = random.new(Int(seed))
  var day = random_day(edit rng)

  // Those whose latest route said that it would strand them, and who haven't been freed since.
  var warned = Set<Who>()
  while not day.is_over() {
    for who in Who.all {
      if is_called(day, who) {
        expect needs_a_decision(day)
        expect_a_way_out(day, who)
      }

      if rng.below(12) > 0 { continue }
      rescues = day.rescues.size
      sent = meddle(edit day, who, edit rng)
      if day.rescues.size > rescues { _ = warned.swap_remove(who) }
      if sent is some(choice) {
        // Someone who can't get out can still do the other job in their nook.
        stays_put = choice.steps.all(step => step.from == step.to)
        expect not warned.has(who) or (choice.strands and stays_put)
        if choice.strands { warned.add(who) }
      }
    }

    before = copy day
    day.tick()
    for who in Who.all {
      was_told = is_called(before, who) or (warned.has(who) and day.is_free(who))
      expect is_trapped(day, who) == (is_trapped(before, who) or was_told)
      expect news(day).has(:stuck(who, plain_rules.ready(day, who).0))
        == (is_trapped(day, who) and not is_trapped(before, who))
    }
  }
}

test "someone who's stuck can still do a job in their nook, and is told that they won't get out" {
  var day = sample_day(troubles: [Trouble { mishap: :goldfish, begins: 40, due: 60 }]).after([
    walk(:singh, :staff_door),
    walk(:singh, :office_door),
    walk(:singh, :speaking_tube),
    walk(:singh, :tank_pipe),
  ])
  run_until(edit day, 40)
  expect is_stuck(day, :singh)
  expect advise(day, :singh, :fix(:goldfish)).choices.map(it => (it.ends, it.strands))
    == [(46, true)]
}
