// Booking an order: each duty is given its time and place, and is then checked.
part of day

pub type Refusal =
  | too_tight(passage: Passage, size: Stature, minute: Int)
  | wrong_size(size: Stature)
  | too_late(minute: Int)
  | too_heavy
  | elsewhere
  | not_needed

// The trouble, if it has come to light and nobody has been sent to it yet, and there's still time.
pub fn Day.unclaimed(self, mishap: Mishap) -> Trouble? {
  if @agenda.any(step => step.task == :work(mishap)) { return none }
  @setup.troubles.first_where(it => it.mishap == mishap and it.begins <= @now < it.due)
}

// Works out when and where a duty would be done, after whatever its teachers already have to do.
// Someone who's too small for a job waits beside it until they've grown.
fn Day.schedule(self, duty: Duty) -> Step {
  (teacher, companion) = (@teacher(duty.who), @teacher(duty.task.rider() else duty.who))
  from = teacher.bound_for
  if companion.bound_for != from { fail Refusal.elsewhere }
  ready = max(@now, max(teacher.free_at, companion.free_at))
  (to, starts, minutes) = match duty.task {
    :walk(passage) | :carry(passage, _) => {
      (
        passage.leads_from(from) else fail Refusal.elsewhere,
        ready,
        passage.minutes(teacher.body, ready),
      )
    }
    :work(mishap) => (from, teacher.body.reaches(mishap.least, ready), mishap.minutes)
  }

  Step { who: duty.who, task: duty.task, from, to, starts, ends: starts + minutes }
}

// Fails with the reason, if this step can't be taken.
fn Day.check(self, step: Step) {
  body = @teacher(step.who).body
  last_size = body.size_at(step.ends)
  if step.task.passage() is some(passage) and not passage.fits(last_size) {
    minute = body.reaches(passage.kind.limit + 1, step.starts)
    fail Refusal.too_tight(passage, body.size_at(minute), minute)
  }

  if step.task.rider() is some(rider) {
    if not step.keeps_carrying_gap(body, @teacher(rider).body) { fail Refusal.too_heavy }
  }

  if step.task is :work(mishap) {
    if step.from != mishap.place { fail Refusal.elsewhere }
    trouble = @unclaimed(mishap) else fail Refusal.not_needed
    if last_size > mishap.most { fail Refusal.wrong_size(last_size) }
    if step.ends > trouble.due { fail Refusal.too_late(step.ends) }
  }

  if step.ends > final_bell { fail Refusal.too_late(step.ends) }
}

fn Day.book(edit self, duty: Duty) {
  // A step carries on from where its teachers were, so nobody skips a passage or does two things at
  // once.
  claim if succeeds {
    spec step = @agenda[@agenda.size - 1]
    @agenda == old @agenda + [step] and step.starts >= @now and every who: Who {
      if step.involves(who) {
        step.from == old @teacher(who).bound_for
          and step.starts >= old @teacher(who).free_at
          and @teacher(who)
            == Teacher { body: old @teacher(who).body, bound_for: step.to, free_at: step.ends }
      } else {
        @teacher(who) == old @teacher(who)
      }
    }
  }

  step = @schedule(duty)
  @check(step)
  @staff[Int(step.who)].bound_for = step.to
  @staff[Int(step.who)].free_at = step.ends
  @staff[Int(step.companion())].bound_for = step.to
  @staff[Int(step.companion())].free_at = step.ends
  @agenda.push(step)
}

// The afternoon as it would be with this order given. It fails if any duty has to be refused.
// Otherwise each duty becomes a step that's still to come, which Day's own claims then cover.
pub fn Day.after(self, order: [Duty]) -> Day {
  claim if succeeds {
    result.now == @now
      and result.setup == @setup
      and result.servings == @servings
      and result.fixes == @fixes
      and result.flask == @flask
      and result.rescues == @rescues
      and every who: Who { result.teacher(who).body == @teacher(who).body }
  }

  claim if succeeds {
    result.agenda.size == @agenda.size + order.size
      and result.agenda[..@agenda.size] == @agenda
      and every i, duty in order {
        spec step = result.agenda[@agenda.size + i]
        step.who == duty.who and step.task == duty.task and step.ends > step.starts >= @now
      }
  }

  var next = copy self
  for duty in order { next.book(duty) }
  next
}
