// The pieces that an order is made of, and what has to be true of each.
import ./cast { Who }
import ./mishaps { Mishap }
import ./school { Passage, Place }
import ./sizes { Body }

// A carrier has to be this many sizes bigger than the rider.
pub const carrying_gap = 2

pub type Task = walk(Passage) | carry(passage: Passage, rider: Who) | work(Mishap)

pub fn Task.passage(self) -> Passage? {
  match self {
    :walk(passage) | :carry(passage, _) => passage
    :work(_) => none
  }
}

pub fn Task.rider(self) -> Who? {
  if self is :carry(_, rider) { rider } else { none }
}

// Something that a teacher is asked to do next.
pub data Duty { who: Who, task: Task }

// A duty that has been given its place and time.
pub data Step { who: Who, task: Task, from: Place, to: Place, starts: Int, ends: Int }

// The rider on a lift, and otherwise the teacher who takes the step.
pub fn Step.companion(self) -> Who { @task.rider() else @who }

pub fn Step.involves(self, who: Who) -> Bool { @who == who or @companion() == who }

// The gap only narrows when the rider grows, so it's enough that the carrier is big enough by the
// time that the rider is each size.
pub fn Step.keeps_carrying_gap(self, body: Body, rider_body: Body) -> Bool {
  every size in sizes.smallest..=rider_body.size_at(@ends) {
    size + carrying_gap <= body.size_at(rider_body.reaches(size, @starts))
  }
}

// Whether `body` can take this step, with `rider_body` on board if it's a lift. People only grow
// between spoonfuls, so the two ends of a step decide whether they fit at every minute of it.
pub fn Step.is_sound(self, body: Body, rider_body: Body) -> Bool {
  (first, last) = (body.size_at(@starts), body.size_at(@ends))
  match @task {
    :walk(passage) => passage.leads_from(@from) == @to and passage.fits(last)
    :carry(passage, _) => passage.leads_from(@from) == @to
      and passage.fits(last)
      and @keeps_carrying_gap(body, rider_body)
    :work(mishap) =>
      @from == mishap.place and @to == mishap.place and mishap.suits(first) and mishap.suits(last)
  }
}
