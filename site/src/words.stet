// How the page puts times, sizes and doings into words.
import ./rules/cast { Who }
import ./rules/day { Day, Rescue, Spill }
import ./rules/mishaps { Mishap }
import ./rules/sitting { Snag }
import ./rules/status { News }
import ./stories

// Lunch ends at one o'clock.
pub fn clock_time(minute: Int) -> Text { "{1 + minute / 60}:{(minute % 60).zero_pad(2)}" }

pub fn growth(day: Day, who: Who) -> Text {
  minute = day.teacher(who).body.next_growth(day.now) else return "Fully grown"
  "Size {day.size_of(who) + 1} at {clock_time(minute)}"
}

pub fn doing(day: Day, who: Who) -> Text {
  teacher = day.teacher(who)
  place = teacher.bound_for.label
  if not day.is_free(who) {
    return "Free at {clock_time(teacher.free_at)}, in the {place}"
  }

  if status.is_stuck(day, who) { return "Stuck in the {place}" }
  if status.leave_by(day, who) is some(minute) {
    return "Must leave the {place} by {clock_time(minute)}"
  }

  "In the {place}"
}

// What it would take to free someone who's stuck.
pub fn remedy(day: Day, who: Who) -> Text {
  count = status.spoonfuls_to_free(day, who)
    else return "Big enough for soup at {clock_time(day.teacher(who).body.reaches(2, day.now))}"
  "{count.with_noun("spoonful", "spoonfuls")} would free {pronouns(who).0}"
}

pub fn spill(reason: Spill) -> Text {
  match reason {
    :pot_empty => "The pot is empty"
    :busy_or_away => "Soup is only for someone who's free, at the pot or the flask"
    :small_enough => "Any smaller and we'd lose them"
    :school_is_out => "School is over"
    :has_orders(who) => "{who.full_name()} has orders, so the flask has to wait"
    :flask_elsewhere => "The flask is in another room"
    :already_held => "They already have the flask"
    :on_the_table => "Someone has to take the flask first"
    :far_from_the_pot => "The flask can only be filled in the staff room"
    :too_much(who, size) =>
      "{who.full_name()} can only hold {size.with_noun("spoonful", "spoonfuls")} at size {size}"
  }
}

pub fn snag(reason: Snag) -> Text {
  match reason {
    :school_is_out => "The final bell has rung"
    :not_run_today => "The clock hasn't run yet today"
    :not_run_here => "The clock hasn't run since this page was loaded, or another tab saved"
    :wound_back => "It only goes back one run, so the clock has to run again first"
    :soup_is_spent => "Soup has been served or poured since the clock ran, and it never goes back"
    :flask_is_taken => "The flask has been taken since the clock ran, and it's never put down"
    :flask_is_handed_on(from) => "{from.full_name()} has to take the flask back first"
  }
}

pub fn size_range(mishap: Mishap) -> Text {
  if mishap.least == mishap.most { "{mishap.least}" } else { "{mishap.least}–{mishap.most}" }
}

table pronouns(who: Who) -> (Str, Str) {
  :pomfret or :quill or :tuttle => ("her", "herself")
  :okafor or :singh             => ("him", "himself")
  :lin                          => ("them", "themselves")
}

pub fn rescue_deed(rescue: Rescue) -> Text {
  freed = if rescue.freed == rescue.holder {
    Text(pronouns(rescue.freed).1)
  } else {
    rescue.freed.full_name()
  }

  "{rescue.holder.full_name()} freed {freed} in the {rescue.place.label}"
}

pub fn headline(item: News) -> Text {
  match item {
    :began(mishap) => "{mishap.title}! {stories.story(mishap).alarm}"
    :fixed(fix) => stories.triumph(fix)
    :missed(mishap) => stories.story(mishap).disaster
    :last_call(who, nook) => "{who.full_name()} is outgrowing the {nook.label}. It's now or never!"
    :stuck(who, nook) => "{who.full_name()} is stuck in the {nook.label}."
    :rescued(rescue) => "{rescue_deed(rescue)}!"
  }
}
