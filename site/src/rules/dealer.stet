// Makes up an afternoon by playing it. A trouble is only dealt once the dealer's own staff have
// found a way to fix it, so every afternoon can be got through with nothing missed.
import random
import ./cast { Who }
import ./choices { advise }
import ./day { Day, Setup, final_bell }
import ./mishaps { Mishap, Trouble }
import ./sizes { Body, Stature }
import ./steps { Duty }

const last_trouble_begins = 124
const longest_errand = 24

// The dealer may use up to `spoonfuls`. Beyond what it turns out to need, the player gets `spare`
// spoonfuls, and `slack` minutes for each trouble.
pub data Recipe { troubles: Size, spoonfuls: Size, spare: Size, slack: Int }

// How the dealer met a trouble: some spoonfuls for one teacher, and then an order.
pub data Answer { minute: Int, who: Who, spoonfuls: Int, order: List<Duty>, fixed_at: Int }

pub data Deal { setup: Setup, answers: List<Answer> }

pub fn deal(recipe: Recipe, seed: Int) -> Deal {
  var rng = random.new(seed)
  lunch = serve_lunch(edit rng)
  var deck = Mishap.all.map(mishap => Trouble { mishap, begins: 0, due: final_bell })
  rng.shuffle(edit deck)

  // In the rehearsal, every mishap is open all afternoon.
  var rehearsal = Day(Setup { lunch, spoonfuls: recipe.spoonfuls, troubles: deck })
  var troubles = List<Trouble>(), answers = List<Answer>()
  for turn in 0..recipe.troubles {
    minute = max(0, turn * last_trouble_begins / recipe.troubles + rng.between(-5, 5))
    while turn > 1 and rehearsal.now < minute { rehearsal.tick() }

    // The soup is rationed, so that the end of the afternoon has small jobs too.
    ration = recipe.spoonfuls * (rehearsal.now + 45) / final_bell - rehearsal.servings.size
    for card in deck {
      answer = rng.choice(thriftiest_answers(rehearsal, card.mishap, ration)) else continue
      play(edit rehearsal, answer)
      due = min(answer.fixed_at + recipe.slack, final_bell)
      troubles.push(Trouble { mishap: card.mishap, begins: rehearsal.now, due })
      answers.push(answer)
      break
    }
  }

  spoonfuls = rehearsal.servings.size + recipe.spare
  Deal { setup: Setup { lunch, spoonfuls, troubles }, answers }
}

pub fn play(edit day: Day, answer: Answer) {
  for _ in 0..answer.spoonfuls {
    day.serve(answer.who) catch _ { panic("the soup was refused") }
  }

  day = day.after(answer.order) catch _ { panic("the order was refused") }
}

// There's someone of every size, and they don't all grow in the same minute.
fn serve_lunch(edit rng: random.Rng) -> List<Body> {
  var helpings: List<Stature> = [1, 2, 2, 3, 4, 5]
  rng.shuffle(edit helpings)
  helpings.map(size => Body { size, since: -rng.below(10) })
}

// The answers that take the least soup. The dealer takes any one of them, and not the quickest, so
// that a player can't win by always sending whoever's nearest.
fn thriftiest_answers(day: Day, mishap: Mishap, ration: Int) -> List<Answer> {
  if day.unclaimed(mishap) is none { return [] }
  for spoonfuls in 0..=ration.clamp(0, 3) {
    answers = Who.all.filter_map(who => try_answer(day, mishap, who, spoonfuls))
    if not answers.is_empty() { return answers }
  }

  []
}

fn try_answer(day: Day, mishap: Mishap, who: Who, spoonfuls: Int) -> Answer? {
  var fed = day
  for _ in 0..spoonfuls {
    fed.serve(who) catch _ { return none }
  }

  outward = try advise(fed, who, :fix(mishap)).choices.first()
  if outward.ends > day.now + longest_errand { return none }

  // The teacher has to get back to the pot afterward, and so can't be left stuck.
  var order = copy outward.order
  if mishap.place != :staff_room {
    sent = fed.after(order) catch _ { return none }
    order.extend((try advise(sent, who, :go(:staff_room)).choices.first()).order)
  }

  Answer { minute: day.now, who, spoonfuls, order, fixed_at: outward.ends }
}
