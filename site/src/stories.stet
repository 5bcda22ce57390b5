// What's said about each mishap: as it begins, once it's fixed, and if it's missed.
import ./rules/day { Fix }
import ./rules/mishaps { Mishap }

// `triumph` follows a teacher's name.
pub data Story { alarm: Text, triumph: Text, disaster: Text }

pub fn triumph(fix: Fix) -> Text { "{fix.who.full_name()} {story(fix.mishap).triumph}" }

pub fn story(mishap: Mishap) -> Story {
  match mishap {
    :custard => Story {
      alarm: "It has reached the rim, and it has a skin on it.",
      triumph: "turned off the custard, and only lost a shoe.",
      disaster: "The kitchen is now, technically, a trifle.",
    }
    :coins => Story {
      alarm: "A term's takings have rolled somewhere dark.",
      triumph: "came out with the dinner money and a pea from 1994.",
      disaster: "The fridge is now the richest member of staff.",
    }
    :copier => Story {
      alarm: "It says to open flap G. There is no flap G.",
      triumph: "climbed into the photocopier and came out double-sided.",
      disaster: "The photocopier has printed 900 pictures of its own insides.",
    }
    :biscuit => Story {
      alarm: "Morale depends on it.",
      triumph: "dived into the teapot and brought the biscuit ashore.",
      disaster: "The last biscuit was lost with all crumbs.",
    }
    :inspector => Story {
      alarm: "Somebody has to look completely normal.",
      triumph: "was a normal height at the inspector for twelve minutes.",
      disaster: "The inspector waited, sighed and wrote something down twice.",
    }
    :mittens => Story {
      alarm: "Eleven years of mittens are on the move.",
      triumph: "dug a pass through the mittens.",
      disaster: "The hall is closed until the spring thaw.",
    }
    :parent => Story {
      alarm: "The receiver is heavy, and so is the tone.",
      triumph: "said “I quite understand” forty-one times.",
      disaster: "The parent has finished shouting, and is now writing in.",
    }
    :safe => Story {
      alarm: "The only way in is the keyhole.",
      triumph: "walked through the keyhole and let the safe out.",
      disaster: "The safe is staying shut, with the wages in it.",
    }
    :dodgeball => Story {
      alarm: "Year 6 have taken the high ground.",
      triumph: "put down the mutiny with one enormous whistle.",
      disaster: "The gym has declared independence.",
    }
    :horse => Story {
      alarm: "It needs someone who fits the handle hole, but can still pull.",
      triumph: "delivered one healthy child from the vaulting horse.",
      disaster: "The child lives in the horse now, and seems happy.",
    }
    :shelf => Story {
      alarm: "Fiction, A to M, is leaning.",
      triumph: "held up the whole of English literature.",
      disaster: "Fiction and nonfiction can no longer be told apart.",
    }
    :bookworm => Story {
      alarm: "It has already eaten Portugal.",
      triumph: "caught up with the bookworm just outside Vienna.",
      disaster: "Geography will be much shorter next term.",
    }
    :noise => Story {
      alarm: "They can be heard in the next county.",
      triumph: "stood in the doorway and raised one eyebrow.",
      disaster: "Class 3B has been picked up by a seismograph.",
    }
    :hamster => Story {
      alarm: "Gerald has been planning this for months.",
      triumph: "wrestled Gerald back into his wheel.",
      disaster: "Gerald has been seen boarding a bus.",
    }
    :locker => Story {
      alarm: "It's been ticking, or possibly chewing.",
      triumph: "went into locker 12, and would rather not discuss it.",
      disaster: "Whatever was in locker 12 is now in lockers 11 to 19.",
    }
    :running => Story {
      alarm: "It's exactly what the sign says not to do.",
      triumph: "said “Walk!” and even the clock slowed down.",
      disaster: "The corridor record has fallen, and so has the fern.",
    }
    :volcano => Story {
      alarm: "Somebody used all of the vinegar.",
      triumph: "sat on the volcano until it thought better of it.",
      disaster: "The lab has been preserved for future archaeologists.",
    }
    :frog => Story {
      alarm: "He will only talk to someone his own size.",
      triumph: "saw eye to eye with the frog.",
      disaster: "The frog is now Head of Science.",
    }
    :recorders => Story {
      alarm: "They've found the high note.",
      triumph: "confiscated all thirty, in the middle of a bar.",
      disaster: "They played “Three Blind Mice.” The mice have complained.",
    }
    :tuba => Story {
      alarm: "It's egg, and it's been there a while.",
      triumph: "went down the tuba and came back with a sandwich.",
      disaster: "The sandwich came out during the anthem, at speed.",
    }
    :boiler => Story {
      alarm: "Not the usual noise. The other noise.",
      triumph: "kicked the boiler in precisely the right place.",
      disaster: "The boiler has handed in its notice.",
    }
    :fuse => Story {
      alarm: "The fuse box is in a very awkward corner.",
      triumph: "mended the fuse, and now has much taller hair.",
      disaster: "Afternoon lessons were taught by feel.",
    }
    :pigeons => Story {
      alarm: "Three of them are dressed as wise men.",
      triumph: "recast the nativity play without pigeons.",
      disaster: "The pigeons have got all the good parts.",
    }
    :squirrel => Story {
      alarm: "It's burying them in order of difficulty.",
      triumph: "traded one acorn for the entire exam.",
      disaster: "The squirrel got 84 percent.",
    }
    :bell => Story {
      alarm: "If it doesn't ring, nobody can ever go home.",
      triumph: "freed the bell, and can't hear you thanking them.",
      disaster: "The bell is still jammed. A dinner lady will shout “bong.”",
    }
    :clock => Story {
      alarm: "At this rate it will be lunch again.",
      triumph: "ran round the cogs until time went the right way.",
      disaster: "According to the school clock, it is last Tuesday.",
    }
    :goldfish => Story {
      alarm: "He keeps looking out of the taps.",
      triumph: "rode the goldfish safely back to his bowl.",
      disaster: "The goldfish has moved into the plumbing for good.",
    }
    :leak => Story {
      alarm: "It's dripping a very flat B.",
      triumph: "plugged the drip with a gold star.",
      disaster: "The piano is now a water feature.",
    }
    :keys => Story {
      alarm: "It's the only key to the staff toilet.",
      triumph: "surfaced with the key, smelling of adventure.",
      disaster: "The key is on its way to the sea.",
    }
    :sprout => Story {
      alarm: "It takes someone sprout-sized to shift it.",
      triumph: "shoulder-barged the sprout into history.",
      disaster: "Everything that ever went down the sink has come back up.",
    }
    :register => Story {
      alarm: "They're marking everyone absent.",
      triumph: "got the register back, in return for a quiet word about the cat.",
      disaster: "Officially, the school has 212 pupils and they are all mice.",
    }
    :cable => Story {
      alarm: "They've got as far as the homework.",
      triumph: "persuaded the mice to go wireless.",
      disaster: "The mice ate the internet. Nobody's homework survived.",
    }
  }
}
