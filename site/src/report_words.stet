// The wording of the report.
import ./rules/cast { Who }
import ./rules/day { Rescue }
import ./rules/report { Grade, Mention }
import ./rules/school { Place }
import ./words

pub table summary(grade: Grade) -> Str {
  :outstanding      => "Nothing whatever went wrong. The governors can't see what all the fuss was about."
  :good             => "The building is still standing, and most of the staff can be accounted for."
  :satisfactory     => "Some education may have taken place, in the gaps."
  :special_measures => "The children have asked whether they might run things tomorrow."
}

table pastime(who: Who) -> Str {
  :pomfret => "did set up a working party"
  :okafor  => "did warm up thoroughly"
  :lin     => "calls that being the control group"
  :quill   => "did finish the crossword"
  :singh   => "has proved that it could have been worse"
  :tuttle  => "did hum something stirring"
}

pub fn remark(who: Who, mention: Mention) -> Text {
  match mention {
    :stuck(place) =>
      "Is still in the {place.label}, and will be teaching from there until further notice."
    :feat(:jobs, count) =>
      "Saw off {count.with_noun("emergency", "emergencies")}, and will be mentioning it for years."
    :feat(:spoonfuls, count) =>
      "Had {count.with_noun("more spoonful", "more spoonfuls")}, and has asked for the recipe."
    :feat(:carrying, count) => "Carried colleagues for {count.with_noun("minute", "minutes")}, and says it's no different from any other day."
    :feat(:riding, count) =>
      "Was carried for {count.with_noun("minute", "minutes")}, and now won't walk anywhere."
    :feat(:crawling, count) => "Got through {count.with_noun("tight spot", "tight spots")}, and is wearing most of the cobwebs."
    :idle => "Never left the staff room, but {pastime(who)}."
    :steady => "Was seen moving about with a purposeful look. Shows promise."
  }
}

pub fn rescue_story(rescue: Rescue) -> Text {
  joke = rescue_joke(rescue.place, rescue.holder == rescue.freed)
  "{words.rescue_deed(rescue)} at {words.clock_time(rescue.minute)}. {joke}"
}

table rescue_joke(place: Place, is_self_service: Bool) -> Str {
  :drain  | false => "The pop was heard in every sink in the building."
  :drain  | true  => "The plumber has still sent a bill."
  :burrow | false => "The mice had already started charging rent."
  :burrow | true  => "The mice are calling it the best picnic that they weren't asked to."
  :belfry | false => "The bats have asked for that to be the last staff meeting."
  :belfry | true  => "It's the highest that anyone has eaten lunch since the war."
  :loft   | false => "Another ten minutes, and they'd have been labeled and kept for the nativity."
  :loft   | true  => "The pigeons, who had been promised a new perch, are appealing."
  _       | false => "The goldfish saw everything, and has already forgotten it."
  _       | true  => "It's going in the prospectus as independent learning."
}
