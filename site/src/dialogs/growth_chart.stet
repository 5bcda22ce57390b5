// A teacher's size through the afternoon, with a dot for each job and an arrow for each spoonful.
import ../rules/cast { Who }
import ../rules/day { Day, final_bell }
import ../rules/report

fn level(size: Int) -> Int { 40 - size * 7 }

// Someone can grow and have soup in the same minute, so the line goes up before it comes down.
fn outline(day: Day, who: Who) -> Text {
  var size = 0, path = "M0 40"
  for minute in 0..=final_bell {
    first = day.servings.first_where(it => it.who == who and it.minute == minute)
    after_soup = report.size_back_then(day, who, minute)
    before_soup = first.map(it => it.size + 1) else after_soup
    if minute > 0 and (before_soup != size or after_soup != size) { path.add("H{minute}") }
    if before_soup != size { path.add("V{level(before_soup)}") }
    if after_soup != before_soup { path.add("V{level(after_soup)}") }
    size = after_soup
  }

  path + "H{final_bell}V40"
}

pub view GrowthChart(day: Day, who: Who) {
  <svg
    viewBox="-4 0 {final_bell + 8} 41"
    role="img"
    aria-label="{who.full_name()}'s size through the afternoon"
  >
    <path class="growth-line" d={outline(day, who)}/>
    for i, serving in day.servings key i {
      if serving.who == who {
        <polygon
          points="-3.5,-6.5 3.5,-6.5 0,0"
          transform="translate({serving.minute} {level(serving.size)})"
        />
      }
    }
    for fix in day.fixes key fix.mishap {
      if fix.who == who { <circle cx={fix.minute} cy={level(fix.size)} r="3"/> }
    }
  </svg>
}
