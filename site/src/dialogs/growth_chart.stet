// A teacher's size through the afternoon, with a dot for each job that they did.
import ../rules/cast { Who }
import ../rules/day { Day, final_bell }
import ../rules/report
import ../rules/sizes { Stature }

fn level(size: Stature) -> Int { 40 - size * 7 }

fn outline(day: Day, who: Who) -> Text {
  var size = report.size_back_then(day, who, 0)
  var path = "M0 40V{level(size)}"
  for minute in 1..=final_bell {
    next = report.size_back_then(day, who, minute)
    if next != size { path.add("H{minute}V{level(next)}") }
    size = next
  }

  path + "H{final_bell}V40"
}

pub view GrowthChart(day: Day, who: Who) {
  <svg
    viewBox="-4 0 {final_bell + 8} 41"
    role="img"
    aria-label="{who.full_name()}'s size through the afternoon"
  >
    <path class="growth-line" d={outline(day, who)}/>
    for fix in day.fixes key fix.mishap {
      if fix.who == who { <circle cx={fix.minute} cy={level(fix.size)} r="3"/> }
    }
  </svg>
}
