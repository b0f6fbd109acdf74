// A column for each semester: the credits so far, and then the projected ones. Those follow her
// pace, but are held back for any indispensable exam until its next sitting.
import ../rules/forecast { Forecast }
import ../rules/leave
import ../rules/program { Credits, show_credits }
import ../rules/progress { Progress }
import ../rules/semester { Semester }
import ./words

pub view PathChart(progress: Progress, expected: Forecast) {
  live last = max(
    max(progress.now, expected.graduation else progress.now),
    max(expected.standard_end, expected.limit else progress.now),
  )

  <p class="pace">{describe_pace(progress, expected)}</p>
  <ol class="chart" tabindex="0" aria-label="Credits by semester">
    for number in Int(progress.record.start)..=Int(@last) {
      <Column progress={progress} expected={expected} at={Semester(number)}/>
    }
  </ol>
}

view Column(progress: Progress, expected: Forecast, at: Semester) {
  earned = expected.past.first_where(it => it.semester == at)?.credits
  projected = expected.ahead.first_where(it => it.semester == at)?.credits

  <li
    class.present={at == progress.now}
    class.boundary={at == expected.standard_end or at == expected.limit}
  >
    <div class="plot">
      if projected is some(credits) and projected != earned {
        <div class="bar projected" style.height="{height(credits, progress)}%">
          <b>{show_credits(credits)}</b>
        </div>
      }
      if earned is some(credits) {
        <div class="bar earned" style.height="{height(credits, progress)}%">
          if projected is none or projected == earned { <b>{show_credits(credits)}</b> }
        </div>
      }
    </div>
    <abbr title={at.label()}>{at.short_label()}</abbr>
    if at == progress.now { <small>"now"</small> }
    if leave.approved(progress.record).has(at) { <small>"leave"</small> }
    if at == expected.graduation { <small>"finish"</small> }
    if at == expected.standard_end { <small>"standard"</small> }
    if at == expected.limit { <small>"limit"</small> }
  </li>
}

fn height(credits: Credits, progress: Progress) -> F64 {
  F64(credits) * 100.0 / F64(progress.needed())
}

fn describe_pace(progress: Progress, expected: Forecast) -> Text {
  rate = words.credits(expected.pace.per_semester())
  so_far = if expected.pace.is_assumed {
    "Until you've finished a semester, this assumes {rate} in each."
  } else {
    "You've averaged {rate} a semester."
  }

  var late = expected.too_late.map(it => it.name)
  if late.pop() is some(last) {
    subject = if late.is_empty() { "{last} has" } else { "{late.join(", ")} and {last} have" }
    return "{so_far} {subject} no sitting left in the standard period."
  }

  if expected.pace.is_assumed { return so_far }
  needed = expected.needed_pace else return so_far
  is_away = leave.approved(progress.record).has(progress.now)
  from = if is_away { "once you're back" } else { "starting with this one" }
  "{so_far} Finishing in the standard period takes {words.credits(needed)} a semester, {from}."
}
