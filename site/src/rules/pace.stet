// Projects the graduation from how quickly credits have come so far.
import ./program { Credits }
import ./semester { Semester }

// A projection that takes more semesters than this tells the student nothing.
const horizon = 40

pub data Point { key semester: Semester, credits: Credits }

// `credits` came in `semesters`. A pace that's assumed is that of the standard period of study.
pub data Pace { credits: Credits, semesters: Int, is_assumed: Bool = false } where semesters > 0

pub fn Pace.per_semester(self) -> Credits { @credits.div(@semesters, :half_up) }

// `gains` has the credits of each semester, up to the present one. That one isn't over yet, and
// leave isn't for studying, so neither says anything about her pace.
pub fn measure(gains: [Point], away: [Semester]) -> Pace? {
  now = (try gains.last()).semester
  studied = gains.filter(it => it.semester < now and not away.has(it.semester))
  if studied.is_empty() { return none }
  Pace { credits: studied.sum(it => it.credits), semesters: studied.size }
}

// The credits that she'd have at the end of each semester, from the present one until she has
// `goal`. It's empty if that isn't in sight.
pub fn project(gains: [Point], pace: Pace, away: [Semester], goal: Credits) -> List<Point> {
  present = gains.last() else return []

  // Credits are multiplied by the pace's semesters here, so that a third of one isn't lost.
  var scaled = gains.sum(it => it.credits) * pace.semesters, points = List<Point>()
  for semester in present.semester..present.semester + Semester(horizon) {
    so_far: Credits = if semester == present.semester { present.credits } else { 0 }
    if not away.has(semester) { scaled += max(pace.credits - so_far * pace.semesters, 0) }
    credits = min(scaled.div(pace.semesters, :down), goal)
    points.push(Point { semester, credits })
    if credits == goal { return points }
  }

  []
}
