// The credits at the end of each semester, which are those that would count if no later pass had
// been logged. So a pass that pushes out an earlier module takes nothing from an earlier semester.
import ./pace { Point }
import ./placement
import ./program { Credits }
import ./progress { Progress }
import ./record { Record }
import ./search { Count }
import ./semester { Semester }

// `totals` runs from her first semester to the present one. Unless it's exhaustive, an earlier
// semester may have too few credits.
pub data History { totals: List<Point>, is_exhaustive: Bool }

pub spec fn never_falls(totals: [Point]) -> Bool {
  every at in 1..totals.size { totals[at - 1].credits <= totals[at].credits }
}

pub fn of(progress: Progress) -> History {
  // These hold however many placements the searches had to drop.
  claim never_falls(result.totals)
  claim result.totals.last() == Point { semester: progress.now, credits: progress.counted() }

  today = progress.counted()
  var totals = List<Point>(), credits: Credits = 0, is_exhaustive = true
  for at in progress.record.start..progress.now {
    if credits < today and progress.modules.any(it => it.passed_in() == at) {
      count = count_by(progress, at)
      credits = max(credits, count.credits)
      is_exhaustive = is_exhaustive and count.is_exhaustive
    }

    // A narrowed search can find more among fewer modules than today's does among them all.
    totals.push(Point { semester: at, credits: min(credits, today) })
  }

  totals.push(Point { semester: progress.now, credits: today })
  History { totals, is_exhaustive }
}

fn count_by(progress: Progress, end: Semester) -> Count {
  seats = progress.modules
    .filter(it => it.passed_in() is some(at) and at <= end)
    .filter_map(it => it.seat)

  // Today's placement usually shows that no search could find more.
  kept = seats.sum(it => it.counted)
  if kept == progress.counted() or seats.all(it => it.counted == it.earned.credits) {
    return Count { credits: kept, is_exhaustive: true }
  }

  record = progress.record
  then = Record { ..record, entries: record.entries.filter(it => it.semester <= end) }
  search.most_credits(placement.earned(then), record.program.elective_rooms(), progress.width)
}

// What each semester added.
pub fn History.gains(self) -> List<Point> {
  var gains = List<Point>(), before: Credits = 0
  for total in @totals {
    gains.push(Point { ..total, credits: total.credits - before })
    before = total.credits
  }

  gains
}
