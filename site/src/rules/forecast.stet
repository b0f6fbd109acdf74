// When the student is likely to graduate, beside when her program expects her to.
import ./history
import ./leave
import ./pace { Pace, Point }
import ./program { Credits, Module }
import ./progress { Progress }
import ./semester { Semester }

pub data Forecast {
  past: List<Point>,  // These are running totals, up to the present semester.
  ahead: List<Point>,
  pace: Pace,
  graduation: Semester?,
  standard_end: Semester,
  limit: Semester?,
  needed_pace: Credits?,   // This much in each semester would finish in the standard period.
  too_late: List<Module>,  // These are indispensable, and have no sitting left in that period.
  is_exhaustive: Bool,     // Otherwise these figures rest on a search that had to drop placements.
}

// The credits of the indispensable exams that she can't have sat by the end of this semester.
spec fn credits_waiting(progress: Progress, at: Semester) -> Int {
  progress.modules.sum(
    item => if item.outlook is some(outlook)
        and (item.module.is_compulsory or progress.reach.is_settled)
        and outlook.next_sitting > at {
      item.module.credits.units
    } else {
      0
    }
  )
}

pub fn of(progress: Progress) -> Forecast {
  claim leave.is_study_semester(
    progress.record, progress.record.program.standard_semesters, result.standard_end,
  )
  claim if progress.record.program.max_semesters is some(number) {
    result.limit is some(last) and leave.is_study_semester(progress.record, number, last)
  } else {
    result.limit is none
  }

  claim history.never_falls(result.past)
  claim result.past.last() == Point { semester: progress.now, credits: progress.counted() }

  // She's never promised a finish before the next sitting of an indispensable exam.
  claim if not progress.is_complete() and result.graduation is some(end) {
    every item in progress.modules {
      if item.outlook is some(outlook)
          and (item.module.is_compulsory or progress.reach.is_settled) {
        end >= outlook.next_sitting
      }
    }
  }

  // The projection reaches the degree's credits at the graduation, and no sooner.
  claim if not progress.is_complete() { result.graduation == result.ahead.last()?.semester }
  claim every point in result.ahead {
    (point.credits == progress.needed()) == (result.graduation == point.semester)
  }

  // Neither a bar nor the needed pace counts on an exam before its next sitting.
  claim every point in result.ahead {
    point.credits.units + credits_waiting(progress, point.semester) <= progress.needed().units
  }

  claim if result.needed_pace is not none { credits_waiting(progress, result.standard_end) == 0 }

  record = progress.record
  away = leave.approved(record)
  past = history.of(progress)
  gains = past.gains()
  standard_pace = Pace {
    credits: progress.needed(),
    semesters: record.program.standard_semesters,
    is_assumed: true,
  }

  measured = pace.measure(while_studying(progress, gains), away) else standard_pace
  is_over = progress.is_complete() or progress.is_blocked()
  ahead: List<Point> = if is_over {
    []
  } else {
    held_back(pace.project(gains, measured, away, progress.needed()), progress)
  }

  standard_end = leave.study_semester(record, record.program.standard_semesters)
  has_time = not is_over and progress.now <= standard_end
  too_late: List<Module> = if has_time { waiting(progress, standard_end) } else { [] }

  Forecast {
    past: past.totals,
    graduation: if progress.is_complete() { finished_in(gains) } else { ahead.last()?.semester },
    ahead,
    pace: measured,
    standard_end,
    limit: record.program.max_semesters.map(number => leave.study_semester(record, number)),
    needed_pace: if has_time and too_late.is_empty() {
      needed_pace(progress, gains, standard_end)
    } else {
      none
    },
    too_late,
    is_exhaustive: progress.is_exhaustive
      and past.is_exhaustive
      and not progress.reach.is_undecided,
  }
}

// Once the degree is finished, the next semester stands in for the present one.
fn while_studying(progress: Progress, gains: [Point]) -> List<Point> {
  if not progress.is_complete() { return gains }
  end = finished_in(gains) else panic("a finished degree has credits")
  gains.filter(it => it.semester <= end + 1)
}

fn finished_in(gains: [Point]) -> Semester? { gains.last_where(it => it.credits > 0)?.semester }

// No pace can bring an exam's credits, or the end, before that exam is next offered.
fn held_back(by_pace: [Point], progress: Progress) -> List<Point> {
  claim every point in result {
    point.credits.units + credits_waiting(progress, point.semester) <= progress.needed().units
      and (point.credits == progress.needed()) == (result.last()?.semester == point.semester)
  }

  if by_pace.is_empty() { return [] }
  goal = progress.needed()
  var points = List<Point>(), at = progress.now
  loop {
    invariant every point in points {
      point.semester < at
        and point.credits != goal
        and point.credits.units + credits_waiting(progress, point.semester) <= goal.units
    }

    possible = goal - waiting(progress, at).sum(it => it.credits)
    credits = min(by_pace.get(points.size)?.credits else goal, possible)
    points.push(Point { semester: at, credits })
    if credits == goal { return points }
    at += 1
  }
}

// The indispensable exams whose next sitting is after this semester.
fn waiting(progress: Progress, at: Semester) -> List<Module> {
  claim result.sum(it => it.credits.units) == credits_waiting(progress, at)

  progress.modules
    .filter(it => it.module.is_indispensable(progress.reach.is_settled))
    .filter(it => it.outlook is some(outlook) and outlook.next_sitting > at)
    .map(it => it.module)
}

fn needed_pace(progress: Progress, gains: [Point], end: Semester) -> Credits? {
  away = leave.approved(progress.record)
  if semester.count_running(progress.now, end, away) < 1 { return none }
  later = semester.count_running(progress.now + 1, end, away)
  to_go = progress.needed() - progress.counted()
  so_far = gains.filter(it => it.semester == progress.now).sum(it => it.credits)

  // Nothing more is asked of the present semester if it's leave, or has brought its share already.
  if away.has(progress.now) or so_far * later > to_go { return to_go.div(later, :up) }
  (to_go + so_far).div(later + 1, :up)
}
