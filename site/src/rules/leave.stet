// Which semesters of leave stop which clock.
import ./attempts { Extension }
import ./program { Semesters }
import ./record { Record }
import ./semester { Semester }

// Whether a semester doesn't count on a clock. `pauses` is what the rules say about that clock.
pub spec fn is_paused(record: Record, pauses: Bool, at: Int) -> Bool {
  earlier = record.leaves.count(it => it.is_approved and Int(it.semester) < at)
  pauses
    and record.leaves.any(it => it.is_approved and Int(it.semester) == at)
    and if record.program.leave.limit is some(limit) { earlier < limit } else { true }
}

// How many semesters from `first` to `last` count on a clock.
pub spec fn elapsed(record: Record, pauses: Bool, first: Int, last: Int) -> Int {
  range_list(first, last + 1).count(at => not is_paused(record, pauses, at))
}

// How many semesters of study she has had by the end of this one.
pub spec fn studied(record: Record, last: Int) -> Int {
  elapsed(record, record.program.leave.pauses_study, Int(record.start), last)
}

pub spec fn is_study_semester(record: Record, number: Int, at: Semester) -> Bool {
  studied(record, Int(at) - 1) < number <= studied(record, Int(at))
}

pub fn approved(record: Record) -> List<Semester> {
  claim every semester: Semester {
    result.has(semester) == record.leaves.any(it => it.is_approved and it.semester == semester)
  }

  record.leaves.filter(it => it.is_approved).map(it => it.semester)
}

fn paused(record: Record, pauses: Bool) -> List<Semester> {
  claim every at: Semester { result.has(at) == is_paused(record, pauses, Int(at)) }

  if not pauses { return [] }
  all = approved(record)
  limit = record.program.leave.limit else return all
  all.filter(semester => all.count(other => other < semester) < limit)
}

pub fn pausing_study(record: Record) -> List<Semester> {
  claim every at: Semester {
    result.has(at) == is_paused(record, record.program.leave.pauses_study, Int(at))
  }

  paused(record, record.program.leave.pauses_study)
}

pub fn pausing_repeats(record: Record) -> List<Semester> {
  claim every at: Semester {
    result.has(at) == is_paused(record, record.program.leave.pauses_repeats, Int(at))
  }

  paused(record, record.program.leave.pauses_repeats)
}

// The number of a semester of study, or Fachsemester. A paused one has the number of the one
// before.
pub fn study_number(record: Record, at: Semester) -> Int {
  claim result == studied(record, Int(at))

  semester.count_running(record.start, at, pausing_study(record))
}

pub fn study_semester(record: Record, number: Semesters) -> Semester {
  claim every at: Semester { (at >= result) == (studied(record, Int(at)) >= number) }

  claim is_study_semester(record, number, result)

  // Leave never takes time away from her.
  claim Int(result) >= Int(record.start) + number - 1

  end_of_period(record, record.program.leave.pauses_study, record.start, number)
}

// The last semester of a period for repeating an exam, which begins with `first`.
pub fn end_of_repeat_period(record: Record, first: Semester) -> Semester {
  end_of_period(
    record, record.program.leave.pauses_repeats, first, record.program.exams.repeat_within,
  )
}

// The last of a repeat's extra semesters, which follow its usual `end` on the same clock.
pub fn end_of_extension(record: Record, end: Semester, extra: Extension) -> Semester {
  end_of_period(record, record.program.leave.pauses_repeats, end + 1, extra)
}

fn end_of_period(record: Record, pauses: Bool, first: Semester, length: Semesters) -> Semester {
  claim every at: Semester {
    (at >= result) == (elapsed(record, pauses, Int(first), Int(at)) >= length)
  }

  claim Int(result) >= Int(first) + length - 1

  away = paused(record, pauses)
  prove every at: Semester {
    semester.running(Int(first), Int(at), away) == elapsed(record, pauses, Int(first), Int(at))
  }

  semester.end_of_period(first, length, away)
}
