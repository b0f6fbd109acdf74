// Which semesters of leave stop which clock.
import ./program { Semesters }
import ./record { Record }
import ./semester { Semester }

pub fn approved(record: Record) -> List<Semester> {
  claim every semester: Semester {
    result.has(semester) == record.leaves.any(it => it.is_approved and it.semester == semester)
  }

  record.leaves.filter(it => it.is_approved).map(it => it.semester)
}

// `pauses` is what the rules say about the clock in question.
fn paused(record: Record, pauses: Bool) -> List<Semester> {
  // Leave that's only requested moves nothing, and nor does any leave where the rules say so.
  claim every semester in result {
    record.leaves.any(it => it.is_approved and it.semester == semester)
  }

  claim pauses or result.is_empty()
  claim if pauses and record.program.leave.limit is none {
    every leave in record.leaves { not leave.is_approved or result.has(leave.semester) }
  }

  if not pauses { return [] }
  all = approved(record)
  limit = record.program.leave.limit else return all
  all.filter(semester => all.count(other => other < semester) < limit)
}

pub fn pausing_study(record: Record) -> List<Semester> {
  paused(record, record.program.leave.pauses_study)
}

pub fn pausing_repeats(record: Record) -> List<Semester> {
  paused(record, record.program.leave.pauses_repeats)
}

// The number of a semester of study, or Fachsemester. A paused one has the number of the one
// before.
pub fn study_number(record: Record, at: Semester) -> Int {
  semester.count_running(record.start, at, pausing_study(record))
}

pub fn study_semester(record: Record, number: Semesters) -> Semester {
  semester.end_of_period(record.start, number, pausing_study(record))
}
