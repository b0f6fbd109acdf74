// What can happen at an exam, and where that leaves one module.
import json { Json }
import ./program { ModuleId, Tries }
import ./semester { Semester }

pub type Tenths = Decimal(1)
pub type Grade = Tenths where 1 <= it <= 4, "A passing grade is from 1.0 to 4.0."
pub type Extension = Int where 1 <= it <= 10, "Enter a whole number from 1 to 10."

pub const usual_grades: List<Grade> = [1.0, 1.3, 1.7, 2.0, 2.3, 2.7, 3.0, 3.3, 3.7, 4.0]

pub table Outcome | label: Str {
  passed          | "Passed"
  failed          | "Failed"
  excused         | "Excused withdrawal"
  unexcused       | "Unexcused absence"
}

// Only a pass has a grade, and a pass that's recognized from elsewhere may have none.
pub data Entry {
  key id: Int,
  module: ModuleId,
  semester: Semester,
  outcome: Outcome,
  grade: Grade? = none,
  note: Text = "",
  extension: Extension? = none,  // The extra semesters that she was granted for the repeat.
}

pub Entry is Json

pub type Status = open | passed | exhausted

// `left` is none if there's no limit.
pub data Standing { status: Status, used: Int, left: Int? }

pub table uses_attempt(outcome: Outcome) -> Bool {
  :passed or :failed or :unexcused => true
  :excused                         => false
}

pub table can_be_extended(outcome: Outcome) -> Bool {
  :failed or :unexcused => true
  :passed or :excused   => false
}

// `entries` are those of one module. A pass stands even if the limit has since been lowered.
pub fn standing(entries: [Entry], tries: Tries?) -> Standing {
  claim result.used == entries.count(it => it.outcome != :excused)
  claim (result.status == :passed) == entries.any(it => it.outcome == :passed)
  claim if tries is some(limit) {
    result.left == max(limit - result.used, 0)
  } else {
    result.left is none
  }

  // Nobody is told that it's over while she has a try left, or that she has one when she hasn't.
  claim (result.status == :exhausted) == (result.status != :passed and result.left == 0)

  used = entries.count(it => uses_attempt(it.outcome))
  left = tries.map(limit => max(limit - used, 0))
  status: Status = if entries.any(it => it.outcome == :passed) {
    :passed
  } else if left == 0 {
    :exhausted
  } else {
    :open
  }

  Standing { status, used, left }
}

pub fn Standing.is_last_attempt(self) -> Bool { @status == :open and @left == 1 }

// Wherever it comes in a module's history, an excused withdrawal changes nothing about the tries.
pub proof fn withdrawal_is_free(
  earlier: [Entry],
  withdrawal: Entry,
  later: [Entry],
  with_it: [Entry],
  without: [Entry],
  tries: Tries?,
) {
  require withdrawal.outcome == :excused
  require with_it == earlier + [withdrawal] + later and without == earlier + later
  claim standing(with_it, tries) == standing(without, tries)
}

// The ways in which one module's entries can contradict each other.
pub type Conflict = passed_twice | after_pass

pub fn conflict(entries: [Entry]) -> Conflict? {
  claim (result is none) == every at, pass in entries {
    pass.outcome != :passed or every i, other in entries {
      i == at or (other.outcome != :passed and other.semester <= pass.semester)
    }
  }

  pass = try entries.first_where(it => it.outcome == :passed)
  if entries.count(it => it.outcome == :passed) > 1 { return :passed_twice }
  if entries.any(it => it.semester > pass.semester) { :after_pass } else { none }
}
