// Where the plan leads, and whether it works. Its figures are read from a copy of the record in
// which its passes are logged, so they come from the same rules as the real ones will.
import ./alerts
import ./attempts { Entry }
import ./forecast
import ./ids { unsaved }
import ./leave
import ./planned_exams { Exam }
import ./program { Area, Checkpoint, Credits, Module }
import ./progress { ModuleProgress, Progress }
import ./record { Record }
import ./semester { Semester }

// `grade` is in hundredths, and is none if nothing is graded.
pub data Finish { semester: Semester, grade: Int? }
pub data Lack { area: Area, credits: Credits }
pub data Shortfall { checkpoint: Checkpoint, due: Semester, missing: Credits }

pub data Verdict {
  exams: List<Exam>,
  unplanned: List<Module>,  // These are needed in the plan.
  finish: Finish?,          // This is none unless the plan completes the degree.
  lacks: List<Lack>,
  missed_limit: Semester?,
  shortfalls: List<Shortfall>,
  is_exhaustive: Bool,  // Otherwise this rests on a search that had to drop placements.
}

pub fn Verdict.works(self) -> Bool {
  not @exams.any(it => it.is_flagged())
    and @unplanned.is_empty()
    and @finish is not none
    and @missed_limit is none
    and @shortfalls.is_empty()
}

pub fn of(today: Progress) -> Verdict {
  // A plan that works leaves out nothing that's compulsory or due, and none of it comes too late.
  claim if result.works() {
    every item in today.modules {
      if item.outlook is some(outlook)
          and (item.module.is_compulsory
            or today.reach.is_settled
            or outlook.deadline is not none) {
        today.record.plan.any(it => it.module == item.module.id)
      }
    }
  }

  claim if result.works() {
    every planned in today.record.plan {
      any item in today.modules {
        item.module.id == planned.module
          and planned_exams.can_sit(today, item, planned.semester)
          and planned_exams.meets(today, result.exams, item.module, planned.semester)
          and not (item.outlook?.deadline is some(due) and planned.semester > due.semester)
      }
    }
  }

  claim if result.works() and today.record.program.max_semesters is some(number) {
    result.finish is some(finish) and leave.studied(today.record, Int(finish.semester) - 1) < number
  }

  record = today.record
  exams = planned_exams.of(today, record.plan)
  after = if exams.any(it => it.is_taken_as_passed()) {
    progress.of(with_passes(record, exams), today.now, width: today.width)
  } else {
    today
  }

  var finish: Finish? = none, is_exhaustive = after.is_exhaustive
  if after.is_complete() {
    expected = forecast.of(after)
    finish = expected.graduation.map(semester => Finish { semester, grade: after.rounded_grade() })
    is_exhaustive = expected.is_exhaustive
  }

  Verdict {
    unplanned: unplanned(today).map(it => it.module),
    lacks: after.areas
      .filter(it => it.tally.credits < it.needed)
      .map(it => Lack { area: it.area, credits: it.needed - it.tally.credits }),
    missed_limit: missed_limit(record, finish),
    shortfalls: shortfalls(after, today.now),
    is_exhaustive: is_exhaustive and not today.reach.is_undecided,
    finish,
    exams,
  }
}

// A plan has to have each indispensable module, and each elective whose repeat is due. She could
// graduate without the latter, so the forecast doesn't wait for it.
pub fn is_needed_in_plan(today: Progress, item: ModuleProgress) -> Bool {
  outlook = item.outlook else return false

  // Any other module's deadline can only be for a repeat.
  item.module.is_indispensable(today.reach.is_settled) or outlook.deadline is not none
}

pub fn unplanned(today: Progress) -> List<ModuleProgress> {
  today.modules.filter(
    it => is_needed_in_plan(today, it) and today.record.planned(it.module.id) is none
  )
}

fn with_passes(record: Record, exams: [Exam]) -> Record {
  passes = exams.filter(it => it.is_taken_as_passed()).map(it => Entry {
    id: unsaved,
    module: it.module.id,
    semester: it.planned.semester,
    outcome: :passed,
    grade: if it.module.is_graded { it.planned.grade } else { none },
  })

  Record { ..record, entries: record.entries + passes, plan: [] }
}

fn missed_limit(record: Record, finish: Finish?) -> Semester? {
  limit = leave.study_semester(record, try record.program.max_semesters)
  if (try finish).semester > limit { limit } else { none }
}

fn shortfalls(after: Progress, now: Semester) -> List<Shortfall> {
  var found = List<Shortfall>()
  for checkpoint in after.record.program.checkpoints {
    due = leave.study_semester(after.record, checkpoint.semester)
    missing = checkpoint.credits - alerts.earned_by(after, checkpoint.semester)
    if due >= now and missing > 0 { found.push(Shortfall { checkpoint, due, missing }) }
  }

  found
}
