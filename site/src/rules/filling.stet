// Fill in the rest. It never goes back on a choice, so it can miss a better plan.
import ./planned_exams
import ./progress { ModuleProgress, Progress }
import ./record { Planned, Record, plan_semesters_ahead }
import ./refusal { Refusal }
import ./semester { Semester }
import ./soundness { is_sound }
import ./verdict

pub fn fill(edit record: Record, today: Semester) fails Refusal {
  claim if is_sound(old record) { is_sound(record) }
  claim identical(record, Record { ..old record, plan: record.plan })

  // It moves nothing, and changes no grade that she expects.
  claim every planned in old record.plan { record.plan.has(planned) }

  before = progress.of(record, today)
  waiting = verdict.unplanned(before)
    .sorted_by(it => (it.outlook?.deadline is none, it.outlook?.deadline?.semester else today))
  for at in before.now..=before.now + plan_semesters_ahead {
    if not at.is_in_range() { break }

    // What was added to earlier semesters may have admitted her to exams that she planned herself.
    exams = planned_exams.of(before, record.plan)
    var credits = planned_exams.credits_in(before, exams, at)
    for item in waiting {
      if record.planned(item.module.id) is not none { continue }
      exam =
        planned_exams.check(before, item, Planned { module: item.module.id, semester: at }, exams)
      fits = credits == 0 or credits + item.module.credits <= record.load
      if exam.is_taken_as_passed() and (fits or is_last_in_time(before, item, at)) {
        record.plan_exam(item.module.id, at, before.now)
        credits += item.module.credits
      }
    }
  }
}

fn is_last_in_time(progress: Progress, item: ModuleProgress, at: Semester) -> Bool {
  due = item.outlook?.deadline?.semester else return false
  for later in at + 1..=due {
    if planned_exams.obstacles(progress, item, later).is_empty() { return false }
  }

  at <= due
}
