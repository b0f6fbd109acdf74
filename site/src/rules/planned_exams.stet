// What stands in the way of each planned exam, and so which ones are taken as passed.
import ./deadlines { Deadline }
import ./program { Credits, Module, ModuleId }
import ./progress { ModuleProgress, Progress }
import ./record { Planned }
import ./semester { Semester }

// Why there's no sitting for her.
pub type Obstacle = not_offered | over | has_entry | no_attempts | on_leave

// What she'd have passed before an exam's semester, beside what the exam requires.
pub data Admission { missing_modules: List<ModuleId>, credits: Credits }

pub data Exam {
  planned: Planned,
  module: Module,
  obstacles: List<Obstacle>,
  admission: Admission,
  missed_deadline: Deadline?,
}

pub fn Exam.has_sitting(self) -> Bool { @obstacles.is_empty() }

pub fn Exam.is_short_of_credits(self) -> Bool {
  @module.requires_credits is some(required) and @admission.credits < required
}

pub fn Exam.is_admitted(self) -> Bool {
  @admission.missing_modules.is_empty() and not @is_short_of_credits()
}

pub fn Exam.is_taken_as_passed(self) -> Bool { @has_sitting() and @is_admitted() }
pub fn Exam.is_flagged(self) -> Bool { not @is_taken_as_passed() or @missed_deadline is not none }

pub spec fn can_sit(progress: Progress, item: ModuleProgress, at: Semester) -> Bool {
  deadlines.is_offered(at, item.module.offered)
    and at >= progress.now
    and item.entries.all(it => it.semester != at)
    and item.standing.status != :exhausted
    and not deadlines.is_away(progress.record, item.module, at)
}

spec fn is_logged_before(item: ModuleProgress, at: Semester) -> Bool {
  item.passed_in() is some(then) and then < at
}

spec fn is_passed_before(exam: Exam, at: Semester) -> Bool {
  exam.planned.semester < at and exam.has_sitting() and exam.is_admitted()
}

spec fn credits_before(progress: Progress, exams: [Exam], at: Semester) -> Int {
  progress.modules.sum(it => if is_logged_before(it, at) { it.module.credits.units } else { 0 })
    + exams.sum(it => if is_passed_before(it, at) { it.module.credits.units } else { 0 })
}

spec fn has_passed(progress: Progress, exams: [Exam], id: ModuleId, at: Semester) -> Bool {
  progress.modules.any(it => it.module.id == id and is_logged_before(it, at))
    or exams.any(it => it.module.id == id and is_passed_before(it, at))
}

// Whether her passes, and those of these exams, meet its requirements before that semester.
pub spec fn meets(progress: Progress, exams: [Exam], module: Module, at: Semester) -> Bool {
  module.requires.all(id => has_passed(progress, exams, id, at))
    and if module.requires_credits is some(required) {
      credits_before(progress, exams, at) >= required.units
    } else {
      true
    }
}

// The exam is this module's, and has just the flags that its semester and its deadline call for.
pub spec fn is_exam_of(exam: Exam, item: ModuleProgress, progress: Progress) -> Bool {
  exam.module == item.module
    and exam.planned.module == item.module.id
    and exam.has_sitting() == can_sit(progress, item, exam.planned.semester)
    and (exam.missed_deadline is not none)
      == (item.outlook?.deadline is some(due) and exam.planned.semester > due.semester)
}

// The plan's exams, with the earliest first.
pub fn of(progress: Progress, plan: [Planned]) -> List<Exam> {
  claim is_permutation(result.map(it => it.planned), plan)
  claim every exam in result {
    progress.modules.any(item => is_exam_of(exam, item, progress))
  }

  claim every exam in result {
    exam.is_admitted() == meets(progress, result, exam.module, exam.planned.semester)
  }

  var checked = List<Exam>()
  for planned in plan.sorted_by(it => it.semester) {
    item = progress.modules.first_where(it => it.module.id == planned.module)
      else panic("a deleted module leaves the plan")
    checked.push(check(progress, item, planned, checked))
  }

  checked
}

// `others` has at least the planned exams of all earlier semesters.
pub fn check(progress: Progress, item: ModuleProgress, planned: Planned, others: [Exam]) -> Exam {
  claim result.planned == planned and result.module == item.module
  claim if planned.module == item.module.id { is_exam_of(result, item, progress) }
  claim result.is_admitted() == meets(progress, others, item.module, planned.semester)

  at = planned.semester
  Exam {
    planned,
    module: item.module,
    obstacles: obstacles(progress, item, at),
    admission: admission(progress, item.module, at, others),
    missed_deadline: if item.outlook?.deadline is some(due) and due.semester < at {
      due
    } else {
      none
    },
  }
}

pub fn obstacles(progress: Progress, item: ModuleProgress, at: Semester) -> List<Obstacle> {
  claim result.is_empty() == can_sit(progress, item, at)

  var found = List<Obstacle>()
  if not item.module.offered.includes(at) { found.push(:not_offered) }
  if at < progress.now { found.push(:over) }
  if item.entries.any(it => it.semester == at) { found.push(:has_entry) }
  if item.standing.status == :exhausted { found.push(:no_attempts) }
  if deadlines.is_kept_away(progress.record, item.module, at) { found.push(:on_leave) }
  found
}

// As for a checkpoint, a credit counts even if no area has room for it.
fn admission(progress: Progress, module: Module, at: Semester, others: [Exam]) -> Admission {
  claim result.credits.units == credits_before(progress, others, at)
  claim every id in module.requires {
    result.missing_modules.has(id) != has_passed(progress, others, id, at)
  }

  claim every id in result.missing_modules { module.requires.has(id) }

  logged = progress.modules.filter(it => it.passed_in() is some(then) and then < at)
  planned = others.filter(it => it.planned.semester < at and it.is_taken_as_passed())
  Admission {
    missing_modules: module.requires.filter(
      id => not logged.any(it => it.module.id == id) and not planned.any(it => it.module.id == id)
    ),
    credits: logged.sum(it => it.module.credits) + planned.sum(it => it.module.credits),
  }
}

// What she has passed in a semester and has planned for it, flagged or not.
pub fn credits_in(progress: Progress, exams: [Exam], at: Semester) -> Credits {
  progress.modules.filter(it => it.passed_in() == at).sum(it => it.module.credits)
    + exams.filter(it => it.planned.semester == at).sum(it => it.module.credits)
}
