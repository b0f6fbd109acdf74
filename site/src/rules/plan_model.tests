// Drawn plans, compared with a slow model of the rules and with living through them.
import random
import ./alerts
import ./attempts { Entry }
import ./drawn { Kind }
import ./filling
import ./fixtures { term }
import ./forecast
import ./ids { unsaved }
import ./leave
import ./program { Credits, Module, ModuleId }
import ./progress { ModuleProgress, Progress }
import ./record { Planned, Record }
import ./semester { Semester }
import ./verdict

const today = term(5)

fn drawn_plan(edit rng: random.Rng) -> Record {
  drawn.with_plan(if rng.chance(0.5) { :plain } else { :mixed }, edit rng)
}

fn item_for(shown: Progress, id: ModuleId) -> ModuleProgress {
  shown.modules.first_where(it => it.module.id == id) else panic("it's listed")
}

fn has_repeat_due(record: Record, module: Module) -> Bool {
  rules = record.program.exams
  rules.repeat != :any_time
    and (module.is_compulsory or rules.repeats_electives)
    and record.entries_for(module.id).any(it => it.outcome is :failed | :unexcused)
}

fn can_sit(record: Record, item: ModuleProgress, at: Semester) -> Bool {
  is_on_leave = record.leave_in(at)?.is_approved == true
  sits_in_leave = has_repeat_due(record, item.module) and not leave.pausing_repeats(record).has(at)
  item.module.offered != (if at.is_winter() { :summer } else { :winter })
    and at >= today
    and not record.entries_for(item.module.id).any(it => it.semester == at)
    and item.standing.left != 0
    and (not is_on_leave or sits_in_leave)
}

// Only logged passes count here, so a plan's earlier exams have to be logged first.
fn is_admitted(record: Record, module: Module, at: Semester) -> Bool {
  passed = record.program.modules.filter(
    other => record.entries_for(other.id).any(it => it.outcome == :passed and it.semester < at)
  )
  module.requires.all(id => passed.any(it => it.id == id))
    and passed.sum(it => it.credits) >= (module.requires_credits else 0)
}

fn log_pass(edit record: Record, planned: Planned) {
  record.save_entry(Entry {
    id: unsaved,
    module: planned.module,
    semester: planned.semester,
    outcome: :passed,
    grade: planned.grade,
  })
}

// The record after she has passed each planned exam that she can sit and is admitted to.
fn carried_out(shown: Progress, plan: [Planned]) -> Record {
  var record = copy shown.record
  for planned in plan.sorted_by(it => it.semester) {
    (item, at) = (item_for(shown, planned.module), planned.semester)
    if can_sit(shown.record, item, at) and is_admitted(record, item.module, at) {
      log_pass(edit record, planned)
    }
  }

  record
}

fn needed(shown: Progress) -> List<ModuleProgress> {
  shown.modules.filter(
    it => it.standing.status == :open
      and (it.module.is_compulsory
        or has_repeat_due(shown.record, it.module)
        or shown.reach.is_settled)
  )
}

fn passed_credits(record: Record, is_counted: fn(Semester) -> Bool) -> Credits {
  record.entries
    .filter(it => it.outcome == :passed and is_counted(it.semester))
    .filter_map(it => record.program.module(it.module))
    .sum(it => it.credits)
}

test "the flags, the outcome and whether a plan works agree with the model" (seed: u32) {
  var rng = random.new(seed), record = drawn_plan(edit rng)
  if rng.chance(0.5) { filling.fill(edit record, today) }
  shown = progress.of(record, today)
  judged = verdict.of(shown)
  logged = carried_out(shown, record.plan)
  var works = needed(shown).all(it => record.planned(it.module.id) is not none)
  expect judged.exams.size == record.plan.size
  for planned in record.plan {
    exam = judged.exams.first_where(it => it.planned == planned) else panic("it's listed")
    (item, at) = (item_for(shown, planned.module), planned.semester)
    is_late = at > (item.outlook?.deadline?.semester else at)
    expect exam.has_sitting() == can_sit(record, item, at)
    expect exam.is_admitted() == is_admitted(logged, item.module, at)
    expect (exam.missed_deadline is not none) == is_late
    works = works and exam.has_sitting() and exam.is_admitted() and not is_late
  }

  for checkpoint in record.program.checkpoints {
    due = leave.study_semester(record, checkpoint.semester)
    works = works and (due < today or passed_credits(logged, at => at <= due) >= checkpoint.credits)
  }

  after = progress.of(logged, term(30))
  expected = forecast.of(after)
  expect judged.lacks.sum(it => it.credits) == after.needed() - after.counted()
  expect (judged.finish is not none) == after.is_complete()
  if judged.finish is some(finish) {
    expect finish.semester == expected.graduation and finish.grade == after.rounded_grade()
    works = works and finish.semester <= (expected.limit else finish.semester)
  }

  expect judged.works() == (works and after.is_complete())
}

fn filled_by_model(shown: Progress) -> List<Planned> {
  var plan = copy shown.record.plan
  for at in today..=today + 20 {
    for item in needed(shown).sorted_by(it => it.outlook?.deadline?.semester else term(999)) {
      if plan.any(it => it.module == item.module.id) or not can_sit(shown.record, item, at) {
        continue
      }

      if not is_admitted(carried_out(shown, plan), item.module, at) { continue }
      credits = passed_credits(shown.record, it => it == at)
        + plan.filter(it => it.semester == at).sum(it => item_for(shown, it.module).module.credits)
      in_time = List
        .filled_by(60, number => term(number))
        .filter(
          it => it <= (item.outlook?.deadline?.semester else term(0))
            and can_sit(shown.record, item, it)
        )
      if credits + item.module.credits <= shown.record.load
          or in_time.last() == at
          or credits == 0 {
        plan.push(Planned { module: item.module.id, semester: at, grade: 2.0 })
      }
    }
  }

  plan
}

test "filling in agrees with the model" (seed: u32) {
  var rng = random.new(seed), record = drawn_plan(edit rng)
  expected = Record { ..record, plan: filled_by_model(progress.of(record, today)) }
  filling.fill(edit record, today)
  expect record == expected
}

fn too_late(shown: Progress) -> List<Text> {
  alerts.of(shown)
    .filter(it => it.flags.has(:overdue) or it.flags.has(:no_sitting))
    .map(it => it.title)
}

test "living through a plan that works breaks no rule, and ends as it said" {
  set_time_limit(120s)
  var rng = random.new(1), lived = 0
  for _ in 0..600 {
    var record = drawn_plan(edit rng)
    filling.fill(edit record, today)
    promised = verdict.of(progress.of(record, today))
    if record.plan.is_empty() or not promised.works() { continue }
    lived += 1

    // Only a checkpoint can be behind her already.
    behind = too_late(progress.of(record, today))
    expect behind.all(it => it.contains("CP by semester"))
    for at in today..=term(16) {
      shown = progress.of(record, at)
      expect too_late(shown).all(it => behind.has(it))
      expect verdict.of(shown).works() and verdict.of(shown).finish == promised.finish
      for planned in shown.record.plan {
        if planned.semester != at { continue }
        expect is_admitted(record, item_for(shown, planned.module).module, at)
        log_pass(edit record, planned)
      }
    }

    end = progress.of(record, term(17))
    expect record.plan.is_empty() and end.is_complete()
    expect forecast.of(end).graduation == promised.finish?.semester
    expect end.rounded_grade() == promised.finish?.grade
  }

  expect lived >= 30
}

test "a plan and a load change none of her figures or warnings" (seed: u32) {
  var rng = random.new(seed), record = drawn_plan(edit rng)
  without = progress.of(Record { ..record, plan: [], load: 30 }, today)
  filling.fill(edit record, today)
  shown = progress.of(record, today)
  expect shown.modules == without.modules and shown.areas == without.areas
  expect shown.rounded_grade() == without.rounded_grade()
  expect shown.reach.ladder() == without.reach.ladder()
  expect alerts.of(shown) == alerts.of(without) and forecast.of(shown) == forecast.of(without)
}
