// Drawn histories with extended repeats, compared with a slow model and with having no extension.
import random
import ./alerts
import ./attempts { Entry, Outcome }
import ./deadlines
import ./drawn
import ./fixtures { log, term }
import ./forecast
import ./leave
import ./program { Module }
import ./progress
import ./record { Record }
import ./semester { Semester }

const today = term(5)

// A module can have several failures, absences and withdrawals, in any order and in one semester.
fn drawn_history(edit rng: random.Rng) -> Record {
  var record = drawn.over_time(:plain, edit rng)
  for id in 1..=record.program.modules.size {
    record.program.modules[id - 1].tries = 6
    for _ in 0..rng.below(5) {
      outcome = [Outcome.failed, :unexcused, :excused, :excused][rng.below(4)]
      log(edit record, id, 1 + rng.below(5), outcome) catch :after_pass { continue }
    }
  }

  record
}

// Goes through the calendar, spending first the usual period and then the extra semesters, and then
// waiting for a sitting if she withdrew from the last one.
fn due_by_model(record: Record, module: Module) -> Semester? {
  (rules, entries) = (record.program.exams, record.entries_for(module.id))
  if rules.repeat == :any_time or not (module.is_compulsory or rules.repeats_electives) {
    return none
  }

  latest = try entries
    .filter(it => it.outcome != :excused)
    .max_by(it => (Int(it.semester), it.extension else 0))
  var usual: Int = if rules.repeat == :within { rules.repeat_within } else { 1 }
  var extra: Int = latest.extension else 0
  var at = latest.semester, is_owed_sitting = false
  while usual > 0 or extra > 0 or is_owed_sitting {
    at += 1
    if not leave.pausing_repeats(record).has(at) {
      is_offered = module.offered != (if at.is_winter() { :summer } else { :winter })
      if is_offered { is_owed_sitting = false }
      if usual == 0 { extra -= 1 } else if is_offered or rules.repeat == :within { usual -= 1 }
    }

    if entries.any(it => it.outcome == :excused and it.semester == at) { is_owed_sitting = true }
  }

  at
}

test "a repeat's deadline agrees with the model, with extensions and without" (seed: u32) {
  var rng = random.new(seed), record = drawn_history(edit rng)
  record.program.max_semesters = none
  if rng.chance(0.7) { drawn.extend_some(edit record, edit rng) }
  for item in progress.of(record, today).modules {
    outlook = item.outlook else continue
    expect outlook.deadline?.semester == due_by_model(record, item.module)
  }
}

test "an extension can only put off its own module's deadline, and changes no figure" (seed: u32) {
  var rng = random.new(seed), record = drawn_history(edit rng)
  drawn.extend_some(edit record, edit rng)
  entry = copy record.entries.filter(it => it.extension is not none).last() else return
  after = progress.of(record, today)
  record.save_entry(Entry { ..entry, extension: none })
  before = progress.of(record, today)

  for at, item in after.modules {
    earlier = before.modules[at]
    expect item.standing == earlier.standing
    expect item.outlook?.next_sitting == earlier.outlook?.next_sitting
    if item.module.id == entry.module and earlier.outlook?.deadline is some(due) {
      expect item.outlook?.deadline is some(later) and later.semester >= due.semester
      expect due.reason == :repeat or item.outlook == earlier.outlook
    } else {
      expect item.outlook == earlier.outlook
    }
  }

  expect alerts.of(after).filter(it => it.module != entry.module)
    == alerts.of(before).filter(it => it.module != entry.module)
  expect after.areas == before.areas and forecast.of(after) == forecast.of(before)
}
