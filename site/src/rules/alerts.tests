import random
import ./drawn { Kind }
import ./fixtures { compulsory, elective, log, take_leave, term, with_areas }
import ./program { Checkpoint }
import ./record { Record }

fn flags_in(record: Record, now: Int) -> List<Flag> {
  of(progress.of(record, term(now))).flat_map(it => it.flags)
}

test "a checkpoint is met only by credits that came in time, and leave gives more" {
  var record = with_areas([60], [elective(1, 30, [1])])
  record.save_checkpoint(Checkpoint { semester: 3, credits: 30 })
  expect flags_in(record, 1).is_empty()
  expect flags_in(record, 2) == [:credits_due] and flags_in(record, 3) == [:credits_due]
  log(edit record, 1, 4, :passed)
  expect flags_in(record, 4) == [:overdue]
  take_leave(edit record, 2)
  expect flags_in(record, 4).is_empty()
}

test "the time limit is brought up even if only electives are open" {
  var record = with_areas([60], [])
  record.program.max_semesters = 4
  expect flags_in(record, 4) == [:credits_due] and flags_in(record, 5) == [:overdue]
}

test "only an elective's time limit can be lifted by listing another" {
  var record = with_areas([12], [compulsory(1, 6, 1), elective(2, 6, [1])])
  record.program.max_semesters = 2
  for id in 1..=2 { log(edit record, id, 1, :failed) }

  record.program.exams.repeat = :any_time
  expect of(progress.of(record, term(2)))[..2].map(it => it.detail) == [
    "Your time limit is the end of Summer 2025.",
    "Your time limit is the end of Summer 2025. Or list another elective in Rules.",
  ]

  // This repeat would be due whatever else she listed.
  record.program.exams.repeat = :next_offering
  record.program.exams.repeats_electives = true
  expect of(progress.of(record, term(2)))[1].detail == "Repeat due by the end of Summer 2025."
}

test "a finished degree keeps every notice but that of an elective with no attempts left" {
  var record = with_areas([6], [1, 2, 3].map(id => elective(id, 6, [1])))
  record.program.exams.tries = 2
  for (id, number) in [(1, 1), (1, 2), (2, 1)] { log(edit record, id, number, :failed) }

  expect flags_in(record, 3) == [:exhausted, :last_attempt]
  log(edit record, 3, 3, :passed)
  expect flags_in(record, 3) == [:last_attempt]
}

test "an elective has a compulsory module's time limit just while what's left is settled" (
  seed: u32,
) {
  var rng = random.new(seed)
  var record = drawn.over_time(if rng.chance(0.5) { Kind.plain } else { :mixed }, edit rng)
  shown = progress.of(record, term(5), width: drawn.width(edit rng))
  if not shown.reach.is_settled { record.program.max_semesters = none }
  if not record.program.exams.repeats_electives { record.program.exams.repeat = :any_time }
  for item in shown.modules {
    if item.module.is_compulsory or item.standing.status != :open { continue }
    twin = program.Module { ..item.module, is_compulsory: true }
    expect item.outlook == deadlines.outlook(record, twin, term(5), false)
  }
}
