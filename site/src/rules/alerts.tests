import ./fixtures { elective, log, take_leave, term, with_areas }
import ./program { Checkpoint }
import ./record { Record }

fn flags_in(record: Record, now: Int) -> List<Flag> {
  of(progress.of(record, term(now))).flat_map(it => it.flags)
}

test "a checkpoint is met only by credits that came in time, and leave gives more" {
  var record = with_areas([60], [elective(1, 30, [1])])
  record.save_checkpoint(Checkpoint { semester: 3, credits: 30 })
  expect flags_in(record, 1).is_empty()
  expect flags_in(record, 2) == [:credits_due] and flags_in(record, 3) == [:credits_due]
  log(edit record, 1, 4, :passed)
  expect flags_in(record, 4) == [:overdue]
  take_leave(edit record, 2)
  expect flags_in(record, 4).is_empty()
}

test "the time limit is brought up even if only electives are open" {
  var record = with_areas([60], [])
  record.program.max_semesters = 4
  expect flags_in(record, 4) == [:credits_due] and flags_in(record, 5) == [:overdue]
}
