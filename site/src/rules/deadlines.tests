import ./fixtures { compulsory, extend, log, take_leave, term, with_areas }

// The one module was failed in the first semester, a winter.
fn failed_once(offered: Offered) -> Record {
  var record = with_areas([6], [Module { ..compulsory(1, 6, 1), offered }])
  log(edit record, 1, 1, :failed)
  record
}

fn seen_in(record: Record, now: Int) -> Outlook {
  outlook(record, record.program.modules[0], term(now), false)
}

fn due(record: Record) -> Semester? { seen_in(record, 2).deadline?.semester }

test "a repeat is due when the exam is next offered" {
  expect due(failed_once(:always)) == term(2)
  record = failed_once(:winter)
  expect due(record) == term(3)
  expect [1, 2, 3, 4].map(now => seen_in(record, now).urgency)
    == [:next_time, :next_time, :next_time, :overdue]
}

test "leave moves a repeat only once it's approved, and only if the rules say so" {
  var record = failed_once(:winter)
  take_leave(edit record, 3, is_approved: false)
  expect due(record) == term(3)
  take_leave(edit record, 3)
  expect due(record) == term(5)
  record.program.leave.pauses_repeats = false
  expect due(record) == term(3) and seen_in(record, 2).next_sitting == term(3)
}

test "a period for repeating becomes urgent at its last sitting" {
  var record = failed_once(:always)
  record.program.exams.repeat = :within
  expect due(record) == term(3)
  expect seen_in(record, 2).urgency == :relaxed and seen_in(record, 3).urgency == :next_time
  take_leave(edit record, 2)
  expect due(record) == term(4)
}

test "a period with no sitting in it isn't quietly lengthened" {
  var record = failed_once(:winter)
  record.program.exams.repeat = :within
  record.program.exams.repeat_within = 1
  expect due(record) == term(2) and seen_in(record, 2).urgency == :no_sitting
}

test "an excused withdrawal carries a repeat forward, unless it came too late" {
  var record = failed_once(:always)
  log(edit record, 1, 3, :excused)
  expect due(record) == term(2)
  log(edit record, 1, 2, :excused)
  expect due(record) == term(4)
}

test "a failed elective can be dropped, unless the rules bind her to it" {
  var record = failed_once(:always)
  record.program.modules[0].is_compulsory = false
  expect due(record) is none
  record.program.exams.repeats_electives = true
  expect due(record) == term(2)
}

test "only the earliest semesters of leave count, up to the limit" {
  var record = with_areas([6], [Module { ..compulsory(1, 6, 1), pass_by: 3 }])
  for number in [9, 3, 2] { take_leave(edit record, number) }
  expect due(record) == term(5)
  record.program.leave.limit = 1
  expect due(record) == term(4)
  record.program.leave.pauses_study = false
  expect due(record) == term(3) and seen_in(record, 1).urgency == :next_time
}

test "the earliest of several deadlines is the one that's shown" {
  var record = failed_once(:winter)
  record.program.max_semesters = 2
  expect seen_in(record, 2).deadline == Deadline { semester: term(2), reason: :end_of_studies }
}

test "the last sitting before leave is the first that's left, with all the others in leave" {
  var record = failed_once(:always)
  record.program.exams.repeat = :within
  record.program.exams.repeat_within = 4
  record.program.leave.pauses_repeats = false
  for number in [4, 5] { take_leave(edit record, number) }

  expect due(record) == term(5)
  expect [2, 3, 4, 5].map(now => seen_in(record, now).urgency)
    == [:relaxed, :before_leave, :relaxed, :next_time]
}

test "leave beyond the limit pauses no repeat, so the sitting before it is flagged" {
  var record = failed_once(:always)
  record.program.exams.repeat = :within
  record.program.leave.limit = 1
  for number in [2, 4] { take_leave(edit record, number) }

  expect due(record) == term(4) and seen_in(record, 2).next_sitting == term(3)
  expect seen_in(record, 2).urgency == :before_leave
}

test "extra semesters count whether or not the exam is offered in them" {
  (offered, extra, number) =
    each((Offered.always, 1, 3), (:always, 10, 12), (:winter, 1, 4), (:winter, 2, 5))
  var record = failed_once(offered)
  extend(edit record, extra)
  expect due(record) == term(number)
}

test "only the latest attempt's extension counts, however they were logged" {
  var record = failed_once(:always)
  extend(edit record, 9)
  log(edit record, 1, 3, :unexcused)
  expect due(record) == term(4)
  extend(edit record, 1)
  log(edit record, 1, 2, :failed)
  extend(edit record, 5)
  expect due(record) == term(5)
}

test "of the attempts in one semester, the largest extension counts" {
  var record = failed_once(:always)
  (first, second) = each((some(3), some(1)), (some(1), some(3)), (some(3), none), (none, some(3)))
  extend(edit record, first)
  log(edit record, 1, 1, :failed)
  extend(edit record, second)
  expect due(record) == term(5)
}

test "leave uses up no extra semester, if it pauses repeats" {
  var record = failed_once(:always)
  extend(edit record, 2)
  take_leave(edit record, 3, is_approved: false)
  take_leave(edit record, 6)
  expect due(record) == term(4)
  take_leave(edit record, 3)
  expect due(record) == term(5)
  record.program.leave.pauses_repeats = false
  expect due(record) == term(4)
}

test "a withdrawal carries an extended repeat only from its last sitting" {
  var record = failed_once(:winter)
  extend(edit record, 3)
  log(edit record, 1, 3, :excused)
  expect due(record) == term(6)
  log(edit record, 1, 5, :excused)
  expect due(record) == term(7)
}

test "extra semesters aren't added on top of what a withdrawal has given" {
  var record = failed_once(:always)
  (extra, number) = each((1, 3), (2, 4))
  extend(edit record, extra)
  log(edit record, 1, 2, :excused)
  expect due(record) == term(number)
}

test "an extension moves neither the module's own semester nor the time limit" {
  var record = failed_once(:always)
  extend(edit record, 10)
  record.program.max_semesters = 6
  expect seen_in(record, 2).deadline == Deadline { semester: term(6), reason: :end_of_studies }
  record.program.modules[0].pass_by = 4
  expect seen_in(record, 2).deadline == Deadline { semester: term(4), reason: :pass_by }
}

test "an extension gives no deadline to a repeat that has none" {
  var record = failed_once(:always)
  extend(edit record, 2)
  if each(false, true) {
    record.program.exams.repeat = :any_time
  } else {
    record.program.modules[0].is_compulsory = false
  }

  expect due(record) is none
}
