import ./fixtures {
  chain, compulsory, elective, log, one_area, plan, pressed_for_time, take_leave, term,
}

fn judged(record: Record, today: Int = 5) -> Verdict { of(progress.of(record, term(today))) }

test "an exam that isn't taken as passed leaves its area short" {
  var record = chain()
  for (module, number) in [(1, 5), (2, 7), (3, 8)] { plan(edit record, module, number) }

  expect judged(record).works()
    and judged(record).finish == Finish { semester: term(8), grade: 200 }
  plan(edit record, 2, 6)
  expect not judged(record).works() and judged(record).finish is none
  expect judged(record).lacks.map(it => it.credits) == [12]
}

test "the time limit and the checkpoints move with approved leave" {
  var record = pressed_for_time()
  plan(edit record, 2, 6)
  plan(edit record, 3, 7)
  expect judged(record).missed_limit == term(6)
  expect judged(record).shortfalls.map(it => (it.due, it.missing)) == [(term(5), 6)]
  take_leave(edit record, 5)
  expect judged(record).works()
}

test "a checkpoint that's past doesn't stop a plan from working" {
  var record = pressed_for_time()
  plan(edit record, 2, 6)
  plan(edit record, 3, 6)
  expect not judged(record).works() and judged(record, today: 6).works()
}

test "an elective is needed in the plan if its repeat is due, or if what's left is settled" {
  var record = pressed_for_time()
  expect judged(record).unplanned.is_empty()
  record.program.exams.repeats_electives = true
  expect judged(record).unplanned.map(it => Int(it.id)) == [4]
  record.program.exams.tries = 1
  expect judged(record).unplanned.map(it => Int(it.id)) == [2, 3]
}

test "a degree with nothing graded has a finish, but no grade" {
  var record = one_area(6, [Module { ..compulsory(1, 6, 1), is_graded: false }])
  plan(edit record, 1, 6)
  expect judged(record).finish == Finish { semester: term(6), grade: none }
}

test "an empty plan works only once the degree is complete" {
  var record = one_area(6, [elective(1, 6, [1])])
  expect not judged(record).works() and not judged(fixtures.with_areas([], [])).works()
  log(edit record, 1, 4, :passed, grade: 1.3)
  expect judged(record).works()
    and judged(record).finish == Finish { semester: term(4), grade: 130 }
}
