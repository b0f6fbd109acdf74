import ./fixtures { chain, compulsory, elective, log, one_area, plan, take_leave, term }
import ./program { Module, ModuleId }
import ./semester { summer }

// Each planned module's id and semester.
fn filled(take record: Record) -> List<(Int, Int)> {
  fill(edit record, term(5))
  record.plan.map(it => (Int(it.module), Int(it.semester) - Int(term(0))))
}

test "the earliest deadline goes first, and then the order in which she added them" {
  var record = one_area(24, [4, 3, 2, 1].map(id => compulsory(id, 6, 1)))
  record.load = 6
  record.program.modules[2].pass_by = 9
  record.program.modules[3].pass_by = 8
  expect filled(record) == [(1, 5), (2, 6), (4, 7), (3, 8)]
}

test "a module that doesn't fit leaves room for a smaller one, beside what she has passed" {
  var record = one_area(36, [compulsory(1, 21, 1), compulsory(2, 12, 1), compulsory(3, 3, 1)])
  log(edit record, 1, 5, :passed, grade: 2.0)
  expect filled(record) == [(3, 5), (2, 6)]
}

test "her own exams stay, and count once what's filled in admits her to them" {
  var record = chain()
  plan(edit record, 2, 9)
  expect filled(record) == [(2, 9), (1, 5), (3, 10)]
}

test "what can't be placed is left out" {
  var record = chain()
  plan(edit record, 1, 25)
  expect filled(record) == [(1, 25)]
  plan(edit record, 1, 23)
  expect filled(record) == [(1, 23), (2, 25)]
}

test "a spare elective isn't filled in, even if a needed module requires it" {
  thesis = Module { ..compulsory(3, 6, 1), requires: [ModuleId(1)] }
  expect filled(one_area(12, [elective(1, 6, [1]), elective(2, 6, [1]), thesis])).is_empty()
}

test "a module needn't fit at its last sitting in time, but must once it's overdue" {
  var record = one_area(12, [1, 2].map(id => Module { ..compulsory(id, 6, 1), pass_by: 4 }))
  record.load = 6
  expect filled(record) == [(1, 5), (2, 6)]
  record.program.leave.pauses_study = false
  take_leave(edit record, 6)
  expect filled(record) == [(1, 5), (2, 5)]
  for edit module in record.program.modules { module.pass_by = 2 }

  expect filled(record) == [(1, 5), (2, 7)]
}

test "nothing is planned past the last semester that can be saved" {
  var record = one_area(12, [compulsory(1, 6, 1), compulsory(2, 6, 1)])
  record.load = 6
  fill(edit record, summer(2200))
  expect record.plan.map(it => it.semester) == [summer(2200)]
}
