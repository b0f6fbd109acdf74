import ./fixtures { chain, compulsory, elective, log, one_area, plan, take_leave, term }
import ./record { Record }

fn checked(record: Record, today: Int = 5) -> List<Exam> {
  of(progress.of(record, term(today)), record.plan)
}

test "each reason for having no sitting is given" {
  var record = chain()
  plan(edit record, 1, 6)
  expect checked(record)[0].obstacles == [:not_offered]
  plan(edit record, 1, 5)
  expect checked(record)[0].obstacles.is_empty()
  expect checked(record, today: 6)[0].obstacles == [:over]
  log(edit record, 1, 5, :excused)
  expect checked(record)[0].obstacles == [:has_entry]
  plan(edit record, 1, 7)
  take_leave(edit record, 7)
  expect checked(record)[0].obstacles == [:on_leave]
  record.program.exams.tries = 1
  log(edit record, 1, 3, :failed)
  expect checked(record)[0].obstacles == [:no_attempts, :on_leave]
}

test "an exam that can't be sat admits her to nothing that follows it" {
  var record = chain()
  for (module, number) in [(3, 8), (2, 7), (1, 5)] { plan(edit record, module, number) }

  expect checked(record).all(it => not it.is_flagged())
  log(edit record, 1, 5, :failed)
  expect checked(record).map(it => it.has_sitting()) == [false, true, true]
  expect checked(record).map(it => it.admission.missing_modules)
    == [[], [ModuleId(1)], [ModuleId(2)]]
}

test "an exam after its deadline still admits her to the next" {
  var record = chain()
  log(edit record, 1, 3, :failed)
  plan(edit record, 1, 7)
  plan(edit record, 2, 9)
  expect checked(record).map(it => it.missed_deadline?.semester) == [term(5), none]
  expect checked(record).all(it => it.is_taken_as_passed())
}

test "required credits come from earlier semesters, even those that no area has room for" {
  thesis = Module { ..compulsory(4, 6, 1), requires_credits: 18 }
  var record = one_area(12, [1, 2, 3].map(id => elective(id, 6, [1])) + [thesis])
  log(edit record, 1, 3, :passed, grade: 2.0)
  log(edit record, 2, 5, :passed, grade: 2.0)
  plan(edit record, 3, 6)
  (number, credits, is_admitted) = each((5, 6, false), (6, 12, false), (7, 18, true))
  plan(edit record, 4, number)
  exam = checked(record).first_where(it => it.module == thesis) else panic("it's planned")
  expect exam.admission.credits == Credits(credits) and exam.is_admitted() == is_admitted
}

test "a semester's credits are the passed ones and the planned ones, flagged or not" {
  var record = chain()
  log(edit record, 1, 5, :passed, grade: 2.0)
  plan(edit record, 2, 5)
  plan(edit record, 3, 6)
  shown = progress.of(record, term(5))
  expect checked(record).all(it => it.is_flagged())
  expect [4, 5, 6].map(number => credits_in(shown, checked(record), term(number))) == [0, 12, 6]
}
