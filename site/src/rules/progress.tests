import random
import ./drawn
import ./example
import ./fixtures { compulsory, elective, log, pass, term, with_areas }

test "spare electives can't stand in for a compulsory module" {
  var record = with_areas([12], [compulsory(1, 6, 1), elective(2, 12, [1])])
  pass(edit record, 2, 1.0)
  expect of(record, term(2)).counted() == 6 and not of(record, term(2)).is_complete()
  pass(edit record, 1, 4.0)
  expect of(record, term(2)).is_complete() and of(record, term(2)).rounded_grade() == 250
}

test "only a compulsory module can block the degree" {
  var record = with_areas([12], [compulsory(1, 6, 1), elective(2, 6, [1])])
  record.program.exams.tries = 1
  log(edit record, 2, 1, :failed)
  expect not of(record, term(1)).is_blocked()
  log(edit record, 1, 1, :unexcused)
  expect of(record, term(1)).is_blocked()
}

test "a choice of area goes when the last other area is deleted" {
  var record = with_areas([6, 6], [elective(1, 6, [1, 2]), elective(2, 6, [1])])
  pass(edit record, 1, 4.0)
  pass(edit record, 2, 1.0)
  record.pin(program.ModuleId(1), program.AreaId(1))
  record.remove_area(program.AreaId(2))
  expect of(record, term(2)).rounded_grade() == 100
}

test "the example is the same in either season" {
  progress = of(example.at(term(each(5, 6))), term(6))
  expect progress.areas.map(it => "{it.tally.credits}") == ["51.0", "24.0", "18.0", "15.0", "0.0"]
}

test "24 electives that fill six areas exactly complete the degree" {
  var rng = random.new(2)
  progress = of(drawn.finished(6, 24, edit rng), term(6))
  expect not progress.is_exhaustive and progress.counted() == 145 and progress.is_complete()
}

test "a finished degree of real size is shown as finished" {
  set_time_limit(120s)
  var rng = random.new(1)
  for _ in 0..40 {
    record = drawn.finished(4 + rng.below(3), 20 + rng.below(5), edit rng)
    progress = of(record, term(6))
    expect progress.counted() == progress.needed()
  }
}
