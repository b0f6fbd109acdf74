import ./fixtures { compulsory, log, pass, take_leave, term, with_areas }
import ./record { Record }

fn half_done() -> Record {
  var record = with_areas([60], [compulsory(1, 30, 1), compulsory(2, 30, 1)])
  pass(edit record, 1, 2.0)
  record
}

test "graduation waits for an exam that isn't offered sooner" {
  var record = half_done()
  expect of(progress.of(record, term(2))).graduation == term(2)
  record.program.modules[1].offered = :winter
  expect of(progress.of(record, term(2))).graduation == term(3)
}

test "a finished degree keeps its date" {
  var record = half_done()
  log(edit record, 2, 3, :passed)
  expect of(progress.of(record, term(9))).graduation == term(3)
}

test "a new student is taken to keep the standard pace" {
  forecast = of(progress.of(with_areas([180], []), term(1)))
  expect forecast.pace.is_assumed and forecast.graduation == term(6)
}

test "credits that come during leave aren't asked for again" {
  var record = with_areas([60], [compulsory(1, 30, 1), compulsory(2, 24, 1), compulsory(3, 6, 1)])
  record.program.standard_semesters = 2
  pass(edit record, 1, 2.0)
  take_leave(edit record, 2)
  log(edit record, 2, 2, :passed)
  expect of(progress.of(record, term(2))).needed_pace == 6
}

test "a finished degree keeps its pace" {
  var record = half_done()
  log(edit record, 2, 2, :passed)
  expect of(progress.of(record, term(7))).pace.per_semester() == 30
}
