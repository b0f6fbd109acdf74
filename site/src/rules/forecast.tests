import random
import ./drawn { Kind, full_width }
import ./fixtures { compulsory, elective, log, pass, take_leave, term, with_areas }
import ./program { Credits }
import ./record { Record }

fn half_done() -> Record {
  var record = with_areas([60], [compulsory(1, 30, 1), compulsory(2, 30, 1)])
  pass(edit record, 1, 2.0)
  record
}

test "graduation waits for an exam that isn't offered sooner" {
  var record = half_done()
  expect of(progress.of(record, term(2))).graduation == term(2)
  record.program.modules[1].offered = :winter
  expect of(progress.of(record, term(2))).graduation == term(3)
}

test "a finished degree keeps its date" {
  var record = half_done()
  log(edit record, 2, 3, :passed)
  expect of(progress.of(record, term(9))).graduation == term(3)
}

test "a new student is taken to keep the standard pace" {
  forecast = of(progress.of(with_areas([180], []), term(1)))
  expect forecast.pace.is_assumed and forecast.graduation == term(6)
}

test "credits that come during leave aren't asked for again" {
  var record = with_areas([60], [compulsory(1, 30, 1), compulsory(2, 24, 1), compulsory(3, 6, 1)])
  record.program.standard_semesters = 2
  pass(edit record, 1, 2.0)
  take_leave(edit record, 2)
  log(edit record, 2, 2, :passed)
  expect of(progress.of(record, term(2))).needed_pace == 6
}

test "a finished degree keeps its pace" {
  var record = half_done()
  log(edit record, 2, 2, :passed)
  expect of(progress.of(record, term(7))).pace.per_semester() == 30
}

// In each semester she passes one module or none, and may be on leave.
type Earning = Int where 0 <= it <= 30
data Term { credits: Earning, is_leave: Bool }

// The degree needs `to_go` more credits than these semesters bring.
fn after(terms: [Term], to_go: Credits) -> Record {
  var record = with_areas([Credits(terms.sum(it => it.credits)) + to_go], [])
  for at, it in terms {
    if it.is_leave { take_leave(edit record, at + 1) }
    if it.credits == 0 { continue }
    record.program.modules.push(compulsory(at + 1, Credits(it.credits), 1))
    log(edit record, at + 1, at + 1, :passed)
  }

  record
}

test "the needed pace is the least that finishes in the standard period" (terms: [Term; 4]) {
  shown = progress.of(after(terms, 120), term(4))
  (forecast, away) = (of(shown), leave.approved(shown.record))
  needed = forecast.needed_pace else panic("the standard period isn't over")
  gains = history.of(shown).gains()
  end_at = [needed, needed - 0.1].map(
    it => pace.project(gains, Pace { credits: it, semesters: 1 }, away, shown.needed())
      .last()?.semester
  )

  expect end_at[0] == forecast.standard_end and end_at[1] == forecast.standard_end + 1
}

test "the pace of a finished degree is that of the semesters that it took" (terms: [Term; 4]) {
  last = terms.find_last_where(it => it.credits > 0) else return
  studied = terms[..last + 1].filter(it => not it.is_leave)
  if studied.is_empty() { return }
  expect of(progress.of(after(terms, 0), term(each(5, 9)))).pace
    == Pace { credits: Credits(studied.sum(it => it.credits)), semesters: studied.size }
}

// The record as it stood at the end of a semester, under today's rules.
fn as_of(record: Record, end: Semester) -> Progress {
  entries = record.entries.filter(it => it.semester <= end)
  progress.of(Record { ..record, entries }, end, width: full_width)
}

test "each semester has the credits that would count if nothing later had been logged" (seed: u32) {
  var rng = random.new(seed)
  for kind in [Kind.plain, Kind.mixed] {
    record = drawn.over_time(kind, edit rng)
    then = [1, 2, 3, 4, 5].map(number => as_of(record, term(number)))
    forecast = of(as_of(record, term(5)))
    expect forecast.past == then.map(it => Point { semester: it.now, credits: it.counted() })
    if then.first_where(it => it.is_complete()) is some(end) {
      expect forecast.graduation == end.now
    }
  }
}

test "a pass now never changes an earlier semester, or puts off the graduation" (seed: u32) {
  var rng = random.new(seed)
  for (kind, width) in [
    (Kind.plain, full_width),
    (Kind.mixed, full_width),
    (Kind.plain, 2),
    (Kind.mixed, 3),
  ] {
    var record = drawn.over_time(kind, edit rng)
    for item in progress.of(record, term(5)).modules {
      if item.standing.status != :open { continue }
      before = of(progress.of(record, term(5), width: width))
      log(edit record, Int(item.module.id), 5, :passed, grade: drawn.grade(edit rng))
      later = of(progress.of(record, term(5), width: width))
      if not (before.is_exhaustive and later.is_exhaustive) {
        expect width != full_width
        continue
      }

      expect later.past[..4] == before.past[..4]
      if before.graduation is some(promised) {
        expect later.graduation is some(end) and end <= promised
      }
    }
  }
}

test "the chart never falls, and first has the degree's credits at the finish" (seed: u32) {
  var rng = random.new(seed)
  for kind in [Kind.plain, Kind.mixed] {
    shown =
      progress.of(drawn.over_time(kind, edit rng), term(5), width: [2, full_width][rng.below(2)])
    forecast = of(shown)
    bars = forecast.past + forecast.ahead
    expect bars == bars.sorted_by(it => it.credits)
    expect bars.first_where(it => it.credits >= shown.needed())?.semester == forecast.graduation
  }
}

test "a bar is the lesser of her pace's credits and those that needn't wait" (seed: u32) {
  var rng = random.new(seed)
  shown = progress.of(drawn.over_time(Kind.all[rng.below(2)], edit rng), term(5))
  forecast = of(shown)
  away = leave.approved(shown.record)
  by_pace = pace.project(history.of(shown).gains(), forecast.pace, away, shown.needed())
  for index, bar in forecast.ahead {
    var possible = shown.needed()
    for item in shown.modules {
      is_indispensable = item.module.is_compulsory or shown.reach.is_settled
      if is_indispensable and item.outlook is some(it) and it.next_sitting > bar.semester {
        possible -= item.module.credits
      }
    }

    expect bar.semester == term(5 + index)
    expect bar.credits == min(by_pace.get(index)?.credits else shown.needed(), possible)
  }
}

test "a narrow search either warns or gives the full search's forecast" (seed: u32) {
  var rng = random.new(seed)
  for kind in [Kind.plain, Kind.mixed] {
    record = drawn.over_time(kind, edit rng)
    narrow = of(progress.of(record, term(5), width: 1 + rng.below(4)))
    if narrow.is_exhaustive { expect narrow == of(as_of(record, term(5))) }
  }
}

test "an earlier semester's search can narrow where today's doesn't, and that's owned up to" {
  // The modules that she passes last fill every area, so today no choice makes a difference.
  last = [elective(3, 6, [1]), elective(4, 6, [2]), elective(5, 1, [3])]
  var record = with_areas([6, 6, 1], [elective(1, 6, [1, 2]), elective(2, 6, [1, 3])] + last)
  for id in 1..=2 { log(edit record, id, 1, :passed, grade: 2.0) }

  for id in 3..=5 { log(edit record, id, 2, :passed, grade: 1.0) }

  shown = progress.of(record, term(2), width: 1)
  expect shown.is_exhaustive and not of(shown).is_exhaustive
  expect of(progress.of(record, term(2))).past.map(it => it.credits) == [12, 13]
}

test "graduation waits for an indispensable elective, even with no time limit" {
  var record = half_done()
  record.program.modules[1] = program.Module { ..elective(2, 30, [1]), offered: :winter }
  expect of(progress.of(record, term(2))).graduation == term(3)
  record.program.modules.push(elective(3, 30, [1]))
  expect of(progress.of(record, term(2))).graduation == term(2)
}

test "it's owned up to if the search couldn't tell whether her electives are indispensable" {
  modules = [elective(1, 6, [1, 3]), elective(2, 6, [1, 2]), elective(3, 6, [1, 2])]
  record = with_areas([6, 6, 6], modules)
  shown = progress.of(record, term(1), width: 1)
  expect shown.is_exhaustive and shown.reach.is_undecided and not of(shown).is_exhaustive
}

test "a degree of real size with spare electives keeps its past, even if today's search narrows" {
  set_time_limit(120s)
  var rng = random.new(1), compared = 0, warned = 0
  for _ in 0..20 {
    var record = drawn.finished(6, 15 + rng.below(16), edit rng)
    for edit entry in record.entries { entry.semester = term(1 + rng.below(5)) }

    for edit area in record.program.areas { area.credits = max(area.credits - 6, 3) }

    shown = progress.of(record, term(5))
    if not shown.is_exhaustive { warned += 1 }
    for point in of(shown).past {
      entries = record.entries.filter(it => it.semester <= point.semester)
      then = progress.of(Record { ..record, entries }, point.semester)
      if not then.is_exhaustive { continue }
      expect point.credits == min(then.counted(), shown.counted())
      compared += 1
    }
  }

  expect compared >= 20 and warned >= 10
}
