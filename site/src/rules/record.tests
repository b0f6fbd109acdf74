import json
import random
import ./attempts { Outcome }
import ./example
import ./fixtures { compulsory, elective, extend, log, plan, take_leave, term, with_areas }
import ./semester { summer, winter }
import ./soundness
import ./drawn
import ./progress
import ./forecast
import ./alerts

fn small() -> Record {
  with_areas([12, 6], [compulsory(1, 6, 1), elective(2, 6, [1, 2])])
}

test "a fourth attempt is refused, however many withdrawals came between" {
  var record = small()
  for number in 1..=3 {
    log(edit record, 1, number, :excused)
    log(edit record, 1, number, :failed)
  }

  expect log(edit record, 1, 4, :passed, grade: 2.0) fails Refusal.no_tries_left
  record.program.modules[0].tries = 4
  log(edit record, 1, 4, :passed, grade: 2.0)
  expect record.entries.size == 7
}

test "a history that's over a lowered limit can still be corrected" {
  var record = small()
  log(edit record, 1, 1, :failed)
  log(edit record, 1, 2, :passed, grade: 3.0)
  record.program.exams.tries = 1
  record.save_entry(Entry { ..record.entries[1], grade: 2.7 })
  expect record.entries.size == 2 and record.entries[1].grade == 2.7
}

test "an earlier failure can be logged after the pass, but not a later one" {
  var record = small()
  log(edit record, 1, 2, :passed, grade: 2.0)
  log(edit record, 1, 1, :failed, grade: 2.0)
  expect record.entries[1].grade is none
  expect log(edit record, 1, 3, :failed) fails Refusal.after_pass
  expect log(edit record, 1, 2, :passed) fails Refusal.passed_twice
}

test "only a failure or an unexcused absence keeps its extension" {
  var record = small()
  log(edit record, 1, 1, :failed)
  extend(edit record, 2)
  (outcome, kept) =
    each((Outcome.failed, some(2)), (:unexcused, some(2)), (:passed, none), (:excused, none))
  record.save_entry(Entry { ..record.entries[0], outcome })
  expect record.entries[0].extension == kept
}

test "an entry from before there were extensions has none, and one out of range is refused" {
  before = `{"id":1,"module":1,"semester":4049,"outcome":"failed","note":""}`
  expect json.try_decode<Entry>(before)
    == Entry { id: 1, module: ModuleId(1), semester: term(1), outcome: :failed, extension: none }
  (extra, is_read) = each(("1", true), ("10", true), ("0", false), ("11", false), ("1.5", false))
  text = before.replace("}", ",\"extension\":{extra}}")
  expect (json.try_decode<Entry>(text) is not none) == is_read
}

test "nothing comes before the first semester" {
  var record = small()
  expect log(edit record, 1, 0, :failed) fails Refusal.before_start
  take_leave(edit record, 2)
  expect record.set_start(term(3)) fails Refusal.before_start
}

test "a semester that the next load would refuse isn't saved" {
  var record = small()
  late = Entry { id: unsaved, module: ModuleId(1), semester: winter(2200), outcome: :failed }
  expect record.set_start(each(winter(1899), winter(2200))) fails Refusal.out_of_range
  expect record.save_entry(late) fails Refusal.out_of_range
  expect record.save_leave(Leave {
    semester: winter(2200),
    is_approved: true,
  }) fails Refusal.out_of_range

  record.set_start(summer(1900))
  record.save_entry(Entry { ..late, semester: summer(2200) })
  record.save_leave(Leave { semester: summer(2200), is_approved: true })
  expect soundness.is_sound(record)
}

test "a module needs a name of its own, and an area" {
  var record = small()
  new = elective(unsaved, 6, [2])
  expect record.add_module(Module { ..new, name: " " }, 2) fails Refusal.no_name
  expect record.add_module(Module { ..new, name: "MODULE 1 " }, 2) fails Refusal.name_taken
  expect record.add_module(elective(unsaved, 6, []), 2) fails Refusal.no_area
  expect record.add_module(elective(unsaved, 6, [1, 9]), 2) fails Refusal.area_gone
  expect record.add_module(Module { ..new, requires: [ModuleId(9)] }, 2) fails Refusal.module_gone
  expect record.save_module(elective(9, 6, [1])) fails Refusal.gone
  record.add_module(new, 2)
  expect record.program.modules.map(it => Int(it.id)) == [1, 2, 3]
}

test "deleting leaves nothing that points at what has gone" {
  var record = small()
  record.pin(ModuleId(2), AreaId(2))
  log(edit record, 1, 1, :failed)
  expect record.remove_area(AreaId(1)) fails Refusal.area_in_use
  record.remove_area(AreaId(2))
  record.remove_module(ModuleId(1))
  expect record.program.modules == [elective(2, 6, [1])] and record.entries.is_empty()
}

test "a circle of requirements is refused, and a deleted module is dropped from them" {
  var record = with_areas([18], [1, 2, 3].map(id => compulsory(id, 6, 1)))
  record.save_module(Module { ..compulsory(2, 6, 1), requires: [ModuleId(1)] })
  record.save_module(Module { ..compulsory(3, 6, 1), requires: [ModuleId(1), ModuleId(2)] })
  closing = Module { ..compulsory(1, 6, 1), requires: [ModuleId(each(1, 2, 3))] }
  expect record.save_module(closing) fails Refusal.circle

  log(edit record, 3, 1, :passed, grade: 2.0)
  record.remove_module(ModuleId(1))
  expect record.program.modules.map(it => it.requires.map(id => Int(id))) == [[], [2]]
}

test "an open module is planned once, up to 20 semesters ahead, and keeps its grade as it moves" {
  var record = small()
  plan(edit record, 1, 5)
  expect record.plan == [Planned { module: ModuleId(1), semester: term(5), grade: 2.0 }]
  record.expect_grade(ModuleId(1), 1.3)
  plan(edit record, 1, 25)
  expect record.plan == [Planned { module: ModuleId(1), semester: term(25), grade: 1.3 }]
  expect plan(edit record, 1, each(4, 26)) fails Refusal.unplannable
  expect record.plan_exam(ModuleId(1), winter(2200), summer(2200)) fails Refusal.out_of_range
  record.unplan_exam(ModuleId(1))
  expect record == small()
  expect record.expect_grade(ModuleId(1), 1.3) fails Refusal.not_planned
}

test "a module that's passed, out of attempts or deleted can't be planned" {
  var record = small()
  record.program.exams.tries = 1
  log(edit record, 1, 1, :passed, grade: 2.0)
  log(edit record, 2, 1, :failed)
  expect plan(edit record, 1, 5) fails Refusal.passed_twice
  expect plan(edit record, 2, 5) fails Refusal.no_tries_left
  expect plan(edit record, 3, 5) fails Refusal.gone
}

test "only passing or deleting a module takes it off the plan" {
  var record = small()
  plan(edit record, 1, 5)
  plan(edit record, 2, 6)
  before = copy record.plan
  record.set_start(term(6))
  take_leave(edit record, 6)
  log(edit record, 1, 6, each(:failed, :excused, :unexcused))
  expect record.plan == before and soundness.is_sound(record)
  record.save_entry(Entry { ..record.entries[0], outcome: :passed })
  expect record.plan == [before[1]]
  record.remove_module(ModuleId(2))
  expect record.plan.is_empty()
}

test "a backup from before there were plans opens with an empty one" {
  text = `{"program":{"name":"B.Sc.","areas":[{"id":1,"name":"A","credits":6.0}],"modules":[{"id":1,"name":"M","credits":6.0,"areas":[1]}]},"start":4049,"entries":[],"leaves":[],"is_example":false}`
  record = json.try_decode<Record>(text) else panic("it opens")
  expect soundness.is_sound(record) and record.plan.is_empty() and record.load == 30
  expect record.program.modules[0].requires.is_empty()
  expect record.program.modules[0].requires_credits is none
}

test "a backup with the largest id can still be added to" {
  var record = small()
  log(edit record, 1, 1, :failed)
  record.entries[0].id = Int.max_value()
  expect soundness.is_sound(record)
  log(edit record, 2, 1, :failed)
  expect record.entries.size == 2
}

type Change =
  | save_entry
  | remove_entry
  | save_leave
  | remove_leave
  | set_start
  | save_area
  | remove_area
  | save_module
  | remove_module
  | pin
  | save_checkpoint
  | plan_exam
  | expect_grade
  | unplan_exam

// The ids and semesters are close to the example's, and some are just past them.
fn make(edit record: Record, change: Change, text: Str, edit rng: random.Rng) fails Refusal {
  (area, module, semester) = (AreaId(rng.below(7)), ModuleId(rng.below(25)), term(rng.below(9) - 1))
  credits = program.Credits.units(1 + rng.below(300))
  is_new = rng.chance(0.5)
  new_id: RandomId = 1 + rng.below(25)
  match change {
    :save_entry => record.save_entry(Entry {
      id: if is_new { unsaved } else { rng.below(25) },
      module,
      semester,
      outcome: Outcome.all[rng.below(4)],
      grade: drawn.grade(edit rng),
      note: text,
      extension: attempts.Extension.of(rng.below(20)),
    })
    :remove_entry => record.remove_entry(rng.below(25))
    :save_leave => record.save_leave(Leave { semester, is_approved: rng.chance(0.5) })
    :remove_leave => record.remove_leave(semester)
    :set_start => record.set_start(semester)
    :save_area => {
      entered = Area { id: area, name: "{text}{rng.below(9)}", credits }
      if Int(area) == unsaved {
        record.add_area(entered, new_id)
      } else {
        record.save_area(entered)
      }
    }
    :remove_area => record.remove_area(area)
    :save_module => {
      entered = Module {
        id: if is_new { ModuleId(unsaved) } else { module },
        name: "{text}{rng.below(9)}",
        credits,
        areas: [area, AreaId(rng.below(7))],
        is_compulsory: rng.chance(0.3),
        pinned: AreaId(rng.below(7)),
        requires: List.filled_by(rng.below(3), _ => ModuleId(rng.below(25))),
      }

      if is_new { record.add_module(entered, new_id) } else { record.save_module(entered) }
    }
    :remove_module => record.remove_module(module)
    :pin => record.pin(module, area)
    :save_checkpoint => record.save_checkpoint(Checkpoint { semester: 1 + rng.below(8), credits })
    :plan_exam => record.plan_exam(module, semester, term(3))
    :expect_grade => record.expect_grade(module, drawn.grade(edit rng))
    :unplan_exam => record.unplan_exam(module)
  }
}

test "after any changes, the record reads back the same and has all its figures" (
  seed: u32,
  text: Text,
) {
  var rng = random.new(seed), record = example.at(term(6))
  for _ in 0..60 {
    make(edit record, Change.all[rng.below(Change.all.size)], text, edit rng) catch _ { continue }
  }

  expect record != example.at(term(6)) and soundness.is_sound(record)
  expect json.try_decode<Record>(json.encode(record)) == record
  shown = progress.of(record, term(6))
  expect forecast.of(shown).past.last()?.credits == shown.counted()
  expect alerts.of(shown).all(it => not it.flags.is_empty())
}
