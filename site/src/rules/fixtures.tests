// Small records for tests, whose studies all begin in the winter of 2024.
import ./attempts { Entry, Extension, Grade, Outcome, usual_grades }
import ./ids { unsaved }
import ./placement { Earned }
import ./program { Area, AreaId, Checkpoint, Module, ModuleId, Program, StatedCredits }
import ./record { Leave, Record }
import ./semester { Semester, winter }

// The calendar's semesters from the start, of which the odd ones are winters.
pub fn term(number: Int) -> Semester { winter(2024) + Semester(number - 1) }

// The areas get the ids 1, 2 and so on.
pub fn with_areas(sizes: [StatedCredits], modules: [Module]) -> Record {
  areas = List.filled_by(sizes.size, at => Area {
    id: AreaId(at + 1),
    name: "Area {at + 1}",
    credits: sizes[at],
  })

  Record { program: Program { name: "B.Sc. Testing", areas, modules }, start: term(1) }
}

pub fn elective(id: Int, credits: StatedCredits, areas: [Int]) -> Module {
  Module { id: ModuleId(id), name: "Module {id}", credits, areas: areas.map(it => AreaId(it)) }
}

pub fn compulsory(id: Int, credits: StatedCredits, area: Int) -> Module {
  Module { ..elective(id, credits, [area]), is_compulsory: true }
}

pub fn log(edit record: Record, module: Int, number: Int, outcome: Outcome, grade: Grade? = none) {
  record.save_entry(Entry {
    id: unsaved,
    module: ModuleId(module),
    semester: term(number),
    outcome,
    grade,
  })
}

pub fn pass(edit record: Record, module: Int, grade: Grade?) {
  log(edit record, module, 1, :passed, grade: grade)
}

// Passes every module that has an attempt left, in that semester.
pub fn pass_open_modules(edit record: Record, number: Int, grade_for: fn(ModuleId) -> Grade) {
  for module in copy record.program.modules {
    standing = attempts.standing(record.entries_for(module.id), record.program.tries_for(module))
    if standing.status != :open { continue }
    log(edit record, Int(module.id), number, :passed, grade: grade_for(module.id))
  }
}

// Corrects the entry that was logged last.
pub fn extend(edit record: Record, extension: Extension?) {
  last = copy record.entries.last() else panic("there's an entry")
  record.save_entry(Entry { ..last, extension })
}

pub fn take_leave(edit record: Record, number: Int, is_approved: Bool = true) {
  record.save_leave(Leave { semester: term(number), is_approved })
}

// The tests' clock is in the fifth of these semesters.
pub fn plan(edit record: Record, module: Int, number: Int) {
  record.plan_exam(ModuleId(module), term(number), term(5))
}

// She started in the third semester here, and has one area.
pub fn one_area(credits: StatedCredits, modules: [Module]) -> Record {
  Record { ..with_areas([credits], modules), start: term(3) }
}

// Three compulsory modules, of which each requires the one before. The first two are offered only
// in winter.
pub fn chain() -> Record {
  one_area(18, [
    Module { ..compulsory(1, 6, 1), offered: :winter },
    Module { ..compulsory(2, 6, 1), offered: :winter, requires: [ModuleId(1)] },
    Module { ..compulsory(3, 6, 1), requires: [ModuleId(2)] },
  ])
}

// Of four electives, she has passed the first and failed the last. A checkpoint is due now, and her
// time limit is in the summer.
pub fn pressed_for_time() -> Record {
  var record = one_area(18, [1, 2, 3, 4].map(id => elective(id, 6, [1])))
  record.program.max_semesters = 4
  record.save_checkpoint(Checkpoint { semester: 3, credits: 12 })
  log(edit record, 1, 3, :passed, grade: 2.0)
  log(edit record, 4, 4, :failed)
  record
}

// Every choice of areas for these modules, as `placement.place` takes it.
pub fn every_way(modules: [Earned]) -> List<List<Int>> {
  var ways: List<List<Int>> = [[]]
  for module in modules {
    ways = ways.flat_map(way => List.filled_by(module.areas.size, choice => way + [choice]))
  }

  ways
}

// Her 1.0 is in the area that weighs double, but the open elective has nowhere else to go.
pub fn bound_to_move() -> Record {
  var record = with_areas([6, 6], [elective(1, 6, [1, 2]), elective(2, 6, [1])])
  record.program.areas[0].weight = 2
  pass(edit record, 1, 1.0)
  record
}

// She has passed 14 electives that may each count in either of two areas. With two more of them
// open, what's left is settled.
pub fn many_electives(open: Int) -> Record {
  var record = with_areas([48, 48], List.filled_by(14 + open, at => elective(at + 1, 6, [1, 2])))
  record.program.areas[0].weight = 2
  for id in 1..=14 { pass(edit record, id, usual_grades[id * 7 % 10]) }

  record
}

// What's left is settled, but only if all 12 passed electives go to the second area. No two
// placements leave the same room, and the search drops that one.
pub fn settled_out_of_sight() -> Record {
  passed = List.filled_by(12, at => elective(at + 1, program.Credits.units(1 << at), [1, 2]))
  var record = with_areas([300, 409.5], passed + [elective(13, 300, [1])])
  for id in 1..=12 { pass(edit record, id, 2.0) }

  record
}
