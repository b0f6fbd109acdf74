// What the rules take for granted about a record. The page's own changes are proved to keep all of
// this true, but a file or the browser's storage could hold anything.
import ./attempts { Entry }
import ./circles
import ./ids { unsaved }
import ./program { Area, Checkpoint, Module, Program }
import ./record { Leave, Planned, Record }
import ./semester { Semester }

pub fn is_sound(record: Record) -> Bool {
  record.start.is_in_range()
    and is_sound_program(record.program)
    and are_sound_entries(record.entries, record.program.modules, record.start)
    and are_sound_leaves(record.leaves, record.start)
    and is_sound_plan(record.plan, record.program.modules, record.entries)
}

pub fn is_sound_program(program: Program) -> Bool {
  are_sound_areas(program.areas)
    and are_sound_modules(program.modules, program.areas)
    and are_sound_requirements(program.modules)
    and are_sound_checkpoints(program.checkpoints)
}

pub fn are_sound_areas(areas: [Area]) -> Bool {
  every at, area in areas {
    Int(area.id) > unsaved and every i, other in areas { i == at or other.id != area.id }
  }
}

pub fn are_sound_modules(modules: [Module], areas: [Area]) -> Bool {
  every at, module in modules {
    Int(module.id) > unsaved
      and fits(module, areas)
      and every i, other in modules { i == at or other.id != module.id }
  }
}

pub fn fits(module: Module, areas: [Area]) -> Bool {
  not module.areas.is_empty()
    and module.areas.all(id => areas.any(it => it.id == id))
    and (not module.is_compulsory or module.areas.size == 1)
    and (module.pinned is none or module.areas.any(it => module.pinned == it))
}

pub fn are_sound_requirements(modules: [Module]) -> Bool {
  modules.all(module => module.requires.all(id => modules.any(it => it.id == id)))
    and not circles.has_circle(modules)
}

pub fn are_sound_checkpoints(checkpoints: [Checkpoint]) -> Bool {
  every at, checkpoint in checkpoints {
    every i, other in checkpoints { i == at or other.semester != checkpoint.semester }
  }
}

pub fn are_sound_entries(entries: [Entry], modules: [Module], start: Semester) -> Bool {
  every at, entry in entries {
    entry.id > unsaved
      and entry.semester >= start
      and entry.semester.is_in_range()
      and modules.any(it => it.id == entry.module)
      and every i, other in entries { i == at or can_go_with(other, entry) }
  }
}

// A module's pass is its only one, and nothing follows it.
pub fn can_go_with(other: Entry, entry: Entry) -> Bool {
  if other.id == entry.id { return false }
  if other.module != entry.module or entry.outcome != :passed { return true }
  other.outcome != :passed and other.semester <= entry.semester
}

pub fn are_sound_leaves(leaves: [Leave], start: Semester) -> Bool {
  every at, leave in leaves {
    leave.semester >= start
      and leave.semester.is_in_range()
      and every i, other in leaves { i == at or other.semester != leave.semester }
  }
}

// An exam stays where she put it, even once that semester is over or comes before her first.
pub fn is_sound_plan(plan: [Planned], modules: [Module], entries: [Entry]) -> Bool {
  every at, planned in plan {
    planned.semester.is_in_range()
      and modules.any(it => it.id == planned.module)
      and entries.all(it => it.module != planned.module or it.outcome != :passed)
      and every i, other in plan { i == at or other.module != planned.module }
  }
}
