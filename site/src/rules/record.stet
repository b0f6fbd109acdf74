// All that the student has entered, and the changes that she can make to it.
import json { Json }
import unicode
import ./attempts { Entry, Grade }
import ./circles
import ./program { Area, AreaId, Checkpoint, Module, ModuleId, Program, StatedCredits }
import ./semester { Semester }
import ./soundness { is_sound }

// A form gives this id to something new, and saving gives it one of its own.
pub const unsaved = 0

// A new area's or module's id is drawn at random, so that it's never that of one which has been
// deleted or undone. A form in another tab may still name that one.
pub const most_ids = 1 << 50
pub type NewId = Int where 1 <= it <= most_ids

pub data Leave { key semester: Semester, is_approved: Bool }

// She can plan an exam for the present semester, or for one of this many after it.
pub const semesters_ahead = 20

// `grade` is the one that she expects, and is unused while the module is ungraded.
pub data Planned { key module: ModuleId, semester: Semester, grade: Grade = 2.0 }

pub data Record {
  program: Program,
  start: Semester,
  entries: List<Entry> = [],
  leaves: List<Leave> = [],
  is_example: Bool = false,
  plan: List<Planned> = [],
  load: StatedCredits = 30,  // The most that she wants to take on in a semester.
}

pub Record is Json

pub table Refusal | message: Str {
  invalid         | "What you typed isn't valid, and wasn't saved."
  no_name         | "Give it a name."
  name_taken      | "That name is already in use."
  no_area         | "Choose at least one area where it can count."
  several_areas   | "A compulsory module belongs to exactly one area."
  circle          | "That would make a circle of requirements, so that none of those modules could come first."
  area_in_use     | "Some modules can count only in this area. Move or delete them first."
  gone            | "That has been deleted in the meantime."
  module_gone     | "A module that this form names has been deleted in another tab."
  area_gone       | "An area that this form names has been deleted in another tab."
  replaced        | "Your record has been replaced in another tab. Cancel, and look at it again."
  outdated        | "That has been changed in another tab. Cancel, and look at it again."
  leave_taken     | "That semester already has a leave. Choose it in the log to change it."
  before_start    | "That would put a result or a leave before your first semester."
  out_of_range    | "Semesters before Summer 1900 or after Summer 2200 can't be saved."
  passed_twice    | "This module has already been passed."
  after_pass      | "That would put an entry for this module after the semester in which it was passed."
  no_tries_left   | "This module has no attempt left. If you were granted another, raise its limit under Rules."
  out_of_reach    | "An exam can be planned only from the present semester to 20 ahead."
  not_planned     | "That exam is no longer in your plan."
}

// What a form was opened on.
pub type Original = entry(Entry) | leave(Leave) | area(Area) | module(Module)

// This compares whole values, since the id of an entry that's deleted can be given out again.
pub fn Record.check_unchanged(self, original: Original) fails Refusal {
  is_unchanged = match original {
    :entry(entry) => entry.id == unsaved or @entries.has(entry)
    :leave(leave) => @leaves.has(leave)
    :area(area) => Int(area.id) == unsaved or @program.areas.has(area)
    :module(module) => Int(module.id) == unsaved or @program.modules.has(module)
  }

  if is_unchanged { return }

  // If a deletion is what changed it, she's told that.
  match original {
    :entry(entry) => @check_present([entry.module], [])
    :leave(_) => {}
    :area(area) => @check_present([], [area.id])
    :module(module) => @check_present(module.requires + [module.id], module.areas)
  }

  fail Refusal.outdated
}

fn Record.check_present(self, modules: [ModuleId], areas: [AreaId]) fails Refusal {
  if modules.any(it => @program.module(it) is none) { fail Refusal.module_gone }
  if areas.any(it => @program.area(it) is none) { fail Refusal.area_gone }
}

pub fn Record.entries_for(self, module: ModuleId) -> List<Entry> {
  @entries.filter(it => it.module == module)
}

pub fn Record.leave_in(self, semester: Semester) -> Leave? {
  @leaves.first_where(it => it.semester == semester)
}

pub fn Record.planned(self, module: ModuleId) -> Planned? {
  @plan.first_where(it => it.module == module)
}

pub fn Record.save_entry(edit self, entry: Entry) fails Refusal {
  claim if is_sound(old self) { is_sound(self) }
  claim identical(self, Record { ..old self, entries: @entries, plan: @plan })
  claim if fails { identical(self, old self) }

  // A pass takes its module off the plan, and nothing else in the plan moves.
  claim if succeeds and entry.outcome == :passed {
    @plan == (old @plan).filter(it => it.module != entry.module)
  } else {
    @plan == old @plan
  }

  // What she entered is saved, and no other entry is lost.
  claim if succeeds {
    any kept in @entries {
      kept.module == entry.module
        and kept.semester == entry.semester
        and kept.outcome == entry.outcome
        and kept.note == entry.note
        and (entry.outcome != :passed or kept.grade == entry.grade)
        and kept.extension
          == (if entry.outcome is :failed | :unexcused { entry.extension } else { none })
    }
  }

  claim every other in old @entries { other.id == entry.id or @entries.has(other) }

  // A correction takes the old entry's place, so one exam never uses two attempts.
  claim if succeeds {
    @entries.size == old @entries.size + (if entry.id == unsaved { 1 } else { 0 })
  }

  // An excused withdrawal can be logged even when there's no attempt left.
  claim if entry.outcome == :excused { never fails :no_tries_left }

  module = @program.module(entry.module) else fail Refusal.module_gone
  @check_semester(entry.semester)
  id = id_for(entry.id, @entries.map(it => it.id), NewId.of(@entries.size + 1))
  saved = Entry {
    ..entry,
    id,
    grade: if entry.outcome == :passed { entry.grade } else { none },
    extension: if attempts.can_be_extended(entry.outcome) { entry.extension } else { none },
  }

  before = @entries_for(module.id)
  var after = copy before
  put(edit after, saved, it => it.id == id)
  check_history(before, after, @program.tries_for(module))
  put(edit @entries, saved, it => it.id == id)
  if entry.outcome == :passed { @plan.retain(it => it.module != module.id) }
}

fn Record.check_semester(self, semester: Semester) fails Refusal {
  if semester < @start { fail Refusal.before_start }
  if not semester.is_in_range() { fail Refusal.out_of_range }
}

fn check_history(before: [Entry], after: [Entry], tries: program.Tries?) fails Refusal {
  match attempts.conflict(after) {
    some(:passed_twice) => fail Refusal.passed_twice
    some(:after_pass) => fail Refusal.after_pass
    none => {}
  }

  // A history that's already over a lowered limit can still be corrected, but can't grow.
  limit = tries else return
  if attempts.standing(after, tries).used > max(limit, attempts.standing(before, tries).used) {
    fail Refusal.no_tries_left
  }
}

pub fn Record.remove_entry(edit self, id: Int) {
  claim if is_sound(old self) { is_sound(self) }
  claim identical(self, Record { ..old self, entries: @entries })
  claim every entry in old @entries { @entries.has(entry) == (entry.id != id) }

  @entries.retain(it => it.id != id)
}

pub fn Record.add_leave(edit self, leave: Leave) fails Refusal {
  claim if is_sound(old self) { is_sound(self) }
  claim identical(self, Record { ..old self, leaves: @leaves })
  claim if succeeds { @leaves.has(leave) } else { identical(self, old self) }
  claim every other in old @leaves { @leaves.has(other) }

  if @leave_in(leave.semester) is not none { fail Refusal.leave_taken }
  @save_leave(leave)
}

pub fn Record.save_leave(edit self, leave: Leave) fails Refusal {
  claim if is_sound(old self) { is_sound(self) }
  claim identical(self, Record { ..old self, leaves: @leaves })
  claim if fails { identical(self, old self) }
  claim succeeds == (leave.semester >= @start and leave.semester.is_in_range())
  claim if succeeds { @leaves.has(leave) }
  claim every other in old @leaves { other.semester == leave.semester or @leaves.has(other) }

  @check_semester(leave.semester)
  put(edit @leaves, leave, it => it.semester == leave.semester)
}

pub fn Record.remove_leave(edit self, semester: Semester) {
  claim if is_sound(old self) { is_sound(self) }
  claim identical(self, Record { ..old self, leaves: @leaves })
  claim every leave in old @leaves { @leaves.has(leave) == (leave.semester != semester) }

  @leaves.retain(it => it.semester != semester)
}

pub fn Record.set_start(edit self, start: Semester) fails Refusal {
  claim if is_sound(old self) { is_sound(self) }
  claim identical(self, Record { ..old self, start: @start })
  claim if fails { identical(self, old self) }

  if not start.is_in_range() { fail Refusal.out_of_range }
  if @entries.any(it => it.semester < start) or @leaves.any(it => it.semester < start) {
    fail Refusal.before_start
  }

  @start = start
}

pub fn Record.save_area(edit self, area: Area, new_id: NewId? = none) fails Refusal {
  claim if is_sound(old self) { is_sound(self) }
  claim identical(self, Record { ..old self, program: @program })
  claim if fails { identical(self, old self) }

  others = @program.areas.filter(it => it.id != area.id)
  name = checked_name(area.name, others.map(it => it.name))
  id = AreaId(id_for(Int(area.id), @program.areas.map(it => Int(it.id)), new_id))
  put(edit @program.areas, Area { ..area, id, name }, it => it.id == id)
}

pub fn Record.remove_area(edit self, id: AreaId) fails Refusal {
  claim if is_sound(old self) { is_sound(self) }
  claim identical(self, Record { ..old self, program: @program })
  claim if fails { identical(self, old self) }

  if @program.modules.any(it => it.areas.all(area => area == id)) { fail Refusal.area_in_use }
  @program.areas.retain(it => it.id != id)
  for edit module in @program.modules {
    module.areas.retain(area => area != id)
    if module.pinned == id or module.areas.size == 1 { module.pinned = none }
  }

  proof if is_sound(old self) {
    circles.none_is_added(@program.modules, old @program.modules)
    prove soundness.are_sound_modules(@program.modules, @program.areas)
    prove soundness.are_sound_requirements(@program.modules)
  }
}

pub fn Record.save_module(edit self, module: Module, new_id: NewId? = none) fails Refusal {
  claim if is_sound(old self) { is_sound(self) }
  claim identical(self, Record { ..old self, program: @program })
  claim every other in old @program.modules { other.id == module.id or @program.modules.has(other) }
  claim if fails { identical(self, old self) }

  // It's saved with just the areas and the requirements that she chose, or not at all.
  claim if succeeds {
    any kept in @program.modules {
      kept.name == unicode.trim(module.name)
        and kept.requires == module.requires
        and every area: AreaId { kept.areas.has(area) == module.areas.has(area) }
    }
  }

  @check_present(module.requires, module.areas)
  others = @program.modules.filter(it => it.id != module.id)
  name = checked_name(module.name, others.map(it => it.name))
  areas = @program.areas.map(it => it.id).filter(area => module.areas.has(area))
  if areas.is_empty() { fail Refusal.no_area }
  if module.is_compulsory and areas.size > 1 { fail Refusal.several_areas }

  id = ModuleId(id_for(Int(module.id), @program.modules.map(it => Int(it.id)), new_id))
  pinned = areas.first_where(area => areas.size > 1 and module.pinned == area)
  pass_by = if module.is_compulsory { module.pass_by } else { none }
  var modules = copy @program.modules
  put(edit modules, Module { ..module, id, name, areas, pinned, pass_by }, it => it.id == id)
  if circles.has_circle(modules) { fail Refusal.circle }
  @program.modules = modules
}

pub fn Record.remove_module(edit self, id: ModuleId) {
  claim if is_sound(old self) { is_sound(self) }
  claim identical(self, Record { ..old self, program: @program, entries: @entries, plan: @plan })
  claim @plan == (old @plan).filter(it => it.module != id)
  claim @program.modules.all(it => it.id != id)

  // Every other module stays, and changes only by no longer requiring this one.
  claim every module in old @program.modules {
    module.id == id or @program.modules.any(kept => is_freed_from(id, module, kept))
  }

  claim every entry in old @entries { @entries.has(entry) == (entry.module != id) }

  @program.modules.retain(it => it.id != id)
  @program.modules = @program.modules.map(it => without_requirement(it, id))
  @entries.retain(it => it.module != id)
  @plan.retain(it => it.module != id)
  proof if is_sound(old self) {
    circles.none_is_added(@program.modules, old @program.modules)
    prove soundness.are_sound_modules(@program.modules, @program.areas)
    prove @program.modules.all(
      module => module.requires.all(other => @program.modules.any(it => it.id == other))
    )
    prove soundness.are_sound_requirements(@program.modules)
    prove soundness.are_sound_entries(@entries, @program.modules, @start)
    prove soundness.is_sound_plan(@plan, @program.modules, @entries)
  }
}

fn without_requirement(module: Module, id: ModuleId) -> Module {
  claim is_freed_from(id, module, result)

  Module { ..module, requires: module.requires.filter(it => it != id) }
}

spec fn is_freed_from(id: ModuleId, before: Module, after: Module) -> Bool {
  after == Module { ..before, requires: after.requires }
    and after.requires == before.requires.filter(it => it != id)
}

pub fn Record.pin(edit self, id: ModuleId, area: AreaId?) fails Refusal {
  claim if is_sound(old self) { is_sound(self) }
  claim identical(self, Record { ..old self, program: @program })
  claim if fails { identical(self, old self) }

  module = @program.module(id) else fail Refusal.gone
  @save_module(Module { ..module, pinned: area })
}

pub fn Record.save_checkpoint(edit self, checkpoint: Checkpoint) {
  claim if is_sound(old self) { is_sound(self) }
  claim identical(self, Record { ..old self, program: @program })

  put(edit @program.checkpoints, checkpoint, it => it.semester == checkpoint.semester)
  @program.checkpoints.sort_by(it => it.semester)
}

// Puts an open module in a semester, or moves it there with the grade that she expects.
pub fn Record.plan_exam(edit self, id: ModuleId, semester: Semester, now: Semester) fails Refusal {
  claim if is_sound(old self) { is_sound(self) }
  claim identical(self, Record { ..old self, plan: @plan })
  claim if fails { identical(self, old self) }
  claim if succeeds {
    now <= semester <= now + 20
      and @plan.has(Planned { module: id, semester, grade: (old self).planned(id)?.grade else 2.0 })
  }

  claim every other in old @plan { other.module == id or @plan.has(other) }
  claim every other in @plan { other.module == id or (old @plan).has(other) }

  module = @program.module(id) else fail Refusal.gone
  match attempts.standing(@entries_for(id), @program.tries_for(module)).status {
    :passed => fail Refusal.passed_twice
    :exhausted => fail Refusal.no_tries_left
    :open => {}
  }

  if not semester.is_in_range() { fail Refusal.out_of_range }
  if not (now <= semester <= now + semesters_ahead) { fail Refusal.out_of_reach }
  before = @planned(id) else Planned { module: id, semester }
  put(edit @plan, Planned { ..before, semester }, it => it.module == id)
}

pub fn Record.expect_grade(edit self, id: ModuleId, grade: Grade) fails Refusal {
  claim if is_sound(old self) { is_sound(self) }
  claim identical(self, Record { ..old self, plan: @plan })
  claim if fails { identical(self, old self) } else { @planned(id)?.grade == grade }
  claim @plan.map(it => (it.module, it.semester)) == (old @plan).map(it => (it.module, it.semester))
  claim every other in old @plan { other.module == id or @plan.has(other) }

  at = @plan.find_where(it => it.module == id) else fail Refusal.not_planned
  @plan[at].grade = grade
}

pub fn Record.unplan_exam(edit self, id: ModuleId) {
  claim if is_sound(old self) { is_sound(self) }
  claim identical(self, Record { ..old self, plan: @plan })
  claim @plan == (old @plan).filter(it => it.module != id)

  @plan.retain(it => it.module != id)
}

fn put<T: Copy + Owned>(edit items: List<T>, item: T, is_replaced: fn(T) -> Bool) {
  if items.find_where(is_replaced) is some(at) { items[at] = item } else { items.push(item) }
}

fn id_for(id: Int, taken: [Int], new_id: NewId?) -> Int fails Refusal {
  if id == unsaved {
    return free_id(taken, new_id else panic("something new is given an id"))
  }

  if not taken.has(id) { fail Refusal.gone }
  id
}

// A backup can have any ids, even the one that's wanted.
fn free_id(taken: [Int], wanted: NewId) -> Int {
  claim result > unsaved and not taken.has(result)

  var id: Int = wanted
  while taken.has(id) { id += 1 }

  id
}

fn checked_name(typed: Str, taken: [Text]) -> Text fails Refusal {
  name = unicode.trim(typed)
  if name.is_empty() { fail Refusal.no_name }
  if taken.any(other => unicode.lower(other) == unicode.lower(name)) { fail Refusal.name_taken }
  name
}
