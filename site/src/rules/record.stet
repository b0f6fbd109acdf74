// All that the student has entered. The changes that she can make to it are in changes/.
import json { Json }
import unicode
import ./attempts { Entry, Grade }
import ./circles
import ./program { Area, AreaId, Checkpoint, Module, ModuleId, Program, StatedCredits }
import ./refusal { Refusal }
import ./semester { Semester }
import ./soundness { is_sound }

part changes/to_log, changes/to_plan, changes/to_program

// A form gives this id to something new, and saving gives it one of its own.
pub const unsaved = 0

// A new area's or module's id is drawn at random, so that it's never that of one which has been
// deleted or undone. A form in another tab may still name that one.
pub const most_ids = 1 << 50
pub type NewId = Int where 1 <= it <= most_ids

pub data Leave { key semester: Semester, is_approved: Bool }

// She can plan an exam for the present semester, or for one of this many after it.
pub const semesters_ahead = 20

// `grade` is the one that she expects, and is unused while the module is ungraded.
pub data Planned { key module: ModuleId, semester: Semester, grade: Grade = 2.0 }

pub data Record {
  program: Program,
  start: Semester,
  entries: List<Entry> = [],
  leaves: List<Leave> = [],
  is_example: Bool = false,
  plan: List<Planned> = [],
  load: StatedCredits = 30,  // The most that she wants to take on in a semester.
}

pub Record is Json

pub fn Record.entries_for(self, module: ModuleId) -> List<Entry> {
  @entries.filter(it => it.module == module)
}

pub fn Record.leave_in(self, semester: Semester) -> Leave? {
  @leaves.first_where(it => it.semester == semester)
}

pub fn Record.planned(self, module: ModuleId) -> Planned? {
  @plan.first_where(it => it.module == module)
}

fn put<T: Copy + Owned>(edit items: List<T>, item: T, is_replaced: fn(T) -> Bool) {
  if items.find_where(is_replaced) is some(at) { items[at] = item } else { items.push(item) }
}

fn id_for(id: Int, taken: [Int], new_id: NewId?) -> Int fails Refusal {
  if id == unsaved {
    return free_id(taken, new_id else panic("something new is given an id"))
  }

  if not taken.has(id) { fail Refusal.gone }
  id
}

// A backup can have any ids, even the one that's wanted.
fn free_id(taken: [Int], wanted: NewId) -> Int {
  claim result > unsaved and not taken.has(result)

  var id: Int = wanted
  while taken.has(id) { id += 1 }

  id
}
