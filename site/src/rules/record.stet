// All that the student has entered. The changes that she can make to it are in changes/.
import json { Json }
import unicode
import ./attempts { Entry, Grade }
import ./circles
import ./ids { RandomId, unsaved }
import ./program { Area, AreaId, Checkpoint, Module, ModuleId, Program, StatedCredits }
import ./refusal { Refusal }
import ./semester { Semester }
import ./soundness { is_sound }

part changes/to_log, changes/to_plan, changes/to_program

pub data Leave { key semester: Semester, is_approved: Bool }

// She can plan an exam for the present semester, or for one of this many after it.
pub const plan_semesters_ahead = 20

// `grade` is the one that she expects, and is unused while the module is ungraded.
pub data Planned { key module: ModuleId, semester: Semester, grade: Grade = 2.0 }

pub data Record {
  program: Program,
  start: Semester,
  entries: List<Entry> = [],
  leaves: List<Leave> = [],
  is_example: Bool = false,
  plan: List<Planned> = [],
  load: StatedCredits = 30,  // The most that she wants to take on in a semester.
}

pub Record is Json

pub fn Record.entries_for(self, module: ModuleId) -> List<Entry> {
  @entries.filter(it => it.module == module)
}

pub fn Record.leave_in(self, semester: Semester) -> Leave? {
  @leaves.first_where(it => it.semester == semester)
}

pub fn Record.planned(self, module: ModuleId) -> Planned? {
  @plan.first_where(it => it.module == module)
}

fn put<T: Copy + Owned>(edit items: List<T>, item: T, is_replaced: fn(T) -> Bool) {
  if items.find_where(is_replaced) is some(at) { items[at] = item } else { items.push(item) }
}
