// Changes to her results and her leave, and to the semester in which they begin.
part of record

pub fn Record.save_entry(edit self, entry: Entry) fails Refusal {
  claim if is_sound(old self) { is_sound(self) }
  claim identical(self, Record { ..old self, entries: @entries, plan: @plan })
  claim if fails { identical(self, old self) }

  // A pass takes its module off the plan, and nothing else in the plan moves.
  claim if succeeds and entry.outcome == :passed {
    @plan == (old @plan).filter(it => it.module != entry.module)
  } else {
    @plan == old @plan
  }

  // What she entered is saved, and no other entry is lost.
  claim if succeeds {
    any kept in @entries {
      kept.module == entry.module
        and kept.semester == entry.semester
        and kept.outcome == entry.outcome
        and kept.note == entry.note
        and (entry.outcome != :passed or kept.grade == entry.grade)
        and kept.extension
          == (if entry.outcome is :failed | :unexcused { entry.extension } else { none })
    }
  }

  claim every other in old @entries { other.id == entry.id or @entries.has(other) }

  // A correction takes the old entry's place, so one exam never uses two attempts.
  claim if succeeds {
    @entries.size == old @entries.size + (if entry.id == unsaved { 1 } else { 0 })
  }

  // An excused withdrawal can be logged even when there's no attempt left.
  claim if entry.outcome == :excused { never fails :no_tries_left }

  module = @program.module(entry.module) else fail Refusal.module_gone
  @check_semester(entry.semester)
  taken = @entries.map(it => it.id)
  if entry.id != unsaved and not taken.has(entry.id) { fail Refusal.gone }
  id = if entry.id == unsaved { ids.first_free(taken, taken.size + 1) } else { entry.id }
  saved = Entry {
    ..entry,
    id,
    grade: if entry.outcome == :passed { entry.grade } else { none },
    extension: if attempts.can_be_extended(entry.outcome) { entry.extension } else { none },
  }

  before = @entries_for(module.id)
  var after = copy before
  put(edit after, saved, it => it.id == id)
  check_history(before, after, @program.tries_for(module))
  put(edit @entries, saved, it => it.id == id)
  if entry.outcome == :passed { @plan.retain(it => it.module != module.id) }
}

fn Record.check_semester(self, semester: Semester) fails Refusal {
  if semester < @start { fail Refusal.before_start }
  if not semester.is_in_range() { fail Refusal.out_of_range }
}

fn check_history(before: [Entry], after: [Entry], tries: program.Tries?) fails Refusal {
  match attempts.conflict(after) {
    some(:passed_twice) => fail Refusal.passed_twice
    some(:after_pass) => fail Refusal.after_pass
    none => {}
  }

  // A history that's already over a lowered limit can still be corrected, but can't grow.
  limit = tries else return
  if attempts.standing(after, tries).used > max(limit, attempts.standing(before, tries).used) {
    fail Refusal.no_tries_left
  }
}

pub fn Record.remove_entry(edit self, id: Int) {
  claim if is_sound(old self) { is_sound(self) }
  claim identical(self, Record { ..old self, entries: @entries })
  claim every entry in old @entries { @entries.has(entry) == (entry.id != id) }

  @entries.retain(it => it.id != id)
}

pub fn Record.add_leave(edit self, leave: Leave) fails Refusal {
  claim if is_sound(old self) { is_sound(self) }
  claim identical(self, Record { ..old self, leaves: @leaves })
  claim if succeeds { @leaves.has(leave) } else { identical(self, old self) }
  claim every other in old @leaves { @leaves.has(other) }

  if @leave_in(leave.semester) is not none { fail Refusal.leave_taken }
  @save_leave(leave)
}

pub fn Record.save_leave(edit self, leave: Leave) fails Refusal {
  claim if is_sound(old self) { is_sound(self) }
  claim identical(self, Record { ..old self, leaves: @leaves })
  claim if fails { identical(self, old self) }
  claim succeeds == (leave.semester >= @start and leave.semester.is_in_range())
  claim if succeeds { @leaves.has(leave) }
  claim every other in old @leaves { other.semester == leave.semester or @leaves.has(other) }

  @check_semester(leave.semester)
  put(edit @leaves, leave, it => it.semester == leave.semester)
}

pub fn Record.remove_leave(edit self, semester: Semester) {
  claim if is_sound(old self) { is_sound(self) }
  claim identical(self, Record { ..old self, leaves: @leaves })
  claim every leave in old @leaves { @leaves.has(leave) == (leave.semester != semester) }

  @leaves.retain(it => it.semester != semester)
}

pub fn Record.set_start(edit self, start: Semester) fails Refusal {
  claim if is_sound(old self) { is_sound(self) }
  claim identical(self, Record { ..old self, start: @start })
  claim if fails { identical(self, old self) }

  if not start.is_in_range() { fail Refusal.out_of_range }
  if @entries.any(it => it.semester < start) or @leaves.any(it => it.semester < start) {
    fail Refusal.before_start
  }

  @start = start
}
