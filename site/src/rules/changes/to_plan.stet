// Changes to the plan.
part of record

// Puts an open module in a semester, or moves it there with the grade that she expects.
pub fn Record.plan_exam(edit self, id: ModuleId, semester: Semester, now: Semester) fails Refusal {
  claim if is_sound(old self) { is_sound(self) }
  claim identical(self, Record { ..old self, plan: @plan })
  claim if fails { identical(self, old self) }
  claim if succeeds {
    now <= semester <= now + 20
      and @plan.has(Planned { module: id, semester, grade: (old self).planned(id)?.grade else 2.0 })
  }

  claim every other in old @plan { other.module == id or @plan.has(other) }
  claim every other in @plan { other.module == id or (old @plan).has(other) }

  module = @program.module(id) else fail Refusal.gone
  match attempts.standing(@entries_for(id), @program.tries_for(module)).status {
    :passed => fail Refusal.passed_twice
    :exhausted => fail Refusal.no_tries_left
    :open => {}
  }

  if not semester.is_in_range() { fail Refusal.out_of_range }
  if not (now <= semester <= now + plan_semesters_ahead) { fail Refusal.unplannable }
  before = @planned(id) else Planned { module: id, semester }
  put(edit @plan, Planned { ..before, semester }, it => it.module == id)
}

pub fn Record.expect_grade(edit self, id: ModuleId, grade: Grade) fails Refusal {
  claim if is_sound(old self) { is_sound(self) }
  claim identical(self, Record { ..old self, plan: @plan })
  claim if fails { identical(self, old self) } else { @planned(id)?.grade == grade }
  claim @plan.map(it => (it.module, it.semester)) == (old @plan).map(it => (it.module, it.semester))
  claim every other in old @plan { other.module == id or @plan.has(other) }

  at = @plan.find_where(it => it.module == id) else fail Refusal.not_planned
  @plan[at].grade = grade
}

pub fn Record.unplan_exam(edit self, id: ModuleId) {
  claim if is_sound(old self) { is_sound(self) }
  claim identical(self, Record { ..old self, plan: @plan })
  claim @plan == (old @plan).filter(it => it.module != id)

  @plan.retain(it => it.module != id)
}
