// The rules of a degree program, as its examination regulations give them. The upper limits here
// are far beyond any real program's, and are there to catch slips of the finger.
import json { Json }
import ./exact { Rounding }
import ./semester { Semester }

pub type AreaId = distinct Int
pub type ModuleId = distinct Int
pub AreaId is Json
pub ModuleId is Json

pub type Credits = Decimal(1)
pub type StatedCredits = Credits where 0 < it <= 600, "Enter credits above 0, up to 600."
pub type Factor = Decimal(2)
pub type Weight = Factor where 0 <= it <= 600, "Enter a weight from 0 to 600."
pub type Tries = Int where 1 <= it <= 20, "Enter a number from 1 to 20."
pub type Semesters = Int where 1 <= it <= 40, "Enter a number from 1 to 40."

pub data Area { key id: AreaId, name: Text, credits: StatedCredits, weight: Weight = 1 }

pub table Offered | label: Str {
  always          | "Every semester"
  winter          | "Winter only"
  summer          | "Summer only"
}

pub data Module {
  key id: ModuleId,
  name: Text,
  credits: StatedCredits,
  areas: List<AreaId>,  // Where it may count. A compulsory module has exactly one.
  is_compulsory: Bool = false,
  is_graded: Bool = true,
  weight: Weight = 1,
  offered: Offered = :always,
  tries: Tries? = none,        // This takes the place of the program's limit.
  pass_by: Semesters? = none,  // The semester of study by which a compulsory module is due.
  pinned: AreaId? = none,      // The area that the student has chosen for it herself.

  // What has to be passed in earlier semesters. This bears only on the plan.
  requires: List<ModuleId> = [],
  requires_credits: StatedCredits? = none,
}

pub table Repeat | label: Str {
  next_offering  | "The next time it's offered"
  within         | "Within a number of semesters"
  any_time       | "At any time"
}

// The student needs this many credits by the end of this semester of study.
pub data Checkpoint { key semester: Semesters, credits: StatedCredits }

pub data ExamRules {
  tries: Tries? = 3,  // With none, an exam may be repeated without limit.
  repeat: Repeat = :next_offering,
  repeat_within: Semesters = 2,
  repeats_electives: Bool = false,
}

pub data LeaveRules {
  pauses_study: Bool = true,
  pauses_repeats: Bool = true,
  limit: Semesters? = none,  // Only this many semesters of leave, the earliest, move anything.
}

pub table Averaging | label: Str {
  modules           | "All modules together, by their credits"
  areas_by_credits  | "Area grades, by each area's credits"
  areas_by_weight   | "Area grades, by each area's weight alone"
}

pub data GradeRules {
  averaging: Averaging = :modules,
  area_rounding: Rounding? = none,
  final_rounding: Rounding = Rounding {},
}

pub data Program {
  name: Text,
  standard_semesters: Semesters = 6,
  max_semesters: Semesters? = none,
  areas: List<Area> = [],
  modules: List<Module> = [],
  checkpoints: List<Checkpoint> = [],
  exams: ExamRules = ExamRules {},
  leave: LeaveRules = LeaveRules {},
  grades: GradeRules = GradeRules {},
}

pub Program is Json

pub fn Offered.includes(self, semester: Semester) -> Bool {
  self == :always or (self == :winter) == semester.is_winter()
}

// An open module is *indispensable* if the degree can't be finished without it, so that it's due by
// the time limit and graduation waits for it. An elective is so only while what's left is settled.
pub fn Module.is_indispensable(self, is_settled: Bool) -> Bool { @is_compulsory or is_settled }

pub fn Program.module(self, id: ModuleId) -> Module? { @modules.first_where(it => it.id == id) }
pub fn Program.area(self, id: AreaId) -> Area? { @areas.first_where(it => it.id == id) }

pub fn Program.tries_for(self, module: Module) -> Tries? {
  if module.tries is none { @exams.tries } else { module.tries }
}

pub fn Program.compulsory_credits(self, area: Area) -> Credits {
  @modules.filter(it => it.is_compulsory and it.areas.has(area.id)).sum(it => it.credits)
}

// Compulsory modules keep their room even before they're passed, so electives get only the rest.
pub fn Program.elective_credits(self, area: Area) -> Credits {
  max(area.credits - @compulsory_credits(area), 0)
}

// Each area's room for electives, by its position.
pub fn Program.elective_rooms(self) -> List<Credits> { @areas.map(it => @elective_credits(it)) }

// This is more than the area states if its compulsory modules alone come to more.
pub fn Program.needed_in(self, area: Area) -> Credits {
  max(area.credits, @compulsory_credits(area))
}

pub fn Program.total_credits(self) -> Credits { @areas.sum(area => @needed_in(area)) }

// Shows 6 as "6", and 7.5 as "7.5".
pub fn show_credits(credits: Credits) -> Text {
  if credits.units % 10 == 0 { "{credits.units / 10}" } else { "{credits}" }
}
