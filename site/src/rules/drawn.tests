// Records that are drawn at random, for tests that compare two ways to the same figure.
import random
import ./attempts { Extension, Grade, Tenths, usual_grades }
import ./exact { Method, Places, Rounding }
import ./fixtures { compulsory, elective, log, pass, take_leave, term, with_areas }
import ./program {
  AreaId, Averaging, Checkpoint, Credits, Factor, GradeRules, ModuleId, Offered, Repeat,
  StatedCredits,
}
import ./record { Record }
import ./search

pub fn grade(edit rng: random.Rng) -> Grade { Tenths.units(10 + rng.below(31)) }

// A search that's this wide tries every placement of a small drawn record, which has at most 5^10.
pub const full_width = 10_000_000

// The page's own width, or one at which even a small record's search has to drop placements.
pub fn width(edit rng: random.Rng) -> Int {
  if rng.chance(0.5) { 2 } else { search.usual_width }
}

// Plain records have three areas, 3 or 6 CP a module and whole weights, so placements often tie.
// The others have any number of areas, half credits, and weights such as 0.25. A large one is
// as big as a real degree, and often makes the search narrow.
pub table Kind | areas: (Int, Int) | spare_modules: (Int, Int) {
  plain        | (3, 3)            | (1, 5)
  mixed        | (1, 5)            | (1, 5)
  large        | (4, 6)            | (20, 30)
}

const mixed_sizes: List<Credits> = [0.5, 2.5, 3, 4.5, 5, 5, 7.5, 7.5, 12]

// Each module has a home among the areas, which is sized to hold it. So the modules fill the
// areas exactly, until a few areas are resized, a few pins go elsewhere and a few exams are failed.
pub fn record(kind: Kind, edit rng: random.Rng) -> Record {
  count = between(kind.areas, edit rng)
  var made = with_areas(List<StatedCredits>.filled(count, 1), [])
  var sizes = List<Credits>.filled(count, 0)
  made.program.exams.tries = 1
  made.program.grades = GradeRules {
    averaging: Averaging.all[rng.below(3)],
    area_rounding: if rng.chance(0.5) { rounding(edit rng) } else { none },
    final_rounding: rounding(edit rng),
  }

  // This is the chance that a module may count in an area other than its home.
  spread = if kind == :large { 0.3 * rng.float() } else { 1.5 / F64(max(count, 3)) }
  for id in 1..=count + between(kind.spare_modules, edit rng) {
    home = if id <= count { id } else { 1 + rng.below(count) }
    credits = if kind == :plain {
      Credits(3 + 3 * rng.below(2))
    } else {
      mixed_sizes[rng.below(mixed_sizes.size)]
    }

    sizes[home - 1] += credits
    add_module(edit made, kind, credits, home, spread, edit rng)
  }

  step: Credits = if kind == :plain { 2 } else { 0.5 }
  for at, edit area in made.program.areas {
    area.credits =
      max(sizes[at] + step * (if rng.chance(0.15) { rng.below(5) - 1 } else { 0 }), 0.5)
    area.weight = weight(kind, edit rng)
  }

  made
}

// A record whose results are spread over five semesters, with drawn sittings, leave and rules about
// time. Half of them have an area that's too small, so that electives push each other out.
pub fn over_time(kind: Kind, edit rng: random.Rng) -> Record {
  var made = record(kind, edit rng)
  for edit entry in made.entries { entry.semester = term(1 + rng.below(5)) }

  if rng.chance(0.5) {
    edit area = made.program.areas[0]
    area.credits = max(area.credits - 6, 1)
  }

  for edit module in made.program.modules {
    module.offered = Offered.all[rng.below(3)]
    if rng.chance(0.8) { module.tries = 3 }
  }

  for id in 1..=made.program.modules.size {
    if made.entries_for(ModuleId(id)).is_empty() and rng.chance(0.4) {
      log(edit made, id, 3 + rng.below(3), :failed)
    }
  }

  for number in 2..=8 {
    if rng.chance(0.25) { take_leave(edit made, number, is_approved: rng.chance(0.8)) }
  }

  edit rules = made.program
  if rng.chance(0.7) { rules.max_semesters = 3 + rng.below(6) }
  rules.exams.repeat = Repeat.all[rng.below(3)]
  rules.exams.repeat_within = 1 + rng.below(4)
  rules.exams.repeats_electives = rng.chance(0.5)
  rules.leave.pauses_study = rng.chance(0.5)
  rules.leave.pauses_repeats = rng.chance(0.5)
  if rng.chance(0.3) { rules.leave.limit = 1 }
  made
}

// Such a record in its fifth semester, with extended repeats, requirements, a checkpoint, a load
// and part of a plan.
pub fn with_plan(kind: Kind, edit rng: random.Rng) -> Record {
  var made = over_time(kind, edit rng)
  count = made.program.modules.size
  if made.program.max_semesters is some(last) { made.program.max_semesters = last + rng.below(6) }
  made.save_checkpoint(Checkpoint {
    semester: 3 + rng.below(6),
    credits: Credits(1 + rng.below(3 * count)),
  })

  extend_some(edit made, edit rng)
  made.load = Credits(3 + rng.below(18))
  for id in 1..=count {
    var module = copy made.program.modules[id - 1]
    if rng.chance(0.3) { module.requires = [ModuleId(1 + rng.below(count))] }
    if rng.chance(0.2) { module.requires_credits = Credits(1 + rng.below(3 * count)) }
    if rng.chance(0.3) { module.pass_by = 4 + rng.below(6) }
    made.save_module(module) catch :circle { continue }
  }

  share = rng.float()
  for id in 1..=count {
    if not rng.chance(share) { continue }

    // She may have planned it a semester ago. One that isn't open is refused.
    made.plan_exam(ModuleId(id), term(4 + rng.below(7)), term(4)) catch _ { continue }
    made.expect_grade(ModuleId(id), grade(edit rng))
  }

  made
}

pub fn extend_some(edit made: Record, edit rng: random.Rng) {
  for edit entry in made.entries {
    if entry.outcome is :failed | :unexcused and rng.chance(0.5) {
      entry.extension = Extension.of(1 + rng.below(if rng.chance(0.8) { 3 } else { 10 }))
    }
  }
}

const usual_sizes: List<Credits> = [3, 4, 5, 6, 6, 6, 8, 9]

// A degree whose electives are all passed and fill its areas exactly. Most have a choice of area.
pub fn finished(areas: Int, electives: Int, edit rng: random.Rng) -> Record {
  var made = with_areas(List<StatedCredits>.filled(areas, 1), [])
  var sizes = List<Credits>.filled(areas, 0)
  for id in 1..=electives {
    (home, credits) = ((id - 1) % areas + 1, usual_sizes[rng.below(usual_sizes.size)])
    sizes[home - 1] += credits
    var allowed = List<Int>()
    for area in 1..=areas {
      if area == home or rng.chance(0.25) { allowed.push(area) }
    }

    made.program.modules.push(elective(id, credits, allowed))
    pass(edit made, id, usual_grades[rng.below(usual_grades.size)])
  }

  for at, edit area in made.program.areas { area.credits = sizes[at] }

  made
}

fn between(ends: (Int, Int), edit rng: random.Rng) -> Int {
  ends.0 + rng.below(ends.1 - ends.0 + 1)
}

fn add_module(
  edit made: Record,
  kind: Kind,
  credits: Credits,
  home: Int,
  spread: F64,
  edit rng: random.Rng,
) {
  id = made.program.modules.size + 1
  var areas = List<Int>()
  for area in 1..=made.program.areas.size {
    if area == home or rng.chance(spread) { areas.push(area) }
  }

  var module = if rng.chance(0.2) {
    compulsory(id, credits, home)
  } else {
    elective(id, credits, areas)
  }

  module.is_graded = rng.chance(0.85)
  module.weight = weight(kind, edit rng)
  if module.areas.size > 1 and rng.chance(0.15) { module.pinned = rng.choice(module.areas) }
  made.program.modules.push(module)
  if rng.chance(0.55) {
    pass(edit made, id, if rng.chance(0.9) { grade(edit rng) } else { none })
  } else if rng.chance(if kind == :large { 0.02 } else { 0.1 }) {
    log(edit made, id, 1, :failed)
  }
}

fn weight(kind: Kind, edit rng: random.Rng) -> Factor {
  if rng.chance(0.5) { return 1 }
  if kind == :plain { return Factor(rng.below(4)) }
  Factor.units(if rng.chance(0.5) { 25 * rng.below(9) } else { rng.below(300) })
}

fn rounding(edit rng: random.Rng) -> Rounding {
  Rounding { places: Places.all[rng.below(2)], method: Method.all[rng.below(3)] }
}
