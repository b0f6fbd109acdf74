// Small records that are drawn at random, for tests that compare two ways to the same figure.
import random
import ./attempts { Grade, Tenths }
import ./exact { Method, Places, Rounding }
import ./fixtures { compulsory, elective, log, pass, with_areas }
import ./program { AreaId, Averaging, Credits, Factor, GradeRules }
import ./record { Record }

pub fn grade(edit rng: random.Rng) -> Grade { Tenths.units(10 + rng.below(31)) }

// Each module has a home among three areas, which is sized to hold it. So the modules fill the
// areas exactly, until a few areas are resized, a few pins go elsewhere and a few exams are failed.
pub fn record(edit rng: random.Rng) -> Record {
  var made = with_areas([1, 1, 1], []), sizes = [0; 3]
  made.program.exams.tries = 1
  made.program.grades = GradeRules {
    averaging: Averaging.all[rng.below(3)],
    area_rounding: if rng.chance(0.5) { rounding(edit rng) } else { none },
    final_rounding: rounding(edit rng),
  }

  for id in 1..=4 + rng.below(5) {
    home = if id <= 3 { id } else { 1 + rng.below(3) }
    credits = 3 + 3 * rng.below(2)
    sizes[home - 1] += credits
    add_module(edit made, id, Credits(credits), home, edit rng)
  }

  for at, edit area in made.program.areas {
    area.credits = Credits(sizes[at] + (if rng.chance(0.15) { 2 * rng.below(5) - 2 } else { 0 }))
    area.weight = weight(edit rng)
  }

  made
}

fn add_module(edit made: Record, id: Int, credits: Credits, home: Int, edit rng: random.Rng) {
  var areas = List<Int>()
  for area in 1..=3 {
    if area == home or rng.chance(0.5) { areas.push(area) }
  }

  var module = if rng.chance(0.2) {
    compulsory(id, credits, home)
  } else {
    elective(id, credits, areas)
  }

  module.is_graded = rng.chance(0.85)
  module.weight = weight(edit rng)
  if module.areas.size > 1 and rng.chance(0.15) { module.pinned = rng.choice(module.areas) }
  made.program.modules.push(module)
  if rng.chance(0.55) {
    pass(edit made, id, if rng.chance(0.9) { grade(edit rng) } else { none })
  } else if rng.chance(0.1) {
    log(edit made, id, 1, :failed)
  }
}

fn weight(edit rng: random.Rng) -> Factor {
  Factor(if rng.chance(0.5) { 1 } else { rng.below(4) })
}

fn rounding(edit rng: random.Rng) -> Rounding {
  Rounding { places: Places.all[rng.below(2)], method: Method.all[rng.below(3)] }
}
