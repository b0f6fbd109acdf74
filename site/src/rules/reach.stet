// Which final grades are still possible, if the open credits are filled and nothing extra is taken.
import ./attempts { Grade, Tenths }
import ./exact { Exact }
import ./grading
import ./program { Area, Module, ModuleId, Program }
import ./search { Found, Layout }

// Getting `needed` in all that's open gives the final grade `final`, which is in hundredths.
pub data Rung { key final: Int, needed: Grade }

pub type Reach { program: Program, open: List<Module>, layouts: List<Layout> }

// The placement that's best today needn't be best at the end, so this keeps all that were found.
pub fn Reach.new(program: Program, open: [Module], found: Found) -> Reach {
  Reach { program, open, layouts: found.layouts }
}

// The rounded final grade, if some compulsory modules get their `guesses` and all else gets `rest`.
pub fn Reach.final_grade(self, rest: Grade, guesses: Map<ModuleId, Grade>) -> Int? {
  grades = @layouts.filter_map(it => @completed(it, rest, guesses))
  grades.map(it => it.rounded(@program.grades.final_rounding)).min()
}

// A rung for each tenth that the final grade can still be in, from the best to the worst. Each has
// the weakest results that are enough for it.
pub fn Reach.ladder(self) -> List<Rung> {
  var rungs = Map<Int, Rung>()
  for tenths in 10..=40 {
    needed: Grade = Tenths.units(tenths)
    final = @final_grade(needed, Map()) else continue
    rungs[final / 10] = Rung { final, needed }
  }

  rungs.values()
}

fn Reach.completed(self, layout: Layout, rest: Grade, guesses: Map<ModuleId, Grade>) -> Exact? {
  var tallies = copy layout.tallies
  for at, area in @program.areas {
    for module in @open {
      if not module.is_compulsory or not module.areas.has(area.id) { continue }
      grade: Grade? = if module.is_graded { guesses.get(module.id) else rest } else { none }
      tallies[at].add(module.credits, grade, module.weight)
    }

    tallies[at].add(layout.left[at], rest, @elective_weight(area))
  }

  grading.overall(tallies, @program)
}

// Nobody knows which electives she'll choose. If all of an area's open ones weigh the same, as when
// they're all ungraded, its free room is taken to be like them.
fn Reach.elective_weight(self, area: Area) -> program.Weight {
  var shared: program.Weight? = none
  for module in @open {
    if module.is_compulsory or not module.areas.has(area.id) { continue }
    weight: program.Weight = if module.is_graded { module.weight } else { 0 }
    if shared is some(other) and other != weight { return 1 }
    shared = weight
  }

  shared else 1
}
