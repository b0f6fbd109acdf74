// Which final grades are still possible. They're worked out from the degree's endings, which come
// from settled.stet if what's left is settled, and otherwise from estimate.stet.
import ./attempts { Grade, Tenths }
import ./ending { Ending }
import ./estimate
import ./grading { Tally }
import ./program { Area, Module, ModuleId }
import ./record { Record }
import ./search { Found }
import ./settled { Settlement }

// Getting `needed` in all that's open gives the final grade `final`, which is in hundredths.
pub data Rung { key final: Int, needed: Grade }

// The endings don't depend on the grades that are tried. So a better grade never gives a worse
// figure, and the figures agree with each other.
pub type Reach {
  record: Record,
  unpassed: List<Module>,
  open_electives: List<Module>,
  endings: List<Ending>,
  has_every_ending: Bool,
  width: Int,
  pub readonly is_settled: Bool,
  pub readonly is_undecided: Bool,  // A placement that was dropped might have settled it.
}

// `open` modules have an attempt left, and `found` has the placements of the passed ones. The one
// that's best today needn't be best at the end, so they're all kept.
pub fn Reach.new(record: Record, open: [Module], exhausted: [Module], found: Found) -> Reach {
  open_electives = open.filter(it => not it.is_compulsory)
  Settlement { endings, has_every_ending, is_undecided } =
    take settled.of(record, open_electives, exhausted, found)
  is_settled = not endings.is_empty()
  Reach {
    record,
    unpassed: open + exhausted,
    endings: if is_settled { endings } else { estimate.endings(record, open_electives, found) },
    open_electives,
    has_every_ending,
    width: found.width,
    is_settled,
    is_undecided,
  }
}

// The rounded final grade, if some compulsory modules get their `guesses` and all else gets `rest`.
pub fn Reach.final_grade(self, rest: Grade, guesses: Map<ModuleId, Grade>) -> Int? {
  rules = @record.program
  compulsory = rules.areas.map(it => @compulsory_to_come(it, rest, guesses))
  grades = @endings.filter_map(it => it.grade(rest, compulsory, rules))
  grades.map(it => it.rounded(rules.grades.final_rounding)).min()
}

// A rung for each tenth that the final grade can still be in, from the best to the worst. Each has
// the weakest results that are enough for it.
pub fn Reach.ladder(self) -> List<Rung> {
  var rungs = Map<Int, Rung>()
  for tenths in 10..=40 {
    needed: Grade = Tenths.units(tenths)
    final = @final_grade(needed, Map()) else continue
    rungs[final / 10] = Rung { final, needed }
  }

  rungs.values()
}

// Whether every placement was tried. This can run 31 searches, so ask only where it's shown.
pub fn Reach.verify_exhaustive(self) -> Bool {
  @has_every_ending
    and (not @is_settled or settled.verify_later_searches(@record, @open_electives, @width))
}

fn Reach.compulsory_to_come(self, area: Area, rest: Grade, guesses: Map<ModuleId, Grade>) -> Tally {
  var tally = Tally {}
  for module in @unpassed {
    if not module.is_compulsory or not module.areas.has(area.id) { continue }
    grade: Grade? = if module.is_graded { guesses.get(module.id) else rest } else { none }
    tally.add(module.credits, grade, module.weight)
  }

  tally
}
