// Which final grades are still possible. What's left is *settled* if passing every module that has
// an attempt left completes the degree with no credit left out. Then those are the modules to come,
// and otherwise each area's free room is taken to be filled.
import ./attempts { Entry, Grade, Tenths }
import ./exact { Exact }
import ./grading { Tally }
import ./ids { unsaved }
import ./placement { Earned }
import ./program { Area, Credits, Module, ModuleId, Program, StatedCredits, Weight }
import ./record { Record }
import ./search { Found, Layout }

// Getting `needed` in all that's open gives the final grade `final`, which is in hundredths.
pub data Rung { key final: Int, needed: Grade }

const placeholder: Grade = 4.0

// One way to fill the areas. Each has a tally of what's passed, and one of the electives to come.
// Those are tallied at `placeholder`, and regraded for each figure.
data Ending { passed: List<Tally>, to_come: List<Tally> }

// The endings don't depend on the grades that are tried. So a better grade never gives a worse
// figure, and the figures agree with each other.
pub type Reach {
  record: Record,
  unpassed: List<Module>,
  open_electives: List<Module>,
  endings: List<Ending>,
  has_every_ending: Bool,
  width: Int,
  pub readonly is_settled: Bool,
  pub readonly is_undecided: Bool,  // A placement that was dropped might have settled it.
}

// `open` modules have an attempt left, and `found` has the placements of the passed ones. The one
// that's best today needn't be best at the end, so they're all kept.
pub fn Reach.new(record: Record, open: [Module], exhausted: [Module], found: Found) -> Reach {
  rules = record.program
  unpassed = open + exhausted
  open_electives = open.filter(it => not it.is_compulsory)
  usable = rules.modules.sum(it => it.credits) - exhausted.sum(it => it.credits)

  // With no credit to spare, none is left out if every area is filled.
  could_settle = usable == rules.total_credits() and not exhausted.any(it => it.is_compulsory)
  var endings = List<Ending>(), has_every_pair = true
  if could_settle {
    (endings, has_every_pair) = matched(found, open_placements(record, open_electives, found))
  }

  is_settled = not endings.is_empty()
  if not is_settled {
    listed = open_electives.map(it => listed_for(it, record)).sorted_by(it => it.areas.size > 1)
    endings = found.layouts.map(it => with_room_filled(it, listed))
  }

  has_every_ending = found.is_exhaustive and has_every_pair
  Reach {
    record,
    unpassed,
    open_electives,
    endings,
    has_every_ending,
    width: found.width,
    is_settled,
    is_undecided: could_settle and not is_settled and not has_every_ending,
  }
}

// The rounded final grade, if some compulsory modules get their `guesses` and all else gets `rest`.
pub fn Reach.final_grade(self, rest: Grade, guesses: Map<ModuleId, Grade>) -> Int? {
  rules = @record.program
  compulsory = rules.areas.map(it => @compulsory_to_come(it, rest, guesses))
  grades = @endings.filter_map(it => it.grade(rest, compulsory, rules))
  grades.map(it => it.rounded(rules.grades.final_rounding)).min()
}

// A rung for each tenth that the final grade can still be in, from the best to the worst. Each has
// the weakest results that are enough for it.
pub fn Reach.ladder(self) -> List<Rung> {
  var rungs = Map<Int, Rung>()
  for tenths in 10..=40 {
    needed: Grade = Tenths.units(tenths)
    final = @final_grade(needed, Map()) else continue
    rungs[final / 10] = Rung { final, needed }
  }

  rungs.values()
}

// Whether every placement was tried. A settled figure is a promise, so the search that follows her
// logging those passes has to try them all too, or it could miss the best. That depends on the
// rest's grade, but not on a guess, as a compulsory module adds the same to every placement.
pub fn Reach.is_exhaustive(self) -> Bool {
  if not @has_every_ending { return false }
  if not @is_settled or @open_electives.is_empty() { return true }
  rooms = @record.program.elective_rooms()
  for tenths in 10..=40 {
    earned = earned_after(@record, @open_electives, Tenths.units(tenths))
    if not search.fullest(earned, rooms, width: @width).is_exhaustive { return false }
  }

  true
}

fn Reach.compulsory_to_come(self, area: Area, rest: Grade, guesses: Map<ModuleId, Grade>) -> Tally {
  var tally = Tally {}
  for module in @unpassed {
    if not module.is_compulsory or not module.areas.has(area.id) { continue }
    grade: Grade? = if module.is_graded { guesses.get(module.id) else rest } else { none }
    tally.add(module.credits, grade, module.weight)
  }

  tally
}

fn Ending.grade(self, rest: Grade, compulsory: [Tally], rules: Program) -> Exact? {
  tallies = List.filled_by(
    rules.areas.size,
    at => @passed[at].plus(compulsory[at]).plus(@to_come[at].regraded(rest)),
  )
  grading.overall(tallies, rules)
}

// All that she'd have earned after passing these modules with this grade.
fn earned_after(record: Record, modules: [Module], grade: Grade) -> List<Earned> {
  passes = modules.map(it => Entry {
    id: unsaved,
    module: it.id,
    semester: record.start,
    outcome: :passed,
    grade,
  })

  placement.earned(Record { ..record, entries: record.entries + passes })
}

// Places the open electives by themselves, in the most room that the passed ones can leave.
fn open_placements(record: Record, electives: [Module], passed: Found) -> Found {
  rooms = List.filled_by(
    record.program.areas.size,
    at => passed.layouts.map(it => it.left[at]).max() else panic("there's always a layout"),
  )
  search.fullest(
    earned_after(Record { ..record, entries: [] }, electives, placeholder),
    rooms,
    width: passed.width,
  )
}

// Pairs each placement of the passed modules with those of the open ones that fill just its room,
// and says whether that's all of them. Of more than the search would follow, it keeps an even
// spread.
fn matched(passed: Found, open: Found) -> (List<Ending>, Bool) {
  var by_credits = Map<List<Credits>, List<Layout>>()
  for layout in open.layouts {
    by_credits.get_or_insert(layout.tallies.map(it => it.credits), []).push(layout)
  }

  pairs: Int = passed.layouts.sum(it => by_credits.get(it.left)?.size else 0)
  stride = pairs.ceil_div(passed.width)
  var endings = List<Ending>(), seen = 0
  for layout in passed.layouts {
    fitting = by_credits.get(layout.left) else continue
    for other in fitting {
      if seen % stride == 0 {
        endings.push(Ending { passed: layout.tallies, to_come: other.tallies })
      }

      seen += 1
    }
  }

  (endings, open.is_exhaustive and endings.size == pairs)
}

// An open elective, with the positions of the areas that are open to it. Ungraded is weight 0.
data Listed { credits: StatedCredits, weight: Weight, areas: List<Int> }

fn listed_for(module: Module, record: Record) -> Listed {
  claim every at in result.areas { placement.may_count_in(module, at, record) }

  Listed {
    credits: module.credits,
    weight: if module.is_graded { module.weight } else { 0 },
    areas: placement.open_areas(module, record),
  }
}

// Nobody knows which electives she'll choose. If all that stand in an area weigh the same, as when
// they're all ungraded, as much of its free room as they could fill is taken to be like them.
fn with_room_filled(layout: Layout, listed: [Listed]) -> Ending {
  var to_come = List.filled(layout.left.size, Tally {})
  for at, standing in by_area(listed, layout.left) {
    var known: Credits = 0
    if standing.first() is some(first) and standing.all(it => it.weight == first.weight) {
      known = min(layout.left[at], standing.sum(it => it.credits))
      to_come[at].add(known, placeholder, first.weight)
    }

    to_come[at].add(layout.left[at] - known, placeholder, 1)
  }

  Ending { passed: layout.tallies, to_come }
}

// Each in turn stands where those before it have left the most room, or in the first such area.
fn by_area(listed: [Listed], rooms: [Credits]) -> List<List<Listed>> {
  // No elective stands twice, or where it can't count.
  claim every elective: Listed {
    result.sum(standing => standing.count(it => it == elective))
      <= listed.count(it => it == elective)
  }

  claim every at, standing in result {
    every elective in standing { elective.areas.has(at) and rooms[at] > 0 }
  }

  var areas = List.filled(rooms.size, List<Listed>()), free: List<Credits> = copy rooms
  for elective in listed {
    best =
      elective.areas.filter(at => rooms[at] > 0).min_by(at => (-free[at].units, at)) else continue
    areas[best].push(elective)
    free[best] -= elective.credits
  }

  areas
}
