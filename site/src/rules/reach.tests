import random
import ./drawn { Kind, full_width }
import ./example
import ./fixtures {
  bound_to_move, compulsory, elective, every_way, log, many_electives, pass, pass_open_modules,
  settled_out_of_sight, term, with_areas,
}
import ./placement
import ./program { AreaId, Credits }
import ./progress
import ./record { Record }

fn reach_of(record: Record) -> Reach { progress.of(record, term(6)).reach }

fn rungs_of(record: Record) -> List<Text> {
  reach_of(record).ladder().map(it => "{it.final} {it.needed}")
}

// She has a 2.0 for 30 credits. A thesis of 4 that counts double is open, and so are 2 for
// electives.
fn nearly_done() -> Record {
  var record = with_areas([36], [compulsory(1, 30, 1), Module { ..compulsory(2, 4, 1), weight: 2 }])
  pass(edit record, 1, 2.0)
  record
}

test "each rung has the weakest grade that still reaches it" {
  // The final grade is 1.5 plus a quarter of the rest, cut after one decimal.
  expect rungs_of(nearly_done()) == [
    "170 1.1", "180 1.5", "190 1.9", "200 2.3", "210 2.7", "220 3.1", "230 3.5", "240 3.9",
    "250 4.0",
  ]
}

test "a guess for one module takes the place of the rest's grade" {
  var guesses = Map<ModuleId, Grade>()
  guesses[ModuleId(2)] = 1.0
  expect reach_of(nearly_done()).final_grade(4.0, guesses) == 190
}

test "room that only ungraded modules can fill doesn't move the grade" {
  var record =
    with_areas([12], [compulsory(1, 6, 1), Module { ..elective(2, 6, [1]), is_graded: false }])
  pass(edit record, 1, 2.0)
  expect reach_of(record).ladder() == [Rung { final: 200, needed: 4.0 }]
}

test "the best case allows for a module moving to another area" {
  var record = with_areas([6, 6], [elective(1, 6, [1, 2])])
  record.program.areas[0].weight = 3
  pass(edit record, 1, 3.0)
  expect reach_of(record).final_grade(1.0, Map()) == 150
  expect reach_of(record).final_grade(4.0, Map()) == 320
}

test "with the electives unknown, each rung has the placement that's best for it" {
  var record = example.at(term(6))
  for id in [16, 17, 21, 22] { record.remove_module(ModuleId(id)) }

  expect not reach_of(record).is_settled
  expect rungs_of(record) == [
    "140 1.0", "150 1.3", "160 1.5", "170 1.7", "180 1.9", "190 2.2", "200 2.4", "210 2.5",
    "220 2.8", "230 3.0", "240 3.2", "250 3.4", "260 3.7", "270 3.9", "280 4.0",
  ]
}

test "the example's list has what each final grade really takes" {
  expect rungs_of(example.at(term(6))) == [
    "140 1.0", "150 1.2", "160 1.5", "170 1.7", "180 1.9", "190 2.2", "200 2.4", "210 2.5",
    "220 2.8", "230 3.0", "240 3.2", "250 3.4", "260 3.7", "270 3.8", "280 4.0",
  ]
}

test "the example ends with the grade that it promises" {
  record = example.at(term(6))
  expect reach_of(record).is_settled
  cases: List<(Grade, Int)> = [(1.3, 160), (1.5, 160), (2.4, 200), (3.0, 230), (3.9, 280)]
  for (rest, final) in cases {
    expect reach_of(record).final_grade(rest, Map()) == final
    expect after_logging(record, rest, Map()).rounded_grade() == final
  }
}

fn range_of(record: Record) -> (Int?, Int?) {
  (reach_of(record).final_grade(1.0, Map()), reach_of(record).final_grade(4.0, Map()))
}

test "the worst case allows for a passed module having to make way" {
  expect progress.of(bound_to_move(), term(6)).rounded_grade() == 100
  expect range_of(bound_to_move()) == (100, 300)
}

test "a small ungraded elective doesn't make all the free room ungraded" {
  var record =
    with_areas([60], [compulsory(1, 6, 1), Module { ..elective(2, 3, [1]), is_graded: false }])
  pass(edit record, 1, 2.0)

  // That leaves 51 graded credits to come, so these are 63 / 57 and 216 / 57.
  expect range_of(record) == (110, 370)
}

test "an elective with a choice of area leaves the room that another needs" {
  open = [elective(2, 6, [2, 3]), elective(3, 6, [2])].map(it => Module { ..it, is_graded: false })
  var record = with_areas([6, 6, 6, 6], [compulsory(1, 6, 1)] + open)
  pass(edit record, 1, 1.0)
  expect range_of(record) == (100, 250)
}

test "an elective with no attempt left says nothing about those to come" {
  var record =
    with_areas([12], [compulsory(1, 6, 1), Module { ..elective(2, 6, [1]), is_graded: false }])
  pass(edit record, 1, 2.0)
  for number in 1..=3 { log(edit record, 2, number, :failed) }

  expect range_of(record) == (150, 300)
}

test "a spare elective leaves it open what she'll take, until it has no attempt left" {
  var record = bound_to_move()
  record.program.modules.push(elective(3, 6, [2]))
  for number in 1..=3 {
    expect range_of(record) == (100, 200)
    log(edit record, 3, number, :failed)
  }

  expect range_of(record) == (100, 300)
}

fn small_kinds(times: Int) -> List<Kind> {
  List.filled(times, Kind.plain) + List.filled(times, Kind.mixed)
}

fn drawn_guesses(record: Record, edit rng: random.Rng) -> Map<ModuleId, Grade> {
  var guesses = Map<ModuleId, Grade>()
  for module in record.program.modules {
    if module.is_compulsory and rng.chance(0.5) { guesses[module.id] = drawn.grade(edit rng) }
  }

  guesses
}

// What the page shows once she has passed every module that has an attempt left.
fn after_logging(
  record: Record,
  rest: Grade,
  guesses: Map<ModuleId, Grade>,
  width: Int = search.usual_width,
) -> progress.Progress {
  var later = copy record
  pass_open_modules(edit later, 6, module => guesses.get(module) else rest)
  progress.of(later, term(6), width: width)
}

fn settles(record: Record) -> Bool {
  end = after_logging(record, 2.0, Map(), width: full_width)
  expect end.is_exhaustive
  end.is_complete()
    and end.modules.all(it => it.seat is none or it.seat?.counted == it.module.credits)
}

// The area of each open elective that has one with room, beside these passed modules.
fn where_they_stand(record: Record, seats: [placement.Seat]) -> Map<ModuleId, AreaId> {
  rules = record.program
  var stands = Map<ModuleId, AreaId>()
  for has_choice in [false, true] {
    for module in rules.modules {
      status = attempts.standing(record.entries_for(module.id), rules.tries_for(module)).status
      if module.is_compulsory or status != :open { continue }
      if has_choice != (module.pinned is none and module.areas.size > 1) { continue }
      var most: Credits? = none
      for at, area in rules.areas {
        passed = seats.filter(it => it.area == at and not it.earned.is_compulsory)
        room = rules.elective_credits(area) - passed.sum(it => it.counted)
        is_open = module.areas.has(area.id) and (module.pinned else area.id) == area.id
        others = rules.modules.filter(it => it.id != module.id and stands.get(it.id) == area.id)
        free = room - others.sum(it => it.credits)
        if not is_open or room == 0 or (most is some(other) and other >= free) { continue }
        most = free
        stands[module.id] = area.id
      }
    }
  }

  stands
}

// The slow way to the figure for unknown electives, which tries each placement in turn.
fn best_with_room_filled(record: Record, rest: Grade, guesses: Map<ModuleId, Grade>) -> Int? {
  rules = record.program
  earned = placement.earned(record)
  rooms = rules.areas.map(it => rules.elective_credits(it))
  placements = every_way(earned).map(it => placement.place(earned, it, rooms))
  most = placements.map(seats => seats.sum(it => it.counted)).max()
  open = rules.modules.filter(module => not earned.any(it => it.module == module.id))
  var finals = List<Int>()
  for seats in placements {
    if seats.sum(it => it.counted) != most { continue }
    var tallies = List.filled(rules.areas.size, Tally {})
    for it in seats {
      tallies[it.area].add(it.counted, it.earned.grade, it.earned.weight)
    }

    stands = where_they_stand(record, seats)
    for at, area in rules.areas {
      var weights = List<program.Weight>(), listed: Credits = 0
      for module in open.filter(it => it.areas.has(area.id)) {
        weight: program.Weight = if module.is_graded { module.weight } else { 0 }
        if module.is_compulsory {
          tallies[at].add(module.credits, guesses.get(module.id) else rest, weight)
        } else if stands.get(module.id) == area.id {
          weights.push(weight)
          listed += module.credits
        }
      }

      // The room is filled a tenth of a credit at a time, from the listed electives while they
      // last.
      for filled in 0..(rules.needed_in(area) - tallies[at].credits).units {
        is_known = filled < listed.units and Set.of(weights).size == 1
        tallies[at].add(0.1, rest, if is_known { weights[0] } else { 1 })
      }
    }

    if grading.overall(tallies, rules) is some(it) {
      finals.push(it.rounded(rules.grades.final_rounding))
    }
  }

  finals.min()
}

test "with the electives unknown, the figure is the best of all the fullest placements" (
  seed: u32,
) {
  var rng = random.new(seed)
  for kind in small_kinds(10) {
    record = drawn.record(kind, edit rng)
    expect reach_of(record).is_settled == settles(record)
    if settles(record) { continue }
    (rest, guesses) = (drawn.grade(edit rng), drawn_guesses(record, edit rng))
    expect reach_of(record).final_grade(rest, guesses)
      == best_with_room_filled(record, rest, guesses)
  }
}

// The room that a listed elective fills has no weight if they're all ungraded, and other room
// has 1.
fn listed_credits(to_come: Tally) -> Int { to_come.credits.units - to_come.weight / 100 }

fn with_ungraded_electives(kind: Kind, edit rng: random.Rng) -> Record {
  var record = drawn.record(kind, edit rng)
  open = reach_of(record).open_electives.map(it => it.id)
  for edit module in record.program.modules {
    if open.has(module.id) { module.is_graded = false }
  }

  record
}

test "no estimate fills more room with her open electives than they have credits" (seed: u32) {
  var rng = random.new(seed)
  for kind in small_kinds(5) {
    reach = reach_of(with_ungraded_electives(kind, edit rng))
    listed = reach.open_electives.sum(it => it.credits.units)
    expect reach.endings.all(it => it.to_come.sum(listed_credits) <= listed)
  }
}

test "her only open elective stands in one area that's open to it, if any has room" (seed: u32) {
  var rng = random.new(seed)
  for kind in small_kinds(5) {
    var record = with_ungraded_electives(kind, edit rng)
    open = reach_of(record).open_electives
    kept = open.first() else continue
    for other in open[1..] { record.remove_module(other.id) }

    for ending in reach_of(record).endings {
      var with_room = 0, stood_in = 0
      for at, area in record.program.areas {
        is_open = kept.areas.has(area.id) and (kept.pinned else area.id) == area.id
        if is_open and ending.to_come[at].credits > 0 { with_room += 1 }
        if listed_credits(ending.to_come[at]) == 0 { continue }
        expect is_open
        stood_in += 1
      }

      expect stood_in == min(with_room, 1)
    }
  }
}

test "deleting the electives that have no attempt left changes no figure" (seed: u32) {
  var rng = random.new(seed)
  for kind in small_kinds(5) {
    record = drawn.record(kind, edit rng)
    var without = copy record
    for item in progress.of(record, term(6)).modules {
      if item.standing.status == :exhausted and not item.module.is_compulsory {
        without.remove_module(item.module.id)
      }
    }

    expect range_of(record) == range_of(without)
  }
}

test "if what's left is settled, logging the grades that she tried gives that figure" (seed: u32) {
  var rng = random.new(seed)
  for kind in small_kinds(10) {
    record = drawn.record(kind, edit rng)
    if not settles(record) { continue }
    (rest, guesses) = (drawn.grade(edit rng), drawn_guesses(record, edit rng))
    expect reach_of(record).final_grade(rest, guesses)
      == after_logging(record, rest, guesses).rounded_grade()
  }
}

// Each rung's grade is enough for it and the next weaker one isn't, and no trial leaves the range.
fn expect_agreement(reach: Reach, guesses: Map<ModuleId, Grade>) {
  ladder = reach.ladder()
  (some(best), some(worst)) = (reach.final_grade(1.0, Map()), reach.final_grade(4.0, Map())) else {
    expect ladder.is_empty()
    return
  }

  expect ladder[0].final / 10 == best / 10 and ladder.last() == Rung { final: worst, needed: 4.0 }
  for tenths in 10..=40 {
    rest: Grade = Tenths.units(tenths)
    expect reach.final_grade(rest, guesses) is some(tried) and best <= tried <= worst
    final = reach.final_grade(rest, Map()) else panic("a range has a figure for every grade")
    expect ladder.all(it => (final <= it.final) == (rest <= it.needed))
  }
}

test "the list, the trial and the range never disagree" (seed: u32) {
  var rng = random.new(seed)
  for kind in small_kinds(1) {
    record = drawn.record(kind, edit rng)
    expect_agreement(reach_of(record), drawn_guesses(record, edit rng))
  }
}

test "14 passed electives that each have two areas get exact figures" {
  var record = many_electives(0)
  record.program.areas[1].credits = 60
  expect reach_of(record).verify_exhaustive() and not reach_of(record).is_settled
  expect reach_of(record).final_grade(2.5, Map()) == best_with_room_filled(record, 2.5, Map())
}

test "it's not exhaustive if the search after logging couldn't try every placement" {
  record = many_electives(2)
  expect progress.of(record, term(6)).is_exhaustive and reach_of(record).has_every_ending
  expect not after_logging(record, 2.1, Map()).is_exhaustive
  expect reach_of(record).is_settled and not reach_of(record).verify_exhaustive()
}

test "with too many endings to keep, it says so and the figures still agree" {
  set_time_limit(120s)
  var record = many_electives(6)
  for edit area in record.program.areas { area.credits = 60 }

  for at in 14..20 { record.program.modules[at].weight = program.Factor(at - 13) }

  reach = reach_of(record)
  expect reach.is_settled and reach.endings.size <= search.usual_width
  expect not reach.has_every_ending and not reach.verify_exhaustive()
  expect_agreement(reach, Map())
}

test "the drawn records are often settled, and often aren't" {
  kind = each(Kind.plain, Kind.mixed)
  var rng = random.new(1), settled = 0
  for _ in 0..100 {
    if settles(drawn.record(kind, edit rng)) { settled += 1 }
  }

  expect 25 <= settled <= 75
}

// Small records narrow too if the search follows only this many placements, and they can be
// compared with trying every one.
const narrow = 3

test "a narrow search either warns or gives the full search's figures" (seed: u32) {
  var rng = random.new(seed)
  for kind in small_kinds(5) {
    record = drawn.record(kind, edit rng)
    (rest, guesses) = (drawn.grade(edit rng), drawn_guesses(record, edit rng))
    (shown, full) = (progress.of(record, term(6), width: narrow), progress.of(record, term(6)))
    expect shown.counted() <= full.counted()
    if shown.is_exhaustive { expect shown.modules == full.modules }
    if not shown.reach.is_undecided { expect shown.reach.is_settled == settles(record) }
    if not shown.reach.verify_exhaustive() { continue }
    expect not shown.reach.is_undecided
    figure = shown.reach.final_grade(rest, guesses)
    expect figure == full.reach.final_grade(rest, guesses)
    if shown.reach.is_settled {
      expect figure == after_logging(record, rest, guesses, width: narrow).rounded_grade()
    }
  }
}

test "it's undecided if the search dropped the one placement that settles it" {
  record = settled_out_of_sight()
  expect settles(record) and progress.of(record, term(6), width: full_width).reach.is_settled
  expect reach_of(record).is_undecided and not reach_of(record).is_settled
}

test "the figures agree however narrow the search is" (seed: u32) {
  var rng = random.new(seed)
  record = drawn.record(Kind.all[rng.below(3)], edit rng)
  reach = progress.of(record, term(6), width: 1 + rng.below(8)).reach
  expect_agreement(reach, drawn_guesses(record, edit rng))
}

test "a degree of real size gets the grade that it promises, or a warning" {
  set_time_limit(120s)
  var rng = random.new(1), promised = 0, warned = 0
  for _ in 0..60 {
    record = drawn.record(:large, edit rng)
    reach = reach_of(record)
    if not reach.is_settled { continue }
    (rest, guesses) = (drawn.grade(edit rng), drawn_guesses(record, edit rng))
    if reach.verify_exhaustive() {
      expect reach.final_grade(rest, guesses)
        == after_logging(record, rest, guesses).rounded_grade()
      promised += 1
    } else {
      expect_agreement(reach, guesses)
      warned += 1
    }
  }

  expect promised >= 2 and warned >= 2
}
