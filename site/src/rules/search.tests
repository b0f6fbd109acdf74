import random
import ./attempts { Grade }
import ./drawn
import ./fixtures { elective, every_way, pass, with_areas }
import ./program { GradeRules }
import ./record { Record }

fn best_choices(record: Record) -> List<Int> {
  found = fullest(placement.earned(record), record.program.elective_rooms())
  found.best_by(it => grading.overall(it.tallies, record.program)).choices
}

test "a flexible module makes way for one that has nowhere else to go" {
  var record = with_areas([6, 6], [elective(1, 6, [1, 2]), elective(2, 6, [1])])
  pass(edit record, 1, 1.0)
  expect best_choices(record) == [0]
  pass(edit record, 2, 4.0)
  expect best_choices(record) == [1, 0]
}

test "the better grade goes to the area that weighs more" {
  var record = with_areas([6, 6], [elective(1, 6, [1, 2]), elective(2, 6, [1, 2])])
  record.program.areas[1].weight = 2
  pass(edit record, 1, 1.0)
  pass(edit record, 2, 3.0)
  expect best_choices(record) == [1, 0]
}

test "a search that has to narrow says so, and still fills the areas" {
  var record = with_areas([12, 12, 12], List.filled_by(6, at => elective(at + 1, 6, [1, 2, 3])))
  for id in 1..=6 { pass(edit record, id, attempts.Tenths.units(10 + id * 3)) }

  found = fullest(placement.earned(record), record.program.elective_rooms(), width: 10)
  expect not found.is_exhaustive and found.layouts[0].credits() == 36
}

type Few = Int where 1 <= it <= 7
data Drawn { credits: Few, area_bits: Few, weight: Few, grade: Grade? }

fn outcome_of(record: Record, choices: [Int]) -> (Credits, Exact?) {
  seats = placement.place(placement.earned(record), choices, record.program.elective_rooms())
  var tallies = List.filled(3, Tally {})
  for it in seats {
    tallies[it.area].add(it.counted, it.earned.grade, it.earned.weight)
  }

  (seats.sum(it => it.counted), grading.overall(tallies, record.program))
}

test "no placement at all beats the one that's found" (
  modules: [Drawn; 5],
  sizes: [Few; 3],
  weights: [Few; 3],
  grades: GradeRules,
) {
  set_time_limit(120s)
  var record = with_areas([1, 1, 1], [])
  record.program.grades = grades
  for at, edit area in record.program.areas {
    area.credits = Credits(sizes[at] + 2)
    area.weight = program.Factor(weights[at] - 1)
  }

  for at, it in modules {
    areas = [1, 2, 3].filter(area => (it.area_bits >> (area - 1)) & 1 == 1)
    record.program.modules.push(elective(at + 1, Credits(it.credits), areas))
    record.program.modules[at].weight = program.Factor(it.weight)
    pass(edit record, at + 1, it.grade)
  }

  (credits, grade) = outcome_of(record, best_choices(record))
  for way in every_way(placement.earned(record)) {
    (other_credits, other_grade) = outcome_of(record, way)
    expect other_credits <= credits
    if other_credits == credits and other_grade is some(other) {
      expect grade is some(found) and not other.is_better_than(found)
    }
  }
}

test "a narrow search's layouts have the figures that their choices really give" (seed: u32) {
  var rng = random.new(seed)
  record = drawn.finished(4, 10, edit rng)
  (modules, rooms) = (placement.earned(record), record.program.elective_rooms())
  found = fullest(modules, rooms, width: 3)
  expect found.layouts[0].credits() >= in_order(modules, rooms, 3).layouts[0].credits()
  for layout in found.layouts {
    var tallies = List.filled(4, Tally {})
    for it in placement.place(modules, layout.choices, rooms) {
      tallies[it.area].add(it.counted, it.earned.grade, it.earned.weight)
    }

    expect layout.tallies == tallies and layout.credits() == found.layouts[0].credits()
  }
}
