import ./fixtures { with_areas }

// The first area's mean is 1.58 over 15 graded credits of 20, and the second's is 2.7 over 10.
fn overall_by(grades: GradeRules, second_weight: Weight = 1) -> Text? {
  var program = with_areas([20, 10], []).program
  program.grades = grades
  program.areas[1].weight = second_weight
  var first = Tally {}, second = Tally {}
  first.add(9, 1.3, 1)
  first.add(6, 2.0, 1)
  first.add(5, none, 1)
  second.add(10, 2.7, 1)
  overall([first, second], program)?.digits()
}

test "each way of averaging gives its own grade" {
  expect overall_by(GradeRules {}) == "2.028"
  expect overall_by(GradeRules { averaging: :areas_by_credits }) == "1.9533…"
  expect overall_by(GradeRules { averaging: :areas_by_weight }) == "2.14"
  expect overall_by(GradeRules { averaging: :areas_by_weight }, second_weight: 3) == "2.42"
  expect overall_by(GradeRules {}, second_weight: 0) == "1.58"
}

test "areas are rounded only if the rules have that step" {
  cut = Rounding {}
  expect overall_by(GradeRules { averaging: :areas_by_credits, area_rounding: cut }) == "1.9"
  expect overall_by(GradeRules { averaging: :modules, area_rounding: cut }) == "2.028"
}

test "there's no grade until something graded counts" {
  expect overall([Tally { credits: 5 }], with_areas([20], []).program) is none
}

type Small = Int where 1 <= it <= 12
data Result { area: Small, credits: Small, weight: Small, grade: Grade }

test "averaging all modules is one plain weighted mean, whatever their areas" (
  results: List<Result>,
) {
  var tallies = List.filled(12, Tally {})
  for it in results {
    tallies[it.area - 1].add(Credits(it.credits), it.grade, program.Factor(it.weight))
  }

  found = overall(tallies, with_areas(List<program.StatedCredits>.filled(12, 30), []).program)
  expect (found is none) == results.is_empty()
  grade = found else return
  points = results.sum(it => it.grade.units * 10 * it.credits * it.weight)
  plain = exact.ratio(points, results.sum(it => it.credits * it.weight))
  expect not grade.is_better_than(plain) and not plain.is_better_than(grade)
}
