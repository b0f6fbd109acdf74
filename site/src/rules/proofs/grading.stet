part of grading

proof fn sum_stays_between(tallies: [Tally], program: Program, count: Int, best: Int, worst: Int) {
  require 0 <= count <= tallies.size, count <= program.areas.size
  require every it in tallies {
    it.credits >= 0 and is_between(it.points, it.weight, best, worst)
  }

  spec sum = weighted_sum(tallies, program, count)
  claim sum.below > 0
    and is_between(sum.above, sum.below * shares(tallies, program, count), best, worst)

  if count > 0 {
    sum_stays_between(tallies, program, count - 1, best, worst)
    spec tally = tallies[count - 1]
    prove shares(tallies, program, count)
      == shares(tallies, program, count - 1)
        + share_of(tally, program.areas[count - 1], program.grades)
    if tally.weight > 0 {
      if program.grades.area_rounding is some(rounding) {
        rounding_stays_between(
          Fraction { above: tally.points, below: tally.weight },
          rounding,
          best,
          worst,
        )
      }

      adding_stays_between(
        weighted_sum(tallies, program, count - 1),
        shares(tallies, program, count - 1),
        grade_of(tally, program.grades),
        share_of(tally, program.areas[count - 1], program.grades),
        best,
        worst,
      )
    }
  }
}

proof fn adding_stays_between(
  sum: Fraction,
  total: Int,
  grade: Fraction,
  share: Int,
  best: Int,
  worst: Int,
) {
  require sum.below > 0, grade.below > 0, share >= 0
  require is_between(sum.above, sum.below * total, best, worst),
    is_between(grade.above, grade.below, best, worst)
  claim is_between(
    sum.above * grade.below + grade.above * share * sum.below,
    sum.below * grade.below * (total + share),
    best,
    worst,
  )
}

proof fn rounding_stays_between(grade: Fraction, rounding: Rounding, best: Int, worst: Int) {
  require grade.below > 0, is_between(grade.above, grade.below, best, worst)
  claim 10 * best <= grade.rounded(rounding) <= 10 * worst
}

proof fn sum_is_of_points(tallies: [Tally], program: Program, count: Int) {
  require 0 <= count <= tallies.size, count <= program.areas.size
  require program.grades.averaging == :modules
  require every it in tallies { is_between(it.points, it.weight, 10, 40) }

  spec sum = weighted_sum(tallies, program, count)
  claim sum.below > 0
  claim sum.above
    == sum.below
      * range_list(0, count).sum(at => program.areas[at].weight.units * tallies[at].points)
  claim shares(tallies, program, count)
    == range_list(0, count).sum(at => program.areas[at].weight.units * tallies[at].weight)

  if count > 0 { sum_is_of_points(tallies, program, count - 1) }
}
