// From modules' grades to areas' grades, and from those to the overall grade.
import ./attempts { Grade }
import ./exact { Exact, Fraction, Rounding }
import ./program { Area, Averaging, Credits, GradeRules, Program, Weight }

part proofs/grading

// What one area's grade is worked out from. `points` adds up each grade, in hundredths, times its
// part of `weight`. An ungraded module adds only to `credits`.
pub data Tally { credits: Credits = 0, weight: Int = 0, points: Int = 0 }

pub fn Tally.add(edit self, credits: Credits, grade: Grade?, weight: Weight) {
  @credits += credits
  given = grade else return
  @weight += credits.units * weight.units
  @points += credits.units * weight.units * given.units * 10
}

pub fn Tally.plus(self, other: Tally) -> Tally {
  Tally {
    credits: @credits + other.credits,
    weight: @weight + other.weight,
    points: @points + other.points,
  }
}

// The tally that the same modules would have if all the graded ones had this grade.
pub fn Tally.regraded(self, grade: Grade) -> Tally {
  Tally { ..self, points: @weight * grade.units * 10 }
}

pub fn Tally.mean(self) -> Exact? {
  if @weight > 0 { exact.ratio(@points, @weight) } else { none }
}

// If all modules are averaged together, there's no step at which an area could be rounded.
pub fn area_rounding(rules: GradeRules) -> Rounding? {
  if rules.averaging == :modules { none } else { rules.area_rounding }
}

// What the rules make an area's grade, if it has anything graded.
spec fn grade_of(tally: Tally, rules: GradeRules) -> Fraction {
  mean = Fraction { above: tally.points, below: tally.weight }
  if rules.averaging != :modules and rules.area_rounding is some(rounding) {
    return Fraction { above: mean.rounded(rounding), below: 1 }
  }

  mean
}

spec fn share_of(tally: Tally, area: Area, rules: GradeRules) -> Int {
  if tally.weight <= 0 { return 0 }
  area.weight.units * match rules.averaging {
    :modules => tally.weight
    :areas_by_credits => tally.credits.units
    :areas_by_weight => 1
  }
}

// The shares of the first `count` areas.
spec fn shares(tallies: [Tally], program: Program, count: Int) -> Int {
  require 0 <= count <= tallies.size, count <= program.areas.size

  range_list(0, count).sum(at => share_of(tallies[at], program.areas[at], program.grades))
}

// Adds up the grades of the first `count` areas, each times its share.
spec fn weighted_sum(tallies: [Tally], program: Program, count: Int) -> Fraction {
  require 0 <= count <= tallies.size, count <= program.areas.size

  if count == 0 { return Fraction { above: 0, below: 1 } }
  (sum, tally) = (weighted_sum(tallies, program, count - 1), tallies[count - 1])
  if tally.weight <= 0 { return sum }
  grade = grade_of(tally, program.grades)
  share = share_of(tally, program.areas[count - 1], program.grades)
  Fraction {
    above: sum.above * grade.below + grade.above * share * sum.below,
    below: sum.below * grade.below,
  }
}

// Whether this is exactly the weighted mean of the areas' grades, or none if no area has a share.
pub spec fn is_overall(grade: Exact?, tallies: [Tally], program: Program) -> Bool {
  if tallies.size < program.areas.size { return false }
  (sum, total) = (
    weighted_sum(tallies, program, program.areas.size),
    shares(tallies, program, program.areas.size),
  )
  found = grade else return total <= 0
  found.equals(Fraction { above: sum.above, below: sum.below * total })
}

// An area's grade as it goes into the overall grade.
pub fn area_grade(tally: Tally, rules: GradeRules) -> Exact? {
  claim (result is none) == (tally.weight <= 0)

  // Nothing is lost here unless the rules ask for it.
  claim if result is some(grade) and (rules.area_rounding is none or rules.averaging == :modules) {
    grade.above.value() == tally.points and grade.below.value() == tally.weight
  }

  claim if result is some(grade) { grade.fraction() == grade_of(tally, rules) }

  mean = try tally.mean()
  rounding = area_rounding(rules) else return mean
  exact.ratio(mean.rounded(rounding), 1)
}

// How much an area's grade counts beside the others'.
pub fn influence(tally: Tally, area: Area, averaging: Averaging) -> Int {
  if tally.weight == 0 { return 0 }
  match averaging {
    :modules => area.weight.units * tally.weight
    :areas_by_credits => area.weight.units * tally.credits.units
    :areas_by_weight => area.weight.units
  }
}

// The overall grade before its final rounding. There's a tally for each of the program's areas.
pub fn overall(tallies: [Tally], program: Program) -> Exact? {
  claim is_overall(result, tallies, program)

  var sum = exact.ratio(0, 1), total = 0
  for at, area in program.areas {
    invariant at <= tallies.size and total == shares(tallies, program, at)
    invariant sum.fraction() == weighted_sum(tallies, program, at)

    grade = area_grade(tallies[at], program.grades) else continue
    share = influence(tallies[at], area, program.grades.averaging)
    sum = sum.plus(grade.scaled(share, 1))
    total += share
  }

  if total > 0 { sum.scaled(1, total) } else { none }
}

// `best` and `worst` are in tenths.
pub spec fn is_between(above: Int, below: Int, best: Int, worst: Int) -> Bool {
  10 * best * below <= above <= 10 * worst * below
}

// No weights and no rounding make her grade better than all of her areas, or worse than them all.
pub proof fn stays_between(
  grade: Exact,
  tallies: [Tally],
  program: Program,
  best: Int,
  worst: Int,
) {
  require is_overall(grade, tallies, program)
  require every it in tallies {
    it.credits >= 0 and is_between(it.points, it.weight, best, worst)
  }

  claim 10 * best <= grade.fraction().rounded(program.grades.final_rounding) <= 10 * worst

  sum_stays_between(tallies, program, program.areas.size, best, worst)
  prove is_between(grade.above.value(), grade.below.value(), best, worst)
  rounding_stays_between(grade.fraction(), program.grades.final_rounding, best, worst)
}

// If all modules are averaged together, it's one plain mean, and the areas add only their weights.
pub proof fn is_one_mean(grade: Exact, tallies: [Tally], program: Program) {
  require is_overall(grade, tallies, program) and program.grades.averaging == :modules
  require every it in tallies { is_between(it.points, it.weight, 10, 40) }

  spec areas = range_list(0, program.areas.size)
  claim grade.equals(Fraction {
    above: areas.sum(at => program.areas[at].weight.units * tallies[at].points),
    below: areas.sum(at => program.areas[at].weight.units * tallies[at].weight),
  })

  sum_is_of_points(tallies, program, program.areas.size)
}

// The words that a certificate usually has for a final grade, which is given in hundredths.
pub table in_words(grade: Int) -> Str {
  0..=159   => "sehr gut"
  160..=259 => "gut"
  260..=359 => "befriedigend"
  else      => "ausreichend"
}
