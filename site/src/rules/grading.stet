// From modules' grades to areas' grades, and from those to the overall grade.
import ./attempts { Grade }
import ./exact { Exact, Rounding }
import ./program { Area, Averaging, Credits, GradeRules, Program, Weight }

// What one area's grade is worked out from. `points` adds up each grade, in hundredths, times its
// part of `weight`. An ungraded module adds only to `credits`.
pub data Tally { credits: Credits = 0, weight: Int = 0, points: Int = 0 }

pub fn Tally.add(edit self, credits: Credits, grade: Grade?, weight: Weight) {
  @credits += credits
  given = grade else return
  @weight += credits.units * weight.units
  @points += credits.units * weight.units * given.units * 10
}

pub fn Tally.plus(self, other: Tally) -> Tally {
  Tally {
    credits: @credits + other.credits,
    weight: @weight + other.weight,
    points: @points + other.points,
  }
}

// The tally that the same modules would have if all the graded ones had this grade.
pub fn Tally.regraded(self, grade: Grade) -> Tally {
  Tally { ..self, points: @weight * grade.units * 10 }
}

pub fn Tally.mean(self) -> Exact? {
  if @weight > 0 { exact.ratio(@points, @weight) } else { none }
}

// If all modules are averaged together, there's no step at which an area could be rounded.
pub fn area_rounding(rules: GradeRules) -> Rounding? {
  if rules.averaging == :modules { none } else { rules.area_rounding }
}

// An area's grade as it goes into the overall grade.
pub fn area_grade(tally: Tally, rules: GradeRules) -> Exact? {
  claim (result is none) == (tally.weight <= 0)

  // Nothing is lost here unless the rules ask for it.
  claim if result is some(grade) and (rules.area_rounding is none or rules.averaging == :modules) {
    grade.above.value() == tally.points and grade.below.value() == tally.weight
  }

  mean = try tally.mean()
  rounding = area_rounding(rules) else return mean
  exact.ratio(mean.rounded(rounding), 1)
}

// How much an area's grade counts beside the others'.
pub fn influence(tally: Tally, area: Area, averaging: Averaging) -> Int {
  if tally.weight == 0 { return 0 }
  match averaging {
    :modules => area.weight.units * tally.weight
    :areas_by_credits => area.weight.units * tally.credits.units
    :areas_by_weight => area.weight.units
  }
}

// The overall grade before its final rounding. There's a tally for each of the program's areas.
pub fn overall(tallies: [Tally], program: Program) -> Exact? {
  var sum = exact.ratio(0, 1), total = 0
  for at, area in program.areas {
    grade = area_grade(tallies[at], program.grades) else continue
    share = influence(tallies[at], area, program.grades.averaging)
    sum = sum.plus(grade.scaled(share, 1))
    total += share
  }

  if total > 0 { sum.scaled(1, total) } else { none }
}

// The words that a certificate usually has for a final grade, which is given in hundredths.
pub table verdict(grade: Int) -> Str {
  0..=159   => "sehr gut"
  160..=259 => "gut"
  260..=359 => "befriedigend"
  else      => "ausreichend"
}
