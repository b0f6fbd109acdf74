import random
import ../rules/drawn { Kind }
import ../rules/fixtures { pass_open_modules, term }
import ../rules/progress

test "a final grade that's promised is the one that she gets, whatever her results" {
  var rng = random.new(1), promised = 0
  for _ in 0..1000 {
    var record = drawn.record(if rng.chance(0.5) { Kind.plain } else { :mixed }, edit rng)
    width = drawn.width(edit rng)
    shown = progress.of(record, term(6), width: width)
    said = reach(shown)
    grade = said.strip_prefix("Your final grade will be ") else continue
    pass_open_modules(edit record, 6, _ => drawn.grade(edit rng))
    end = progress.of(record, term(6), width: width)
    expect end.rounded_grade().map(it => end.show_grade(it)) == grade
    expect end.is_complete()
    promised += 1
  }

  expect promised >= 20
}

test "a range is called an estimate unless it's settled, and otherwise she ends within it" {
  var rng = random.new(2), stated = 0, estimated = 0
  for _ in 0..500 {
    var record = drawn.record(if rng.chance(0.5) { Kind.plain } else { :mixed }, edit rng)
    width = drawn.width(edit rng)
    shown = progress.of(record, term(6), width: width)
    said = reach(shown)
    range = said.strip_suffix(" is still within reach") else continue
    if range.starts_with("An estimated ") {
      expect not shown.reach.is_settled
      estimated += 1
      continue
    }

    // Otherwise Grades warns that its figures may be off.
    if shown.reach.verify_exhaustive() {
      pass_open_modules(edit record, 6, _ => drawn.grade(edit rng))
      end = progress.of(record, term(6), width: width)
      final = end.show_grade(end.rounded_grade() else panic("a range ends in a grade"))
      (best, worst) = range.cut_text(" to ")
      expect best <= final and final <= (worst else panic("a range has two ends"))
      stated += 1
    }

    expect shown.reach.is_settled
  }

  expect stated >= 50 and estimated >= 50
}
