// Grades as exact fractions, and the one function that rounds them.
import big { Integer }
import json { Json }

pub table Method | label: Str {
  cut            | "Cut off the rest"
  half_up        | "Round, with 5 going up"
  half_down      | "Round, with 5 going down"
}

// `step` is the gap between two rounded grades, in hundredths.
pub table Places | step: Int | label: Str {
  one            | 10        | "One decimal"
  two            | 1         | "Two decimals"
}

pub data Rounding { places: Places = :one, method: Method = :cut }
pub Rounding is Json

// A grade in hundredths, as a fraction. A mean of several areas' means multiplies their
// denominators, which soon outgrow an Int.
pub type Exact { pub readonly above: Integer, pub readonly below: Integer }
  claim @above.value() >= 0 and @below.value() > 0

// A fraction for claims, whose numbers have no limit.
pub spec data Fraction { above: Int, below: Int }

pub spec fn Exact.fraction(self) -> Fraction {
  Fraction { above: @above.value(), below: @below.value() }
}

pub spec fn Exact.equals(self, other: Fraction) -> Bool {
  other.below > 0 and @above.value() * other.below == other.above * @below.value()
}

pub spec fn Fraction.rounded(self, rounding: Rounding) -> Int {
  gap = rounding.places.step * @below
  if gap <= 0 { return 0 }
  rounding.places.step * match rounding.method {
    :cut => @above.floor_div(gap)
    :half_up => (2 * @above + gap).floor_div(2 * gap)
    :half_down => (2 * @above + gap - 1).floor_div(2 * gap)
  }
}

pub fn ratio(above: Int, below: Int) -> Exact {
  require above >= 0 and below > 0
  claim result.above.value() == above and result.below.value() == below

  Exact { above: Integer.from_int(above), below: Integer.from_int(below) }
}

pub fn Exact.plus(self, other: Exact) -> Exact {
  claim result.below.value() == @below.value() * other.below.value()
  claim result.above.value()
    == @above.value() * other.below.value() + other.above.value() * @below.value()

  Exact {
    above: @above.mul(other.below).add(other.above.mul(@below)),
    below: @below.mul(other.below),
  }
}

pub fn Exact.scaled(self, times: Int, over: Int) -> Exact {
  require times >= 0 and over > 0
  claim result.above.value() == @above.value() * times
  claim result.below.value() == @below.value() * over

  Exact { above: @above.mul_int(times), below: @below.mul_int(over) }
}

// In Germany, the lower grade is the better one.
pub fn Exact.is_better_than(self, other: Exact) -> Bool {
  claim result == (@above.value() * other.below.value() < other.above.value() * @below.value())

  @above.mul(other.below).compare(other.above.mul(@below)) < 0
}

// Returns the rounded grade in hundredths.
pub fn Exact.rounded(self, rounding: Rounding) -> Int {
  // These are what rounding takes off, and the size of a step, both over the denominator.
  spec lost = @above.value() - result * @below.value()
  spec gap = rounding.places.step * @below.value()
  claim result % rounding.places.step == 0
  claim match rounding.method {
    :cut => 0 <= lost < gap
    :half_up => -gap <= 2 * lost < gap
    :half_down => -gap < 2 * lost <= gap
  }

  claim result == @fraction().rounded(rounding)

  step = @below.mul_int(rounding.places.step)
  division = @above.div_rem_floor(step) else panic("a denominator is never zero")
  steps = division.quotient.to_int() else panic("a grade is a small number")
  past_half = division.remainder.mul_int(2).compare(step)
  goes_up = match rounding.method {
    :cut => false
    :half_up => past_half >= 0
    :half_down => past_half > 0
  }

  proof rounds_by_remainder(@fraction(), rounding, steps, division.remainder.value())
  (if goes_up { steps + 1 } else { steps }) * rounding.places.step
}

proof fn rounds_by_remainder(grade: Fraction, rounding: Rounding, steps: Int, rest: Int) {
  spec gap = rounding.places.step * grade.below

  require grade.above == steps * gap + rest and 0 <= rest < gap

  spec goes_up = if rounding.method == :half_up {
    2 * rest >= gap
  } else {
    rounding.method == :half_down and 2 * rest > gap
  }

  claim grade.rounded(rounding) == (if goes_up { steps + 1 } else { steps }) * rounding.places.step

  spec whole = if goes_up { steps + 1 } else { steps }
  match rounding.method {
    :cut => quotient_is(grade.above, gap, whole)
    :half_up => quotient_is(2 * grade.above + gap, 2 * gap, whole)
    :half_down => quotient_is(2 * grade.above + gap - 1, 2 * gap, whole)
  }
}

proof fn quotient_is(above: Int, below: Int, quotient: Int) {
  require 0 <= above - quotient * below < below
  claim above.floor_div(below) == quotient
}

// Shows up to four decimals, and then "…" if there are more.
pub fn Exact.digits(self) -> Text {
  division = @above.mul_int(100).div_rem_floor(@below) else panic("a denominator is never zero")
  units = division.quotient.to_int() else panic("a grade is a small number")
  var text = "{units / 10_000}.{(units % 10_000).zero_pad(4)}"
  if not division.remainder.is_zero() { return "{text}…" }
  while text.ends_with("0") and not text.ends_with(".0") { text.truncate(text.size - 1) }

  text
}

// Shows a grade that has been rounded to these places.
pub fn Places.show(self, hundredths: Int) -> Text {
  match self {
    :one => "{hundredths / 100}.{hundredths % 100 / 10}"
    :two => "{hundredths / 100}.{(hundredths % 100).zero_pad(2)}"
  }
}
