// The German academic calendar, and counting along it while some semesters are paused.
import json { Json }
import time

// Semesters are numbered through: a year's summer is twice the year, and its winter follows.
pub type Semester = distinct Int
pub Semester is Json

pub fn summer(year: Int) -> Semester { Semester(year * 2) }
pub fn winter(year: Int) -> Semester { Semester(year * 2 + 1) }

// A record may have only these semesters, since the page draws a row for each one that it spans.
pub fn Semester.is_in_range(self) -> Bool { summer(1900) <= self <= summer(2200) }

// Summer runs from April to September, and winter from October to March.
pub fn containing(day: time.Date) -> Semester {
  if day.month < 4 { return winter(day.year - 1) }
  if day.month < 10 { summer(day.year) } else { winter(day.year) }
}

pub fn Semester.is_winter(self) -> Bool { Int(self).floor_mod(2) == 1 }

pub fn Semester.season(self) -> Text {
  if @is_winter() { "Winter" } else { "Summer" }
}

pub fn Semester.label(self) -> Text {
  year = Int(self) / 2
  if @is_winter() { "Winter {year}/{two_digits(year + 1)}" } else { "Summer {year}" }
}

pub fn Semester.short_label(self) -> Text {
  "{if @is_winter() { "W" } else { "S" }}{two_digits(Int(self) / 2)}"
}

fn two_digits(year: Int) -> Text { (year % 100).zero_pad(2) }

// How many semesters from `first` to `last`, with both included, aren't paused.
pub spec fn running(first: Int, last: Int, paused: [Semester]) -> Int {
  range_list(first, last + 1).count(n => not paused.any(pause => Int(pause) == n))
}

pub fn count_running(first: Semester, last: Semester, paused: [Semester]) -> Int {
  claim result == running(Int(first), Int(last), paused)

  var count = 0
  for semester in first..=last {
    if not paused.has(semester) { count += 1 }
  }

  count
}

// The last semester of a period that begins with `first` and lasts for `length` running semesters.
// A repeat that's due at the next offering isn't such a period, and deadlines.stet finds its end.
pub fn end_of_period(first: Semester, length: Int, paused: [Semester]) -> Semester {
  require length >= 1

  // The student gets exactly the semesters that she was promised.
  claim running(Int(first), Int(result), paused) == length
  claim every at: Semester {
    (at >= result) == (running(Int(first), Int(at), paused) >= length)
  }

  // A pause never brings a deadline forward, and no deadline falls in one.
  claim Int(result) >= Int(first) + length - 1
  claim not paused.has(result)
  claim if paused.is_empty() { Int(result) == Int(first) + length - 1 }

  var last = first - 1, counted = 0
  while counted < length {
    last += 1
    if not paused.has(last) { counted += 1 }
  }

  last
}
