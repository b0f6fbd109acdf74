import ./fixtures { term }

fn gains_of(credits: [Credits]) -> List<Point> {
  List.filled_by(credits.size, at => Point { semester: term(at + 1), credits: credits[at] })
}

fn projected(credits: [Credits], away: [Semester], goal: Credits) -> List<Text> {
  gains = gains_of(credits)
  pace = measure(gains, away) else panic("there's no pace")
  project(gains, pace, away, goal).map(it => "{it.credits}")
}

test "the pace leaves out leave and the present semester" {
  expect measure(gains_of([30, 6, 20, 5]), [term(2)]) == Pace { credits: 50, semesters: 2 }
  expect measure(gains_of([12]), []) is none
}

test "what the present semester has brought is part of its share" {
  expect projected([20, 5], [], 70) == ["40.0", "60.0", "70.0"]
  expect projected([20, 35], [], 70) == ["55.0", "70.0"]
}

test "leave that's still to come brings nothing" {
  expect projected([20, 0], [term(3)], 60) == ["40.0", "40.0", "60.0"]
}

test "thirds of a credit add up" {
  expect projected([10, 0, 0, 0], [], 20) == ["13.3", "16.6", "20.0"]
}

test "with no credits so far, no graduation is in sight" {
  expect projected([0, 0], [], 180).is_empty()
}
