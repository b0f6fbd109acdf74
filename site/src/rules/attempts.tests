import ./semester { winter }

// One entry a semester.
fn history(outcomes: [Outcome]) -> List<Entry> {
  List.filled_by(outcomes.size, id => Entry {
    id,
    module: ModuleId(1),
    semester: winter(2024) + Semester(id),
    outcome: outcomes[id],
  })
}

test "a failure and an unexcused absence each use a try, and an excused withdrawal doesn't" {
  found = standing(history([:excused, :failed, :excused, :unexcused, :excused]), 3)
  expect found == Standing { status: :open, used: 2, left: 1 }
  expect found.is_last_attempt()
}

test "the tries run out only if there's a limit" {
  failures = history([:failed, :failed, :failed])
  expect standing(failures, 3).status == :exhausted
  expect standing(failures, none) == Standing { status: :open, used: 3, left: none }
}

test "a pass stands after the limit is lowered" {
  expect standing(history([:failed, :failed, :passed]), 2).status == :passed
}

test "nothing follows a pass" {
  expect conflict(history([:failed, :excused, :passed])) is none
  expect conflict(history([:passed, :passed])) == :passed_twice
  expect conflict(history([:passed, :excused])) == :after_pass
}
