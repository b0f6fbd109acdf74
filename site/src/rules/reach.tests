import ./example
import ./fixtures { compulsory, elective, pass, term, with_areas }
import ./progress
import ./record { Record }

fn reach_of(record: Record) -> Reach { progress.of(record, term(6)).reach }

fn rungs_of(record: Record) -> List<Text> {
  reach_of(record).ladder().map(it => "{it.final} {it.needed}")
}

// She has a 2.0 for 30 credits. A thesis of 4 that counts double is open, and so are 2 for
// electives.
fn nearly_done() -> Record {
  var record = with_areas([36], [compulsory(1, 30, 1), Module { ..compulsory(2, 4, 1), weight: 2 }])
  pass(edit record, 1, 2.0)
  record
}

test "each rung has the weakest grade that still reaches it" {
  // The final grade is 1.5 plus a quarter of the rest, cut after one decimal.
  expect rungs_of(nearly_done()) == [
    "170 1.1", "180 1.5", "190 1.9", "200 2.3", "210 2.7", "220 3.1", "230 3.5", "240 3.9",
    "250 4.0",
  ]
}

test "a guess for one module takes the place of the rest's grade" {
  var guesses = Map<ModuleId, Grade>()
  guesses[ModuleId(2)] = 1.0
  expect reach_of(nearly_done()).final_grade(4.0, guesses) == 190
}

test "room that only ungraded modules can fill doesn't move the grade" {
  var record =
    with_areas([12], [compulsory(1, 6, 1), Module { ..elective(2, 6, [1]), is_graded: false }])
  pass(edit record, 1, 2.0)
  expect reach_of(record).ladder() == [Rung { final: 200, needed: 4.0 }]
}

test "the best case allows for a module moving to another area" {
  var record = with_areas([6, 6], [elective(1, 6, [1, 2])])
  record.program.areas[0].weight = 3
  pass(edit record, 1, 3.0)
  expect reach_of(record).final_grade(1.0, Map()) == 150
  expect reach_of(record).final_grade(4.0, Map()) == 320
}

test "with the electives unknown, each rung has the placement that's best for it" {
  var record = example.at(term(6))
  for id in [16, 17, 21, 22] { record.remove_module(ModuleId(id)) }

  expect rungs_of(record) == [
    "140 1.0", "150 1.3", "160 1.5", "170 1.7", "180 1.9", "190 2.2", "200 2.4", "210 2.5",
    "220 2.8", "230 3.0", "240 3.2", "250 3.4", "260 3.7", "270 3.9", "280 4.0",
  ]
}
