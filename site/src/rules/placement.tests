import ./fixtures { compulsory, elective, log, pass, with_areas }
import ./program { AreaId }

// Each module takes the first of its areas. The result has each one's id and counted credits.
fn counted(record: Record) -> List<Text> {
  modules = earned(record)
  rooms = record.program.elective_rooms()
  place(modules, List.filled(modules.size, 0), rooms).map(it => "{it.earned.module}: {it.counted}")
}

fn crowded() -> Record {
  var record = with_areas([15], [compulsory(1, 6, 1), elective(2, 6, [1]), elective(3, 7.5, [1])])
  log(edit record, 1, 1, :failed)
  pass(edit record, 2, 3.0)
  pass(edit record, 3, 1.3)
  record
}

test "the worst elective is trimmed, and an open compulsory module keeps its room" {
  expect counted(crowded()) == ["3: 7.5", "2: 1.5"]
}

test "a pinned module gets its room before a better one" {
  var record = crowded()
  record.program.modules[1].pinned = AreaId(1)
  expect counted(record) == ["2: 6.0", "3: 3.0"]
}
