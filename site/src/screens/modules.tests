import random
import test_tabs { BrowserTab, css }
import ../rules/drawn
import ../rules/fixtures { compulsory, log, with_areas }
import ../visits { open_example, open_record, read_row, saved_text }

with test_tabs

fn names_in(tab: BrowserTab, area: Str) -> List<Text> {
  tab.texts(css("[aria-label='{area}'] strong"))
}

test "each module is listed once, in the area where it counts" {
  tab = open_example("Modules")
  expect tab.count(css(".module")) == 23
  expect tab.texts(css(".filled"))
    == ["51 of 66 CP", "24 of 30 CP", "18 of 45 CP", "15 of 24 CP", "0 of 15 CP"]
  expect tab.texts(css(".free"))
    == ["27 CP still to fill with electives", "9 CP still to fill with electives"]
}

test "an excused withdrawal leaves every try" {
  tab = open_example("Modules")
  expect read_row(tab, "Computer Networks", "small") == ["6 CP · 3 attempts left"]
  expect tab.count(css("[data-module='Computer Networks'] .unused")) == 3
  expect tab.count(css("[data-module='Theory of Computation'] .unused")) == 1
}

test "her own choice of area holds even if it costs credits, and can be undone" {
  tab = open_example("Modules")
  tab.type("Area for Game Theory", "Keep in Mathematics")
  expect names_in(tab, "Mathematics")
    == ["Linear Algebra", "Analysis", "Game Theory", "Probability"]
  tab.type("Area for Cryptography", "Keep in Mathematics")
  expect tab.has_text(css("[data-module='Game Theory']"), "0 of 6 CP count")
  tab.click("Undo")
  expect names_in(tab, "Specialization").has("Cryptography")
  tab.click("Redo")
  expect names_in(tab, "Mathematics").has("Cryptography")
}

// A choice decides who gets room, so it has to show even if the module is open or has one area.
test "every choice of area that's saved is shown, and can be taken back" {
  var rng = random.new(each(1, 2, 3)), record = drawn.record(:mixed, edit rng)
  for edit module in record.program.modules { module.pinned = rng.choice(module.areas) }

  tab = open_record(record, "Modules")
  for module in record.program.modules {
    expect tab.value("Area for {module.name}") == module.pinned.map(it => "{it}")
    tab.type("Area for {module.name}", "Placed automatically")
  }

  expect saved_text(tab)?.contains("pinned") == false
}

test "a last attempt is mentioned once in its row" {
  row = open_example("Modules").texts(css("[data-module='Theory of Computation']"))[0]
  expect row.split_text("Last attempt").list().size == 2
}

test "a row gives its attempts once, in its badge if it has one for them" {
  (failures, print, badges) = each(
    (0, "6 CP · 3 attempts left", ""),
    (1, "6 CP · 2 attempts left", ""),
    (2, "6 CP", "Last attempt"),
    (3, "6 CP", "No attempts left"),
  )
  var record = with_areas([6], [compulsory(1, 6, 1)])
  record.program.exams.repeat = :any_time
  for number in 1..=failures { log(edit record, 1, number, :failed) }

  tab = open_record(record, "Modules")
  expect tab.texts(css(".module small")) == [print]
  expect tab.texts(css(".module .badge")).join(", ") == badges
}
