import test_tabs { css }
import ../rules/fixtures { compulsory, pass, with_areas }
import ../visits { go_to, log_exam, open_example, open_record, standing_of }

with test_tabs

const theory = "Theory of Computation"

test "leave isn't numbered as a semester of study, and attempts are numbered" {
  tab = open_example("Log")
  expect tab.texts(css(".when p"))
    == ["Semester 5", "Semester 4", "Semester 3", "Semester 2", "Semester 1"]
  expect tab.texts(css(".failed small"))
    == ["Failed · attempt 2", "Failed · attempt 1", "Failed · attempt 1", "Failed · attempt 1"]
  expect tab.texts(css(".excused small")) == ["Excused withdrawal · no attempt used"]
}

test "withdrawing from a last attempt keeps it, and carries the repeat forward" {
  tab = open_example("Log")
  log_exam(tab, theory, "Excused withdrawal")
  expect standing_of(tab, theory)
    == ["9 CP · Due Summer 2027", "Last attempt", "Must take next time"]
}

test "leave moves the repeat once it's approved" {
  tab = open_example("Log")
  tab.click("Add leave")
  tab.type("Semester", "Winter 2026/27")
  tab.click("Save")
  expect tab.texts(css(".leave small")) == ["Moves no deadline", "Pauses all deadlines"]
  expect standing_of(tab, theory)
    == ["9 CP · Due Winter 2026/27", "Last attempt", "Must take next time"]
  go_to(tab, "Log")
  tab.click("Edit the leave in Winter 2026/27")
  tab.click("The university has approved it")
  tab.click("Save")
  expect standing_of(tab, theory)
    == ["9 CP · Due Summer 2027", "Last attempt", "Must take next time"]
}

test "a pass needs a passing grade" {
  tab = open_example("Log")
  log_exam(tab, "Compilers", "Passed", grade: each("", "5.0", "0.7", "good"))
  expect tab.count(css("dialog")) == 1
  tab.click("Cancel")
  expect tab.count(css(".present .event")) == 0
}

test "an entry can be corrected and deleted, but not logged twice" {
  tab = open_example("Log")
  log_exam(tab, "Compilers", "Passed", grade: "2.3")
  log_exam(tab, "Compilers (passed)", "Passed", grade: "2.3")
  expect tab.is_visible("This module has already been passed.")
  tab.click("Cancel")
  tab.click(css(".present .event"))
  tab.click(css(".usual-grades button", text: "1.7"))
  tab.click("Save")
  expect tab.texts(css(".present small")) == ["Passed with 1.7 · attempt 1"]
  tab.click(css(".present .event"))
  tab.click("Delete")
  expect tab.count(css(".present .event")) == 0
}

test "adding leave again doesn't take the approval from one that's there" {
  tab = open_example("Log")
  tab.click("Add leave")
  tab.click("The university has approved it")
  tab.click("Save")
  tab.click("Add leave")
  tab.click("Save")
  expect tab.texts(css(".leave strong")) == ["Approved leave", "Approved leave"]
  expect tab.is_visible("That semester already has a leave. Choose it in the log to change it.")
}

test "adding a note keeps the grade of a module that's now ungraded" {
  var record = with_areas([6], [compulsory(1, 6, 1)])
  pass(edit record, 1, 1.3)
  record.program.modules[0].is_graded = false
  tab = open_record(record, "Log")
  tab.click(css(".event"))
  tab.type("Note", "Oral exam")
  tab.click("Save")
  expect tab.texts(css(".event small")) == ["Passed with 1.3 · attempt 1"]
}

test "leave says so if it doesn't move repeats" {
  tab = open_example("Rules")
  tab.click("Moves deadlines for repeats")
  go_to(tab, "Log")
  expect tab.texts(css(".leave small")) == ["Pauses deadlines, except for repeats"]
}

test "leave that moves only repeats counts as a semester of study" {
  tab = open_example("Rules")
  tab.click("Moves deadlines that go by semester of study")
  go_to(tab, "Log")
  expect tab.texts(css(".leave small")) == ["Pauses only deadlines for repeats"]
  go_to(tab, "Overview")
  expect tab.is_visible("Winter 2026/27 · semester 6")
  expect tab.is_visible("12 CP missing, due by the end of Winter 2026/27.")
}
