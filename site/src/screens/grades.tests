import test_tabs { BrowserTab, css }
import ../rules/fixtures {
  bound_to_move, compulsory, elective, many_electives, pass, settled_out_of_sight, with_areas,
}
import ../rules/program { Module }
import ../rules/record { Record }
import ../visits { go_to, log_exam, open_example, open_record }

with test_tabs

test "the working shows each step, and follows the rules for rounding" {
  tab = open_example("Grades")
  expect tab.texts(css("tbody td")).filter(it => it != "")[..10] == [
    "Foundations", "51", "1.7857…", "1.7", "47.2%", "Mathematics", "24", "2.5625", "2.5", "22.2%",
  ]
  expect tab.texts(css(".stats dd")) == ["1.8666…", "1.8"]
  go_to(tab, "Rules")
  tab.type("Final grade keeps", "Two decimals")
  tab.type("Final grade rounding", "Round, with 5 going up")
  go_to(tab, "Grades")
  expect tab.texts(css(".stats dd")) == ["1.8666…", "1.87"]
}

test "the ladder and the trial agree with the grade worked out by hand" {
  // The final grade is 1.8 plus a tenth of the open module's.
  var record = with_areas([60], [compulsory(1, 54, 1), compulsory(2, 6, 1)])
  pass(edit record, 1, 2.0)
  tab = open_record(record, "Grades")
  expect tab.texts(css(".rung b")) == ["1.9", "2.0", "2.1", "2.2"]
  expect tab.texts(css(".needed"))
    == ["1.9 or better", "2.9 or better", "3.9 or better", "any pass"]
  tab.type("Grade for the rest", "40")
  expect tab.texts(css(".outcome b")) == ["2.2"]
  tab.type("Module 2", "1.3")
  expect tab.texts(css(".outcome b")) == ["1.9"]
  tab.click(css(".rung b", text: "2.1"))
  expect tab.texts(css(".outcome b")) == ["2.1"] and tab.value("Grade for the rest") == "39"
}

test "the example's trial shows the grade that she then gets" {
  set_time_limit(120s)
  tab = open_example("Grades")
  expect tab.is_visible("1.4 to 2.8 is still within reach") and not says_too_many(tab)
  tab.type("Grade for the rest", "30")
  expect tab.texts(css(".outcome b")) == ["2.3"]
  tab.type("Bachelor's Thesis", "1.0")
  expect tab.texts(css(".outcome b")) == ["2.0"]

  log_exam(tab, "Bachelor's Thesis", "Passed", grade: "1.0")
  rest = [
    "Theory of Computation", "Computer Networks", "Probability", "Compilers", "Robotics",
    "Bioinformatics", "IT Law",
  ]
  for module in rest {
    expect tab.texts(css(".outcome b")) == ["2.0"]
    log_exam(tab, module, "Passed", grade: "3.0")
  }

  expect tab.count(css(".outcome")) == 0 and tab.texts(css(".stats dd"))[1] == "2.0"
}

test "the range, the list and the trial all allow for a module that has to make way" {
  tab = open_record(bound_to_move(), "Overview")
  expect tab.is_visible("1.0 to 3.0 is still within reach")
  go_to(tab, "Grades")
  expect tab.is_visible("1.0 to 3.0 is still within reach")
  expect tab.texts(css(".rung b")).last() == "3.0"
    and tab.texts(css(".needed")).last() == "any pass"
  tab.type("Grade for the rest", "40")
  expect tab.texts(css(".outcome b")) == ["3.0"]
}

test "the note says whether what's left is settled" {
  var record = bound_to_move()
  record.program.modules.push(elective(3, 6, [2]))
  record.program.exams.tries = 1
  tab = open_record(record, "Grades")
  expect tab.has_text(css(".ladder + p"), "What's left isn't settled")
  expect tab.is_visible("An estimated 1.0 to 2.0 is still within reach")
  log_exam(tab, "Module 3", "Failed")
  expect tab.has_text(css(".ladder + p"), "What's left is settled")
  expect tab.is_visible("1.0 to 3.0 is still within reach")
}

test "a range is called an estimate if her only open elective could beat it" {
  var record = with_areas([12], [elective(1, 9, [1]), elective(2, 9, [1])])
  pass(edit record, 1, 3.0)
  tab = open_record(record, each("Overview", "Grades"))
  expect tab.is_visible("An estimated 2.5 to 3.2 is still within reach")
  log_exam(tab, "Module 2", "Passed", grade: "1.0")
  go_to(tab, "Overview")
  expect tab.texts(css(".figure"))[1] == "1.5 sehr gut"
}

// Her 1.0 fills the first area, and an ungraded elective can count in either other.
fn with_shared_elective() -> Record {
  open = Module { ..elective(2, 6, [2, 3]), is_graded: false }
  var record = with_areas([6, 6, 6], [compulsory(1, 6, 1), open])
  pass(edit record, 1, 1.0)
  record
}

fn expect_estimate(tab: BrowserTab, range: Str) {
  for screen in ["Overview", "Grades"] {
    go_to(tab, screen)
    expect tab.is_visible("An estimated {range} is still within reach")
  }
}

test "an open elective stands in only one area, whether or not she has chosen it" {
  tab = open_record(with_shared_elective(), "Grades")
  expect_estimate(tab, "1.0 to 2.5")
  log_exam(tab, "Module 2", "Passed")
  go_to(tab, "Modules")
  tab.type("Area for Module 2", "Keep in Area 2")
  go_to(tab, "Log")
  tab.click(css(".present .event"))
  tab.type("What happened", "Failed")
  tab.click("Save")
  expect_estimate(tab, "1.0 to 2.5")
}

test "an open elective's weight counts in only one area" {
  var record = with_shared_elective()
  record.program.modules[1] = Module { ..elective(2, 6, [2, 3]), weight: 3 }
  expect_estimate(open_record(record, "Grades"), "1.0 to 3.4")
}

test "an open elective doesn't stand in an area that's full" {
  var record = with_shared_elective()
  record.program.areas[2].credits = 12
  record.program.modules.push(elective(3, 6, [2]))
  pass(edit record, 3, 1.0)
  expect_estimate(open_record(record, "Grades"), "1.0 to 2.0")
}

test "the note doesn't deny that what's left is settled if the search couldn't tell" {
  set_time_limit(120s)
  tab = open_record(settled_out_of_sight(), "Grades")
  expect says_too_many(tab)
  expect tab.has_text(
    css(".ladder + p"),
    "It couldn't be worked out whether what's left is settled",
  )
}

fn says_too_many(tab: BrowserTab) -> Bool {
  tab.has_text(css("main"), "There are too many possible placements to try them all")
}

test "each screen with figures from the placement says so if the search narrowed" {
  set_time_limit(120s)
  screen = each("Overview", "Modules", "Grades")
  expect says_too_many(open_record(settled_out_of_sight(), screen))
  expect not says_too_many(open_record(bound_to_move(), screen))
}

test "Grades says so if there are too many placements, now or once she has logged the rest" {
  set_time_limit(120s)
  tab = open_record(many_electives(2), "Modules")
  expect not says_too_many(tab)
  go_to(tab, "Grades")
  expect says_too_many(tab)

  log_exam(tab, "Module 15", "Passed", grade: "2.1")
  log_exam(tab, "Module 16", "Passed", grade: "2.1")
  expect says_too_many(tab)
  go_to(tab, "Modules")
  expect says_too_many(tab)
}
