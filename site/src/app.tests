import clock { FakeClock }
import test_tabs { css, open_tab }
import ./rules/example
import ./rules/fixtures { log, plan, term }
import ./rules/program { ModuleId }
import ./rules/record { Record }
import ./visits { go_to, log_exam, open_example, open_record, read_row, saved_text }

with test_tabs

test "the example in README.md gives its figures in any year and either season" {
  months = each(0, 3, 6, 9, 120, 606)
  with Clock = FakeClock { ms: (24h * 365 * 57 + 730h * months).ms() } {
    tab = open_tab("/")
    tab.click("Explore an example")
    expect tab.texts(css(".figures dd"))[..4]
      == ["108 of 180", "72 CP to go", "1.8 gut", "1.4 to 2.8 is still within reach"]
    expect tab.texts(css(".notice :is(h2, .badge)"))[..2]
      == ["Theory of Computation", "Last attempt"]

    tab.click("Log Theory of Computation")
    tab.type("Grade", "1,3")
    tab.click("Save")
    expect tab.texts(css(".figures dd"))[..4]
      == ["117 of 180", "63 CP to go", "1.8 gut", "1.4 to 2.7 is still within reach"]
    expect not tab.texts(css(".notice h2")).has("Theory of Computation")
    tab.click("Undo")
    tab.click("Start my own record")
    expect tab.is_visible("Start your own record")
  }
}

test "a record is still there after a reload" {
  tab = open_example("Modules")
  tab.reload()
  expect tab.texts(css("h1")) == ["Modules"]
}

test "leaving the example leads back to the first screen" {
  tab = open_example("Modules")
  tab.click("Start my own record")
  expect tab.is_visible("Start your own record")
}

test "a clock that's centuries ahead starts no record, as it couldn't be read back"
    with Clock = FakeClock { ms: (24h * 365 * 240).ms() } {
  tab = open_tab("/")
  tab.click(each("Explore an example", "Enter my program's rules"))
  expect tab.is_visible("This device's date seems to be wrong, so no record was started.")
  expect saved_text(tab) is none
}

test "every screen fits a phone" {
  set_time_limit(120s)
  tab = open_example("Overview")
  tab.resize(360, 740)
  for screen in Screen.all {
    tab.visit("/?screen={screen.name}")
    expect not tab.overflows_horizontally(css("html"))
  }
}

// The example with long names, a requirement, a pass in this semester and an exam with every flag.
fn with_long_rows() -> Record {
  var record = example.at(term(5))
  for edit area in record.program.areas { area.name += " und Querschnittskompetenzen" }

  for edit module in record.program.modules {
    module.name += " Wahrscheinlichkeitstheorieundstatistikpraktikum"
    if module.is_compulsory and Int(module.id) > 8 {
      module.requires = [5, 6, 7].map(id => ModuleId(id))
    }
  }

  log(edit record, 16, 5, :passed, grade: 2.0)
  plan(edit record, 11, 6)
  record
}

test "no row of a list cuts off any of its text, at any width" {
  set_time_limit(120s)
  tab = open_record(with_long_rows(), "Overview")
  for screen in Screen.all {
    tab.visit("/?screen={screen.name}")
    if tab.count(css(".list")) == 0 { continue }
    for width in [360, 390, 641, 961, 1280] {
      tab.resize(width, 740)
      expect not tab.overflows_horizontally(
        css("html, .list, .list :not(option, .expected, .expected > div)")
      )
    }
  }
}

test "the bar fits at every width" {
  set_time_limit(120s)
  tab = open_example("Plan")
  for width in [360, 600, 768, 769, 800, 900, 1023, 1024] {
    tab.resize(width, 740)
    expect not tab.overflows_horizontally(css("html"))
  }
}

test "two tabs can't both log a pass, and Undo can't erase the other tab's work" {
  first = open_example("Modules")
  first.click("Log Compilers")
  first.type("Grade", "1.0")
  log_exam(open_tab("/"), "Compilers", "Passed", grade: "2.0")
  first.click("Save")
  expect first.is_visible("This module has already been passed.")
  first.click("Cancel")
  expect first.is_disabled("Undo")
  expect read_row(first, "Compilers", ".grade") == ["2.0"]
}

test "a form that was left open doesn't replace a pass that another tab has logged" {
  first = open_example("Log")
  log_exam(first, "Compilers", "Passed", grade: "2.0")
  first.click(css(".present .event"))

  // The new entry gets the id of the one that's deleted.
  second = open_tab("/?screen=log")
  second.click(css(".present .event"))
  second.click("Delete")
  log_exam(second, "Robotics", "Passed", grade: "1.0")

  first.click("Save")
  expect second.texts(css(".present .event")) == ["Robotics Passed with 1.0 · attempt 1"]
}

test "a form for a module that another tab deletes doesn't log the one that it adds" {
  first = open_example("Modules")
  first.click("Log Bachelor's Thesis")
  first.type("Grade", "1,3")

  second = open_tab("/?screen=rules")
  is_deleted = each(true, false)
  if is_deleted {
    second.click("Edit Bachelor's Thesis")
    second.click("Delete")
  }

  second.click("Add module")
  second.type("Name", "Seminar")
  second.click("Save")

  first.click("Save")
  go_to(second, "Log")
  if is_deleted {
    expect second.count(css(".present .event")) == 0
    expect first.has_text(css("dialog [role=alert]"), "has been deleted in another tab")
  } else {
    expect second.texts(css(".present .event")) == ["Bachelor's Thesis Passed with 1.3 · attempt 1"]
  }
}

test "clicking and typing at random breaks nothing" {
  set_time_limit(120s)
  open_example(each("Overview", "Modules", "Plan", "Log", "Rules")).run_random_steps(40)
}
