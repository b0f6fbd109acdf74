// What has to hold for every field that saves by itself.
import test_tabs { BrowserTab, css, open_tab, role }
import ../rules/fixtures { compulsory, plan, with_areas }
import ../rules/record { Record }
import ../visits { enter, go_to, open_record, record_in, store }

with test_tabs

// Both texts begin with one that's valid, or else empty the field.
table Field | screen: Str | label: Str                                  | before: Str     | valid: Str | shown: Str | invalid: Str {
  program   | "Rules"     | "Degree program"                            | "B.Sc. Testing" | "M. A. "   | "M. A."    | " "
  tries     | "Rules"     | "Attempts for each exam"                    | "3"             | "12"       | "12"       | "2x"
  repeat    | "Rules"     | "Semesters allowed for a repeat"            | "2"             | "10"       | "10"       | ""
  standard  | "Rules"     | "Standard semesters Regelstudienzeit"       | "6"             | "40"       | "40"       | "41"
  most      | "Rules"     | "Most semesters allowed Höchststudiendauer" | "9"             | ""         | ""         | "1,5"
  leave     | "Rules"     | "Most semesters of leave that count"        | ""              | "11"       | "11"       | "100"
  load      | "Plan"      | "Your load, in CP"                          | "30.0"          | "22,5"     | "22.5"     | "601"
  grade     | "Plan"      | "Expected grade for Module 1"               | "2.0"           | "1,3"      | "1.3"      | "1,35"
}

fn with_every_field() -> Record {
  var record = with_areas([6], [compulsory(1, 6, 1)])
  record.program.exams.repeat = :within
  record.program.max_semesters = 9
  plan(edit record, 1, 5)
  record
}

test "every field that's in no form has a row in the table" {
  screen = each("Overview", "Modules", "Grades", "Plan", "Log", "Rules")
  tab = open_record(with_every_field(), screen)
  others = "form *, [type=checkbox], [type=file], [type=range], [type=search]"
  expect tab.count(css("input:not({others}), textarea"))
    == Field.all.count(it => it.screen == screen)
}

type Exit = tab_key | enter | link | back | reload | close

// Leaves the field, and gives a tab that shows it.
fn after_leaving(tab: BrowserTab, field: Field, exit: Exit) -> BrowserTab {
  match exit {
    :tab_key => tab.press("tab")
    :enter => tab.press("enter")
    :link => go_to(tab, "Log")
    :back => tab.back()
    :reload => tab.reload()
    :close => tab.close()
  }

  shown = if exit == :close { open_tab("/") } else { tab }
  go_to(shown, "Overview")
  go_to(shown, field.screen)
  shown
}

test "a valid value is kept as one step of Undo, however she leaves" {
  set_time_limit(120s)
  (field, exit) = (Field.all[each(0..Field.all.size)], Exit.all[each(0..Exit.all.size)])
  first = open_record(with_every_field(), field.screen)
  first.type(field.label, field.valid)
  tab = after_leaving(first, field, exit)
  expect tab.value(field.label) == field.shown
  if exit is :reload | :close { return }
  tab.click("Undo")
  expect record_in(tab) == with_every_field() and tab.is_disabled("Undo")
  tab.click("Redo")
  expect tab.value(field.label) == field.shown
}

test "an invalid value changes nothing, and she's told so before she can leave" {
  set_time_limit(120s)
  (field, exit) = (Field.all[each(0..Field.all.size)], Exit.all[each(0..Exit.all.size)])
  first = open_record(with_every_field(), field.screen)
  first.type(field.label, field.valid)
  expect not first.has_text(css("body"), "wasn't saved")
  first.type(field.label, field.invalid)
  expect first.has_text(role(:alert), "wasn't saved")
  tab = after_leaving(first, field, exit)
  expect tab.value(field.label) == field.before
  expect record_in(tab) == with_every_field() and tab.is_disabled("Undo")
}

const tries = "Attempts for each exam"

test "the message about an invalid value follows her to the next screen" {
  tab = open_record(with_every_field(), "Rules")
  tab.type(tries, "2x")
  if each(false, true) { tab.back() } else { go_to(tab, "Log") }
  expect tab.is_visible(
    "{tries}: What you typed isn't valid, and wasn't saved. Enter a number from 1 to 20, or leave it empty."
  )
}

test "each field says what it takes" {
  (field, advice) = each(
    (Field.program, "Give it a name."),
    (:tries, "Enter a number from 1 to 20, or leave it empty."),
    (:repeat, "Enter a number from 1 to 40."),
    (:standard, "Enter a number from 1 to 40."),
    (:most, "Enter a number from 1 to 40, or leave it empty."),
    (:leave, "Enter a number from 1 to 40, or leave it empty."),
    (:load, "Enter credits above 0, up to 600."),
    (:grade, "Enter a grade from 1.0 to 4.0."),
  )
  tab = open_record(with_every_field(), field.screen)
  tab.type(field.label, field.invalid)
  expect tab.texts(css(".field-error"))
    == ["What you typed isn't valid, and wasn't saved. {advice}"]
}

test "a field is marked as invalid only until it has its old value back" {
  tab = open_record(with_every_field(), "Rules")
  tab.type(tries, "2x")
  expect tab.value(tries) == "2x" and tab.attribute(tries, "aria-invalid") == "true"
  tab.press("enter")
  expect tab.value(tries) == "3" and tab.attribute(tries, "aria-invalid") != "true"
  expect tab.has_text(css(".field-error"), "wasn't saved")
}

test "the figures follow a typed value once she has finished it, and not at each key" {
  tab = open_record(with_every_field(), "Plan")
  tab.type("Expected grade for Module 1", "1,3")
  expect record_in(tab)?.plan[0].grade == 1.3 and tab.texts(css(".finish dd"))[1] == "2.0 gut"
  tab.press(each("enter", "tab"))
  expect tab.texts(css(".finish dd"))[1] == "1.3 sehr gut"
}

test "each typed value has its own step, and an invalid one leaves Redo alone" {
  tab = open_record(with_every_field(), "Rules")
  enter(tab, tries, "12")
  enter(tab, tries, "14")
  enter(tab, tries, "2x")
  expect tab.value(tries) == "14"
  tab.click("Undo")
  expect tab.value(tries) == "12" and not tab.has_text(css("main"), "wasn't saved")
  enter(tab, tries, "2x")
  tab.click("Redo")
  expect tab.value(tries) == "14"
}

test "a whole number can have spaces round it, a sign or her own script's digits" {
  tab = open_record(with_every_field(), "Rules")
  tab.type(tries, each(" 2 ", "+2", "02", "٢"))
  expect record_in(tab)?.program.exams.tries == 2
}

test "neither an invalid value nor Undo erases what another tab did while she typed" {
  tab = open_record(with_every_field(), "Rules")
  tab.type(tries, "1")
  var other = record_in(tab) else panic("it's saved")
  other.load = 12
  store(tab, other, is_heard: each(true, false))
  (key, kept) = each(("2", 12), ("x", 3))
  tab.press(key)
  tab.press("tab")
  expect record_in(tab)?.program.exams.tries == kept and record_in(tab)?.load == 12
  if tab.is_enabled("Undo") { tab.click("Undo") }
  expect record_in(tab)?.load == 12
}

test "a field that she's typing in takes the value that another tab gives it" {
  first = open_record(with_every_field(), "Rules")
  first.type(tries, "1")
  enter(open_tab("/?screen=rules"), tries, "5")
  expect first.value(tries) == "5"
  enter(first, tries, "2x")
  expect first.value(tries) == "5"
}
