// Extra semesters for a repeat, from the form to each screen that goes by them.
import test_tabs { BrowserTab, css }
import ../rules/fixtures { compulsory, log, one_area }
import ../rules/record { Record }
import ../visits { erase_and_restore, go_to, open_example, open_record, plan_for, standing_of }

with test_tabs

const field = "Extra semesters for the repeat"

// Her one module was failed in Winter 2025/26, her first semester.
fn failed_once() -> Record {
  var record = one_area(6, [compulsory(1, 6, 1)])
  log(edit record, 1, 3, :failed)
  record
}

fn open_entry(tab: BrowserTab, module: Str) {
  go_to(tab, "Log")
  tab.click(css(".event strong", text: module))
}

fn extend(tab: BrowserTab, module: Str, extra: Str) {
  open_entry(tab, module)
  tab.type(field, extra)
  tab.click("Save")
}

fn logged(tab: BrowserTab) -> List<Text> {
  go_to(tab, "Log")
  tab.texts(css(".event small"))
}

fn notices(tab: BrowserTab) -> List<Text> {
  go_to(tab, "Overview")
  tab.texts(css(".notice"))
}

test "two extra semesters take Probability's notice away, until they're undone" {
  tab = open_example("Overview")
  before = notices(tab)
  extend(tab, "Probability", "2")
  expect tab.texts(css(".event")).filter(it => it.contains("extended"))
    == ["Probability Failed · attempt 1 Repeat extended by 2 semesters"]
  expect standing_of(tab, "Probability") == ["6 CP · 2 attempts left · Due Winter 2027/28"]
  expect before.size == 3 and notices(tab) == [before[0], before[2]]
  expect tab.texts(css(".figure"))[..2] == ["108 of 180", "1.8 gut"]

  tab.click("Undo")
  expect notices(tab) == before
  expect standing_of(tab, "Probability")
    == ["6 CP · 2 attempts left · Due Winter 2026/27", "Must take next time"]
}

// With its notice gone, its row is the only place that gives the new deadline.
test "an extended deadline shows whole on Modules, on a desktop and on a phone" {
  set_time_limit(120s)
  tab = open_example("Log")
  extend(tab, "Probability", "2")
  go_to(tab, "Modules")
  tab.resize(each(1280, 360), 740)
  expect not tab.overflows_horizontally(css("[data-module=Probability] small"))
}

test "an extra semester with no sitting in it leaves the exam urgent" {
  tab = open_example("Log")
  extend(tab, "Probability", "1")
  expect tab.is_visible("Repeat extended by 1 semester")
  expect standing_of(tab, "Probability")
    == ["6 CP · 2 attempts left · Due Summer 2027", "Must take next time"]
  go_to(tab, "Overview")
  expect tab.texts(css(".notice p"))[1]
    == "Repeat due by the end of Summer 2027. Your only sitting before then is in Winter 2026/27."
}

test "an extension takes the flag off a planned exam, and moves nothing" {
  tab = open_example("Plan")
  tab.click("Fill in the rest")
  plan_for(tab, "Probability", "Winter 2027/28")
  expect tab.texts(css(".flag .badge")) == ["After its deadline"]
  before = tab.texts(css(".term :is(h2, strong)"))
  extend(tab, "Probability", "2")
  go_to(tab, "Plan")
  expect tab.texts(css(".term :is(h2, strong)")) == before and tab.count(css(".flag")) == 0
  expect tab.is_visible("Your plan works")
    and tab.texts(css(".finish dd")) == ["Winter 2027/28", "1.9 gut"]
}

test "an extension revives a deadline that has passed, and an empty field takes it back" {
  tab = open_record(failed_once(), "Log")
  overdue: List<Text> = ["6 CP · 2 attempts left · Due Summer 2026", "Deadline passed"]
  expect standing_of(tab, "Module 1") == overdue
  extend(tab, "Module 1", "1")
  expect standing_of(tab, "Module 1")
    == ["6 CP · 2 attempts left · Due Winter 2026/27", "Must take next time"]
  extend(tab, "Module 1", "3")
  expect standing_of(tab, "Module 1") == ["6 CP · 2 attempts left · Due Winter 2027/28"]
  extend(tab, "Module 1", "")
  expect standing_of(tab, "Module 1") == overdue and logged(tab) == ["Failed · attempt 1"]
}

test "an extension stops at the module's own semester, and follows a period for repeats" {
  var record = failed_once()
  extra = each("3", "1")
  if extra == "3" {
    record.program.modules[0].pass_by = 4
  } else {
    record.program.exams.repeat = :within
  }

  tab = open_record(record, "Log")
  extend(tab, "Module 1", extra)
  expect standing_of(tab, "Module 1") == ["6 CP · 2 attempts left · Due Summer 2027"]
}

fn log_another(tab: BrowserTab, semester: Str, outcome: Str, extra: Str) {
  tab.click("Add an exam to {semester}")
  tab.type(css("dialog select[required]"), "Module 1")
  tab.type("What happened", outcome)
  tab.type(field, extra)
  tab.click("Save")
}

test "a later attempt ends an extension" {
  tab = open_record(failed_once(), "Log")
  extend(tab, "Module 1", "3")
  log_another(tab, "Summer 2026", "Unexcused absence", "")
  expect standing_of(tab, "Module 1")
    == ["6 CP · Due Winter 2026/27", "Last attempt", "Must take next time"]
}

test "a second attempt in the same semester leaves the larger extension" {
  tab = open_record(failed_once(), "Log")
  extend(tab, "Module 1", "3")
  log_another(tab, "Winter 2025/26", "Failed", "1")
  expect logged(tab) == [
    "Failed · attempt 1",
    "Repeat extended by 3 semesters",
    "Failed · attempt 2",
    "Repeat extended by 1 semester",
  ]
  expect standing_of(tab, "Module 1") == ["6 CP · Due Winter 2027/28", "Last attempt"]
}

test "anything but a whole number from 1 to 10 is refused, in any language" {
  tab = open_record(failed_once(), "Log", language: each("en", "de"))
  open_entry(tab, "Module 1")
  for text in ["0", "11", "1.5", "1,5", "0.5", "0,5", "-1", "two"] {
    tab.type(field, "")
    for key in text.chars { tab.press_in(field, "{key}") }

    tab.click("Save")
    expect tab.count(css("dialog")) == 1 and tab.is_disabled("Undo")
  }

  tab.type(field, "10")
  tab.click("Save")
  expect logged(tab) == ["Failed · attempt 1", "Repeat extended by 10 semesters"]
}

test "an extension that does nothing is kept, through a reload and a backup" {
  tab = open_record(failed_once(), "Log")
  extend(tab, "Module 1", "2")
  go_to(tab, "Rules")
  tab.type("A failed exam is repeated", "At any time")
  if each(false, true) { erase_and_restore(tab) }

  tab.reload()
  expect standing_of(tab, "Module 1") == ["6 CP · 2 attempts left"]
  expect logged(tab) == ["Failed · attempt 1", "Repeat extended by 2 semesters"]
}

test "correcting an entry keeps its extension, unless it becomes a pass or a withdrawal" {
  tab = open_record(failed_once(), "Log")
  extend(tab, "Module 1", "2")
  (outcome, is_kept) =
    each(("Unexcused absence", true), ("Passed", false), ("Excused withdrawal", false))
  what_happened = css("dialog form > label > select")
  open_entry(tab, "Module 1")
  tab.type(what_happened, outcome)
  expect tab.is_visible(field) == is_kept
  if outcome == "Passed" { tab.type("Grade", "2.0") }
  tab.click("Save")
  expect tab.is_visible("Repeat extended by 2 semesters") == is_kept

  open_entry(tab, "Module 1")
  tab.type(what_happened, "Failed")
  expect tab.value(field) == if is_kept { "2" } else { "" }
  tab.click("Save")
  expect tab.is_visible("Repeat extended by 2 semesters") == is_kept
}

test "a form that was open doesn't wipe out an extension from another tab" {
  first = open_record(failed_once(), "Log")
  open_entry(first, "Module 1")
  second = test_tabs.open_tab("/")
  extend(second, "Module 1", "2")
  first.click("Save")
  expect first.has_text(css("dialog"), "That has been changed in another tab.")
  expect logged(second) == ["Failed · attempt 1", "Repeat extended by 2 semesters"]
}
