import test_tabs { BrowserTab, css }
import ../rules/fixtures { chain, compulsory, log, one_area, plan, take_leave }
import ../rules/program { Module }
import ../rules/record { Record }
import ../visits { enter, go_to, log_exam, open_example, open_record, plan_for }

with test_tabs

fn planned_in(tab: BrowserTab, semester: Str) -> List<Text> {
  tab.texts(css(".term[aria-label='{semester}'] .exam strong"))
}

fn flags_of(tab: BrowserTab, module: Str) -> List<Text> {
  tab.texts(css("[data-module=\"{module}\"] .badge"))
}

fn reasons_of(tab: BrowserTab, module: Str) -> List<Text> {
  tab.texts(css("[data-module=\"{module}\"] .reason"))
}

test "an exam is planned, moved and removed, and each can be undone" {
  tab = open_example("Plan")
  expect tab.count(css(".waiting .exam")) == 8 and tab.texts(css(".sum")) == ["0 CP"]
  plan_for(tab, "Robotics", "Winter 2036/37")
  expect tab.count(css(".term")) == 21 and tab.count(css("[data-module=Robotics] option")) == 21
  expect tab.value("Expected grade for Robotics") == "2.0"
  enter(tab, "Expected grade for Robotics", "1,3")
  plan_for(tab, "Robotics", "Summer 2027")
  expect tab.is_focused("Semester for Robotics")
  expect tab.texts(css(".sum")) == ["0 CP", "9 CP"]
  tab.click("Remove Robotics from the plan")
  expect tab.count(css(".waiting .exam")) == 8
  tab.click("Undo")
  expect planned_in(tab, "Summer 2027") == ["Robotics"]
  expect tab.value("Expected grade for Robotics") == "1.3"
  tab.click("Undo")
  expect planned_in(tab, "Winter 2036/37") == ["Robotics"]
}

test "a grade or a load that's out of range isn't saved" {
  var record = chain()
  plan(edit record, 1, 5)
  tab = open_record(record, "Plan")
  (field, text, kept) = each(
    ("Expected grade for Module 1", "5,0", "2.0"),
    ("Expected grade for Module 1", "", "2.0"),
    ("Your load, in CP", "0", "30.0"),
  )
  enter(tab, field, text)
  tab.click(css("h1"))
  expect tab.is_disabled("Undo") and tab.value(field) == kept
}

test "an ungraded module has no expected grade" {
  var record = chain()
  record.program.modules[0].is_graded = false
  plan(edit record, 1, 5)
  plan(edit record, 2, 7)
  tab = open_record(record, "Plan")
  expect tab.count(css(".expected")) == 1 and tab.is_visible("Expected grade for Module 2")
}

test "a semester's sum has her passes too, and is over her load only above it" {
  tab = open_example("Plan")
  plan_for(tab, "Robotics", "Winter 2026/27")
  plan_for(tab, "Compilers", "Winter 2026/27")
  log_exam(tab, "Compilers", "Passed", grade: "2.0")
  expect planned_in(tab, "Winter 2026/27") == ["Robotics"]
  expect tab.texts(css(".done")) == ["Compilers 9 CP · Passed"]
    and tab.texts(css(".sum")) == ["18 CP"]
  enter(tab, "Your load, in CP", "18")
  expect not tab.is_visible("Over your load")
  enter(tab, "Your load, in CP", "17,5")
  expect tab.is_visible("Over your load")
}

test "an exam that runs out of attempts stays, and can only be removed" {
  tab = open_example("Plan")
  plan_for(tab, "Theory of Computation", "Summer 2027")
  log_exam(tab, "Theory of Computation", "Failed")
  expect flags_of(tab, "Theory of Computation") == ["No sitting then"]
  expect reasons_of(tab, "Theory of Computation") == ["It has no attempts left."]
  expect tab.is_disabled("Semester for Theory of Computation")
  tab.click("Remove Theory of Computation from the plan")
  expect tab.count(css("[data-module='Theory of Computation']")) == 0
}

// A repeat is due in the summer. She has asked for leave then, and plans two exams for it.
fn planned_in_leave(is_approved: Bool, pauses_repeats: Bool) -> Record {
  var record = one_area(12, [compulsory(1, 6, 1), compulsory(2, 6, 1)])
  record.program.exams.repeat = :within
  record.program.leave.pauses_repeats = pauses_repeats
  log(edit record, 1, 4, :failed)
  take_leave(edit record, 6, is_approved: is_approved)
  plan(edit record, 1, 6)
  plan(edit record, 2, 6)
  record
}

test "only a repeat that her leave doesn't pause can be sat during it" {
  pauses_repeats = each(false, true)
  tab = open_record(planned_in_leave(true, pauses_repeats), "Plan")
  expect flags_of(tab, "Module 2") == ["No sitting then"]
  expect reasons_of(tab, "Module 2") == ["You're on approved leave."]
  expect flags_of(tab, "Module 1") == if pauses_repeats { flags_of(tab, "Module 2") } else { [] }
}

test "two tabs plan at once, and neither loses the other's exam" {
  first = open_example("Plan")
  second = test_tabs.open_tab("/?screen=plan")
  plan_for(first, "Robotics", "Summer 2027")
  plan_for(second, "IT Law", "Summer 2027")
  enter(first, "Expected grade for IT Law", "1.0")
  expect planned_in(second, "Summer 2027") == ["Robotics", "IT Law"]
  expect second.value("Expected grade for IT Law") == "1.0" and second.is_disabled("Undo")
}
