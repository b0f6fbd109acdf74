// The Plan screen. Its rules have their own tests, in rules/.
import test_tabs { BrowserTab, css, wait }
import ../rules/fixtures {
  chain, compulsory, elective, log, one_area, plan, pressed_for_time, take_leave,
}
import ../rules/record { Record }
import ../visits {
  enter, erase_and_restore, flags_of, go_to, log_exam, open_example, open_record, plan_for,
  read_row, require_module,
}

with test_tabs

fn planned_in(tab: BrowserTab, semester: Str) -> List<Text> {
  tab.texts(css(".term[aria-label='{semester}'] .exam strong"))
}

fn reasons_of(tab: BrowserTab, module: Str) -> List<Text> { read_row(tab, module, ".reason") }
fn finish_in(tab: BrowserTab) -> List<Text> { tab.texts(css(".finish dd")) }
fn works(tab: BrowserTab) -> Bool { tab.is_visible("Your plan works") }

fn filled_example() -> BrowserTab {
  tab = open_example("Plan")
  tab.click("Fill in the rest")
  tab
}

test "an exam is planned, moved and removed, and each can be undone" {
  tab = open_example("Plan")
  expect tab.count(css(".waiting .exam")) == 8 and tab.texts(css(".sum")) == ["0 CP"]
  plan_for(tab, "Robotics", "Winter 2036/37")
  expect tab.count(css(".term")) == 21 and tab.count(css("[data-module=Robotics] option")) == 21
  expect tab.value("Expected grade for Robotics") == "2.0"
  enter(tab, "Expected grade for Robotics", "1,3")
  plan_for(tab, "Robotics", "Summer 2027")
  expect tab.is_focused("Semester for Robotics")
  expect tab.texts(css(".sum")) == ["0 CP", "9 CP"]
  tab.click("Remove Robotics from the plan")
  expect tab.count(css(".waiting .exam")) == 8
  tab.click("Undo")
  expect planned_in(tab, "Summer 2027") == ["Robotics"]
  expect tab.value("Expected grade for Robotics") == "1.3"
  tab.click("Undo")
  expect planned_in(tab, "Winter 2036/37") == ["Robotics"]
}

test "each module that isn't planned names the areas where it can count" {
  tab = open_example("Plan")
  expect tab.texts(css(".waiting .about :is(strong, .areas)")).chunks(2).map(it => it.join(": "))
    == [
      "Theory of Computation: Counts in Foundations",
      "Computer Networks: Counts in Foundations",
      "Probability: Counts in Mathematics",
      "Compilers: Counts in Specialization",
      "Robotics: Counts in Specialization",
      "Bioinformatics: Counts in Specialization or Minor and key skills",
      "IT Law: Counts in Minor and key skills",
      "Bachelor's Thesis: Counts in Thesis",
    ]
}

test "a module that isn't planned names only her own choice of area, while she has one" {
  var record = fixtures.with_areas([6, 6, 6], [elective(1, 6, [1, 3])])
  record.pin(record.program.modules[0].id, record.program.areas[2].id)
  tab = open_record(record, "Plan")
  expect tab.texts(css(".waiting .areas")) == ["Counts in Area 3"]
  go_to(tab, "Modules")
  tab.type("Area for Module 1", "Placed automatically")
  go_to(tab, "Plan")
  expect tab.texts(css(".waiting .areas")) == ["Counts in Area 1 or Area 3"]
}

test "a grade or a load that's out of range isn't saved" {
  var record = chain()
  plan(edit record, 1, 5)
  tab = open_record(record, "Plan")
  (field, text, kept) = each(
    ("Expected grade for Module 1", "5,0", "2.0"),
    ("Expected grade for Module 1", "", "2.0"),
    ("Your load, in CP", "0", "30.0"),
  )
  enter(tab, field, text)
  tab.click(css("h1"))
  expect tab.is_disabled("Undo") and tab.value(field) == kept
}

test "an expected grade and the load take a comma or a point, in any language" {
  tab = open_example("Plan", language: each("en", "de", "ar-EG"))
  plan_for(tab, "Robotics", "Summer 2027")
  field = each("Expected grade for Robotics", "Your load, in CP")
  enter(tab, field, each("2,5", "2.5"))
  tab.reload()
  expect tab.value(field) == "2.5"
}

test "an ungraded module has no expected grade" {
  var record = chain()
  record.program.modules[0].is_graded = false
  plan(edit record, 1, 5)
  plan(edit record, 2, 7)
  tab = open_record(record, "Plan")
  expect tab.count(css(".expected")) == 1 and tab.is_visible("Expected grade for Module 2")
}

test "a semester's sum has her passes too, and is over her load only above it" {
  tab = open_example("Plan")
  plan_for(tab, "Robotics", "Winter 2026/27")
  plan_for(tab, "Compilers", "Winter 2026/27")
  log_exam(tab, "Compilers", "Passed", grade: "2.0")
  expect planned_in(tab, "Winter 2026/27") == ["Robotics"]
  expect tab.texts(css(".done")) == ["Compilers 9 CP · Passed"]
    and tab.texts(css(".sum")) == ["18 CP"]
  enter(tab, "Your load, in CP", "18")
  expect not tab.is_visible("Over your load")
  enter(tab, "Your load, in CP", "17,5")
  expect tab.is_visible("Over your load")
}

test "an exam that runs out of attempts stays, and can only be removed" {
  tab = open_example("Plan")
  plan_for(tab, "Theory of Computation", "Summer 2027")
  log_exam(tab, "Theory of Computation", "Failed")
  expect flags_of(tab, "Theory of Computation") == ["No sitting then"]
  expect reasons_of(tab, "Theory of Computation") == ["It has no attempts left."]
  expect tab.is_disabled("Semester for Theory of Computation")
  tab.click("Remove Theory of Computation from the plan")
  expect tab.count(css("[data-module='Theory of Computation']")) == 0
}

// A repeat is due in the summer. She has asked for leave then, and plans two exams for it.
fn planned_in_leave(is_approved: Bool, pauses_repeats: Bool) -> Record {
  var record = one_area(12, [compulsory(1, 6, 1), compulsory(2, 6, 1)])
  record.program.exams.repeat = :within
  record.program.leave.pauses_repeats = pauses_repeats
  log(edit record, 1, 4, :failed)
  take_leave(edit record, 6, is_approved: is_approved)
  plan(edit record, 1, 6)
  plan(edit record, 2, 6)
  record
}

test "only a repeat that her leave doesn't pause can be sat during it" {
  pauses_repeats = each(false, true)
  tab = open_record(planned_in_leave(true, pauses_repeats), "Plan")
  expect flags_of(tab, "Module 2") == ["No sitting then"]
  expect reasons_of(tab, "Module 2") == ["You're on approved leave."]
  expect flags_of(tab, "Module 1") == if pauses_repeats { flags_of(tab, "Module 2") } else { [] }
}

test "two tabs plan at once, and neither loses the other's exam" {
  first = open_example("Plan")
  second = test_tabs.open_tab("/?screen=plan")
  plan_for(first, "Robotics", "Summer 2027")
  plan_for(second, "IT Law", "Summer 2027")
  enter(first, "Expected grade for IT Law", "1.0")
  expect planned_in(second, "Summer 2027") == ["Robotics", "IT Law"]
  expect second.value("Expected grade for IT Law") == "1.0" and second.is_disabled("Undo")
}

test "leave that's only requested doesn't stop a plan from working" {
  tab = open_record(planned_in_leave(false, each(false, true)), "Plan")
  expect works(tab) and finish_in(tab)[0] == "Summer 2027"
}

test "the example is filled in, in one step of Undo" {
  tab = filled_example()
  expect tab.is_visible("Planned 8 exams.")
  expect planned_in(tab, "Winter 2026/27")
    == ["Theory of Computation", "Probability", "Computer Networks", "Compilers"]
  expect planned_in(tab, "Summer 2027") == ["Robotics", "Bioinformatics", "IT Law"]
  expect planned_in(tab, "Winter 2027/28") == ["Bachelor's Thesis"]
  expect tab.texts(css(".sum")) == ["30 CP", "27 CP", "15 CP"] and tab.count(css(".badge")) == 0
  expect works(tab) and finish_in(tab) == ["Winter 2027/28", "1.9 gut"]
  tab.click("Fill in the rest")
  tab.click("Undo")
  expect tab.count(css(".term .exam")) == 0 and tab.is_visible("Nothing is planned yet")
}

test "an expected grade is kept after Back, with the cursor still in it" {
  tab = filled_example()
  tab.type("Expected grade for Bachelor's Thesis", "1,0")
  tab.back()
  go_to(tab, "Plan")
  expect tab.value("Expected grade for Bachelor's Thesis") == "1.0"
  expect finish_in(tab)[1] == "1.7 gut"
}

test "a plan works even over her load" {
  tab = filled_example()
  plan_for(tab, "Bachelor's Thesis", "Summer 2027")
  expect tab.texts(css(".term header"))[1] == "Summer 2027 Over your load 42 CP"
  expect works(tab) and finish_in(tab)[0] == "Summer 2027"
}

test "the thesis has to wait for its credits" {
  tab = filled_example()
  plan_for(tab, "Bachelor's Thesis", "Winter 2026/27")
  expect flags_of(tab, "Bachelor's Thesis") == ["Not admitted yet"]
  expect reasons_of(tab, "Bachelor's Thesis")
    == ["Before that semester, you have 108 of the 120 CP."]
  expect finish_in(tab).is_empty() and tab.texts(css(".lacks li")) == ["Thesis lacks 15 CP"]
  expect not works(tab)
    and tab.texts(css(".problems li"))
      == ["Bachelor's Thesis: Not admitted yet.", "The plan doesn't complete your degree."]
}

test "an exam gets each flag that applies" {
  tab = filled_example()
  plan_for(tab, "Probability", "Summer 2027")
  expect flags_of(tab, "Probability") == ["No sitting then", "After its deadline"]
  expect reasons_of(tab, "Probability")
    == ["It isn't offered in summer.", "Repeat due by the end of Winter 2026/27."]
  expect tab.texts(css(".lacks li")) == ["Mathematics lacks 6 CP"]
}

test "an exam after the finish can still better the final grade" {
  var record = one_area(12, [elective(1, 9, [1]), elective(2, 9, [1]), elective(3, 3, [1])])
  log(edit record, 1, 3, :passed, grade: 3.0)
  tab = open_record(record, "Plan")
  tab.click("Fill in the rest")
  expect tab.is_disabled("Undo") and tab.texts(css(".lacks li")) == ["Area 1 lacks 3 CP"]
  plan_for(tab, "Module 2", "Winter 2026/27")
  enter(tab, "Expected grade for Module 2", "1,0")
  expect works(tab) and finish_in(tab) == ["Winter 2026/27", "1.5 sehr gut"]
  plan_for(tab, "Module 3", "Summer 2027")
  enter(tab, "Expected grade for Module 3", "1.0")
  expect works(tab) and finish_in(tab) == ["Winter 2026/27", "1.0 sehr gut"]
  go_to(tab, "Grades")
  expect tab.is_visible("An estimated 2.5 to 3.2 is still within reach")
}

test "a failure moves nothing, and requirements never refuse an entry" {
  tab = open_record(chain(), "Rules")
  tab.click("Edit Module 1")
  require_module(tab, "Module 3")
  tab.click("Save")
  expect tab.has_text(css("dialog"), "circle of requirements")
  tab.click("Cancel")
  go_to(tab, "Plan")
  tab.click("Fill in the rest")
  expect works(tab)

  log_exam(tab, "Module 1", "Failed")
  expect ["Winter 2026/27", "Winter 2027/28", "Summer 2028"].map(it => planned_in(tab, it))
    == [["Module 1"], ["Module 2"], ["Module 3"]]
  expect tab.texts(css(".flag .badge"))
    == ["No sitting then", "Not admitted yet", "Not admitted yet"]
  expect tab.texts(css(".reason")) == [
    "It already has an entry in that semester.",
    "You have to pass Module 1 in an earlier semester.",
    "You have to pass Module 2 in an earlier semester.",
  ]
  expect tab.texts(css(".lacks li")) == ["Area 1 lacks 18 CP"]

  log_exam(tab, "Module 3", "Passed", grade: "2.0")
  expect tab.texts(css(".exam strong")) == ["Module 1", "Module 2"]
  expect read_row(tab, "Module 2", "small") == ["6 CP · Winter only · Requires Module 1"]
  go_to(tab, "Rules")
  tab.click("Edit Module 1")
  tab.click("Delete")
  tab.click("Delete module")
  go_to(tab, "Plan")
  expect planned_in(tab, "Winter 2027/28") == ["Module 2"] and tab.count(css(".flag")) == 0
  expect tab.texts(css(".exam small")) == ["6 CP · Winter only"]
}

test "a plan with no flag can still miss the time limit, a checkpoint or a repeat" {
  tab = open_record(pressed_for_time(), "Plan")
  plan_for(tab, "Module 2", "Summer 2027")
  plan_for(tab, "Module 3", "Winter 2027/28")
  expect tab.count(css(".flag")) == 0 and finish_in(tab)[0] == "Winter 2027/28" and not works(tab)
  expect tab.texts(css(".problems li")) == [
    "You'd finish after your time limit, which is the end of Summer 2027.",
    "12 CP by semester 3: 6 CP missing at the end of Winter 2026/27.",
  ]
  plan_for(tab, "Module 2", "Winter 2026/27")
  plan_for(tab, "Module 3", "Summer 2027")
  expect works(tab) and tab.count(css(".problems li")) == 0

  go_to(tab, "Rules")
  tab.click("A failed elective must be repeated too")
  go_to(tab, "Plan")
  expect not works(tab) and tab.texts(css(".problems li")) == ["Needed, but not planned: Module 4."]
  tab.click("Fill in the rest")
  expect planned_in(tab, "Winter 2026/27") == ["Module 2", "Module 4"]
  expect works(tab) and finish_in(tab)[0] == "Winter 2026/27"
}

test "repeats that can't wait, and a module that's too large, go over her load" {
  var record = one_area(24, [compulsory(1, 12, 1), compulsory(2, 6, 1), compulsory(3, 6, 1)])
  log(edit record, 2, 4, :failed)
  log(edit record, 3, 4, :failed)
  tab = open_record(record, "Plan")
  enter(tab, "Your load, in CP", "10")
  tab.click("Fill in the rest")
  expect planned_in(tab, "Winter 2026/27") == ["Module 2", "Module 3"]
  expect planned_in(tab, "Summer 2027") == ["Module 1"]
  expect tab.count(css(".badge", text: "Over your load")) == 2 and works(tab)
}

test "the plan, its grades, the load and the requirements outlast a reload and a backup" {
  tab = open_record(chain(), "Rules")
  tab.click("Edit Module 3")
  tab.type("Requires credits", "7,5")
  tab.click("Save")
  go_to(tab, "Plan")
  tab.click("Fill in the rest")
  enter(tab, "Expected grade for Module 2", "3,3")
  enter(tab, "Your load, in CP", "22,5")
  if each(false, true) {
    go_to(tab, "Rules")
    erase_and_restore(tab)
    go_to(tab, "Plan")
  }

  tab.reload()
  expect ["Winter 2026/27", "Winter 2027/28", "Summer 2028"].map(it => planned_in(tab, it))
    == [["Module 1"], ["Module 2"], ["Module 3"]]
  expect tab.value("Expected grade for Module 2") == "3.3"
    and tab.value("Your load, in CP") == "22.5"
  expect read_row(tab, "Module 3", "small") == ["6 CP · Requires Module 2, 7.5 CP"]
}

test "exams that she didn't log stay in the semester that's over, until she moves them" {
  tab = filled_example()
  wait(24h * 32)
  left = planned_in(tab, "Winter 2026/27")
  expect left.size == 4 and left.all(it => flags_of(tab, it) == ["No sitting then"])
  expect reasons_of(tab, "Compilers") == ["That semester is over."]
  expect tab.value("Semester for Compilers") == "{Int(fixtures.term(5))}"
  plan_for(tab, "Compilers", "Summer 2027")
  expect flags_of(tab, "Compilers").is_empty()
}

test "Plan warns if the passes to come would leave too many placements" {
  var record = fixtures.settled_out_of_sight()
  record.entries = []
  tab = open_record(record, "Plan")
  expect not tab.has_text(css("main"), "too many possible placements")
  tab.click("Fill in the rest")
  expect tab.has_text(css("main"), "too many possible placements")
}

test "a flagged plan with a long name fits a phone, and its fields aren't squeezed" {
  set_time_limit(120s)
  var record = chain()
  record.program.modules[0].name = "Wahrscheinlichkeitstheorieundstatistikpraktikum"
  for id in 1..=2 { plan(edit record, id, 6) }

  tab = open_record(record, "Plan")
  tab.resize(360, 740)
  expect not tab.overflows_horizontally(css("html"))
  row = tab.bounding_box(css("[data-module='Module 2']"))
  field = tab.bounding_box("Expected grade for Module 2")
  expect field.x + field.width <= row.x + row.width
  expect tab.bounding_box("Semester for Module 2").width >= 160.0
}

test "the areas of a module that isn't planned show whole, on a desktop and on a phone" {
  set_time_limit(120s)
  tab = open_example("Plan")
  tab.resize(each(1280, 360), 740)
  expect not tab.overflows_horizontally(css("[data-module=Bioinformatics] .areas"))
}

test "what a module requires shows whole, whether or not it's planned" {
  set_time_limit(120s)
  tab = open_example("Rules")
  var required = "120 CP"
  if each(false, true) {
    tab.click("Edit Bachelor's Thesis")
    for module in ["Algorithms", "Software Project"] { require_module(tab, module) }

    tab.click("Save")
    required = "Algorithms, Software Project, 120 CP"
  }

  go_to(tab, "Plan")
  expect tab.is_visible("Needed · 15 CP · Requires {required}")
  expect tab.is_visible("Needed · 6 CP · Winter only")
  for is_filled in [false, true] {
    if is_filled { tab.click("Fill in the rest") }
    for width in [360, 390, 1280] {
      tab.resize(width, 740)
      expect not tab.overflows_horizontally(css("html, .exam small"))
    }
  }
}

test "a spare elective whose repeat is due has to be planned, but doesn't hold up her graduation" {
  var record = Record {
    ..one_area(12, [1, 2, 3].map(id => elective(id, 6, [1]))),
    start: fixtures.term(4),
  }

  record.program.standard_semesters = 2
  record.program.exams.repeats_electives = true
  record.program.modules[1].offered = :summer
  log(edit record, 1, 4, :passed, grade: 2.0)
  log(edit record, 2, 4, :failed)
  tab = open_record(record, "Overview")
  expect tab.texts(css(".figure"))[2] == "Winter 2026/27"
  expect tab.has_text(css(".pace"), "Finishing in the standard period takes 6 CP a semester")

  go_to(tab, "Plan")
  expect tab.texts(css(".waiting :is(strong, small):not(.areas)"))
    == ["Module 2", "Needed · 6 CP · Summer only", "Module 3", "6 CP"]
  tab.click("Fill in the rest")
  expect planned_in(tab, "Summer 2027") == ["Module 2"] and tab.count(css(".term .exam")) == 1
  expect works(tab) and finish_in(tab) == ["Summer 2027", "2.0 gut"]
}

test "a plan that works can owe its grade to an exam after the time limit" {
  var record = one_area(6, [elective(1, 6, [1]), elective(2, 6, [1])])
  record.program.max_semesters = 3
  tab = open_record(record, "Plan")
  plan_for(tab, "Module 1", "Winter 2026/27")
  enter(tab, "Expected grade for Module 1", "4.0")
  plan_for(tab, "Module 2", "Summer 2027")
  enter(tab, "Expected grade for Module 2", "1.0")
  expect works(tab) and tab.count(css(".flag")) == 0
  expect finish_in(tab) == ["Winter 2026/27", "1.0 sehr gut"]
}
