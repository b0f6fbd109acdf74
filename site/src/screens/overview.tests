import test_tabs { BrowserTab, css, wait }
import ../rules/fixtures { compulsory, elective, log, one_area, pass, take_leave, term, with_areas }
import ../rules/program { Module }
import ../rules/record { Record }
import ../visits {
  flags_of, go_to, log_exam, open_example, open_record, plan_for, read_row, standing_of,
}

with test_tabs

test "the example's figures are those worked out by hand" {
  tab = open_example("Overview")

  // The grade is (1.7 × 51 + 2.5 × 24 + 1.3 × 18 + 2.1 × 15) / 108, and the pace is 108 / 4.
  expect tab.texts(css(".figures dd")) == [
    "108 of 180",
    "72 CP to go",
    "1.8 gut",
    "1.4 to 2.8 is still within reach",
    "Winter 2027/28",
    "Semester 7, after the standard period",
  ]
  expect tab.texts(css(".area-2 .block b")) == ["2.7", "3.0", "1.7", ""]

  // Its 27 free credits are measured against the 66 of the largest area.
  expect tab.attribute(css(".area-3 .room"), "style")?.contains("40.909") == true
}

test "a last attempt is highlighted until it's passed" {
  tab = open_example("Overview")
  expect tab.texts(css(".notice h2"))
    == ["Theory of Computation", "Probability", "120 CP by semester 6"]
  expect tab.texts(css(".notice .badge"))
    == ["Last attempt", "Must take next time", "Must take next time", "Credits due"]
  expect tab.is_visible("12 CP missing, due by the end of Summer 2027.")
  tab.click("Log Theory of Computation")
  tab.type("Grade", "3.3")
  tab.click("Save")
  expect tab.texts(css(".notice p"))
    == ["Repeat due by the end of Winter 2026/27.", "3 CP missing, due by the end of Summer 2027."]
}

test "after a last attempt is failed, no graduation or grade is promised" {
  tab = open_example("Overview")
  log_exam(tab, "Theory of Computation", each("Failed", "Unexcused absence"))
  expect tab.texts(css(".grave .badge")) == ["No attempts left"]
  expect tab.texts(css(".figures dd"))[3..]
    == ["", "Not in sight", "A compulsory module has no attempts left"]
}

test "a page that's left open notices the new semester" {
  tab = open_example("Overview")
  wait(24h * 32)
  expect tab.is_visible("Summer 2027 · semester 6")
  expect tab.count(css(".badge", text: "Deadline passed")) == 2
}

test "a finished degree shows its final grade" {
  var record = with_areas([6], [compulsory(1, 6, 1)])
  pass(edit record, 1, 1.3)
  tab = open_record(record, "Overview")
  expect tab.texts(css(".figures dt")) == ["Credits", "Final grade", "Finished"]
  expect tab.texts(css(".figure")) == ["6 of 6", "1.3 sehr gut", "Winter 2024/25"]
}

test "a finished degree isn't asked for another elective" {
  var record = with_areas([6], [elective(1, 6, [1]), elective(2, 6, [1])])
  for number in 1..=3 { log(edit record, 1, number, :failed) }

  notices: List<Text> = ["Another elective will have to take its place."]
  tab = open_record(record, "Overview")
  expect tab.texts(css(".notice p")) == notices
  tab.click(css("button.log-exam"))
  tab.type(css("dialog select[required]"), "Module 2")
  tab.type("Semester", "Summer 2026")
  tab.type("Grade", "2,0")
  tab.click("Save")
  expect tab.is_visible("All done. Herzlichen Glückwunsch!") and tab.count(css(".notice")) == 0
  go_to(tab, "Modules")
  expect flags_of(tab, "Module 1") == ["No attempts left"]
  go_to(tab, "Overview")
  tab.click("Undo")
  expect tab.texts(css(".notice p")) == notices
}

test "no final grade is promised while a spare elective could change it" {
  var record = with_areas([6, 6], [elective(1, 6, [1]), elective(2, 6, [1]), compulsory(3, 6, 2)])
  record.program.modules[2].is_graded = false
  pass(edit record, 1, 4.0)
  tab = open_record(record, "Overview")
  expect tab.texts(css(".figures dd"))[3] == "Your final grade is estimated at 4.0"
  log_exam(tab, "Module 2", "Passed", grade: "1.0")
  expect tab.texts(css(".figures dd"))[2] == "1.0 sehr gut"
}

fn graduation_in(tab: BrowserTab) -> List<Text> { tab.texts(css(".figures dd"))[4..] }

// A bar has no figure of its own under a projected one, so this reads the bars' heights.
fn expect_earned(tab: BrowserTab, percents: [Int]) {
  expect tab.count(css(".bar.earned")) == percents.size
  for at, percent in percents {
    style = tab.attribute(css(".chart li:nth-child({at + 1}) .earned"), "style")
    expect style?.contains(" {percent}%") == true
  }
}

test "a better elective that pushes out an earlier one doesn't put off the graduation" {
  electives = [1, 2, 3].map(id => elective(id, 6, [1]))
  var record = with_areas([12, 12], electives + [compulsory(4, 12, 2)])
  record.start = term(3)
  log(edit record, 1, 3, :passed, grade: 2.0)
  log(edit record, 2, 4, :passed, grade: 3.0)
  tab = open_record(record, "Overview")
  expect graduation_in(tab)[0] == "Summer 2027"
  log_exam(tab, "Module 3", "Passed", grade: "1.0")
  expect tab.texts(css(".figure")) == ["12 of 24", "1.5 sehr gut", "Summer 2027"]
  expect_earned(tab, [25, 50, 50])
  expect tab.has_text(css(".pace"), "averaged 6 CP")
  go_to(tab, "Modules")
  expect tab.has_text(css("[data-module='Module 2']"), "0 of 6 CP count")
}

test "a later, better elective doesn't move a finished degree past the time limit" {
  var record = with_areas([12], [1, 2, 3].map(id => elective(id, 6, [1])))
  record.start = term(2)
  record.program.standard_semesters = 2
  record.program.max_semesters = 3
  log(edit record, 1, 2, :passed, grade: 2.0)
  log(edit record, 2, 3, :passed, grade: 3.0)
  log(edit record, 3, 5, :passed, grade: 1.0)
  tab = open_record(record, "Overview")
  expect tab.texts(css(".figure"))[1] == "1.5 sehr gut"
  expect graduation_in(tab) == ["Winter 2025/26", "Semester 2, within the standard period"]
}

test "an earlier semester's modules are placed as they would have been then" {
  var record =
    with_areas([6, 6], [elective(1, 6, [1, 2]), elective(2, 6, [1]), elective(3, 6, [2])])
  record.start = term(3)
  log(edit record, 1, 3, :passed, grade: 3.0)
  log(edit record, 2, 4, :passed, grade: 1.0)
  log(edit record, 3, 5, :passed, grade: 1.0)
  tab = open_record(record, "Overview")
  expect tab.texts(css(".bar.earned b")) == ["6", "12", "12"]
  expect tab.texts(css(".figure")) == ["12 of 12", "1.0 sehr gut", "Summer 2026"]
}

// Her time limit ends in the summer, and her last elective is offered only in winter.
fn counting_on_winter() -> Record {
  var record = with_areas([18], [1, 2, 3].map(id => elective(id, 6, [1])))
  record.start = term(3)
  record.program.standard_semesters = 4
  record.program.max_semesters = 4
  record.program.modules[2].offered = :winter
  log(edit record, 1, 3, :passed, grade: 2.0)
  log(edit record, 2, 4, :passed, grade: 2.0)
  record
}

test "an elective that she can't do without is due by the time limit" {
  tab = open_record(counting_on_winter(), "Overview")
  expect tab.texts(css(".notice .badge")) == ["Must take next time", "Credits due"]
  expect tab.texts(css(".notice p"))[0]
    == "Your time limit is the end of Summer 2027. Your only sitting before then is in Winter 2026/27. Or list another elective in Rules."
  expect graduation_in(tab)[0] == "Winter 2026/27"
  go_to(tab, "Modules")
  expect flags_of(tab, "Module 3") == ["Must take next time"]
}

test "graduation waits for an elective that she can't do without, until she lists another" {
  tab = open_record(counting_on_winter(), "Overview")
  log_exam(tab, "Module 3", "Failed")
  expect graduation_in(tab) == ["Winter 2027/28", "Semester 5, past your time limit"]
  expect tab.texts(css(".notice .badge")) == ["No sitting left in time", "Credits due"]
  go_to(tab, "Modules")
  expect flags_of(tab, "Module 3") == ["No sitting left in time"]

  go_to(tab, "Rules")
  tab.click("Add module")
  tab.type("Name", "Module 4")
  tab.type("Credit points", "6")
  tab.click("Save")
  go_to(tab, "Modules")
  expect flags_of(tab, "Module 3").is_empty()
  go_to(tab, "Overview")
  expect tab.texts(css(".notice .badge")) == ["Credits due"]
  expect graduation_in(tab)[0] == "Winter 2026/27"
}

// A repeat is due in the summer, for which she has asked for leave.
fn repeating_into_leave(is_approved: Bool, pauses_repeats: Bool) -> Record {
  var record = with_areas([6], [compulsory(1, 6, 1)])
  record.start = term(3)
  record.program.exams.repeat = :within
  record.program.leave.pauses_repeats = pauses_repeats
  log(edit record, 1, 4, :failed)
  take_leave(edit record, 6, is_approved: is_approved)
  record
}

test "the last sitting before leave is flagged" {
  tab = open_record(repeating_into_leave(true, false), "Overview")
  expect tab.texts(css(".notice .badge")) == ["Last sitting before leave"]
  expect tab.count(css(".notice .badge.warning")) == 1 and tab.count(css(".grave")) == 0
  expect tab.texts(css(".notice p")) == [
    "Repeat due by the end of Summer 2027. Your last sitting before your leave is in Winter 2026/27.",
  ]
  go_to(tab, "Modules")
  expect flags_of(tab, "Module 1") == ["Last sitting before leave"]
}

test "leave that's only requested, or that moves the repeat, brings no flag" {
  (is_approved, due) = each((false, "Summer 2027"), (true, "Winter 2027/28"))
  tab = open_record(repeating_into_leave(is_approved, is_approved), "Overview")
  expect tab.count(css(".notice")) == 0
  expect standing_of(tab, "Module 1") == ["6 CP · 2 attempts left · Due {due}"]
}

test "a plan adds one line under her graduation, which links to it" {
  tab = open_example("Overview")
  (figures, notices) = (tab.texts(css(".figures dd")), tab.texts(css(".notice")))
  expect not tab.has_text(css("main"), "plan")
  go_to(tab, "Plan")
  tab.click("Fill in the rest")
  go_to(tab, "Overview")
  expect tab.texts(css(".figures dd")) == figures + ["By your plan: Winter 2027/28"]
  expect tab.texts(css(".notice")) == notices

  tab.click("By your plan: Winter 2027/28")
  plan_for(tab, "Bachelor's Thesis", "Winter 2026/27")
  go_to(tab, "Overview")
  expect tab.texts(css(".figures dd")) == figures + ["Your plan needs attention"]
  expect tab.texts(css(".notice")) == notices
  tab.click("Your plan needs attention")
  expect tab.texts(css("h1")) == ["Plan"]
}

test "a finished degree has no line about an empty plan, though Plan says that it works" {
  tab = open_example("Plan")
  open = tab.texts(css(".waiting strong"))
  if each(false, true) { tab.click("Fill in the rest") }
  for module in open { log_exam(tab, module, "Passed", grade: "2.0") }

  expect tab.is_visible("Your plan works")
  go_to(tab, "Overview")
  expect tab.is_visible("Finished") and not tab.has_text(css("main"), "plan")
}

test "a finished degree still has the line while an exam is planned" {
  var record = with_areas([6], [elective(1, 6, [1]), elective(2, 6, [1])])
  pass(edit record, 1, 2.0)
  fixtures.plan(edit record, 2, 6)
  tab = open_record(record, "Overview")
  expect tab.texts(css(".by-plan")) == ["By your plan: Winter 2024/25"]
}

test "the gravest notice comes first, and each says what she can do" {
  record = one_area(24, [
    Module { ..compulsory(1, 6, 1), pass_by: 2 },
    Module { ..compulsory(2, 6, 1), pass_by: 3, offered: :summer },
    Module { ..compulsory(3, 6, 1), tries: 1 },
    Module { ..compulsory(4, 6, 1), tries: 1, pass_by: 6 },
  ])
  expect open_record(record, "Overview").texts(css(".notice :is(h2, .badge, p)")) == [
    "Module 1",
    "Deadline passed",
    "Pass due by the end of Summer 2026. Log the result if you sat it, and otherwise talk to your examination office.",
    "Module 2",
    "No sitting left in time",
    "Pass due by the end of Winter 2026/27. Its next regular sitting is in Summer 2027, so ask about a resit or more time.",
    "Module 3",
    "Last attempt",
    "It's next offered in Winter 2026/27.",
    "Module 4",
    "Last attempt",
    "Pass due by the end of Summer 2028. It's next offered in Winter 2026/27.",
  ]
}

test "an elective that she can't do without has no flag while there's a spare one" {
  var record = one_area(12, [elective(1, 6, [1]), elective(2, 6, [1]), elective(3, 3, [1])])
  record.program.max_semesters = 4
  record.program.modules[1].offered = :winter
  log(edit record, 1, 4, :passed, grade: 2.0)
  tab = open_record(record, "Overview")
  expect tab.texts(css(".notice :is(h2, p)"))
    == ["Finish by semester 4", "6 CP missing, due by the end of Summer 2027."]

  go_to(tab, "Rules")
  tab.click("Edit Module 3")
  tab.click("Delete")
  go_to(tab, "Overview")
  expect tab.texts(css(".notice :is(h2, .badge)"))
    == ["Module 2", "Must take next time", "Finish by semester 4", "Credits due"]
}

test "an extra graded pass pushes out an ungraded one, even in a finished degree" {
  modules = [
    compulsory(1, 6, 1),
    Module { ..elective(2, 6, [2]), is_graded: false },
    elective(3, 6, [2]),
  ]
  var record = Record { ..with_areas([6, 6], modules), start: term(3) }
  log(edit record, 1, 3, :passed, grade: 1.0)
  log(edit record, 2, 4, :passed)
  tab = open_record(record, "Overview")
  expect tab.texts(css(".figure")) == ["12 of 12", "1.0 sehr gut", "Summer 2026"]
  log_exam(tab, "Module 3", "Passed", grade: "4,0")
  expect tab.texts(css(".figure")) == ["12 of 12", "2.5 gut", "Summer 2026"]
  go_to(tab, "Modules")
  expect read_row(tab, "Module 2", "small")
    == ["0 of 6 CP count, as there's no more room for electives"]
}

test "an area needs all its compulsory modules, even if it states fewer credits" {
  record = Record { ..with_areas([12], [compulsory(1, 9, 1), compulsory(2, 9, 1)]), start: term(5) }
  tab = open_record(record, "Rules")
  expect tab.is_visible("Its compulsory modules come to 18 CP, so that's what you need.")
  go_to(tab, "Overview")
  expect tab.texts(css(".figure")) == ["0 of 18", "None yet", "Summer 2029"]
  expect tab.texts(css(".pace")) == ["Until you've finished a semester, this assumes 3 CP in each."]
}
