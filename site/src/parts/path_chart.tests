import test_tabs { css }
import ../rules/fixtures { compulsory, log, pass, take_leave, term, with_areas }
import ../rules/program { Module }
import ../rules/record { Record }
import ../visits { open_example, open_record }

test "the chart has the credits so far, and then the projection" with test_tabs {
  tab = open_example("Overview")
  expect tab.texts(css(".bar.earned b")) == ["30", "60", "60", "90", "108"]
  expect tab.texts(css(".projected b")) == ["135", "162", "180"]
  expect tab.attribute(css(".present .earned"), "style")?.contains("60%") == true
  expect tab.texts(css(".boundary abbr")) == ["S27", "W28"]
  expect tab.texts(css(".chart small")) == ["leave", "now", "standard", "finish", "limit"]
  expect tab.has_text(css(".pace"), "averaged 27 CP") and tab.has_text(css(".pace"), "takes 36 CP")
}

test "during leave, the needed pace is for the semesters after it" with test_tabs {
  var record = with_areas([60], [compulsory(1, 30, 1), compulsory(2, 24, 1), compulsory(3, 6, 1)])
  pass(edit record, 1, 2.0)
  take_leave(edit record, 5)
  log(edit record, 2, 5, :passed)
  expect open_record(record, "Overview").has_text(css(".pace"), "3 CP a semester, once you're back")
}

// She has 12 of 24 CP after one semester, and her last module is offered only in summer.
fn waiting_for_summer() -> Record {
  modules = [
    compulsory(1, 12, 1),
    compulsory(2, 6, 1),
    Module { ..compulsory(3, 6, 1), offered: :summer },
  ]
  var record = Record { ..with_areas([24], modules), start: term(4) }
  log(edit record, 1, 4, :passed, grade: 2.0)
  record
}

test "the bars wait for an exam that's offered later, and go on to the finish" with test_tabs {
  tab = open_record(waiting_for_summer(), "Overview")
  expect tab.texts(css(".chart li"))[..3] == ["12 S26", "18 W26 now", "24 S27 finish"]
}

test "no pace is given for a standard period in which an exam has no sitting left" with test_tabs {
  var record = waiting_for_summer()
  (semesters, remark) = each(
    (3, "Finishing in the standard period takes 6 CP a semester, starting with this one."),
    (2, "Module 3 has no sitting left in the standard period."),
  )
  record.program.standard_semesters = semesters
  expect open_record(record, "Overview").texts(css(".pace"))
    == ["You've averaged 12 CP a semester. {remark}"]
}

test "every such exam is named, until the standard period is over" with test_tabs {
  var record = waiting_for_summer()
  record.program.modules[1].offered = :summer
  (semesters, remark) =
    each((2, " Module 2 and Module 3 have no sitting left in the standard period."), (1, ""))
  record.program.standard_semesters = semesters
  expect open_record(record, "Overview").texts(css(".pace"))
    == ["You've averaged 12 CP a semester.{remark}"]
}

test "such an exam is named even before she has a pace" with test_tabs {
  var record = Record { ..waiting_for_summer(), start: term(5), entries: [] }
  record.program.standard_semesters = 1
  expect open_record(record, "Overview").has_text(css(".pace"), "Module 3 has no sitting left")
}

test "such an exam's long name fits a phone" with test_tabs {
  set_time_limit(120s)
  var record = waiting_for_summer()
  record.program.standard_semesters = 2
  record.program.modules[2].name = "Wahrscheinlichkeitstheorieundstatistikvertiefungspraktikum"
  tab = open_record(record, "Overview")
  tab.resize(360, 740)
  expect not tab.overflows_horizontally(css(".pace"))
}
