import test_tabs { css }
import ../rules/fixtures { compulsory, log, pass, take_leave, with_areas }
import ../visits { open_example, open_record }

test "the chart has the credits so far, and then the projection" with test_tabs {
  tab = open_example("Overview")
  expect tab.texts(css(".bar.earned b")) == ["30", "60", "60", "90", "108"]
  expect tab.texts(css(".projected b")) == ["135", "162", "180"]
  expect tab.attribute(css(".present .earned"), "style")?.contains("60%") == true
  expect tab.texts(css(".boundary abbr")) == ["S27", "W28"]
  expect tab.texts(css(".chart small")) == ["leave", "now", "standard", "finish", "limit"]
  expect tab.has_text(css(".pace"), "averaged 27 CP") and tab.has_text(css(".pace"), "takes 36 CP")
}

test "during leave, the needed pace is for the semesters after it" with test_tabs {
  var record = with_areas([60], [compulsory(1, 30, 1), compulsory(2, 24, 1), compulsory(3, 6, 1)])
  pass(edit record, 1, 2.0)
  take_leave(edit record, 5)
  log(edit record, 2, 5, :passed)
  expect open_record(record, "Overview").has_text(css(".pace"), "3 CP a semester, once you're back")
}
