import test_tabs { css }
import ../rules/fixtures { compulsory, pass, with_areas }
import ../visits { go_to, open_example, open_record }

with test_tabs

test "the working shows each step, and follows the rules for rounding" {
  tab = open_example("Grades")
  expect tab.texts(css("tbody td")).filter(it => it != "")[..10] == [
    "Foundations", "51", "1.7857…", "1.7", "47.2%", "Mathematics", "24", "2.5625", "2.5", "22.2%",
  ]
  expect tab.texts(css(".stats dd")) == ["1.8666…", "1.8"]
  go_to(tab, "Rules")
  tab.type("Final grade keeps", "Two decimals")
  tab.type("Final grade rounding", "Round, with 5 going up")
  go_to(tab, "Grades")
  expect tab.texts(css(".stats dd")) == ["1.8666…", "1.87"]
}

test "the ladder and the trial agree with the grade worked out by hand" {
  // The final grade is 1.8 plus a tenth of the open module's.
  var record = with_areas([60], [compulsory(1, 54, 1), compulsory(2, 6, 1)])
  pass(edit record, 1, 2.0)
  tab = open_record(record, "Grades")
  expect tab.texts(css(".rung b")) == ["1.9", "2.0", "2.1", "2.2"]
  expect tab.texts(css(".needed"))
    == ["1.9 or better", "2.9 or better", "3.9 or better", "any pass"]
  tab.type("Grade for the rest", "40")
  expect tab.texts(css(".outcome b")) == ["2.2"]
  tab.type("Module 2", "1.3")
  expect tab.texts(css(".outcome b")) == ["1.9"]
  tab.click(css(".rung b", text: "2.1"))
  expect tab.texts(css(".outcome b")) == ["2.1"] and tab.value("Grade for the rest") == "39"
}
