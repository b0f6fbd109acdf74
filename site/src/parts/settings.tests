import test_tabs { css }
import ../visits { go_to, open_example }

with test_tabs

test "changed rules about attempts and repeats apply at once" {
  tab = open_example("Rules")
  tab.type("Attempts for each exam", "")
  tab.type("A failed exam is repeated", "Within a number of semesters")
  tab.type("Semesters allowed for a repeat", "3")
  go_to(tab, "Modules")
  expect tab.texts(css("[data-module='Theory of Computation'] small"))
    == ["9 CP · No limit on attempts · Due Winter 2027/28"]
}

test "a limit that makes no sense isn't saved" {
  tab = open_example("Rules")
  tab.type("Attempts for each exam", each("0", "three"))
  tab.press("tab")
  tab.reload()
  expect tab.value("Attempts for each exam") == "3"
}

test "a semester has one checkpoint at most" {
  tab = open_example("Rules")
  tab.type("Credits due", "45")
  tab.type("By semester", "3")
  tab.click("Add checkpoint")
  tab.click("Remove 120 CP by the end of semester 6")
  expect tab.texts(css(".checkpoint span")) == ["45 CP by the end of semester 3"]
}
