import test_tabs { css }
import ../visits { go_to, open_example, read_row }

with test_tabs

test "changed rules about attempts and repeats apply at once" {
  tab = open_example("Rules")
  tab.type("Attempts for each exam", "")
  tab.type("A failed exam is repeated", "Within a number of semesters")
  tab.type("Semesters allowed for a repeat", "3")
  go_to(tab, "Modules")
  expect read_row(tab, "Theory of Computation", "small")
    == ["9 CP · No limit on attempts · Due Winter 2027/28"]
}

test "a limit that makes no sense isn't saved" {
  tab = open_example("Rules")
  tab.type("Attempts for each exam", each("0", "three"))
  tab.press("tab")
  tab.reload()
  expect tab.value("Attempts for each exam") == "3"
}

test "a limit that she has typed applies after Back, with the cursor still in it" {
  tab = open_example("Rules")
  tab.type("Attempts for each exam", "2")
  tab.back()
  expect tab.texts(css(".notice h2"))[..2] == ["Theory of Computation", "Probability"]
  expect tab.texts(css(".notice .badge"))[..2] == ["No attempts left", "Last attempt"]
}

test "a reload keeps a limit that she has typed, or the old one if that isn't valid" {
  tab = open_example("Rules")
  (typed, kept) = each(("2", "2"), ("2x", "3"))
  tab.type("Attempts for each exam", typed)
  tab.reload()
  expect tab.value("Attempts for each exam") == kept
}

test "a time limit of two digits is one step of Undo" {
  tab = open_example("Rules")
  field = "Most semesters allowed Höchststudiendauer"
  tab.type(field, "12")
  tab.press("tab")
  tab.click("Undo")
  expect tab.value(field) == "9"
}

test "a semester has one checkpoint at most" {
  tab = open_example("Rules")
  tab.type("Credits due", "45")
  tab.type("By semester", "3")
  tab.click("Add checkpoint")
  tab.click("Remove 120 CP by the end of semester 6")
  expect tab.texts(css(".checkpoint span")) == ["45 CP by the end of semester 3"]
}
