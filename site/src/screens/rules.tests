import test_tabs { css, open_tab }
import ../rules/fixtures { with_areas }
import ../rules/record { Record }
import ../rules/semester { summer }
import ../visits { go_to, log_exam, open_example, open_record, record_in, require_module }

with test_tabs

test "a new student enters an area and a module, and logs her first pass" {
  tab = open_tab("/")
  tab.click("Enter my program's rules")
  expect tab.is_disabled("Add module")
  tab.click("Add area")
  tab.click("Save")
  expect tab.is_visible("Give it a name.")
  tab.type("Name", "Basics")
  tab.click("Save")
  tab.click("Add module")
  tab.type("Name", "Statistics")
  tab.type("Credit points", "7.5")
  tab.click("Save")
  expect tab.is_visible("Choose at least one area where it can count.")
  tab.click("Basics")
  tab.click("Save")
  log_exam(tab, "Statistics", "Passed", grade: "1.7")
  go_to(tab, "Modules")
  expect tab.texts(css(".filled")) == ["7.5 of 30 CP"]
}

test "a form that's abandoned leaves nothing behind" {
  tab = open_example("Rules")
  tab.click("Edit Databases")
  tab.type("Credit points", "12")
  tab.press("escape")
  tab.click("Edit Databases")
  expect tab.value("Credit points") == "6.0"
}

test "deleting a module asks about its entries, and an area that's in use stays" {
  tab = open_example("Rules")
  tab.click("Edit Analysis")
  tab.click("Delete")
  expect tab.is_visible("This also deletes 2 entries from your log.")
  tab.click("Delete module")
  expect tab.count(css("tbody tr")) == 22
  tab.click("Edit the area Thesis")
  tab.click("Delete")
  expect tab.has_text(css("dialog"), "Some modules can count only in this area.")
  expect tab.has_text(css("main"), "180 CP in all")
}

test "going further and further back for the first semester can't lock her out" {
  tab = open_record(Record { ..with_areas([6], []), start: summer(1905) }, "Rules")
  tab.type("First semester", "Summer 1900")
  tab.type("First semester", "Winter 1899/00")
  expect tab.is_visible("Semesters before Summer 1900 or after Summer 2200 can't be saved.")
  tab.reload()
  expect tab.is_visible("Edit the area Area 1")
  expect tab.value("First semester") == "{Int(summer(1900))}"
}

test "requirements are saved, a circle is refused, and they can be taken away" {
  tab = open_example("Rules")
  tab.click("Edit Bachelor's Thesis")
  expect tab.value("Requires credits") == "120.0"
  require_module(tab, "Robotics")
  require_module(tab, "Compilers")
  tab.type("Requires credits", "")
  tab.click("Save")

  tab.click("Edit Compilers")
  require_module(tab, "Bachelor's Thesis")
  tab.click("Save")
  expect tab.has_text(css("dialog"), "That would make a circle of requirements")

  tab.reload()
  tab.click("Edit Bachelor's Thesis")
  expect tab.texts(css(".chip")) == ["Robotics ×", "Compilers ×"]
  expect tab.value("Requires credits") == ""
  tab.click("Remove: Robotics")
  tab.click("Save")
  tab.click("Edit Bachelor's Thesis")
  expect tab.texts(css(".chip")) == ["Compilers ×"]
}

test "a later start, a name that's taken and a compulsory module in three areas are refused" {
  tab = open_example("Rules")
  before = record_in(tab) else panic("the example is saved")
  tab.type("First semester", "Summer 2025")
  expect tab.is_visible("That would put a result or a leave before your first semester.")
  expect tab.value("First semester") == "{Int(summer(2024))}"

  tab.click("Edit Robotics")
  tab.type("Name", "compilers")
  tab.click("Save")
  expect tab.is_visible("That name is already in use.")
  tab.click("Cancel")

  tab.click("Edit Game Theory")
  tab.click(css("dialog label", text: "Compulsory"))
  tab.click("Save")
  expect tab.is_visible("A compulsory module belongs to exactly one area.")
  expect record_in(tab) == before
}
