import test_tabs { BrowserTab, css }
import ../rules/fixtures { elective, with_areas }
import ../visits {
  erase_and_restore, erase_record, go_to, log_exam, open_backup, open_example, open_record,
  read_row, record_in, saved_text, store,
}

with test_tabs

test "a backup brings back all that was erased" {
  tab = open_example("Rules")
  before = record_in(tab) else panic("the example is saved")
  erase_and_restore(tab)
  expect tab.is_visible("Save a backup") and record_in(tab) == before
}

test "a damaged file is refused" {
  tab = open_example("Rules")
  without_area = json.encode(with_areas([6], [elective(1, 6, [9])]))
  open_backup(tab, without_area.bytes[each(0, 5)..])
  expect tab.is_visible("That file isn't a backup from this page.")
}

test "a damaged record in the browser is reported" {
  tab = open_example("Overview")
  store(tab, with_areas([6], [elective(1, 6, [9])]))
  tab.reload()
  expect tab.is_visible("The record that's saved in this browser can't be read.")
}

test "a record that was left by mistake can be brought back" {
  tab = open_example("Modules")
  tab.click(each("Undo", "Start my own record"))
  tab.click("Bring back my record")
  expect tab.count(css(".module")) == 23
}

test "an erased record can be brought back after a look at the example" {
  tab = open_record(with_areas([6], []), "Rules")
  erase_record(tab)
  tab.click("Explore an example")
  tab.click("Undo")
  if tab.is_visible("Bring back my record") { tab.click("Bring back my record") }
  expect tab.value("Degree program") == "B.Sc. Testing"
}

test "one click doesn't erase what she has logged in the example" {
  tab = open_example("Modules")
  log_exam(tab, "Compilers", "Passed", grade: "2.0")
  tab.click("Start my own record")
  tab.reload()
  expect read_row(tab, "Compilers", ".grade") == ["2.0"]
}

type Work = result | leave | setting
type Replacement = own_record | erasing | backup

fn do_work(tab: BrowserTab, work: Work) {
  match work {
    :result => log_exam(tab, "Compilers", "Failed")
    :leave => {
      go_to(tab, "Log")
      tab.click("Add leave")
      tab.click("Save")
    }
    :setting => tab.click("Moves deadlines for repeats")
  }

  go_to(tab, "Rules")
}

fn ask_for(tab: BrowserTab, replacement: Replacement) {
  match replacement {
    :own_record => tab.click("Start my own record")
    :erasing => tab.click("Erase my record")
    :backup => open_backup(tab, json.encode(with_areas([6], [])).bytes)
  }
}

test "whatever she has entered is replaced only once she agrees" {
  tab = open_example("Rules")
  do_work(tab, Work.all[each(0..Work.all.size)])
  before = saved_text(tab)
  replacement = Replacement.all[each(0..Replacement.all.size)]
  ask_for(tab, replacement)
  expect saved_text(tab) == before
  tab.click("Cancel")
  expect saved_text(tab) == before
  ask_for(tab, replacement)
  tab.click(if replacement == :backup { "Replace" } else { "Erase" })
  expect saved_text(tab) != before
}
