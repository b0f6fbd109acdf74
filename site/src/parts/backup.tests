import test_tabs { BrowserTab, css }
import ../rules/fixtures { elective, with_areas }
import ../visits { log_exam, open_example }

with test_tabs

fn open_file(tab: BrowserTab, content: [u8]) {
  tab.add_file("backup.json", "application/json", content)
  tab.type(css("input[type=file]"), "backup.json")
}

test "a backup brings back all that was erased" {
  tab = open_example("Rules")
  before = tab.stored(:local, "degree")
  tab.click("Save a backup")
  tab.click("Erase my record")
  tab.click("Erase")
  expect tab.is_visible("Start your own record")
  open_file(tab, tab.downloads()[0].body)
  expect tab.is_visible("Save a backup") and tab.stored(:local, "degree") == before
}

test "a damaged file is refused" {
  tab = open_example("Rules")
  without_area = json.encode(with_areas([6], [elective(1, 6, [9])]))
  open_file(tab, without_area.bytes[each(0, 5)..])
  expect tab.is_visible("That file isn't a backup from this page.")
}

test "a damaged record in the browser is reported" {
  tab = open_example("Overview")
  tab.store(:local, "degree", json.fill(`{"record": ?}`, with_areas([6], [elective(1, 6, [9])])))
  tab.reload()
  expect tab.is_visible("The record that's saved in this browser can't be read.")
}

test "a record that was left by mistake can be brought back" {
  tab = open_example("Modules")
  tab.click(each("Undo", "Start my own record"))
  tab.click("Bring back my record")
  expect tab.count(css(".module")) == 23
}

test "one click doesn't erase what she has logged in the example" {
  tab = open_example("Modules")
  log_exam(tab, "Compilers", "Passed", grade: "2.0")
  tab.click("Start my own record")
  tab.reload()
  expect tab.texts(css("[data-module=Compilers] .grade")) == ["2.0"]
}
