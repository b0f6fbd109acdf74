// A form never takes one module or area for another, whatever another tab does while it's open.
import json
import test_tabs { BrowserTab, css, open_tab }
import ../rules/fixtures { elective, log, with_areas }
import ../rules/program { Area, AreaId, Module }
import ../rules/record { Record }
import ../visits {
  erase_record, go_to, open_backup, open_record, record_in, require_module, saved_text, store,
}

with test_tabs

// Each way in which a form can name a module or an area.
table Use           | is_module: Bool {
  new_entry         | true
  moved_entry       | true
  own_module        | true
  new_requirement   | true
  added_requirement | true
  own_area          | false
  new_module_in     | false
  added_area        | false
}

// Opens a form that names the module or the area called Target, and fills it in.
fn fill_in(tab: BrowserTab, use: Use) {
  match use {
    :new_entry => {
      go_to(tab, "Modules")
      tab.click("Log Target")
      tab.type("Grade", "1,3")
    }
    :moved_entry => {
      go_to(tab, "Log")
      tab.click(css(".event.failed"))
      tab.type(css("dialog select[required]"), "Target")
    }
    :own_module => {
      tab.click("Edit Target")
      tab.type("Credit points", "9")
    }
    :own_area => {
      tab.click("Edit the area Target")
      tab.type("Credits needed", "9")
    }
    :new_requirement | :new_module_in => {
      tab.click("Add module")
      tab.type("Name", "Logic")
    }
    :added_requirement | :added_area => tab.click("Edit Module 1")
  }

  if use is :new_requirement | :added_requirement { require_module(tab, "Target") }
  if use is :new_module_in | :added_area { tab.click(css("dialog label", text: "Target")) }
}

fn add(tab: BrowserTab, use: Use, name: Str) {
  tab.click(if use.is_module { "Add module" } else { "Add area" })
  tab.type("Name", name)
  tab.click("Save")
}

fn edit_target(tab: BrowserTab, use: Use) {
  tab.click(if use.is_module { "Edit Target" } else { "Edit the area Target" })
}

fn without_target() -> Record {
  var record = with_areas([6], [elective(1, 6, [1])])
  log(edit record, 1, 1, :failed)
  record
}

fn with_second(name: Str) -> Record {
  var record = without_target()
  record.program.areas.push(Area { id: AreaId(2), name, credits: 6 })
  record.program.modules.push(Module { ..elective(2, 6, [1]), name })
  record
}

type Removal = delete | undo | open_backup

test "a form is refused if what it names has gone, whatever has been added since" {
  set_time_limit(120s)
  use = Use.all[each(0..Use.all.size)]
  (removal, added) = each<(Removal, Text?)>(
    (:delete, none),
    (:delete, some("Other")),
    (:delete, some("Target")),
    (:undo, some("Target")),
    (:open_backup, none),
  )

  other =
    open_record(if removal == :undo { without_target() } else { with_second("Target") }, "Rules")
  if removal == :undo { add(other, use, "Target") }
  tab = open_tab("/?screen=rules")
  fill_in(tab, use)
  match removal {
    :delete => {
      edit_target(other, use)
      other.click("Delete")
    }
    :undo => other.click("Undo")
    :open_backup => {
      open_backup(other, json.encode(with_second("Other")))
      other.click("Replace")
    }
  }

  if added is some(name) { add(other, use, name) }
  before = saved_text(other)
  tab.click("Save")
  expect saved_text(other) == before
  expect tab.has_text(
    css("dialog [role=alert]"),
    if removal == :open_backup { "replaced" } else { "deleted" },
  )
}

test "a form is saved if what it names is still there, or is back" {
  set_time_limit(120s)
  use = Use.all[each(0..Use.all.size)]
  other = open_record(with_second("Target"), "Rules")
  tab = open_tab("/?screen=rules")
  fill_in(tab, use)
  edit_target(other, use)
  if use is :own_module | :own_area or each(false, true) {
    other.click("Delete")
    other.click("Undo")
  } else {
    other.type("Name", "Renamed")
    other.click("Save")
  }

  add(other, use, "Other")
  before = saved_text(other)
  tab.click("Save")
  expect tab.count(css("dialog")) == 0 and saved_text(other) != before
}

test "a form is refused even if its tab hasn't heard of the deletion or the other record" {
  tab = open_record(with_second("Target"), "Rules")
  fill_in(tab, :new_entry)
  if each(false, true) {
    store(tab, without_target(), is_heard: false)
  } else {
    store(tab, with_second("Other"), is_heard: false, edition: 7)
  }

  tab.click("Save")
  expect tab.has_text(css("dialog [role=alert]"), "in another tab")
  expect record_in(tab)?.entries.size == 1
}

test "a form shows what has been deleted, and is saved once she has taken that out" {
  use = each(Use.new_entry, Use.added_requirement, Use.added_area)
  tab = open_record(with_second("Target"), "Rules")
  fill_in(tab, use)
  store(tab, without_target())
  expect tab.has_text(css("dialog"), if use.is_module { "Deleted module" } else { "Deleted area" })
  match use {
    :new_entry => tab.type(css("dialog select[required]"), "Module 1")
    :added_requirement => tab.click("Remove: Deleted module")
    else => tab.click("Deleted area")
  }

  tab.click("Save")
  expect tab.count(css("dialog")) == 0
}

test "the form for an entry goes with an erased record, and logs nothing in the next one" {
  other = open_record(with_second("Target"), "Rules")
  tab = open_tab("/")
  fill_in(tab, :new_entry)
  erase_record(other)
  expect tab.is_visible("Start your own record") and tab.count(css("dialog")) == 0

  other.click("Explore an example")
  before = record_in(other) else panic("the example is saved")
  tab.type("What happened", "Excused withdrawal")
  tab.type(css("dialog select[required]"), "Robotics")
  tab.click("Save")
  expect tab.has_text(css("dialog [role=alert]"), "replaced") and record_in(tab) == before
}

test "new leave names nothing in the record, so it's saved even if that has been replaced" {
  other = open_record(without_target(), "Rules")
  tab = open_tab("/?screen=log")
  tab.click("Add leave")
  open_backup(other, json.encode(with_second("Other")))
  other.click("Replace")
  tab.click("Save")
  expect record_in(tab)?.leaves.size == 1 and record_in(tab)?.program.modules.size == 2
}
