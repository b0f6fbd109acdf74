// Ways for page tests to open the page, use it and read it.
import json { Json }
import test_tabs { BrowserTab, css, open_blank_tab }
import ./rules/record { Record }

pub fn open_example(screen: Str, language: Str = "en") -> BrowserTab {
  tab = open_blank_tab()
  tab.set_language(language)
  tab.visit("/")
  tab.click("Explore an example")
  go_to(tab, screen)
  tab
}

pub fn open_record(record: Record, screen: Str, language: Str = "en") -> BrowserTab {
  tab = open_blank_tab()
  tab.set_language(language)
  store(tab, record)
  tab.visit("/")
  go_to(tab, screen)
  tab
}

const slot_key = "degree"

// Saves a record as another tab would. A tab that's frozen doesn't hear of that.
pub fn store(tab: BrowserTab, record: Record, is_heard: Bool = true, edition: Int? = none) {
  text = match edition {
    some(number) => json.fill(`{"record": ?, "edition": ?}`, record, number)
    none => json.fill(`{"record": ?}`, record)
  }

  tab.store(:local, slot_key, text, is_heard: is_heard)
}

// This has the edition as well as the record.
pub fn saved_text(tab: BrowserTab) -> Text? { tab.stored(:local, slot_key) }

data Stored { record: Record }
Stored is Json

pub fn record_in(tab: BrowserTab) -> Record? {
  json.try_decode<Stored>(try saved_text(tab))?.record
}

pub fn go_to(tab: BrowserTab, screen: Str) { tab.click(css("nav a", text: screen)) }

// Picks a requirement in the form for a module, which has to be open.
pub fn require_module(tab: BrowserTab, module: Str) {
  tab.type("Requires modules", module)
  tab.click(css("[role=option]", text: module))
}

pub fn log_exam(tab: BrowserTab, module: Str, outcome: Str, grade: Str = "") {
  tab.click(css("button.log-exam"))
  tab.type(css("dialog select[required]"), module)
  tab.type("What happened", outcome)
  if not grade.is_empty() { tab.type("Grade", grade) }
  tab.click("Save")
}

pub fn plan_for(tab: BrowserTab, module: Str, semester: Str) {
  tab.type("Semester for {module}", semester)
}

// Types in a field that has no form, and so saves on Enter.
pub fn enter(tab: BrowserTab, field: Str, text: Str) {
  tab.type(field, text)
  tab.press_in(field, "enter")
}

// The next three need Rules to be open, except that the first screen can open a backup too.
pub fn erase_record(tab: BrowserTab) {
  tab.click("Erase my record")
  tab.click("Erase")
}

pub fn open_backup(tab: BrowserTab, content: [u8]) {
  tab.add_file("backup.json", "application/json", content)
  tab.type(css("input[type=file]"), "backup.json")
}

pub fn erase_and_restore(tab: BrowserTab) {
  tab.click("Save a backup")
  erase_record(tab)
  expect tab.is_visible("Start your own record")
  open_backup(tab, tab.downloads()[0].body)
}

// The texts of some parts of a module's row, on Modules or on Plan.
pub fn read_row(tab: BrowserTab, module: Str, parts: Str) -> List<Text> {
  tab.texts(css("[data-module=\"{module}\"] :is({parts})"))
}

pub fn flags_of(tab: BrowserTab, module: Str) -> List<Text> { read_row(tab, module, ".badge") }

// Goes to Modules, and gives a module's small print and then its flags.
pub fn standing_of(tab: BrowserTab, module: Str) -> List<Text> {
  go_to(tab, "Modules")
  read_row(tab, module, "small, .badge")
}
