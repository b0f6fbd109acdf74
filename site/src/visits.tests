// Ways for page tests to open the page.
import json { Json }
import test_tabs { BrowserTab, css, open_blank_tab }
import ./rules/record { Record }

pub fn open_example(screen: Str, language: Str = "en") -> BrowserTab {
  tab = open_blank_tab()
  tab.set_language(language)
  tab.visit("/")
  tab.click("Explore an example")
  go_to(tab, screen)
  tab
}

pub fn open_record(record: Record, screen: Str, language: Str = "en") -> BrowserTab {
  tab = open_blank_tab()
  tab.set_language(language)
  store(tab, record)
  tab.visit("/")
  go_to(tab, screen)
  tab
}

// Saves a record as another tab would. A tab that's frozen doesn't hear of that.
pub fn store(tab: BrowserTab, record: Record, is_heard: Bool = true) {
  tab.store(:local, "degree", json.fill(`{"record": ?}`, record), is_heard: is_heard)
}

data Stored { record: Record }
Stored is Json

pub fn record_in(tab: BrowserTab) -> Record? {
  json.try_decode<Stored>(try tab.stored(:local, "degree"))?.record
}

pub fn go_to(tab: BrowserTab, screen: Str) { tab.click(css("nav a", text: screen)) }

// Picks a requirement in the form for a module, which has to be open.
pub fn require_module(tab: BrowserTab, module: Str) {
  tab.type("Requires modules", module)
  tab.click(css("[role=option]", text: module))
}

pub fn log_exam(tab: BrowserTab, module: Str, outcome: Str, grade: Str = "") {
  tab.click(css("button.log-exam"))
  tab.type(css("dialog select[required]"), module)
  tab.type("What happened", outcome)
  if not grade.is_empty() { tab.type("Grade", grade) }
  tab.click("Save")
}

pub fn plan_for(tab: BrowserTab, module: Str, semester: Str) {
  tab.type("Semester for {module}", semester)
}

// Types in a field that has no form, and so saves on Enter.
pub fn enter(tab: BrowserTab, field: Str, text: Str) {
  tab.type(field, text)
  tab.press_in(field, "enter")
}
