// What has to hold for every form. A new form gets a row in `Form`.
import random
import test_tabs { BrowserTab, css }
import ../rules/drawn
import ../rules/fixtures { elective, log, take_leave, with_areas }
import ../rules/record { Record }
import ../visits { go_to, log_exam, open_example, open_record, read_row, saved_text, store }

with test_tabs

table Form | screen: Str | opener: Str {
  entry    | "Log"       | ".event.failed"
  leave    | "Log"       | ".event.leave"
  area     | "Rules"     | "[aria-label='Edit the area Area 2']"
  module   | "Rules"     | "[aria-label='Edit Module 2']"
}

fn with_one_of_each() -> Record {
  var record = with_areas([6, 6], [elective(1, 6, [1]), elective(2, 6, [1, 2])])
  log(edit record, 1, 1, :failed)
  take_leave(edit record, 2, is_approved: false)
  record
}

// The record with a change to what this form shows.
fn changed_in(form: Form) -> Record {
  var record = with_one_of_each()
  match form {
    :entry => record.entries[0].note = "Appeal lodged"
    :leave => record.leaves[0].is_approved = true
    :area => record.program.areas[1].weight = 2
    :module => record.program.modules[1].pinned = record.program.areas[0].id
  }

  record
}

test "a form is refused just if another tab has changed what it shows" {
  (form, changed) = (Form.all[each(0..Form.all.size)], Form.all[each(0..Form.all.size)])
  tab = open_record(with_one_of_each(), form.screen)
  tab.click(css(form.opener))
  store(tab, changed_in(changed))
  before = saved_text(tab)
  tab.click(each("Save", "Delete"))
  if changed == form {
    expect saved_text(tab) == before
    expect tab.has_text(css("dialog"), "That has been changed in another tab.")
  } else {
    expect tab.count(css("dialog")) == 0
  }
}

test "saving a form as it was opened changes nothing" {
  set_time_limit(120s)
  var rng = random.new(each(1..=6)), record = drawn.record(:mixed, edit rng)
  take_leave(edit record, 2, is_approved: rng.chance(0.5))
  drawn.extend_some(edit record, edit rng)
  tab = open_record(record, "Log")
  save_untouched(tab, css(".event.leave"))
  for entry in record.entries {
    save_untouched(tab, css(".event strong", text: "Module {entry.module}"))
  }

  go_to(tab, "Rules")
  for area in record.program.areas { save_untouched(tab, "Edit the area {area.name}") }

  for module in record.program.modules { save_untouched(tab, "Edit {module.name}") }
}

fn save_untouched(tab: BrowserTab, opener: Str) {
  tab.click(opener)
  tab.click("Save")
  expect tab.count(css("dialog")) == 0 and tab.is_disabled("Undo")
}

test "a grade and credits can be typed as a German transcript prints them" {
  (language, grade, credits) = each(("en", "1,3", "7,5"), ("de", "1.3", "7.5"))
  tab = open_example("Log", language: language)
  log_exam(tab, "Computer Networks", "Passed", grade: grade)
  expect tab.texts(css(".present .event")) == ["Computer Networks Passed with 1.3 · attempt 1"]

  go_to(tab, "Rules")
  tab.click("Add module")
  tab.type("Name", "Logic")
  tab.type("Credit points", credits)
  tab.click("Save")
  go_to(tab, "Modules")
  expect read_row(tab, "Logic", "small") == ["7.5 CP · 3 attempts left"]
}

// Every field that takes a fraction, with how it's reached and how it's saved.
table Fraction   | key: Str           | saver: Str       | opener: Str                           | label: Str {
  grade          | "grade"            | "Save"           | "button.log-exam"                     | "Grade"
  area_credits   | "credits"          | "Save"           | "[aria-label='Edit the area Area 2']" | "Credits needed"
  area_weight    | "weight"           | "Save"           | "[aria-label='Edit the area Area 2']" | "Weight in the grade 2 counts double, and 0 not at all."
  module_credits | "credits"          | "Save"           | "[aria-label='Edit Module 2']"        | "Credit points"
  module_weight  | "weight"           | "Save"           | "[aria-label='Edit Module 2']"        | "Weight in the grade"
  required       | "requires_credits" | "Save"           | "[aria-label='Edit Module 2']"        | "Requires credits"
  checkpoint     | "credits"          | "Add checkpoint" | "h1"                                  | "Credits due"
}

// Presses each key in turn, and says whether that saved 2.5 in this field.
fn saves_keys(field: Fraction, language: Str, keys: Str) -> Bool {
  tab = open_record(with_one_of_each(), "Rules", language: language)
  tab.click(css(field.opener))
  if field == :grade { tab.type(css("dialog select[required]"), "Module 2") }
  if field == :checkpoint { tab.type("By semester", "2") }
  tab.type(field.label, "")
  for key in keys.chars { tab.press_in(field.label, "{key}") }

  tab.click(field.saver)
  is_saved = saved_text(tab)?.contains("\"{field.key}\":2.5") == true
  expect is_saved != tab.is_disabled("Undo")
  is_saved
}

test "every fraction takes a comma or a point, in any language" {
  set_time_limit(120s)
  field = Fraction.all[each(0..Fraction.all.size)]
  expect saves_keys(field, each("en", "de", "ar-EG"), each("2,5", "2.5"))
}

test "spaces around a number don't matter" {
  tab = open_example("Log")
  log_exam(tab, "Compilers", "Passed", grade: " 1,3 ")
  expect tab.texts(css(".present .event")) == ["Compilers Passed with 1.3 · attempt 1"]
}

test "a comma doesn't let in what isn't a number, or may be thousands" {
  set_time_limit(120s)
  field = Fraction.all[each(0..Fraction.all.size)]
  expect not saves_keys(field, "en", each("2,5,0", "2,500"))
}
