// The values that she types outside any form, as the text of their fields.
import json { Json }
import unicode
import ../rules/program { ModuleId, Semesters, StatedCredits, Tries }
import ../rules/record { Record }
import ../rules/refusal { Refusal }
import ../rules/soundness { is_sound }
import ./typed { TypedCredits, TypedGrade, whole_number }

pub type Setting =
  | name
  | tries
  | repeat_within
  | standard_semesters
  | max_semesters
  | leave_limit
  | load
  | expected_grade(ModuleId)

const tries_range = message_of<Tries>()
const semesters_range = message_of<Semesters>()
const credits_range = message_of<StatedCredits>()

// The message after a type's `where`, which Stet gives out only when it refuses to read a value.
fn message_of<T: Json + Owned>() -> Text {
  _ = json.decode<T>("-1") catch error { return "{error.reason}" }
  panic("no setting can be negative")
}

// What to tell her about text that was refused.
pub fn Setting.explain(self, refusal: Refusal) -> Text {
  if refusal != :invalid { return refusal.message }
  advice: Text = match self {
    :name => Refusal.no_name.message
    :tries => or_empty(tries_range)
    :repeat_within | :standard_semesters => semesters_range
    :max_semesters | :leave_limit => or_empty(semesters_range)
    :load => credits_range
    :expected_grade(_) => "Enter a grade from 1.0 to 4.0."
  }

  "{refusal.message} {advice}"
}

fn or_empty(advice: Str) -> Text { "{advice.strip_suffix(".") else advice}, or leave it empty." }

pub fn Setting.text_in(self, record: Record) -> Text {
  rules = record.program
  match self {
    :name => rules.name
    :tries => rules.exams.tries.map(it => "{it}") else ""
    :repeat_within => "{rules.exams.repeat_within}"
    :standard_semesters => "{rules.standard_semesters}"
    :max_semesters => rules.max_semesters.map(it => "{it}") else ""
    :leave_limit => rules.leave.limit.map(it => "{it}") else ""
    :load => "{record.load}"
    :expected_grade(id) => record.planned(id).map(it => "{it.grade}") else ""
  }
}

pub fn Setting.enter(self, edit record: Record, typed: Str) fails Refusal {
  claim if is_sound(old record) { is_sound(record) }
  claim if fails { identical(record, old record) }

  text = unicode.trim(typed)
  edit rules = record.program
  match self {
    :name => rules.name = if text.is_empty() { fail Refusal.invalid } else { text }
    :tries => rules.exams.tries = if text.is_empty() { none } else { tries(text) }
    :repeat_within => rules.exams.repeat_within = semesters(text)
    :standard_semesters => rules.standard_semesters = semesters(text)
    :max_semesters => rules.max_semesters = if text.is_empty() { none } else { semesters(text) }
    :leave_limit => rules.leave.limit = if text.is_empty() { none } else { semesters(text) }
    :load => record.load = TypedCredits.read(text)?.value else fail Refusal.invalid
    :expected_grade(id) =>
      record.expect_grade(id, TypedGrade.read(text)?.value else fail Refusal.invalid)
  }
}

fn tries(text: Str) -> Tries fails Refusal {
  Tries.of(whole_number(text) else fail Refusal.invalid) else fail Refusal.invalid
}

fn semesters(text: Str) -> Semesters fails Refusal {
  Semesters.of(whole_number(text) else fail Refusal.invalid) else fail Refusal.invalid
}
