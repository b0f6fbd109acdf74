// The record as it's saved in the browser. Every change goes through here, and can be undone.
//
// A screen draws `figures`. What changes the record depends on where she does it:
// - a button, a switch or a select calls `change`;
// - a form has a `Form`, and calls its `submit`;
// - a field that's in no form is a `SavedField`.
import clock { random_id }
import json { Json }
import locale
import storage
import time
import extra/undo
import widgets/toasts
import ./rules/ids { RandomId, most_random_ids }
import ./rules/original { Original }
import ./rules/progress
import ./rules/record { Record }
import ./rules/refusal { Refusal }
import ./rules/semester { Semester }
import ./rules/soundness { is_sound }

// Two records can have the same ids, so each gets a random edition that tells them apart.
const most_editions = 1 << 50
type Edition = Int where 1 <= it <= most_editions

// Whatever is saved or can be undone to is sound, so the next load won't refuse it. Every change
// has to prove this, even one that's added later, and saved text is tested for it as it's read.
type Saved { record: Record? = none, edition: Edition? = none }
  claim if @record is some(record) { is_sound(record) }

Saved is Json

var history = undo.History<Saved>.new(max_steps: 100)

// Where the step of Undo began that's still being added to, as it is while she types in a field.
var step_start: Saved? = none

pub var today = present_semester()

live slot = storage.slot("degree", Saved {}, on.outside_change: forget_history())
live has_open_step = @step_start is some(before) and before != @slot.value

// This follows each key that she types.
pub live saved_record = @slot.value.record

// A large record's figures take too long to work out at each key, so they wait for the step's end.
live record_before_typing = if @step_start is some(before) { before.record } else { @saved_record }
pub live figures = derive(@record_before_typing, @today)

pub live can_undo = @history.can_undo() or @has_open_step
pub live can_redo = @history.can_redo() and not @has_open_step
pub live is_unreadable = @slot.is_unreadable

task follow_calendar {
  loop {
    await sleep(1h)
    @today = present_semester()
  }
}

fn present_semester() -> Semester {
  now = Clock.now()
  semester.containing(locale.local_date(now) else time.date(now))
}

pub fn draw_id() -> RandomId { 1 + random_id(most_random_ids) }
fn draw_edition() -> Edition { 1 + random_id(most_editions) }

fn derive(record: Record?, now: Semester) -> progress.Progress? { progress.of(try record, now) }

// Undoing across another tab's change would erase that tab's work.
fn forget_history() {
  @history.clear()
  @step_start = none
}

// Makes one step of Undo, or else tells her why it's refused.
pub fn change(make_change: pure fn(edit Record) fails Refusal) {
  if make_step(make_change) is some(refusal) { toasts.show(refusal.message, kind: :error) }
}

fn make_step(make_change: pure fn(edit Record) fails Refusal) -> Refusal? {
  end_step()
  refusal = add_to_step(make_change)
  end_step()
  refusal
}

// The change is saved at once, but all those until `end_step` are undone together.
pub fn add_to_step(make_change: pure fn(edit Record) fails Refusal) -> Refusal? {
  // This tab may not have heard of the newest value yet, and Undo mustn't go back past that.
  before = @slot.change(it => {
    newest = copy it
    if edit it.record is some(record) { make_change(edit record) }
    newest
  }) catch refusal {
    return refusal
  }

  if @step_start is none { @step_start = before }
  none
}

pub fn end_step() {
  if @step_start.take() is some(before) and before != @slot.value { @history.record(before) }
}

// An open form. It may stay open for hours, and mustn't undo what another tab has done since.
pub type Form { original: Original?, edition: Edition?, pub readonly refusal: Refusal? = none }

// `original` is none if the form names nothing in the record, and so suits any record.
pub fn Form.new(original: Original?) -> Form { Form { original, edition: present_edition() } }

// Makes one step of Undo, unless the form that's returned has a refusal to show.
pub fn Form.submit(take self, make_change: pure fn(edit Record) fails Refusal) -> Form {
  refusal = match @original {
    some(original) => make_step_from(original, @edition, make_change)
    none => make_step(make_change)
  }

  Form { ..self, refusal }
}

fn present_edition() -> Edition? { @slot.value.edition }

fn make_step_from(
  original: Original,
  edition: Edition?,
  make_change: pure fn(edit Record) fails Refusal,
) -> Refusal? {
  @slot.read_again()  // A tab that was frozen may not have heard.
  if present_edition() != edition { return :replaced }
  make_step(it => {
    original.check_unchanged(it)
    make_change(edit it)
  })
}

pub fn replace_record(record: Record?) {
  proved require if record is some(given) { is_sound(given) }

  end_step()

  // The first screen has only one way back, so Undo mustn't stop there between two records.
  if @slot.value.record is not none or not @history.can_undo() { @history.record(@slot.value) }
  @slot.set(Saved { record, edition: draw_edition() })
}

pub fn undo_change() {
  end_step()
  var value = copy @slot.value
  if @history.undo(edit value) { @slot.set(value) }
}

pub fn redo_change() {
  end_step()
  var value = copy @slot.value
  if @history.redo(edit value) { @slot.set(value) }
}
