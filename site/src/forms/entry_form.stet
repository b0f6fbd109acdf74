// The dialog for logging a result or a withdrawal, which any screen can open.
import widgets/toasts
import ../parts/semester_options { SemesterOptions }
import ../parts/words
import ../rules/attempts { Entry, Grade, Outcome, usual_grades }
import ../rules/ids { unsaved }
import ../rules/program { ModuleId }
import ../rules/progress { Progress }
import ../rules/semester { Semester }
import ../state { Form }
import ./form_dialog { FormDialog }
import ./typed { TypedGrade }

// If another tab erases the record, this dialog goes, and is drawn afresh with the next record. So
// its Form is made as she opens it and not as it's drawn, or it would take that record for its own.
var opened: (Entry, Form)? = none

pub fn add(semester: Semester, module: ModuleId = ModuleId(unsaved)) {
  open(Entry { id: unsaved, module, semester, outcome: :passed })
}

pub fn correct(entry: Entry) { open(entry) }

fn open(entry: Entry) { @opened = (entry, Form(:entry(entry))) }

pub view EntryDialog(progress: Progress) {
  if @opened is some((entry, form)) {
    <EntryForm key={entry.id} progress={progress} entry={entry} as_opened={form}/>
  }
}

view EntryForm(progress: Progress, entry: Entry, as_opened: Form) {
  var module: ModuleId? = progress.record.program.module(entry.module)?.id
  var semester = entry.semester
  var outcome = entry.outcome
  var grade = entry.grade.map(value => TypedGrade { value })
  var is_recognized = entry.id != unsaved and entry.outcome == :passed and entry.grade is none
  var extension = entry.extension
  var note = entry.note
  var form = as_opened

  live chosen = progress.modules.first_where(it => it.module.id == @module)

  // A grade that was logged stays, even if its module has since become ungraded.
  live keeps_grade = entry.grade is not none and @module == entry.module
  live could_have_grade =
    @outcome == :passed and (@keeps_grade or (@chosen?.module.is_graded else true))

  fn save() {
    id = @module else return
    given: Grade? = if @could_have_grade and not @is_recognized { @grade?.value } else { none }
    saved = Entry {
      id: entry.id,
      module: id,
      semester: @semester,
      outcome: @outcome,
      grade: given,
      note: @note.trim(),
      extension: @extension,
    }

    @form = @form.submit(it => it.save_entry(saved))
    if @form.refusal is not none { return }
    toasts.show("{@chosen?.module.name else ""}: {words.outcome(saved)}")
    @opened = none
  }

  fn delete() {
    id = entry.id
    @form = @form.submit(it => it.remove_entry(id))
    if @form.refusal is none { @opened = none }
  }

  <FormDialog
    title={if entry.id == unsaved { "Log an exam" } else { "Correct an entry" }}
    refusal={@form.refusal}
    can_delete={entry.id != unsaved}
    on.save={save()}
    on.delete={delete()}
    on.close={@opened = none}
  >
    <div class="fields">
      <label>
        "Module"
        <select required value={edit @module}>
          <option value="">"Choose a module"</option>
          if @module is some(id) and @chosen is none {
            <option value="{id}">"Deleted module"</option>
          }
          for item in progress.modules key item.module.id {
            <option value="{item.module.id}">
              {item.module.name} if item.seat is not none { " (passed)" }
            </option>
          }
        </select>
        if @chosen is some(item) and item.seat is none {
          <small>{words.tries_left(item.standing)}</small>
        }
      </label>
      <label>
        "Semester"
        <select value={edit @semester}>
          <SemesterOptions first={progress.record.start} last={progress.now}/>
        </select>
      </label>
    </div>
    <label>
      "What happened"
      <select value={edit @outcome}>
        for choice in Outcome.all { <option value={choice.name}>{choice.label}</option> }
      </select>
      if @outcome != :passed {
        <small>
          if attempts.uses_attempt(@outcome) {
            "This uses an attempt."
          } else {
            "This doesn't use an attempt."
          }
        </small>
      }
    </label>
    if @could_have_grade {
      if not @is_recognized { <GradeField grade={edit @grade}/> }
      <label>
        <input type="checkbox" checked={edit @is_recognized}/>"Recognized without a grade"
      </label>
    }
    if attempts.can_be_extended(@outcome) {
      <label>
        "Extra semesters for the repeat"
        <input
          inputmode="numeric"
          placeholder="1 to 10, or empty for none"
          value={edit @extension}
        />
      </label>
    }
    <label>"Note" <input placeholder="Optional" value={edit @note}/></label>
  </FormDialog>
}

view GradeField(edit grade: TypedGrade?) {
  <label>
    "Grade" <input required inputmode="decimal" placeholder="1.0 to 4.0" value={edit @grade}/>
  </label>
  <div class="usual-grades" role="group" aria-label="Usual grades">
    for usual in usual_grades {
      <button
        type="button"
        class="small"
        aria-pressed={@grade?.value == usual}
        on.click={@grade = TypedGrade { value: usual }}
      >
        "{usual}"
      </button>
    }
  </div>
}
