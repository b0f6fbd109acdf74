// What happened in each semester, with the latest first.
import icons { Icon }
import ../forms/entry_form
import ../forms/leave_form { LeaveForm }
import ../parts/words
import ../rules/attempts { Entry }
import ../rules/leave
import ../rules/progress { ModuleProgress, Progress }
import ../rules/record { Leave, Record }
import ../rules/semester { Semester }

pub view SemesterLog(progress: Progress) {
  var is_adding_leave = false
  var edited_leave: Leave? = none

  live last =
    max(progress.now, progress.record.leaves.map(it => it.semester).max() else progress.now)

  <header>
    <hgroup>
      <h1>"Log"</h1>
      <p>"Every result, withdrawal and semester of leave. Choose one to correct it."</p>
    </hgroup>
    <button on.click={@is_adding_leave = true}><Icon name={icons.pause}/>"Add leave"</button>
  </header>
  <ol class="timeline">
    for number in reverse Int(progress.record.start)..=Int(@last) {
      <Term progress={progress} semester={Semester(number)} on.edit_leave={@edited_leave = value}/>
    }
  </ol>
  if @is_adding_leave or @edited_leave is not none {
    <LeaveForm
      key={@edited_leave?.semester}
      progress={progress}
      saved={@edited_leave}
      on.close={(@is_adding_leave, @edited_leave) = (false, none)}
    />
  }
}

view Term(progress: Progress, semester: Semester, on.edit_leave: Leave) {
  <li class="term" class.present={semester == progress.now}>
    <div class="when">
      <h2>{semester.label()}</h2>
      if not leave.pausing_study(progress.record).has(semester) {
        <p class="muted">"Semester {leave.study_number(progress.record, semester)}"</p>
      }
    </div>
    <div class="events">
      if progress.record.leave_in(semester) is some(taken) {
        <button
          class="plain event leave"
          aria-label="Edit the leave in {semester.label()}"
          on.click={on.edit_leave(taken)}
        >
          <strong>
            if taken.is_approved { "Approved leave" } else { "Leave requested" }
          </strong>
          <small>{effect_of_leave(progress.record, semester)}</small>
        </button>
      }
      for item in progress.modules key item.module.id {
        for entry in item.entries if entry.semester == semester {
          <button class="plain event {entry.outcome.name}" on.click={entry_form.correct(entry)}>
            <strong>{item.module.name}</strong>
            <small>"{words.outcome(entry)} · {which_attempt(item, entry)}"</small>
            if entry.extension is some(extra) {
              <small>"Repeat extended by {extra.with_noun("semester", "semesters")}"</small>
            }
            if not entry.note.is_empty() { <em>{entry.note}</em> }
          </button>
        }
      }
      if semester <= progress.now {
        <button
          class="ghost add"
          aria-label="Add an exam to {semester.label()}"
          on.click={entry_form.add(semester)}
        >
          <Icon name={icons.plus}/>"Add an exam"
        </button>
      }
    </div>
  </li>
}

fn which_attempt(item: ModuleProgress, entry: Entry) -> Text {
  counted = item.entries.filter(it => attempts.uses_attempt(it.outcome))
  if counted.find(entry) is some(at) { "attempt {at + 1}" } else { "no attempt used" }
}

fn effect_of_leave(record: Record, semester: Semester) -> Text {
  match (leave.pausing_study(record).has(semester), leave.pausing_repeats(record).has(semester)) {
    (true, true) => "Pauses all deadlines"
    (true, false) => "Pauses deadlines, except for repeats"
    (false, true) => "Pauses only deadlines for repeats"
    (false, false) => "Moves no deadline"
  }
}
