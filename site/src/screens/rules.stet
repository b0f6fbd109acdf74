// Where the student enters her program's examination regulations.
import unicode
import widgets/toasts
import ../parts/backup { Backup }
import ../parts/catalog { AreaList, ModuleTable }
import ../parts/semester_options { SemesterOptions }
import ../parts/settings { Settings }
import ../rules/progress { Progress }
import ../rules/semester { Semester }
import ../state

pub view Rules(progress: Progress) {
  record = progress.record

  <header>
    <hgroup>
      <h1>"Rules"</h1>
      <p>"Enter these once, from your Prüfungsordnung. Each change is saved as you make it."</p>
    </hgroup>
  </header>
  <div class="fields">
    <label>"Degree program" <input value={record.program.name} on.change={rename(value)}/></label>
    <label>
      "First semester"
      <select value={record.start} on.change={move_start(value)}>
        <SemesterOptions first={record.start - 20} last={progress.now}/>
      </select>
    </label>
  </div>
  <AreaList program={record.program}/>
  <ModuleTable record={record}/>
  <Settings program={record.program}/>
  <Backup record={record}/>
}

fn rename(typed: Str) {
  name: Text = unicode.trim(typed)
  if not name.is_empty() { state.change_rules(it => it.name = copy name) }
}

fn move_start(start: Semester) {
  if state.change(it => it.set_start(start)) is some(refusal) {
    toasts.show(refusal.message, kind: :error)
  }
}
