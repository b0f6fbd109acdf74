// Where the student enters her program's examination regulations.
import ../parts/backup { Backup }
import ../parts/catalog { AreaList, ModuleTable }
import ../parts/saved_field { SavedField }
import ../parts/semester_options { SemesterOptions }
import ../parts/settings { Settings }
import ../rules/progress { Progress }
import ../state

pub view Rules(progress: Progress) {
  record = progress.record

  <header>
    <hgroup>
      <h1>"Rules"</h1>
      <p>"Enter these once, from your Prüfungsordnung. Each change is saved as you make it."</p>
    </hgroup>
  </header>
  <div class="fields">
    <SavedField setting={:name} label="Degree program"/>
    <label>
      "First semester"
      <select value={record.start} on.change={state.change(it => it.set_start(value))}>
        <SemesterOptions first={record.start - 20} last={progress.now}/>
      </select>
    </label>
  </div>
  <AreaList program={record.program}/>
  <ModuleTable record={record}/>
  <Settings program={record.program}/>
  <Backup record={record}/>
}
