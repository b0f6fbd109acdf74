import ../parts/semester_options { SemesterOptions }
import ../rules/progress { Progress }
import ../rules/record { Leave }
import ../state { Form }
import ./form_dialog { FormDialog }

// The form offers leave for this many semesters after the present one.
const leave_semesters_ahead = 8

// `saved` is none for a new leave.
pub view LeaveForm(progress: Progress, saved: Leave?, on.close) {
  var draft = saved else Leave { semester: progress.now + 1, is_approved: false }
  var form = Form(saved.map(it => :leave(it)))

  fn save() {
    (leave, is_new) = (@draft, saved is none)
    @form = @form.submit(it => if is_new { it.add_leave(leave) } else { it.save_leave(leave) })
    if @form.refusal is none { on.close() }
  }

  fn delete() {
    semester = saved?.semester else return
    @form = @form.submit(it => it.remove_leave(semester))
    if @form.refusal is none { on.close() }
  }

  <FormDialog
    title="Semester of leave"
    refusal={@form.refusal}
    can_delete={saved is not none}
    on.save={save()}
    on.delete={delete()}
    on.close={on.close()}
  >
    <label>
      "Semester"
      <select disabled={saved is not none} value={edit @draft.semester}>
        <SemesterOptions first={progress.record.start} last={progress.now + leave_semesters_ahead}/>
      </select>
    </label>
    <label>
      <input type="checkbox" checked={edit @draft.is_approved}/>"The university has approved it"
    </label>
    <p class="muted">"Leave moves no deadline until it's approved."</p>
  </FormDialog>
}
