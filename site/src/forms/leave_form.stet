import ../parts/semester_options { SemesterOptions }
import ../rules/progress { Progress }
import ../rules/record { Leave, Refusal }
import ../state
import ./form_dialog { FormDialog }

const semesters_ahead = 8

// `saved` is none for a new leave.
pub view LeaveForm(progress: Progress, saved: Leave?, on.close) {
  var draft = saved else Leave { semester: progress.now + 1, is_approved: false }
  var refusal: Refusal? = none
  var edition = state.edition

  fn save() {
    leave = @draft
    @refusal = match saved {
      some(original) => state.change_from(@edition, :leave(original), it => it.save_leave(leave))
      none => state.make_step(it => it.add_leave(leave))
    }

    if @refusal is none { on.close() }
  }

  fn delete() {
    original = saved else return
    @refusal =
      state.change_from(@edition, :leave(original), it => it.remove_leave(original.semester))
    if @refusal is none { on.close() }
  }

  <FormDialog
    title="Semester of leave"
    refusal={@refusal}
    can_delete={saved is not none}
    on.save={save()}
    on.delete={delete()}
    on.close={on.close()}
  >
    <label>
      "Semester"
      <select disabled={saved is not none} value={edit @draft.semester}>
        <SemesterOptions first={progress.record.start} last={progress.now + semesters_ahead}/>
      </select>
    </label>
    <label>
      <input type="checkbox" checked={edit @draft.is_approved}/>"The university has approved it"
    </label>
    <p class="muted">"Leave moves no deadline until it's approved."</p>
  </FormDialog>
}
