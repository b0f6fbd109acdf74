import ../rules/program { Area }
import ../rules/record { Refusal, unsaved }
import ../state
import ./form_dialog { FormDialog }

pub view AreaForm(area: Area, on.close) {
  var draft = area
  var refusal: Refusal? = none

  fn save() {
    entered = copy @draft
    @refusal = state.change_from(:area(area), it => it.save_area(entered))
    if @refusal is none { on.close() }
  }

  fn delete() {
    id = area.id
    @refusal = state.change_from(:area(area), it => it.remove_area(id))
    if @refusal is none { on.close() }
  }

  <FormDialog
    title="Area"
    refusal={@refusal}
    can_delete={Int(area.id) != unsaved}
    on.save={save()}
    on.delete={delete()}
    on.close={on.close()}
  >
    <label>"Name" <input placeholder="Foundations" value={edit @draft.name}/></label>
    <div class="fields">
      <label>
        "Credits needed" <input required inputmode="decimal" value={edit @draft.credits}/>
      </label>
      <label>
        "Weight in the grade"
        <input required inputmode="decimal" value={edit @draft.weight}/>
        <small>"2 counts double, and 0 not at all."</small>
      </label>
    </div>
  </FormDialog>
}
