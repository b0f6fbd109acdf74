import ../rules/ids { unsaved }
import ../rules/program { Area }
import ../state { Form }
import ./form_dialog { FormDialog }
import ./typed { TypedCredits, TypedWeight }

pub view AreaForm(area: Area, on.close) {
  var draft = area
  var credits = TypedCredits { value: area.credits }
  var weight = TypedWeight { value: area.weight }
  var form = Form(:area(area))

  live is_new = Int(area.id) == unsaved

  fn save() {
    entered = Area { ..@draft, credits: @credits.value, weight: @weight.value }
    @form = if @is_new {
      drawn = state.draw_id()
      @form.submit(it => it.add_area(entered, drawn))
    } else {
      @form.submit(it => it.save_area(entered))
    }

    if @form.refusal is none { on.close() }
  }

  fn delete() {
    id = area.id
    @form = @form.submit(it => it.remove_area(id))
    if @form.refusal is none { on.close() }
  }

  <FormDialog
    title="Area"
    refusal={@form.refusal}
    can_delete={not @is_new}
    on.save={save()}
    on.delete={delete()}
    on.close={on.close()}
  >
    <label>"Name" <input placeholder="Foundations" value={edit @draft.name}/></label>
    <div class="fields">
      <label>
        "Credits needed" <input required inputmode="decimal" value={edit @credits}/>
      </label>
      <label>
        "Weight in the grade"
        <input required inputmode="decimal" value={edit @weight}/>
        <small>"2 counts double, and 0 not at all."</small>
      </label>
    </div>
  </FormDialog>
}
