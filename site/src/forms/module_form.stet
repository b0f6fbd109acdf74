import text_search
import widgets/combobox { MultiSelect, Option }
import widgets/dialog
import ../rules/ids { unsaved }
import ../rules/program { AreaId, Module, ModuleId, Offered }
import ../rules/record { Record }
import ../state { Form }
import ./form_dialog { FormDialog }
import ./typed { TypedCredits, TypedWeight }

pub view ModuleForm(record: Record, module: Module, on.close) {
  var draft = module
  var credits = TypedCredits { value: module.credits }
  var weight = TypedWeight { value: module.weight }
  var required_credits = module.requires_credits.map(value => TypedCredits { value })
  var form = Form(:module(module))

  live is_new = Int(module.id) == unsaved

  fn allow(area: AreaId, is_allowed: Bool) {
    @draft.areas.retain(it => it != area)
    if is_allowed { @draft.areas.push(area) }
  }

  fn save() {
    entered = Module {
      ..@draft,
      credits: @credits.value,
      weight: @weight.value,
      requires_credits: @required_credits?.value,
    }

    @form = if @is_new {
      drawn = state.draw_id()
      @form.submit(it => it.add_module(entered, drawn))
    } else {
      @form.submit(it => it.save_module(entered))
    }

    if @form.refusal is none { on.close() }
  }

  action delete() {
    skip if running

    id = module.id
    logged = record.entries_for(id).size
    detail = "This also deletes {logged.with_noun("entry", "entries")} from your log."
    if logged > 0
        and not await dialog.confirm(
          "Delete {module.name}?",
          detail: detail,
          accept: "Delete module",
          is_destructive: true,
        ) {
      return
    }

    @form = @form.submit(it => it.remove_module(id))
    if @form.refusal is none { await on.close() }
  }

  <FormDialog
    title="Module"
    refusal={@form.refusal}
    can_delete={not @is_new}
    on.save={save()}
    on.delete={delete()}
    on.close={on.close()}
  >
    <div class="fields">
      <label>"Name" <input value={edit @draft.name}/></label>
      <label>
        "Credit points" <input required inputmode="decimal" value={edit @credits}/>
      </label>
    </div>
    <fieldset>
      <legend>"Can count in"</legend>
      <div class="row">
        for area in record.program.areas {
          <label>
            <input
              type="checkbox"
              checked={@draft.areas.has(area.id)}
              on.change={allow(area.id, checked)}
            />
            {area.name}
          </label>
        }
        for id in @draft.areas if record.program.area(id) is none key id {
          <label>
            <input type="checkbox" checked={true} on.change={allow(id, checked)}/>"Deleted area"
          </label>
        }
      </div>
    </fieldset>
    <div class="fields">
      <label>
        <input type="checkbox" role="switch" checked={edit @draft.is_compulsory}/>"Compulsory"
      </label>
      <label><input type="checkbox" role="switch" checked={edit @draft.is_graded}/>"Graded"</label>
      <label>
        "Exam is offered"
        <select value={edit @draft.offered}>
          for choice in Offered.all { <option value={choice.name}>{choice.label}</option> }
        </select>
      </label>
      <label>
        "Attempts"
        <input inputmode="numeric" placeholder="As for other exams" value={edit @draft.tries}/>
      </label>
      if @draft.is_graded {
        <label>
          "Weight in the grade" <input required inputmode="decimal" value={edit @weight}/>
        </label>
      }
      if @draft.is_compulsory {
        <label>
          "Pass by semester"
          <input inputmode="numeric" placeholder="No deadline" value={edit @draft.pass_by}/>
        </label>
      }
    </div>
    <RequiredModules
      others={record.program.modules.filter(it => it.id != module.id)}
      required={edit @draft.requires}
    />
    <label>
      "Requires credits"
      <input inputmode="decimal" placeholder="None" value={edit @required_credits}/>
    </label>
    <p class="muted">
      "Requirements bear only on your plan, and never refuse an entry in your log."
    </p>
  </FormDialog>
}

view RequiredModules(others: [Module], edit required: List<ModuleId>) {
  var search = ""

  fn choose(chosen: [Option]) {
    @required = chosen.filter_map(it => it.value.to_int()).map(it => ModuleId(it))
  }

  <div class="required">
    <label for="required-modules">"Requires modules"</label>
    <MultiSelect
      id="required-modules"
      chosen={@required.map(id => option_for(id, others))}
      options={others
        .filter(it => text_search.contains(it.name, @search))
        .map(it => option_for(it.id, others))}
      no_options="No other module has that name."
      on.search={@search = value}
      on.change={choose(value)}
    />
  </div>
}

fn option_for(id: ModuleId, modules: [Module]) -> Option {
  Option {
    value: "{id}",
    label: modules.first_where(it => it.id == id)?.name else "Deleted module",
  }
}
