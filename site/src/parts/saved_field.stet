// A field that's in no form. It saves at each key, since Back, a reload or a closed tab gives it no
// later chance.
import widgets/toasts
import ../forms/setting { Setting }
import ../rules/refusal { Refusal }
import ../state

// What she last typed in a field, and what came of it.
data Draft {
  text: Text,
  refusal: Refusal?,
  outcome: Text,    // The setting's value after her last key.
  fallback: Text?,  // Its value from before she began. This is none once she has finished.
}

fn value_of(setting: Setting) -> Text { state.saved_record.map(it => setting.text_in(it)) else "" }

// `earlier` is the draft that this key adds to, if any.
fn save_key(setting: Setting, text: Text, earlier: Draft?) -> Draft {
  if earlier?.fallback is none { state.end_step() }
  fallback = earlier?.fallback else value_of(setting)
  refusal = state.add_to_step(it => setting.enter(edit it, text))

  // The "2" of "2x" has been saved already.
  if refusal is not none {
    _ = state.add_to_step(it => setting.enter(edit it, fallback))
  }

  Draft { text, refusal, outcome: value_of(setting), fallback }
}

fn Draft.finished(self) -> Draft {
  Draft { ..self, text: if @refusal is none { @text } else { @outcome }, fallback: none }
}

pub view SavedField(setting: Setting, label: Str, hint: Str = "", ...input) {
  var last_draft: Draft? = none

  // A draft holds only while Undo or another tab hasn't changed the setting.
  live draft: Draft? = if @last_draft?.outcome == value_of(setting) { @last_draft } else { none }
  live problem = @draft?.refusal.map(it => setting.explain(it))

  fn leave() {
    state.end_step()
    @last_draft = @last_draft?.finished()
  }

  // A field that goes with the cursor in it isn't blurred.
  task leave_with_screen {
    _exit = on_exit(() => {
      state.end_step()
      if @problem is some(text) { toasts.show("{label}: {text}", kind: :error) }
    })

    await sleep(forever)
  }

  <div>
    <label>
      {label}
      <input
        ...
        aria-invalid={@problem is not none and @draft?.fallback is not none}
        value={@draft?.text else value_of(setting)}
        on.input={@last_draft = save_key(setting, value, @draft)}
        on.keydown.enter={leave()}
        on.blur={leave()}
      />
      if not hint.is_empty() { <small>{hint}</small> }
    </label>
    if @problem is some(text) { <small class="field-error" role="alert">{text}</small> }
  </div>
}
