// A field that's in no form. It saves at each key, since Back, a reload or a closed tab gives it no
// later chance.
import widgets/toasts
import ../forms/setting { Setting, advice }
import ../rules/record { Refusal }
import ../state

// `saved` is the setting's text after her last key.
data Typed { text: Text, saved: Text, refusal: Refusal? }

pub view SavedField(setting: Setting, label: Str, hint: Str = "", ...input) {
  var last: Typed? = none
  var before: Text? = none  // While she's typing, this is the setting's text from when she began.

  live saved = state.saved_record.map(it => setting.text_in(it)) else ""

  // Undo or another tab may have changed the setting since.
  live typed: Typed? = if @last?.saved == @saved { @last } else { none }
  live problem = @typed?.refusal.map(it => explain(it, setting))

  fn enter(text: Text) {
    if @before is none or @typed is none {
      state.end_step()
      @before = @saved
    }

    (target, fallback) = (setting, @before else @saved)
    refusal = state.add_to_step(it => target.enter(edit it, text))

    // The "2" of "2x" has been saved already.
    if refusal is not none { _ = state.add_to_step(it => target.enter(edit it, fallback)) }
    @last = Typed { text, saved: @saved, refusal }
  }

  fn leave() {
    state.end_step()
    @before = none
    if edit @last is some(it) and it.refusal is not none { it.text = copy it.saved }
  }

  // A field that goes with the cursor in it isn't blurred.
  task leave_with_screen {
    _exit = on_exit(() => {
      state.end_step()
      if @problem is some(text) { toasts.show("{label}: {text}", kind: :error) }
    })

    await sleep(forever)
  }

  <div>
    <label>
      {label}
      <input
        ...
        aria-invalid={@problem is not none and @before is not none}
        value={@typed?.text else @saved}
        on.input={enter(value)}
        on.keydown.enter={leave()}
        on.blur={leave()}
      />
      if not hint.is_empty() { <small>{hint}</small> }
    </label>
    if @problem is some(text) { <small class="field-error" role="alert">{text}</small> }
  </div>
}

fn explain(refusal: Refusal, setting: Setting) -> Text {
  if refusal == :invalid { "{refusal.message} {advice(setting)}" } else { refusal.message }
}
