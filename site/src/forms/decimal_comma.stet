// Stet reads a comma in a number only if the browser's language has one. A German transcript prints
// one whatever her browser is set to, so in every decimal field a comma becomes a point.
import browser

// This lasts as long as the element whose `on.mount` calls it.
pub fn accept() {
  document.on_input(event => {
    if event.target?.as<HTMLInputElement>() is some(field) { respell(field) }
  })
}

action respell(field: HTMLInputElement) {
  queue if running

  if field.get_attribute("inputmode") != "decimal" or not field.value.has(',') { return }
  caret = field.selection_start
  field.value = field.value.replace(",", ".")
  field.set_selection_range(caret, caret)

  // The field's var has already refused the comma, so it has to hear of the new text.
  _ = await field.dispatch_event(Event("input", bubbles: true))
}
