// A degree outlasts most browsers' storage, so the record can be saved to a file and read back.
import browser
import icons { Icon }
import json
import uploads
import widgets/dialog
import widgets/toasts
import ../rules/example
import ../rules/record { Record }
import ../rules/soundness { is_sound }
import ../state

pub view Backup(record: Record) {
  <section>
    <hgroup>
      <h2>"Your data"</h2><p>"It's kept only in this browser, so save a backup now and then."</p>
    </hgroup>
    <div class="row">
      <button on.click={Files.download(File([json.encode(record)], "degree-record.json"))}>
        <Icon name={icons.download}/>"Save a backup"
      </button>
      <OpenBackup/>
      <button class="ghost end" on.click={erase()}>"Erase my record"</button>
    </div>
  </section>
}

pub view OpenBackup() {
  <uploads.FileButton
    accept=".json"
    multiple={false}
    on.files={for file in value { restore(file) }}
  >
    <Icon name={icons.upload}/>"Open a backup"
  </uploads.FileButton>
}

action restore(file: File) {
  queue if running

  record = read_record(await Files.read_text(file) else "") else {
    toasts.show("That file isn't a backup from this page.", kind: :error)
    return
  }

  if state.saved_record is none
      or await dialog.confirm("Replace your record with this backup?", accept: "Replace") {
    state.replace_record(record)
  }
}

fn read_record(text: Str) -> Record? {
  record = try json.try_decode<Record>(text)
  if is_sound(record) { record } else { none }
}

pub fn leave_example(record: Record) {
  if example.is_untouched(record) { state.replace_record(none) } else { erase() }
}

action erase() {
  skip if running

  if await dialog.confirm(
    "Erase your rules and all your results?",
    accept: "Erase",
    is_destructive: true,
  ) {
    state.replace_record(none)
  }
}
