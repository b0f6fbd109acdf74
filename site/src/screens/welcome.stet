// The first screen, for someone who has no record yet.
import icons { Icon }
import router
import unicode
import widgets/toasts
import ../parts/backup { OpenBackup }
import ../parts/mosaic { Mosaic }
import ../parts/semester_options { SemesterOptions }
import ../rules/example
import ../rules/program { Program }
import ../rules/progress
import ../rules/record { Record }
import ../rules/soundness { is_sound }
import ../state

pub view Welcome() {
  <main class="welcome">
    <div class="pitch stack">
      <p class="eyebrow"><Icon name={icons.graduation_cap}/>"Degree Progress Record"</p>
      <h1>"Know where your degree stands."</h1>
      <p class="lead">
        "Enter your Prüfungsordnung once, then log each result. See where your credits count, which exams can't wait, and which final grades are still within reach."
      </p>
      <div class="row">
        <button class="primary" on.click={_ = begin_with(example.at(state.today))}>
          "Explore an example"
        </button>
        <OpenBackup/>
        if state.can_undo or state.can_redo {
          <button on.click={if state.can_redo { state.redo_change() } else { state.undo_change() }}>
            "Bring back my record"
          </button>
        }
      </div>
      <p class="muted">"There's no account. Your record stays in this browser."</p>
    </div>
    <NewRecord/>
    <div class="preview card stack">
      <h2>"An example degree, block by block"</h2>
      <Mosaic progress={progress.of(example.at(state.today), state.today)}/>
    </div>
  </main>
}

// A first record takes its semesters from the clock, which could say anything.
fn begin_with(take record: Record) -> Bool {
  if not is_sound(record) {
    toasts.show("This device's date seems to be wrong, so no record was started.", kind: :error)
    return false
  }

  state.replace_record(record)
  true
}

view NewRecord() {
  var name = ""
  var start = state.today

  fn begin() {
    typed = unicode.trim(@name)
    program = Program { name: if typed.is_empty() { "My degree" } else { typed } }
    if begin_with(Record { program, start: @start }) { router.push("/?screen=rules") }
  }

  <form class="card" on.submit={begin()}>
    <h2>"Start your own record"</h2>
    if state.is_unreadable {
      <p class="alert warning" role="alert">
        "The record that's saved in this browser can't be read."
      </p>
    }
    <label>"Degree program" <input placeholder="B.Sc. Psychology" value={edit @name}/></label>
    <label>
      "First semester"
      <select value={edit @start}>
        <SemesterOptions first={state.today - 40} last={state.today}/>
      </select>
    </label>
    <button>"Enter my program's rules"</button>
  </form>
}
