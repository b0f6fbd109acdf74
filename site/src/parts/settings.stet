// The rules that hold for a whole program.
import icons { Icon }
import ../forms/typed { TypedCredits }
import ../rules/exact { Method, Places, Rounding }
import ../rules/program {
  Averaging, Checkpoint, ExamRules, GradeRules, LeaveRules, Program, Repeat, Semesters,
}
import ../state
import ./saved_field { SavedField }
import ./words

pub view Settings(program: Program) {
  <div class="settings">
    <ExamSettings rules={program.exams}/>
    <GradeSettings rules={program.grades}/>
    <TimeSettings program={program}/>
    <LeaveSettings rules={program.leave}/>
  </div>
}

view ExamSettings(rules: ExamRules) {
  <section class="card stack">
    <h2>"Attempts and repeats"</h2>
    <SavedField
      setting={:tries}
      label="Attempts for each exam"
      inputmode="numeric"
      placeholder="No limit"
    />
    <label>
      "A failed exam is repeated"
      <select value={rules.repeat} on.change={state.change(it => it.program.exams.repeat = value)}>
        for choice in Repeat.all { <option value={choice.name}>{choice.label}</option> }
      </select>
    </label>
    if rules.repeat == :within {
      <SavedField
        setting={:repeat_within}
        label="Semesters allowed for a repeat"
        inputmode="numeric"
      />
    }
    if rules.repeat != :any_time {
      <Switch
        is_on={rules.repeats_electives}
        on.change={state.change(it => it.program.exams.repeats_electives = value)}
      >
        "A failed elective must be repeated too"
      </Switch>
    }
  </section>
}

view GradeSettings(rules: GradeRules) {
  fn round_areas(rounding: Rounding?) {
    state.change(it => it.program.grades.area_rounding = rounding)
  }

  <section class="card stack">
    <h2>"Grades and rounding"</h2>
    <label>
      "The final grade averages"
      <select
        value={rules.averaging}
        on.change={state.change(it => it.program.grades.averaging = value)}
      >
        for choice in Averaging.all { <option value={choice.name}>{choice.label}</option> }
      </select>
    </label>
    <RoundingFields
      subject="Final grade"
      rounding={rules.final_rounding}
      on.change={state.change(it => it.program.grades.final_rounding = value)}
    />
    if rules.averaging != :modules {
      <Switch
        is_on={rules.area_rounding is not none}
        on.change={round_areas(if value { Rounding {} } else { none })}
      >
        "Each area's grade is rounded first"
      </Switch>
      if rules.area_rounding is some(rounding) {
        <RoundingFields subject="Area grade" rounding={rounding} on.change={round_areas(value)}/>
      }
    }
  </section>
}

view RoundingFields(subject: Str, rounding: Rounding, on.change: Rounding) {
  <div class="fields">
    <label>
      "{subject} keeps"
      <select value={rounding.places} on.change={on.change(Rounding { ..rounding, places: value })}>
        for choice in Places.all { <option value={choice.name}>{choice.label}</option> }
      </select>
    </label>
    <label>
      "{subject} rounding"
      <select value={rounding.method} on.change={on.change(Rounding { ..rounding, method: value })}>
        for choice in Method.all { <option value={choice.name}>{choice.label}</option> }
      </select>
    </label>
  </div>
}

view TimeSettings(program: Program) {
  <section class="card stack">
    <h2>"Time limits"</h2>
    <div class="fields">
      <SavedField
        setting={:standard_semesters}
        label="Standard semesters"
        hint="Regelstudienzeit"
        inputmode="numeric"
      />
      <SavedField
        setting={:max_semesters}
        label="Most semesters allowed"
        hint="Höchststudiendauer"
        inputmode="numeric"
        placeholder="No limit"
      />
    </div>
    <Checkpoints checkpoints={program.checkpoints}/>
  </section>
}

view Checkpoints(checkpoints: [Checkpoint]) {
  var credits: TypedCredits? = none
  var semester: Semesters? = none

  fn add() {
    checkpoint = Checkpoint {
      semester: @semester else return,
      credits: @credits?.value else return,
    }

    state.change(it => it.save_checkpoint(checkpoint))
    (@credits, @semester) = (none, none)
  }

  fn remove(number: Semesters) {
    state.change(it => it.program.checkpoints.retain(other => other.semester != number))
  }

  for checkpoint in checkpoints {
    text = "{words.credits(checkpoint.credits)} by the end of semester {checkpoint.semester}"
    <div class="row checkpoint">
      <span>{text}</span>
      <button
        class="ghost icon small end"
        aria-label="Remove {text}"
        on.click={remove(checkpoint.semester)}
      >
        <Icon name={icons.x}/>
      </button>
    </div>
  }
  <form class="new-checkpoint" on.submit={add()}>
    <label>"Credits due" <input required inputmode="decimal" value={edit @credits}/></label>
    <label>"By semester" <input required inputmode="numeric" value={edit @semester}/></label>
    <button aria-label="Add checkpoint">"Add"</button>
  </form>
}

view LeaveSettings(rules: LeaveRules) {
  <section class="card stack">
    <h2>"Approved leave"</h2>
    <Switch
      is_on={rules.pauses_study}
      on.change={state.change(it => it.program.leave.pauses_study = value)}
    >
      "Moves deadlines that go by semester of study"
    </Switch>
    <Switch
      is_on={rules.pauses_repeats}
      on.change={state.change(it => it.program.leave.pauses_repeats = value)}
    >
      "Moves deadlines for repeats"
    </Switch>
    <SavedField
      setting={:leave_limit}
      label="Most semesters of leave that count"
      inputmode="numeric"
      placeholder="No limit"
    />
  </section>
}

view Switch(is_on: Bool, on.change: Bool, children: view()) {
  <label>
    <input type="checkbox" role="switch" checked={is_on} on.change={on.change(checked)}/>children()
  </label>
}
