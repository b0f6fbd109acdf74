// One module on Plan, with the fields that plan it and the reasons for its flags.
import icons { Icon }
import ../rules/alerts
import ../rules/placement
import ../rules/planned_exams { Exam, Obstacle }
import ../rules/program { Module, ModuleId, Program, show_credits }
import ../rules/progress { Progress }
import ../rules/record { Record, plan_semesters_ahead }
import ../rules/semester { Semester }
import ../state
import ./saved_field { SavedField }
import ./words

pub data ExamFlag { key label: Text, reason: Text }

pub view PlannedRow(progress: Progress, exam: Exam) {
  fn remove() {
    id = exam.module.id
    state.change(it => it.unplan_exam(id))
  }

  <li class="exam planned" data-module={exam.module.name}>
    <div class="about">
      <strong>{exam.module.name}</strong>
      <small>{details(exam.module, progress.record.program)}</small>
    </div>
    <div class="choices">
      <SemesterChoice
        module={exam.module}
        chosen={exam.planned.semester}
        now={progress.now}
        disabled={exam.obstacles.has(:no_attempts)}
      />
      if exam.module.is_graded {
        <div class="expected">
          <SavedField
            setting={:expected_grade(exam.module.id)}
            label="Expect"
            required
            inputmode="decimal"
            aria-label="Expected grade for {exam.module.name}"
          />
        </div>
      }
    </div>
    <button
      class="ghost icon remove"
      aria-label="Remove {exam.module.name} from the plan"
      data-tip="Remove"
      on.click={remove()}
    >
      <Icon name={icons.x}/>
    </button>
    for flag in flags(exam, progress.record.program) {
      <p class="flag">
        <span class="badge danger">{flag.label}</span> <span class="reason">{flag.reason}</span>
      </p>
    }
  </li>
}

pub view UnplannedRow(progress: Progress, module: Module, is_needed: Bool) {
  <li class="exam" data-module={module.name}>
    <div class="about">
      <strong>{module.name}</strong>
      <small>
        if is_needed { "Needed · " } {details(module, progress.record.program)}
      </small>
      <small class="areas">{where_it_counts(module, progress.record)}</small>
    </div>
    <div class="choices"><SemesterChoice module={module} chosen={none} now={progress.now}/></div>
  </li>
}

view SemesterChoice(module: Module, chosen: Semester?, now: Semester, disabled: Bool = false) {
  fn move(to: Semester?) {
    (id, at, present) = (module.id, to else return, now)
    state.change(it => it.plan_exam(id, at, present))

    // The row is drawn afresh under its new semester.
    Window.focus("semester-of-{Int(id)}")
  }

  <select
    id="semester-of-{Int(module.id)}"
    aria-label="Semester for {module.name}"
    disabled={disabled}
    value={chosen}
    on.change={move(value)}
  >
    match chosen {
      none => <option value="">"Plan for…"</option>
      some(at) => if not (now <= at <= now + plan_semesters_ahead) {
        <option value="{Int(at)}">{at.label()}</option>
      }
    }
    for number in Int(now)..=Int(now) + plan_semesters_ahead {
      <option value="{number}">{Semester(number).label()}</option>
    }
  </select>
}

fn details(module: Module, program: Program) -> Text {
  var parts: List<Text> = [words.credits(module.credits)]
  if module.offered != :always { parts.push(module.offered.label) }

  var required = names(module.requires, program)
  if module.requires_credits is some(credits) { required.push(words.credits(credits)) }
  if not required.is_empty() { parts.push("Requires {required.join(", ")}") }
  parts.join(" · ")
}

fn where_it_counts(module: Module, record: Record) -> Text {
  areas = placement.open_areas(module, record).map(at => record.program.areas[at].name)
  "Counts in {areas.join(" or ")}"
}

fn names(ids: [ModuleId], program: Program) -> List<Text> {
  ids.filter_map(id => program.module(id)?.name)
}

pub fn flags(exam: Exam, program: Program) -> List<ExamFlag> {
  var found = List<ExamFlag>()
  if not exam.has_sitting() {
    reasons = exam.obstacles.map(it => obstacle_reason(it, exam.planned.semester))
    found.push(ExamFlag { label: "No sitting then", reason: reasons.join(" ") })
  }

  if not exam.is_admitted() {
    found.push(ExamFlag { label: "Not admitted yet", reason: admission_reason(exam, program) })
  }

  if exam.missed_deadline is some(due) {
    found.push(ExamFlag { label: "After its deadline", reason: alerts.demand_for(due) })
  }

  found
}

fn obstacle_reason(obstacle: Obstacle, at: Semester) -> Text {
  match obstacle {
    :not_offered => "It isn't offered in {at.season().lower_ascii()}."
    :over => "That semester is over."
    :has_entry => "It already has an entry in that semester."
    :no_attempts => "It has no attempts left."
    :on_leave => "You're on approved leave."
  }
}

fn admission_reason(exam: Exam, program: Program) -> Text {
  var reasons = List<Text>()
  missing = names(exam.admission.missing_modules, program)
  if not missing.is_empty() {
    reasons.push("You have to pass {missing.join(", ")} in an earlier semester.")
  }

  if exam.is_short_of_credits() and exam.module.requires_credits is some(required) {
    reasons.push(
      "Before that semester, you have {show_credits(exam.admission.credits)} of the {words.credits(required)}."
    )
  }

  reasons.join(" ")
}
