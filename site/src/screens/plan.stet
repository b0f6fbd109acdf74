// Which exams she means to take when.
import icons { Icon }
import widgets/toasts
import ../parts/plan_row { PlannedRow, UnplannedRow }
import ../parts/plan_verdict { PlanVerdict }
import ../parts/saved_field { SavedField }
import ../parts/words
import ../rules/filling
import ../rules/leave
import ../rules/planned_exams { Exam }
import ../rules/progress { Progress }
import ../rules/semester { Semester }
import ../rules/verdict
import ../state

pub view Plan(progress: Progress) {
  live judged = verdict.of(progress)
  live waiting = progress.modules.filter(
    it => it.standing.status == :open and progress.record.planned(it.module.id) is none
  )

  <header>
    <hgroup>
      <h1>"Plan"</h1>
      <p>"Try out which exams to take when. It changes none of your results or warnings."</p>
    </hgroup>
  </header>
  if progress.modules.is_empty() {
    <p class="empty">"You can plan your modules here once you've entered them under Rules."</p>
  } else {
    if not @judged.is_exhaustive { <p class="alert">{words.too_many_placements}</p> }
    <PlanVerdict progress={progress} judged={@judged}/>
    <div class="row tools">
      <div class="load">
        <SavedField setting={:load} label="Your load, in CP" required inputmode="decimal"/>
      </div>
      <button on.click={fill_in()}><Icon name={icons.wand_sparkles}/>"Fill in the rest"</button>
    </div>
    <div class="plan">
      <div class="stack terms" tabindex="-1">
        for at in semesters(progress.now, @judged.exams) key at {
          <Term progress={progress} exams={@judged.exams} semester={at}/>
        }
      </div>
      <section class="card waiting" aria-label="Not planned">
        <header><h2>"Not planned"</h2></header>
        if @waiting.is_empty() { <p class="muted">"There's no open module left to plan."</p> }
        <ul class="list">
          for item in @waiting key item.module.id {
            <UnplannedRow
              progress={progress}
              module={item.module}
              is_needed={verdict.is_needed_in_plan(progress, item)}
            />
          }
        </ul>
      </section>
    </div>
  }
}

fn fill_in() {
  (before, today) = (plan_size(), state.today)
  state.change(it => filling.fill(edit it, today))
  added = plan_size() - before
  toasts.show(
    if added > 0 {
      "Planned {added.with_noun("exam", "exams")}."
    } else {
      "Nothing was added. This plans only modules that you need, where they can be sat."
    }
  )
}

fn plan_size() -> Int { state.saved_record?.plan.size else 0 }

// A semester that's over is shown only while an exam is left in it.
fn semesters(now: Semester, exams: [Exam]) -> List<Semester> {
  planned = exams.map(it => it.planned.semester)
  var shown = List<Semester>()
  for at in min(now, planned.min() else now)..=max(now, planned.max() else now) {
    if at >= now or planned.has(at) { shown.push(at) }
  }

  shown
}

view Term(progress: Progress, exams: [Exam], semester: Semester) {
  live credits = planned_exams.credits_in(progress, exams, semester)

  <section class="card term" aria-label={semester.label()}>
    <header>
      <h2>{semester.label()}</h2>
      if leave.approved(progress.record).has(semester) { <span class="badge">"On leave"</span> }
      if @credits > progress.record.load { <span class="badge warning">"Over your load"</span> }
      <span class="sum">{words.credits(@credits)}</span>
    </header>
    if @credits == 0 { <p class="muted">"Nothing is planned."</p> }
    <ul class="list">
      for item in progress.modules if item.passed_in() == semester key item.module.id {
        <li class="done">
          <div>
            {item.module.name}<small>"{words.credits(item.module.credits)} · Passed"</small>
          </div>
        </li>
      }
      for exam in exams if exam.planned.semester == semester key exam.module.id {
        <PlannedRow progress={progress} exam={exam}/>
      }
    </ul>
  </section>
}
