// Where the degree stands, and what can't wait.
import ../forms/entry_form
import ../parts/flags { Flags }
import ../parts/mosaic { Mosaic }
import ../parts/path_chart { PathChart }
import ../parts/words
import ../rules/alerts
import ../rules/forecast { Forecast }
import ../rules/grading
import ../rules/leave
import ../rules/program { show_credits }
import ../rules/progress { Progress }
import ../rules/verdict

pub view Overview(progress: Progress) {
  live expected = forecast.of(progress)

  <header>
    <hgroup><h1>{progress.record.program.name}</h1><p>{present(progress)}</p></hgroup>
  </header>
  if progress.areas.is_empty() {
    <p class="empty">
      "There's nothing to count yet."
      <a href="/?screen=rules">"Enter your program's areas and modules"</a>
    </p>
  } else {
    if not @expected.is_exhaustive { <p class="alert">{words.too_many_placements}</p> }
    <Figures progress={progress} expected={@expected}/>
    <Attention progress={progress}/>
    <section><h2>"Where your credits count"</h2><Mosaic progress={progress}/></section>
    <section>
      <h2>"Your way to the finish"</h2><PathChart progress={progress} expected={@expected}/>
    </section>
  }
}

fn present(progress: Progress) -> Text {
  if leave.approved(progress.record).has(progress.now) {
    return "{progress.now.label()} · on leave"
  }

  "{progress.now.label()} · semester {leave.study_number(progress.record, progress.now)}"
}

view Figures(progress: Progress, expected: Forecast) {
  live about_plan = plan_note(progress)

  <dl class="figures">
    <div>
      <dt>"Credits"</dt>
      <dd class="figure">
        "{show_credits(progress.counted())} "<small>"of {show_credits(progress.needed())}"</small>
      </dd>
      <dd>
        if progress.is_complete() {
          "All done. Herzlichen Glückwunsch!"
        } else {
          "{words.credits(progress.needed() - progress.counted())} to go"
        }
      </dd>
    </div>
    <div>
      <dt>
        if progress.is_complete() { "Final grade" } else { "Grade so far" }
      </dt>
      <dd class="figure">
        if progress.rounded_grade() is some(grade) {
          "{progress.show_grade(grade)} "<small lang="de">{grading.in_words(grade)}</small>
        } else {
          "None yet"
        }
      </dd>
      <dd>{words.reach(progress)}</dd>
    </div>
    <div>
      <dt>
        if progress.is_complete() { "Finished" } else { "Graduation at your pace" }
      </dt>
      <dd class="figure">{expected.graduation?.label() else "Not in sight"}</dd>
      <dd>{timing(progress, expected)}</dd>
      if @about_plan is some(note) {
        <dd class="by-plan"><a href="/?screen=plan">{note}</a></dd>
      }
    </div>
  </dl>
}

fn timing(progress: Progress, expected: Forecast) -> Text {
  if progress.is_blocked() { return "A compulsory module has no attempts left" }
  end = expected.graduation else return "Too few credits so far to project from"
  remark = if expected.limit is some(limit) and end > limit {
    "past your time limit"
  } else if end > expected.standard_end {
    "after the standard period"
  } else {
    "within the standard period"
  }

  "Semester {leave.study_number(progress.record, end)}, {remark}"
}

fn plan_note(progress: Progress) -> Text? {
  if progress.record.plan.is_empty() { return none }
  judged = verdict.of(progress)
  if judged.works() and judged.finish is some(finish) {
    return "By your plan: {finish.semester.label()}"
  }

  "Your plan needs attention"
}

view Attention(progress: Progress) {
  live found = alerts.of(progress)

  <div class="attention" role="group" aria-label="Needs attention">
    if @found.is_empty() {
      <p class="alert success">"No last attempts, and no exam that can't wait."</p>
    }
    for at, alert in @found key at {
      <article class="notice" class.grave={alert.flags[0].is_grave}>
        <div>
          <div class="row"><h2>{alert.title}</h2><Flags flags={alert.flags}/></div>
          <p>{alert.detail}</p>
        </div>
        if alert.module is some(module) and not alert.flags.has(:exhausted) {
          <button
            class="small"
            aria-label="Log {alert.title}"
            on.click={entry_form.add(progress.now, module: module)}
          >
            "Log"
          </button>
        }
      </article>
    }
  </div>
}
