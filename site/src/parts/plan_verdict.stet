// Whether the plan works, where it leads, and each thing that's wrong with it.
import ../rules/grading
import ../rules/progress { Progress }
import ../rules/verdict { Verdict }
import ./plan_row
import ./words

pub view PlanVerdict(progress: Progress, judged: Verdict) {
  <section class="card verdict" class.works={judged.works()} aria-label="Outcome">
    <div>
      <h2 aria-live="polite">{heading(judged)}</h2>
      <ul class="problems">
        for at, problem in problems(progress, judged) key at { <li>{problem}</li> }
      </ul>
    </div>
    if judged.finish is some(finish) {
      <dl class="finish">
        <div><dt>"Finish"</dt><dd>{finish.semester.label()}</dd></div>
        <div>
          <dt>"Final grade"</dt>
          <dd>
            if finish.grade is some(grade) {
              "{progress.show_grade(grade)} "<small lang="de">{grading.in_words(grade)}</small>
            } else {
              "None"
            }
          </dd>
        </div>
      </dl>
    } else {
      <ul class="lacks" aria-label="Credits that each area lacks">
        for lack in judged.lacks key lack.area.id {
          <li>"{lack.area.name} lacks {words.credits(lack.credits)}"</li>
        }
      </ul>
    }
  </section>
}

fn heading(judged: Verdict) -> Text {
  if judged.works() { return "Your plan works" }
  if judged.exams.is_empty() { "Nothing is planned yet" } else { "Your plan needs attention" }
}

fn problems(progress: Progress, judged: Verdict) -> List<Text> {
  var found = List<Text>()
  for exam in judged.exams {
    labels = plan_row.flags(exam, progress.record.program).map(it => it.label)
    if not labels.is_empty() { found.push("{exam.module.name}: {labels.join(", ")}.") }
  }

  if not judged.unplanned.is_empty() {
    found.push("Needed, but not planned: {judged.unplanned.map(it => it.name).join(", ")}.")
  }

  if judged.finish is none { found.push("The plan doesn't complete your degree.") }
  if judged.missed_limit is some(limit) {
    found.push("You'd finish after your time limit, which is the end of {limit.label()}.")
  }

  for short in judged.shortfalls {
    title = "{words.credits(short.checkpoint.credits)} by semester {short.checkpoint.semester}"
    found.push("{title}: {words.credits(short.missing)} missing at the end of {short.due.label()}.")
  }

  found
}
