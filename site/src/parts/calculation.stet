// Shows the working behind the grade, so that it can be checked against a transcript.
import fields
import extra/data_table
import ../rules/exact { Rounding }
import ../rules/grading
import ../rules/program { show_credits }
import ../rules/progress { AreaProgress, Progress }

pub data Step { area: Text, credits: Text, mean: Text, rounded: Text, share: Text }
pub Step is fields.Fields

pub view Calculation(progress: Progress) {
  live columns = [
    data_table.column("area", "Area", sortable: false),
    figures("credits", "Credits"),
    figures("mean", "Exact mean"),
    figures("rounded", "Rounded to"),
    figures("share", "Share of the grade"),
  ]
  live steps = progress.areas.filter_map(it => step_for(progress, it))
  live table = data_table.table(@steps, step => step.area, @columns, is_paged: false)

  <section>
    <h2>"How your grade is worked out"</h2>
    if progress.grade is some(grade) {
      rounding = progress.record.program.grades.final_rounding
      <data_table.Table table={@table} label="Grades by area"/>
      <dl class="stats">
        <div><dt>"Exact weighted mean"</dt><dd>{grade.digits()}</dd></div>
        <div>
          <dt>{describe(rounding)}</dt><dd>{progress.show_grade(grade.rounded(rounding))}</dd>
        </div>
      </dl>
    } else {
      <p class="empty">"The working will show here after your first graded pass."</p>
    }
  </section>
}

fn figures(field: Str, label: Str) -> data_table.Column {
  data_table.column(field, label, sortable: false, numeric: true)
}

fn step_for(progress: Progress, area: AreaProgress) -> Step? {
  rules = progress.record.program.grades
  mean = try area.tally.mean()
  own = grading.influence(area.tally, area.area, rules.averaging)
  all = progress.areas.sum(it => grading.influence(it.tally, it.area, rules.averaging))
  Step {
    area: area.area.name,
    credits: show_credits(area.tally.credits),
    mean: mean.digits(),
    rounded: grading.area_rounding(rules).map(it => it.places.show(mean.rounded(it)))
      else "not rounded",
    share: if own == 0 { "none" } else { "{(F64(own) * 100.0 / F64(all)).to_fixed(1)}%" },
  }
}

fn describe(rounding: Rounding) -> Text {
  "{if rounding.method == :cut { "Cut off after" } else { "Rounded to" }} {rounding.places.label.lower_ascii()}"
}
