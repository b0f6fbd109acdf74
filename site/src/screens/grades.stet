// The final grades that are within reach, and what each would take.
import ../parts/calculation { Calculation }
import ../parts/words
import ../rules/attempts { Grade, Tenths, usual_grades }
import ../rules/grading
import ../rules/program { ModuleId }
import ../rules/progress { Progress }
import ../rules/reach { Rung }

pub view Grades(progress: Progress) {
  live ladder = progress.reach.ladder()
  live is_exhaustive = progress.reach.verify_exhaustive()

  <header><hgroup><h1>"Grades"</h1><p>{words.reach(progress)}</p></hgroup></header>
  if not @is_exhaustive {
    <p class="alert">"{words.too_many_placements} Until then, the grades here may be off."</p>
  }
  if progress.is_blocked() {
    <p class="alert danger">
      "No final grade is within reach while a compulsory module has no attempts left."
    </p>
  } else if not progress.is_complete() and not @ladder.is_empty() {
    <WithinReach progress={progress} ladder={@ladder}/>
  }
  <Calculation progress={progress}/>
}

view WithinReach(progress: Progress, ladder: [Rung]) {
  var rest_in_tenths = 20
  var guesses = Map<ModuleId, Grade>()

  live rest: Grade = Tenths.units(@rest_in_tenths)
  live outcome = progress.reach.final_grade(@rest, @guesses)

  fn guess(module: ModuleId, grade: Grade?) {
    if grade is some(given) { @guesses[module] = given } else { _ = @guesses.swap_remove(module) }
  }

  <div class="reach">
    <section class="card stack">
      <h2>"What each final grade takes"</h2>
      <div class="ladder">
        <p class="heads"><span>"Final grade"</span><span>"You need from now on"</span></p>
        for rung in ladder {
          <button
            class="plain rung"
            aria-pressed={@outcome.map(it => it / 10) == rung.final / 10}
            on.click={(@rest_in_tenths, @guesses) = (rung.needed.units, Map())}
          >
            <b>{progress.show_grade(rung.final)}</b>
            <span class="track">
              <span style.width="{(rung.needed.units - 9) * 100 / 31}%"></span>
            </span>
            <span class="needed">{demand(rung.needed)}</span>
          </button>
        }
      </div>
      <p class="muted">
        if progress.reach.is_settled {
          "What's left is settled: your open modules fill the open credits exactly. These are the final grades for passing them all."
        } else {
          if progress.reach.is_undecided {
            "It couldn't be worked out whether what's left is settled"
          } else {
            "What's left isn't settled"
          }
          ", so this assumes that each area's free room is filled with the one grade. The electives that you take can make your final grade better or worse."
        }
      </p>
    </section>
    <section class="card stack">
      <h2>"Try it out"</h2>
      if @outcome is some(grade) {
        <p class="outcome" role="status">
          "You'd finish with "
          <b>{progress.show_grade(grade)}</b>
          <span lang="de">{grading.in_words(grade)}</span>
        </p>
      }
      for item in progress.modules
          if item.seat is none and item.module.is_compulsory and item.module.is_graded
          key item.module.id {
        <label class="guess">
          <span>{item.module.name}</span>
          <select value={@guesses.get(item.module.id)} on.change={guess(item.module.id, value)}>
            <option value="">"Like the rest"</option>
            for usual in usual_grades { <option value="{usual}">"{usual}"</option> }
          </select>
        </label>
      }
      <label>
        "The rest: {@rest}"
        <input
          type="range"
          aria-label="Grade for the rest"
          aria-valuetext="{@rest}"
          min="10"
          max="40"
          value={edit @rest_in_tenths}
        />
      </label>
    </section>
  </div>
}

fn demand(needed: Grade) -> Text {
  match needed.units {
    10 => "1.0 throughout"
    40 => "any pass"
    else => "{needed} or better"
  }
}
