// Wording that several screens share.
import ../rules/attempts { Entry, Standing }
import ../rules/program { Credits, show_credits }
import ../rules/progress { Progress }

pub const too_many_placements = "There are too many possible placements to try them all, so a better one may exist. Choosing the area for a few modules yourself narrows the search."

pub fn credits(amount: Credits) -> Text { "{show_credits(amount)} CP" }

// The style sheet has six colors for areas.
pub fn hue(area_position: Int) -> Int { area_position % 6 + 1 }

pub fn outcome(entry: Entry) -> Text {
  if entry.grade is some(grade) { "Passed with {grade}" } else { entry.outcome.label }
}

pub fn tries_left(standing: Standing) -> Text {
  match standing.left {
    none => "No limit on attempts"
    some(0) => "No attempts left"
    some(1) => "Last attempt"
    some(left) => "{left} attempts left"
  }
}

pub fn reach(progress: Progress) -> Text {
  if progress.is_complete() or progress.is_blocked() { return "" }
  best = progress.show_grade(progress.reach.final_grade(1.0, Map()) else return "")
  worst = progress.show_grade(progress.reach.final_grade(4.0, Map()) else return "")
  if best != worst {
    range = "{best} to {worst} is still within reach"
    return if progress.reach.is_settled { range } else { "An estimated {range}" }
  }

  is_certain = progress.reach.is_settled and progress.reach.verify_exhaustive()
  "Your final grade {if is_certain { "will be" } else { "is estimated at" }} {best}"
}
