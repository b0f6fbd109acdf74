// A way in which the degree could end, before it's known what grades are to come.
import ./attempts { Grade }
import ./exact { Exact }
import ./grading { Tally }
import ./program { Program }

pub const placeholder: Grade = 4.0

// One way to fill the areas. Each has a tally of what's passed, and one of the electives to come.
// Those are tallied at `placeholder`, and regraded for each figure.
pub data Ending { passed: List<Tally>, to_come: List<Tally> }

pub fn Ending.grade(self, rest: Grade, compulsory: [Tally], rules: Program) -> Exact? {
  tallies = List.filled_by(
    rules.areas.size,
    at => @passed[at].plus(compulsory[at]).plus(@to_come[at].regraded(rest)),
  )
  grading.overall(tallies, rules)
}
