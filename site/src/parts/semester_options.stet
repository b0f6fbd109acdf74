import ../rules/semester { Semester }

// The options of a select, with the latest first.
pub view SemesterOptions(first: Semester, last: Semester) {
  for number in reverse Int(first)..=Int(last) {
    <option value="{number}">{Semester(number).label()}</option>
  }
}
