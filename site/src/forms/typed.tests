test "either mark reads as the same number, which is the one that a field shows" (
  grade: Grade,
  credits: StatedCredits,
  weight: Weight,
) {
  mark = each(",", ".")
  expect TypedGrade.read("{TypedGrade { value: grade }}".replace(".", mark))?.value == grade
  expect TypedCredits.read("{TypedCredits { value: credits }}".replace(".", mark))?.value == credits
  expect TypedWeight.read("{TypedWeight { value: weight }}".replace(".", mark))?.value == weight
}

expect TypedGrade.read("١٫٧")?.value == 1.7
expect TypedGrade.read("4,3") is none and TypedGrade.read("1,35") is none
expect TypedCredits.read("0,0") is none and TypedWeight.read("-0,5") is none
