fn each_way(grade: Exact, places: Places) -> List<Text> {
  Method.all.map(method => places.show(grade.rounded(Rounding { places, method })))
}

test "the methods differ at a half, and cutting never goes up" {
  expect each_way(ratio(155, 1), :one) == ["1.5", "1.6", "1.5"]
  expect each_way(ratio(155_001, 1000), :one) == ["1.5", "1.6", "1.6"]
  expect each_way(ratio(159_999, 1000), :one) == ["1.5", "1.6", "1.6"]
  expect each_way(ratio(160, 1), :one) == ["1.6", "1.6", "1.6"]
  expect each_way(ratio(409, 2), :two) == ["2.04", "2.05", "2.04"]
}

test "three thirds are whole again" {
  third = ratio(160, 1).scaled(1, 3)
  expect third.digits() == "0.5333…"
  expect third.plus(third).plus(third).digits() == "1.6"
  expect ratio(200, 1).digits() == "2.0"
  expect ratio(205, 1).digits() == "2.05"
}
