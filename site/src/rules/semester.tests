import time

fn on(day: Str) -> Text {
  containing(time.Date.parse(day) else panic("not a date")).label()
}

test "semesters change in April and October" {
  expect on("2027-03-31") == "Winter 2026/27"
  expect on("2027-04-01") == "Summer 2027"
  expect on("2027-09-30") == "Summer 2027"
  expect on("2027-10-01") == "Winter 2027/28"
  expect on("2100-01-01") == "Winter 2099/00"
}

test "only a pause inside a period lengthens it" {
  expect end_of_period(winter(2024), 2, []) == summer(2025)
  expect end_of_period(winter(2024), 2, [summer(2024), winter(2025)]) == summer(2025)
  expect end_of_period(winter(2024), 2, [summer(2025)]) == winter(2025)
}

test "pauses may be unsorted, repeated, or reached only because of another" {
  paused = [winter(2025), summer(2025), summer(2025)]
  expect end_of_period(winter(2024), 2, paused) == summer(2026)
  expect count_running(winter(2024), summer(2026), paused) == 2
  expect count_running(winter(2024), summer(2023), paused) == 0
}
