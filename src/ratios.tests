import time

fn date(text: Str) -> StudyDate { time.Date.parse(text) else panic("a test's date is real") }

test "months ignore the day, and are negative for a later sale" {
  expect months_between(date("2023-01-15"), date("2024-01-01")) == 12
  expect months_between(date("2023-12-31"), date("2024-01-01")) == 1
  expect months_between(date("2024-01-31"), date("2024-01-01")) == 0
  expect months_between(date("2024-03-31"), date("2024-01-01")) == -2
  expect months_between(date("1900-01-01"), date("2199-12-31")) == 3599
}

test "prices are adjusted as in the spec's first example" {
  expect adjust(100_000, 100, 12) == 112_000
  expect adjust(200_000, 100, -2) == 196_000
}

test "half a unit goes up, and less than half a unit in all is refused" {
  expect adjust(1, -500, 10) == 1
  expect adjust(1, -1, 3599) == 1
  expect adjust(1, -3, 1667) is none
  expect adjust(3, 500, 10) == 5
  expect adjust(100_000, -500, 20) is none
  expect adjust(999_999_999_999, 500, -3599) is none
}

test "a ratio is rounded to millionths, and refused if that leaves nothing" {
  expect ratio_of(147_000, 196_000) == 750_000
  expect ratio_of(2, 3) == 666_667
  expect ratio_of(1, 2_000_000) == 1
  expect ratio_of(1, 2_000_001) is none
}

test "the largest amounts fit" {
  expect adjust(999_999_999_999, 500, 3599) == 180_949_999_999_819
  expect ratio_of(999_999_999_999, 1) == 999_999_999_999_000_000
}
