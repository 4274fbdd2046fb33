import ./helpers { day }

fn billing_days(anchor: Anchor, first: Str, last: Str) -> Text {
  periods(anchor, day(first), day(last)).map(period => "{period.start}").join(" ")
}

fn span_on(anchor: Anchor, date: Str) -> Text {
  period = period_on(anchor, day(date))
  "{period.start} {period.last_day()} {period.length()}"
}

test "the 31st comes back after each short month" {
  expect billing_days(31, "2023-01-31", "2023-05-31")
    == "2023-01-31 2023-02-28 2023-03-31 2023-04-30 2023-05-31"
  expect billing_days(31, "2024-01-31", "2024-05-31")
    == "2024-01-31 2024-02-29 2024-03-31 2024-04-30 2024-05-31"
}

test "the 29th and the 30th only move in February" {
  expect billing_days(29, "2023-01-29", "2023-03-29") == "2023-01-29 2023-02-28 2023-03-29"
  expect billing_days(29, "2024-01-29", "2024-03-29") == "2024-01-29 2024-02-29 2024-03-29"
  expect billing_days(30, "2024-01-30", "2024-03-30") == "2024-01-30 2024-02-29 2024-03-30"
}

test "a billing day on the last of February doesn't stick to the ends of months" {
  expect billing_days(28, "2023-02-28", "2023-04-30") == "2023-02-28 2023-03-28 2023-04-28"
}

test "2000 is a leap year and 2100 isn't" {
  expect span_on(31, "2000-03-01") == "2000-02-29 2000-03-30 31"
  expect span_on(31, "2100-03-01") == "2100-02-28 2100-03-30 31"
}

test "a period ends the day before the next billing day" {
  expect span_on(31, "2024-02-28") == "2024-01-31 2024-02-28 29"
  expect span_on(31, "2024-02-29") == "2024-02-29 2024-03-30 31"
  expect span_on(15, "2024-01-14") == "2023-12-15 2024-01-14 31"
  expect span_on(15, "2023-12-15") == "2023-12-15 2024-01-14 31"
}

test "the first and last billable dates have periods" {
  expect span_on(31, "0001-01-01") == "0000-12-31 0001-01-30 31"
  expect billing_days(31, "9998-12-31", "9998-12-31") == "9998-12-31"
}

test "only periods that begin by the last date are listed" {
  expect billing_days(1, "2024-03-20", "2024-02-29") == ""
  expect billing_days(1, "2024-03-20", "2024-03-01") == "2024-03-01"
}
