import ./helpers { day }

fn totals(tenant: Tenant, through: Str) -> List<Text> {
  tenant.bills(day(through)).map(bill => "{bill.period.start} {bill.total()}")
}

fn lines_on(tenant: Tenant, date: Str) -> List<Text> {
  tenant.lines_for(calendar.period_on(tenant.anchor, day(date)))
    .map(line => "{line.unit} {line.first_day} {line.amount}")
}

test "a transfer credits the old unit and charges the new one from the same day" {
  var ann = Tenant("Ann", 31)
  first = ann.move_in("A1", 100, day("2024-01-31"))
  _ = ann.transfer(first, "B2", 150, day("2024-02-10"))
  expect lines_on(ann, "2024-02-10")
    == ["A1 2024-01-31 100.00", "A1 2024-02-10 -65.52", "B2 2024-02-10 98.28"]
  expect totals(ann, "2024-02-29") == ["2024-01-31 13276", "2024-02-29 15000"]
}

test "a transfer on the billing day bills only the new unit" {
  var ann = Tenant("Ann", 31)
  first = ann.move_in("A1", 100, day("2024-01-31"))
  _ = ann.transfer(first, "B2", 150, day("2024-02-29"))
  expect lines_on(ann, "2024-02-28") == ["A1 2024-01-31 100.00"]
  expect lines_on(ann, "2024-02-29") == ["B2 2024-02-29 150.00"]
}

test "a transfer every day between equal units still costs the rent" {
  var ann = Tenant("Ann", 1)
  var at = ann.move_in("A1", 100.01, day("2024-04-01"))
  for date in day("2024-04-02").through(day("2024-04-30")) {
    at = ann.transfer(at, "A{date.day}", 100.01, date)
  }

  expect totals(ann, "2024-04-30") == ["2024-04-01 10001"]
}

test "periods with no unit have no bill" {
  var ann = Tenant("Ann", 1)
  expect totals(ann, "2024-12-31").is_empty()
  first = ann.move_in("A1", 100, day("2024-01-01"))
  ann.move_out(first, day("2024-02-01"))
  _ = ann.move_in("A1", 90, day("2024-04-21"))
  expect totals(ann, "2024-05-01") == ["2024-01-01 10000", "2024-04-01 3000", "2024-05-01 9000"]
}

test "two units at once share a bill, whose total can't overflow" {
  var ann = Tenant("Ann", 1)
  for unit in ["A1", "A2"] {
    _ = ann.move_in(unit, 92_233_720_368_547_758.07, day("2024-01-01"))
  }

  expect totals(ann, "2024-01-01") == ["2024-01-01 18446744073709551614"]
}

// The lines of a tenant who is anchored on the 31st, and pays for the day that they move out.
fn with_move_out_billed(moved_in: Str, moved_out: Str) -> List<Text> {
  var bo = Tenant("Bo", 31)
  at = bo.move_in("C3", 79.99, day(moved_in))
  bo.move_out(at, day(moved_out))
  bo.bill_move_out(at, day(moved_out))
  bo.bills(day("9998-12-31"))
    .flat_map(bill => bill.lines.map(line => "{line.first_day} {line.days} {line.amount}"))
}

test "a billed move-out is credited from the next day" {
  expect with_move_out_billed("2027-01-31", "2027-02-26")
    == ["2027-01-31 28 79.99", "2027-02-27 1 -2.86"]
}

test "a billed move-out on a period's last day has no credit, and no next period" {
  expect with_move_out_billed("2027-01-31", "2027-02-27") == ["2027-01-31 28 79.99"]
}

test "a billed move-out on a billing day is charged the rent, and credited from the next day" {
  expect with_move_out_billed("2027-01-31", "2027-02-28")
    == ["2027-01-31 28 79.99", "2027-02-28 31 79.99", "2027-03-01 30 -77.41"]
}

test "a billed move-out on the day of the move-in costs one day, even the calendar's last" {
  expect with_move_out_billed("2027-02-10", "2027-02-10")
    == ["2027-02-10 18 51.42", "2027-02-11 17 -48.57"]
  expect with_move_out_billed("9998-12-31", "9998-12-31")
    == ["9998-12-31 31 79.99", "9999-01-01 30 -77.41"]
}
