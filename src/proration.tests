import ./calendar
import ./helpers { day }
import ./stays { Move }

// Describes a stay's lines in the period from 2024-01-31 to 2024-02-28, which has 29 days.
fn billed(rent: Rent, moved_in: Str, moved_out: Str? = none) -> List<Text> {
  arrival = Move { event: :move_in, date: day(moved_in) }
  departure = moved_out.map(date => Move { event: :move_out, date: day(date) })
  period = calendar.period_on(31, day("2024-01-31"))
  lines_for(Stay { unit: "A1", rent, arrival, departure }, period).map(line => {
    "{line.event?.name else "rent"} {line.first_day} {line.days} {line.amount}"
  })
}

test "a full period costs the monthly rent" {
  expect billed(99.99, "2023-06-01") == ["rent 2024-01-31 29 99.99"]
  expect billed(99.99, "2024-01-31") == ["move_in 2024-01-31 29 99.99"]
  expect billed(99.99, "2023-06-01", "2024-02-29") == ["rent 2024-01-31 29 99.99"]
}

test "a move-in is charged for the rest of the period" {
  expect billed(100, "2024-02-10") == ["move_in 2024-02-10 19 65.52"]
  expect billed(100, "2024-02-28") == ["move_in 2024-02-28 1 3.45"]
}

test "a move-out is credited from its own day" {
  expect billed(100, "2023-06-01", "2024-02-28")
    == ["rent 2024-01-31 29 100.00", "move_out 2024-02-28 1 -3.45"]
  expect billed(100, "2024-02-10", "2024-02-11")
    == ["move_in 2024-02-10 19 65.52", "move_out 2024-02-11 18 -62.07"]
}

test "a stay with no day in the period has no lines" {
  expect billed(100, "2024-02-29").is_empty()
  expect billed(100, "2023-06-01", "2024-01-31").is_empty()
  expect billed(100, "2024-02-10", "2024-02-10").is_empty()
}

test "half a cent goes up, in a credit as in a charge" {
  april = calendar.period_on(1, day("2024-04-01"))
  stay = Stay { unit: "A1", rent: 100.01, arrival: Move { event: :move_in, date: april.start } }
  expect rest_of_period(april, stay, :charge, none, day("2024-04-16")).amount == 50.01
  expect rest_of_period(april, stay, :credit, none, day("2024-04-16")).amount == -50.01
}

test "the smallest and largest rents are prorated" {
  expect billed(0, "2024-02-10") == ["move_in 2024-02-10 19 0.00"]
  expect billed(92_233_720_368_547_758.07, "2024-02-10")
    == ["move_in 2024-02-10 19 60428989206979565.63"]
}
