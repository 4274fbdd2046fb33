// A tenant's time in one unit.
import time { Date }
import ./calendar { BillableDate }

pub type Money = Decimal(2)
pub type Rent = Money where it >= 0

pub table Event | title: Str {
  move_in       | "Move-in"
  transfer      | "Transfer"
  move_out      | "Move-out"
}

// What began or ended a stay, and when.
pub data Move { event: Event, date: BillableDate }

// A stay that hasn't ended has no departure.
pub data Stay { unit: Text, rent: Rent, arrival: Move, departure: Move? = none }
  where if departure is some(left) { arrival.date <= left.date } else { true }

// The day of arrival belongs to the stay, and the day of departure doesn't. So the day of a
// transfer goes to the new unit alone, and the day of a move-out is free.
pub spec fn Stay.occupies(self, day: Date) -> Bool {
  @arrival.date <= day and not (@departure is some(left) and left.date <= day)
}
