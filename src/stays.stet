// A tenant's time in one unit.
import time { Date }
import ./calendar { BillableDate }

pub type Money = Decimal(2)
pub type Rent = Money where it >= 0

// `word` is how the clerk's file names an event, and `title` is how a bill does.
pub table Event | word: Str  | title: Str {
  move_in       | "move-in"  | "Move-in"
  transfer      | "transfer" | "Transfer"
  move_out      | "move-out" | "Move-out"
}

// What a site's lease says about the day that a tenant moves out.
pub type MoveOutDay = free | billable

// What began or ended a stay, and when.
pub data Move { event: Event, date: BillableDate }

// A stay that hasn't ended has no departure.
pub data Stay {
  unit: Text,
  rent: Rent,
  arrival: Move,
  departure: Move? = none,
  is_move_out_billed: Bool = false,  // whether the day of its move-out is paid for too
}
  where if departure is some(left) { arrival.date <= left.date } else { true },
    not is_move_out_billed or (departure is some(out) and out.event == :move_out)

// The day of arrival belongs to the stay, and the day of departure doesn't. So the day of a
// transfer goes to the new unit alone, and the day of a move-out is free unless it's billed too.
pub spec fn Stay.occupies(self, day: Date) -> Bool {
  @arrival.date <= day and not (@departure is some(left) and left.date <= day)
}

pub spec fn Stay.pays_to_move_out_on(self, day: Date) -> Bool {
  @is_move_out_billed and @departure is some(left) and left.date == day
}

pub spec fn Stay.pays_for(self, day: Date) -> Bool { @occupies(day) or @pays_to_move_out_on(day) }

// The day from which a stay that has ended is no longer paid for.
pub fn Stay.first_free_day(self) -> Date? {
  claim (result is none) == (@departure is none)
  claim if result is some(free) {
    every day: Date { @pays_for(day) == (@arrival.date <= day < free) }
  }

  claim if result is some(free) and @departure is some(left) {
    time.days_between(left.date, free) == if @is_move_out_billed { 1 } else { 0 }
  }

  left = try @departure
  if not @is_move_out_billed { return left.date }
  left.date.plus_days(1) else panic("the calendar goes on past any billable date")
}
