// One tenant's stays, and their bill for each period.
import time { Date }
import ./calendar { Anchor, BillableDate, Period }
import ./proration { Line }
import ./stays { Move, Rent, Stay }

// A tenant may have several units at once, and all of them are billed on the one anchor.
pub type Tenant {
  pub readonly name: Text,
  pub readonly anchor: Anchor,
  pub readonly stays: List<Stay> = [],
}

pub data Bill { period: Period, lines: List<Line> }

spec fn Bill.times_billed(self, day: Date) -> Int {
  if @period.has(day) { @lines.sum(line => proration.times_billed(line, day)) } else { 0 }
}

pub fn Tenant.new(name: Str, anchor: Anchor) -> Tenant {
  claim result.name == name and result.anchor == anchor and result.stays.is_empty()

  Tenant { name, anchor }
}

// What the tenant owes for the period, in cents.
pub spec fn Tenant.owes(self, period: Period) -> Int {
  @stays.sum(stay => proration.cost(stay, period))
}

// How many units the tenant pays for on that day.
pub spec fn Tenant.units_on(self, day: Date) -> Int { @stays.count(stay => stay.pays_for(day)) }

// Whether the stay at this position is still going on, and had begun by the date.
pub fn Tenant.can_leave(self, at: Size, date: Date) -> Bool {
  at < @stays.size and @stays[at].departure is none and @stays[at].arrival.date <= date
}

// The same stays, except that the one at this position has ended.
pub spec fn ending(before: [Stay], at: Size, departure: Move) -> [Stay] {
  require at < before.size, before[at].arrival.date <= departure.date
  require not before[at].is_move_out_billed

  before.with_item_at(at, Stay { ..before[at], departure })
}

// Returns the new stay's position.
pub fn Tenant.move_in(edit self, unit: Str, rent: Rent, date: BillableDate) -> Size {
  // One stay is added, and nothing else changes.
  claim @name == old @name and @anchor == old @anchor
  claim @stays == old @stays + [Stay { unit, rent, arrival: Move { event: :move_in, date } }]
  claim result == old @stays.size

  claim every day: Date {
    @units_on(day) == (old self).units_on(day) + if day >= date { 1 } else { 0 }
  }

  @stays.push(Stay { unit, rent, arrival: Move { event: :move_in, date } })
  @stays.size - 1
}

// Ends the stay at `at` and begins one in `unit`. Returns the new stay's position.
pub fn Tenant.transfer(edit self, at: Size, unit: Str, rent: Rent, date: BillableDate) -> Size {
  require @can_leave(at, date)

  // One stay ends, one is added, and nothing else changes.
  claim @name == old @name and @anchor == old @anchor
  claim @stays
    == ending(old @stays, at, Move { event: :transfer, date })
      + [Stay { unit, rent, arrival: Move { event: :transfer, date } }]
  claim result == old @stays.size

  // The day of the transfer goes to the new unit and not to the old one.
  claim @stays[result].unit == unit and @stays[result].rent == rent
  claim @stays[result].pays_for(date) and not @stays[at].pays_for(date)

  // No day is gained or lost.
  claim every day: Date { @units_on(day) == (old self).units_on(day) }

  // A move to a unit of the same rent changes no period's total.
  claim if rent == (old @stays)[at].rent {
    every period: Period { @owes(period) == (old self).owes(period) }
  }

  move = Move { event: :transfer, date }
  @stays[at] = Stay { ..@stays[at], departure: move }
  @stays.push(Stay { unit, rent, arrival: move })
  @stays.size - 1
}

pub fn Tenant.move_out(edit self, at: Size, date: BillableDate) {
  require @can_leave(at, date)

  // One stay ends, and nothing else changes.
  claim @name == old @name and @anchor == old @anchor
  claim @stays == ending(old @stays, at, Move { event: :move_out, date })

  claim every day: Date {
    @units_on(day) == (old self).units_on(day) - if day >= date { 1 } else { 0 }
  }

  @stays[at] = Stay { ..@stays[at], departure: Move { event: :move_out, date } }
}

// Whether the stay at this position ended in a move-out on the date, which hasn't been billed.
pub fn Tenant.can_bill_move_out(self, at: Size, date: Date) -> Bool {
  at < @stays.size
    and not @stays[at].is_move_out_billed
    and @stays[at].departure is some(left)
    and left.event == :move_out
    and left.date == date
}

pub fn Tenant.bill_move_out(edit self, at: Size, date: Date) {
  require @can_bill_move_out(at, date)

  // One stay is marked, and nothing else changes.
  claim @name == old @name and @anchor == old @anchor
  claim @stays
    == (old @stays).with_item_at(at, Stay { ..(old @stays)[at], is_move_out_billed: true })

  // The day of the move-out is the only extra day.
  claim every day: Date {
    @units_on(day) == (old self).units_on(day) + if day == date { 1 } else { 0 }
  }

  @stays[at] = Stay { ..@stays[at], is_move_out_billed: true }
}

// Whether the line is for one of the tenant's stays, and its own figures give its amount.
spec fn Tenant.accounts_for(self, line: Line, period: Period) -> Bool {
  line.adds_up(period) and any stay in @stays { line.is_for(stay, period) }
}

// Returns the period's charges and credits in order of date.
pub fn Tenant.lines_for(self, period: Period) -> List<Line> {
  claim every line in result { @accounts_for(line, period) }
  claim result.sum(line => line.amount.units) == @owes(period)
  claim every day: Date {
    if period.has(day) {
      result.sum(line => proration.times_billed(line, day)) == @units_on(day)
    }
  }

  var lines = List<Line>()
  for stay in @stays { lines.append(proration.lines_for(stay, period)) }

  // The sort is stable, so a transfer's credit stays ahead of its charge.
  lines.sort_by(line => line.first_day)
  lines
}

// Returns a bill for each period that begins by `through` and has something to charge.
pub fn Tenant.bills(self, through: BillableDate) -> List<Bill> {
  claim every bill in result { calendar.is_period_of(@anchor, bill.period) }
  claim every bill in result { bill.period.start <= through and not bill.lines.is_empty() }

  // The bills are in order, and no period has two.
  claim every later in 0..result.size {
    every earlier in 0..later {
      result[earlier].period.next_start <= result[later].period.start
    }
  }

  claim every bill in result {
    bill.lines.sum(line => line.amount.units) == @owes(bill.period)
  }

  claim every bill in result {
    every line in bill.lines { @accounts_for(line, bill.period) }
  }

  // A period's bill is the same, whatever `through` is.
  claim every bill in result { bill.lines == @lines_for(bill.period) }
  claim every period: Period {
    if calendar.is_period_of(@anchor, period)
        and period.start <= through
        and not @lines_for(period).is_empty() {
      any bill in result { bill.period == period }
    }
  }

  // Over all the bills, each day is paid for once for each unit that the tenant had that day, or
  // whose move-out that day is billed. That goes on to the end of the period that `through` is in,
  // and no later day is paid for at all.
  claim every day: Date {
    result.sum(bill => bill.times_billed(day))
      == if day < calendar.period_on(@anchor, through).next_start { @units_on(day) } else { 0 }
  }

  first = @stays.min_by(stay => stay.arrival.date) else return []
  periods = calendar.periods(@anchor, first.arrival.date, through)
  proof calendar.no_period_is_skipped(@anchor, first.arrival.date, through)
  var bills = List<Bill>()
  for at, period in periods {
    invariant every day: Date {
      bills.sum(bill => bill.times_billed(day))
        == @units_on(day) * periods[..at].count(each => each.has(day))
    }

    invariant every bill in bills {
      every ahead in at..periods.size { bill.period.next_start <= periods[ahead].start }
    }

    invariant every done in periods[..at] {
      if not @lines_for(done).is_empty() {
        any bill in bills { bill.period == done }
      }
    }

    lines = @lines_for(period)
    if not lines.is_empty() { bills.push(Bill { period, lines }) }
  }

  bills
}

// In cents. An i128 has room for any number of the largest amounts.
pub fn Bill.total(self) -> i128 {
  claim result == @lines.sum(line => line.amount.units)

  var cents: i128 = 0
  for line in @lines { cents += line.amount.units }
  cents
}

// In cents.
pub fn total_of(bills: [Bill]) -> i128 {
  claim result == bills.sum(bill => bill.lines.sum(line => line.amount.units))

  bills.sum(bill => bill.total())
}
