// A run is the charges and credits that are dated between two dates, whenever their period began.
part runs/proofs

import time { Date }
import ./calendar { BillableDate, Period }
import ./proration { Line }
import ./tenants { Bill, Tenant }

// A run's first and last days, which both belong to it.
pub data Dates { from: BillableDate, through: BillableDate } where from <= through

// In cents: the lines that are dated before a run, and those that are in it.
pub data Totals { before: i128 = 0, within: i128 = 0 }

// One tenant's part of a run.
data Portion { bills: List<Bill>, totals: Totals }

// Passes `show` each tenant who has a line in the run, with their bills cut down to those lines.
// The totals are for all the tenants, whether or not they were shown.
pub fn for_each_tenant<E>(
  all_tenants: [Tenant],
  dates: Dates,
  show: fn(Tenant, [Bill]) fails E,
) -> Totals {
  var totals = Totals {}
  for tenant in all_tenants {
    portion = portion_of(tenant, dates)
    if not portion.bills.is_empty() { show(tenant, portion.bills) }
    totals.before += portion.totals.before
    totals.within += portion.totals.within
  }

  totals
}

fn portion_of(tenant: Tenant, dates: Dates) -> Portion {
  claim result.totals.within == cents_in(result.bills)

  bills = tenant.bills(dates.through)
  shown = bills_within(bills, dates)
  totals = Totals { before: billed_before(bills, dates.from), within: tenants.total_of(shown) }
  Portion { bills: shown, totals }
}

// Returns the bills that have a line in the run, with just those lines.
fn bills_within(bills: [Bill], dates: Dates) -> List<Bill> {
  claim every bill in result { not bill.lines.is_empty() }
  claim every period: Period {
    every line: Line {
      times_listed(result, period, line)
        == if is_in_run(line, dates) { times_listed(bills, period, line) } else { 0 }
    }
  }

  claim cents_before(bills, dates.from) + cents_in(result) == cents_through(bills, dates.through)

  var kept = List<Bill>()
  for at, bill in bills {
    invariant every period: Period {
      every line: Line {
        times_listed(kept, period, line)
          == if is_in_run(line, dates) { times_listed(bills[..at], period, line) } else { 0 }
      }
    }

    invariant cents_before(bills[..at], dates.from) + cents_in(kept)
      == cents_through(bills[..at], dates.through)

    lines = bill.lines.filter(line => dates.from <= line.first_day <= dates.through)
    proof cutting_a_bill(bill.lines, dates)
    if not lines.is_empty() { kept.push(Bill { period: bill.period, lines }) }
  }

  kept
}

// In cents.
fn billed_before(bills: [Bill], date: Date) -> i128 {
  claim result == cents_before(bills, date)

  var cents: i128 = 0
  for bill in bills {
    for line in bill.lines {
      if line.first_day < date { cents += line.amount.units }
    }
  }

  cents
}
