// A run is the charges and credits that are dated between two dates, whenever their period began.
import time { Date }
import ./calendar { BillableDate }
import ./tenants { Bill, Tenant }

// A run's first and last days, which both belong to it.
pub data Dates { from: BillableDate, through: BillableDate } where from <= through

// In cents: the lines that are dated before a run, and those that are in it.
pub data Totals { before: i128 = 0, within: i128 = 0 }

// Passes `show` each tenant who has a line in the run, with their bills cut down to those lines.
// The totals are for all the tenants, whether or not they were shown.
pub fn for_each_tenant<E>(
  all_tenants: [Tenant],
  dates: Dates,
  show: fn(Tenant, [Bill]) fails E,
) -> Totals {
  var totals = Totals {}
  for tenant in all_tenants {
    bills = tenant.bills(dates.through)
    shown = bills_within(bills, dates)
    if not shown.is_empty() { show(tenant, shown) }
    totals.before += billed_before(bills, dates.from)
    totals.within += tenants.total_of(shown)
  }

  totals
}

// Returns the bills that have a line in the run, with just those lines.
fn bills_within(bills: [Bill], dates: Dates) -> List<Bill> {
  var kept = List<Bill>()
  for bill in bills {
    lines = bill.lines.filter(line => dates.from <= line.first_day <= dates.through)
    if not lines.is_empty() { kept.push(Bill { period: bill.period, lines }) }
  }

  kept
}

// In cents.
fn billed_before(bills: [Bill], date: Date) -> i128 {
  var cents: i128 = 0
  for bill in bills {
    for line in bill.lines {
      if line.first_day < date { cents += line.amount.units }
    }
  }

  cents
}
