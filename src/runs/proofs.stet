// How a tenant's runs fit their statement and each other.
part of runs

spec fn is_in_run(line: Line, dates: Dates) -> Bool {
  dates.from <= line.first_day <= dates.through
}

// How many times the bills have this very line, under this period.
spec fn times_listed(bills: [Bill], period: Period, line: Line) -> Int {
  bills.sum(bill => if bill.period == period { bill.lines.count(each => each == line) } else { 0 })
}

spec fn cents_in(bills: [Bill]) -> Int {
  bills.sum(bill => bill.lines.sum(line => line.amount.units))
}

spec fn cents_before(bills: [Bill], date: Date) -> Int {
  bills.sum(bill => bill.lines.sum(line => if line.first_day < date {
    line.amount.units
  } else {
    0
  }))
}

spec fn cents_through(bills: [Bill], date: Date) -> Int {
  bills.sum(bill => bill.lines.sum(line => if line.first_day <= date {
    line.amount.units
  } else {
    0
  }))
}

proof fn cutting_a_bill(lines: [Line], dates: Dates) {
  spec kept = lines.filter(line => dates.from <= line.first_day <= dates.through)
  claim every line: Line {
    kept.count(each => each == line)
      == if is_in_run(line, dates) { lines.count(each => each == line) } else { 0 }
  }

  claim lines.sum(line => if line.first_day < dates.from { line.amount.units } else { 0 })
      + kept.sum(line => line.amount.units)
    == lines.sum(line => if line.first_day <= dates.through { line.amount.units } else { 0 })
}

// A later statement has the same bills for the periods that begin by an earlier one's date.
proof fn a_later_statement_only_adds(tenant: Tenant, earlier: BillableDate, later: BillableDate) {
  require earlier <= later
  claim tenant.bills(earlier) == tenant.bills(later).filter(bill => bill.period.start <= earlier)

  spec short = tenant.bills(earlier)
  spec cut = tenant.bills(later).filter(bill => bill.period.start <= earlier)
  prove every bill in short { tenant.bills(later).has(bill) }
  prove every bill in short { cut.has(bill) }
  prove every bill in cut { short.has(bill) }
  same_members_sorted(short, cut, (a, b) => a.period.start < b.period.start)
}

// A statement to any later date has the same lines by the earlier one, and so the same total.
proof fn the_past_is_settled(tenant: Tenant, earlier: BillableDate, later: BillableDate) {
  require earlier <= later
  claim every date: Date {
    if date <= earlier {
      cents_before(tenant.bills(earlier), date) == cents_before(tenant.bills(later), date)
    }
  }

  claim cents_through(tenant.bills(earlier), earlier) == cents_through(tenant.bills(later), earlier)
  claim every period: Period {
    every line: Line {
      if line.first_day <= earlier {
        times_listed(tenant.bills(earlier), period, line)
          == times_listed(tenant.bills(later), period, line)
      }
    }
  }

  a_later_statement_only_adds(tenant, earlier, later)
  later_periods_have_later_lines(tenant.bills(later), earlier)
}

proof fn later_periods_have_later_lines(bills: [Bill], date: Date) {
  require every bill in bills {
    every line in bill.lines { bill.period.start <= line.first_day }
  }

  spec begun = bills.filter(bill => bill.period.start <= date)
  claim every day: Date {
    if day <= date { cents_before(begun, day) == cents_before(bills, day) }
  }

  claim cents_through(begun, date) == cents_through(bills, date)
  claim every period: Period {
    every line: Line {
      if line.first_day <= date {
        times_listed(begun, period, line) == times_listed(bills, period, line)
      }
    }
  }
}

// A line of the statement is in a run just if it's dated in it. It's there as often, under the same
// period and at the same amount, and the run has no other. So of back-to-back runs, one has it.
pub proof fn a_run_has_the_statements_lines(
  tenant: Tenant,
  dates: Dates,
  through: BillableDate,
  period: Period,
  line: Line,
) {
  require dates.through <= through
  claim times_listed(portion_of(tenant, dates).bills, period, line)
    == if is_in_run(line, dates) { times_listed(tenant.bills(through), period, line) } else { 0 }

  the_past_is_settled(tenant, dates.through, through)
}

// "Billed before" and "Billed through" are what the statement's lines add up to by those dates.
pub proof fn a_run_has_the_statements_figures(tenant: Tenant, dates: Dates, through: BillableDate) {
  require dates.through <= through

  spec totals = portion_of(tenant, dates).totals
  claim totals.before == cents_before(tenant.bills(through), dates.from)
  claim totals.before + totals.within == cents_through(tenant.bills(through), dates.through)

  the_past_is_settled(tenant, dates.through, through)
}

// Nothing is posted twice, or lost between two runs.
pub proof fn runs_join_up(tenant: Tenant, previous: Dates, next: Dates) {
  require time.days_between(previous.through, next.from) == 1

  spec earlier = portion_of(tenant, previous).totals
  claim portion_of(tenant, next).totals.before == earlier.before + earlier.within

  a_run_has_the_statements_figures(tenant, previous, next.through)
  no_day_is_between(tenant.bills(next.through), previous.through, next.from)
}

proof fn no_day_is_between(bills: [Bill], day: Date, next_day: Date) {
  require time.days_between(day, next_day) == 1
  claim cents_through(bills, day) == cents_before(bills, next_day)

  prove every date: Date { (date <= day) == (date < next_day) }
}
