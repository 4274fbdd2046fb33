// Billing days, and the periods between them.
import time { Date }

// The day of the month on which a tenant's rent falls due.
pub type Anchor = Int where 1 <= it <= 31

// A date that can be billed. Its period may reach into the year before or the year after, so the
// calendar's first and last years are left out.
pub type BillableDate = Date where 1 <= it.year <= 9998, "must be in the years 0001 to 9998"

// The days from one billing day up to, but not including, the next.
pub data Period { start: Date, next_start: Date }
  where 28 <= time.days_between(start, next_start) <= 31

pub fn Period.length(self) -> Int { time.days_between(@start, @next_start) }

pub fn Period.has(self, date: Date) -> Bool { @start <= date < @next_start }

pub fn Period.last_day(self) -> Date {
  claim time.days_between(result, @next_start) == 1

  @next_start.plus_days(-1) else panic("a period isn't empty")
}

// Rent is due on the anchor, or on the last day of a month that doesn't reach the anchor.
pub spec fn is_billing_day(anchor: Anchor, date: Date) -> Bool {
  date.day == anchor
    or (date.day < anchor and date.day == time.days_in_month(date.year, date.month))
}

spec fn month_number(date: Date) -> Int { date.year * 12 + date.month }

// Whether the period runs from one month's billing day to the next month's.
pub spec fn is_period_of(anchor: Anchor, period: Period) -> Bool {
  is_billing_day(anchor, period.start)
    and is_billing_day(anchor, period.next_start)
    and month_number(period.next_start) == month_number(period.start) + 1
}

// Each billing day is worked out from the anchor, and never from the billing day before it, which
// a short month may have pulled back.
fn billing_day(anchor: Anchor, year: time.Year, month: time.Month) -> Date {
  Date { year, month, day: min(anchor, time.days_in_month(year, month)) }
}

// Returns the billing period that the date is in.
pub fn period_on(anchor: Anchor, date: BillableDate) -> Period {
  claim is_period_of(anchor, result) and result.has(date)
  claim never panics

  this_month = billing_day(anchor, date.year, date.month)
  if date < this_month {
    (year, month) = if date.month == 1 { (date.year - 1, 12) } else { (date.year, date.month - 1) }
    Period { start: billing_day(anchor, year, month), next_start: this_month }
  } else {
    (year, month) = if date.month == 12 { (date.year + 1, 1) } else { (date.year, date.month + 1) }
    Period { start: this_month, next_start: billing_day(anchor, year, month) }
  }
}

// Returns the periods from the one that `first` is in to the last that begins by `last`.
pub fn periods(anchor: Anchor, first: BillableDate, last: BillableDate) -> List<Period> {
  claim every period in result { is_period_of(anchor, period) }
  claim every period in result { first < period.next_start and period.start <= last }

  claim every later in 0..result.size {
    every earlier in 0..later { result[earlier].next_start <= result[later].start }
  }

  // No day is skipped or repeated, up to the end of the period that `last` is in.
  spec final = period_on(anchor, last)
  claim every day: Date {
    if first <= day < final.next_start { result.count(period => period.has(day)) == 1 }
  }

  claim every period in result { period.next_start <= final.next_start }

  var found = List<Period>(), period = period_on(anchor, first)
  while period.start <= last {
    invariant is_period_of(anchor, period) and first < period.next_start
    invariant every each in found { each.next_start <= period.start }
    invariant every each in found { each.next_start <= final.next_start }
    invariant every day: Date {
      if first <= day {
        found.count(each => each.has(day)) == if day < period.start { 1 } else { 0 }
      }
    }

    found.push(period)
    if period.next_start > last { break }
    next = period_on(anchor, period.next_start)
    prove next.start == period.next_start
    period = next
  }

  proof periods_never_overlap(anchor, period, final, last)
  found
}

// No day is in two of a tenant's periods.
pub proof fn periods_never_overlap(anchor: Anchor, a: Period, b: Period, date: Date) {
  require is_period_of(anchor, a), is_period_of(anchor, b)
  claim if a.has(date) and b.has(date) { a == b }
  claim a == b or a.next_start <= b.start or b.next_start <= a.start
}

pub proof fn no_period_is_skipped(anchor: Anchor, first: BillableDate, last: BillableDate) {
  claim every period: Period {
    if is_period_of(anchor, period) and first < period.next_start and period.start <= last {
      periods(anchor, first, last).has(period)
    }
  } by {
    spec day = if first < period.start { period.start } else { first }
    periods_never_overlap(anchor, period, period_on(anchor, last), last)
    prove periods(anchor, first, last).count(each => each.has(day)) == 1
    prove every each in periods(anchor, first, last) {
      if each.has(day) { each == period }
    } by {
      periods_never_overlap(anchor, period, each, day)
    }
  }
}
