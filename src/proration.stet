// The charges and credits for one billing period.
//
// Rent is billed in advance. A stay is charged from its first day in the period to the period's
// end, and if it ends sooner, it is credited from its first free day to the period's end. Every
// amount is therefore the price of "the rest of the period". That is what makes a transfer between
// equally priced units free: its credit and its charge are the same number, however it was rounded.
import time { Date }
import ./calendar { Period }
import ./stays { Event, Money, Move, Rent, Stay }

pub type Side = charge | credit

// A charge or a credit for the days from `first_day` to the end of its period.
pub data Line {
  side: Side,
  event: Event?,  // none for the rent of a stay that was already under way
  unit: Text,
  rent: Rent,
  first_day: Date,
  days: Int,
  amount: Money,  // negative for a credit
}

// The cents that `days` out of `length` cost, to the nearest cent, with a half going up.
spec fn share(rent: Rent, days: Int, length: Int) -> Int {
  if length <= 0 { 0 } else { (2 * rent.units * days + length) / (2 * length) }
}

// How many of the period's days are on or after the date.
spec fn days_from(period: Period, date: Date) -> Int {
  max(0, min(time.days_between(date, period.next_start), period.length()))
}

spec fn days_after_leaving(stay: Stay, period: Period) -> Int {
  if stay.first_free_day() is some(free) { days_from(period, free) } else { 0 }
}

// What the stay costs in the period, in cents, once its credit is taken off its charge.
pub spec fn cost(stay: Stay, period: Period) -> Int {
  share(stay.rent, days_from(period, stay.arrival.date), period.length())
    - share(stay.rent, days_after_leaving(stay, period), period.length())
}

// How many times the line bills a day of its period. A credit takes a day back.
pub spec fn times_billed(line: Line, day: Date) -> Int {
  if day < line.first_day { 0 } else if line.side == :charge { 1 } else { -1 }
}

// Whether a clerk who checks the line by hand finds it right: its days run from its first day to
// the period's end, and its amount is those days' share of its rent.
pub spec fn Line.adds_up(self, period: Period) -> Bool {
  period.has(@first_day)
    and @days == time.days_between(@first_day, period.next_start)
    and @amount.units
      == share(@rent, @days, period.length()) * if @side == :charge { 1 } else { -1 }
}

// Whether the line has the stay's unit and rent, and the event and date of its arrival or
// departure. A billed move-out is credited from the next day. Plain rent is for a stay that began
// in an earlier period.
pub spec fn Line.is_for(self, stay: Stay, period: Period) -> Bool {
  has_its_cause = match @side {
    :credit => stay.departure is some(left)
      and @event == left.event
      and time.days_between(left.date, @first_day) == Int(stay.is_move_out_billed)
    :charge if stay.arrival.date < period.start => @event is none and @first_day == period.start
    :charge => @event == stay.arrival.event and @first_day == stay.arrival.date
  }

  @unit == stay.unit and @rent == stay.rent and has_its_cause
}

fn rest_of_period(period: Period, stay: Stay, side: Side, event: Event?, first_day: Date) -> Line {
  require period.has(first_day)
  claim result.amount.units
    == share(stay.rent, days_from(period, first_day), period.length())
      * if side == :charge { 1 } else { -1 }

  days = time.days_between(first_day, period.next_start)
  price = Money(stay.rent).mul_div(days, period.length(), :half_up) else never
  amount = if side == :charge { price } else { -price }
  Line { side, event, unit: stay.unit, rent: stay.rent, first_day, days, amount }
}

// Returns the stay's charge and then its credit, where the period has them.
pub fn lines_for(stay: Stay, period: Period) -> List<Line> {
  claim result.sum(line => line.amount.units) == cost(stay, period)
  claim every line in result { line.is_for(stay, period) and line.adds_up(period) }

  // The unit is billed once for each day that the stay pays for, and for no other day.
  claim every day: Date {
    if period.has(day) {
      result.sum(line => times_billed(line, day)) == if stay.pays_for(day) { 1 } else { 0 }
    }
  }

  arrives_now = stay.arrival.date >= period.start
  first_day = if arrives_now { stay.arrival.date } else { period.start }
  first_free_day = stay.first_free_day()
  has_left = first_free_day is some(free) and free <= first_day
  if has_left or not period.has(first_day) { return [] }

  event = if arrives_now { some(stay.arrival.event) } else { none }
  charge = rest_of_period(period, stay, :charge, event, first_day)
  if first_free_day is some(free) and period.has(free) {
    [charge, rest_of_period(period, stay, :credit, stay.departure?.event, free)]
  } else {
    [charge]
  }
}

// No line is more than half a cent from rent * days / days in the period. A credit never adds to a
// bill, and a charge never takes from one.
pub proof fn a_line_is_right_to_the_nearest_cent(line: Line, period: Period) {
  require line.adds_up(period)

  spec excess = line.amount.units.abs() * period.length() - line.rent.units * line.days
  claim -period.length() < 2 * excess <= period.length()
  claim if line.side == :charge { line.amount >= 0 } else { line.amount <= 0 }
}

pub proof fn a_full_period_costs_the_rent(stay: Stay, period: Period) {
  require stay.pays_for(period.start), stay.pays_for(period.last_day())
  claim cost(stay, period) == stay.rent.units
}

// The business never pays a tenant to stay, and part of a period never costs more than all of it.
pub proof fn a_stay_costs_from_nothing_to_the_rent(stay: Stay, period: Period) {
  claim 0 <= cost(stay, period) <= stay.rent.units
}

// The cost is less than a cent away from rent * days occupied / days in the period.
pub proof fn rounding_is_under_a_cent(stay: Stay, period: Period) {
  spec days = days_from(period, stay.arrival.date) - days_after_leaving(stay, period)
  claim (cost(stay, period) * period.length() - stay.rent.units * days).abs() < period.length()
}

// Billing a move-out costs one day's share, to within a cent, and only in that day's period.
pub proof fn a_billed_move_out_costs_one_day(free: Stay, left: Move, period: Period) {
  require free.departure == some(left), left.event == :move_out, not free.is_move_out_billed

  spec extra = cost(Stay { ..free, is_move_out_billed: true }, period) - cost(free, period)
  claim if period.has(left.date) {
    extra >= 0 and (extra * period.length() - free.rent.units).abs() < period.length()
  } else {
    extra == 0
  }
}

// Cutting a stay in two, at any day and into any units of the same rent, costs nothing.
pub proof fn an_equal_transfer_is_free(whole: Stay, before: Stay, after: Stay, period: Period) {
  require before.rent == whole.rent, after.rent == whole.rent
  require before.arrival == whole.arrival, after.departure == whole.departure
  require before.departure == some(after.arrival), not before.is_move_out_billed
  require after.is_move_out_billed == whole.is_move_out_billed
  claim cost(before, period) + cost(after, period) == cost(whole, period)
}

// Nothing is billed for a stay before it begins, and its end changes no line of an earlier date.
pub proof fn a_move_changes_no_earlier_line(
  open: Stay,
  departure: Move,
  is_move_out_billed: Bool,
  period: Period,
) {
  require open.departure is none, open.arrival.date <= departure.date
  require departure.event == :move_out or not is_move_out_billed

  spec ended = Stay { ..open, departure, is_move_out_billed }
  claim every line in lines_for(ended, period) { line.first_day >= open.arrival.date }
  claim every line in lines_for(open, period) { line.first_day >= open.arrival.date }
  claim lines_for(ended, period).filter(line => line.first_day < departure.date)
    == lines_for(open, period).filter(line => line.first_day < departure.date)
}
