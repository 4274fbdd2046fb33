// What holds of the move-out days that a ledger has billed.
part of ledger

spec fn Ledger.billed(self, who: NameKey, unit: NameKey, day: Date) -> Int {
  if @tenants.get(who) is some(tenant) { move_outs_billed(tenant, unit, day) } else { 0 }
}

// Playing a day's rows, which bills no move-out.

spec fn Ledger.has_same_billed_days(self, before: Ledger) -> Bool {
  every who: NameKey {
    every unit: NameKey {
      every day: Date { @billed(who, unit, day) == before.billed(who, unit, day) }
    }
  }
}

// Whether the tenant's stay at this position ended in a move-out from the unit today, which hasn't
// been billed.
spec fn Ledger.can_bill(self, who: NameKey, unit: NameKey, stay: Size, today: Date) -> Bool {
  @tenants.get(who) is some(tenant)
    and tenant.can_bill_move_out(stay, today)
    and has_key(tenant.stays[stay].unit, unit)
}

// Whether the row, if it's a move-out, can be billed to the stay at this position.
spec fn Ledger.can_bill_row(self, row: Row, stay: Size) -> Bool {
  every who: NameKey {
    every unit: NameKey {
      if row.action is :move_out and is_about(row, who, unit) {
        @can_bill(who, unit, stay, row.date)
      }
    }
  }
}

spec fn Ledger.can_bill_move_outs(self, played: [Row], row_stays: [Size]) -> Bool {
  row_stays.size == played.size
    and every at in 0..played.size { @can_bill_row(played[at], row_stays[at]) }
}

// Whether no move-out has been billed, and each that could be billed today still can.
spec fn Ledger.leaves_billing_alone(self, before: Ledger, today: Date) -> Bool {
  @has_same_billed_days(before) and every who: NameKey {
    every unit: NameKey {
      every stay: Size {
        if before.can_bill(who, unit, stay, today) { @can_bill(who, unit, stay, today) }
      }
    }
  }
}

// Finding the day's real move-outs.

// Whether `found` has a real move-out from just the units that have one in the rows from `first`
// on.
spec fn lists_real_move_outs(
  found: Map<NameKey, RealMoveOut>,
  same_day: [Row],
  first: Int,
) -> Bool {
  require 0 <= first <= same_day.size

  every unit: NameKey {
    if found.get(unit) is some(move_out) {
      move_out.at < same_day.size
        and is_real_move_out(same_day[move_out.at], same_day[move_out.at + 1..], move_out.who, unit)
    } else {
      every who: NameKey {
        every at in first..same_day.size {
          not is_real_move_out(same_day[at], same_day[at + 1..], who, unit)
        }
      }
    }
  }
}

proof fn one_row_earlier(same_day: [Row], at: Int) {
  require 0 <= at < same_day.size
  claim every who: NameKey {
    every unit: NameKey {
      moves_in_next(same_day[at..], who, unit)
        == if is_about(same_day[at], who, unit) {
          same_day[at].action is :move_in(_, _)
        } else {
          moves_in_next(same_day[at + 1..], who, unit)
        }
    }
  }
}

// Billing them.

// Whether the two differ at most in which move-outs are billed.
spec fn is_same_but_for_billing(tenant: Tenant, was: Tenant) -> Bool {
  tenant.name == was.name
    and tenant.anchor == was.anchor
    and tenant.stays.size == was.stays.size
    and every at in 0..was.stays.size {
      tenant.stays[at].unit == was.stays[at].unit
        and tenant.stays[at].rent == was.stays[at].rent
        and tenant.stays[at].arrival == was.stays[at].arrival
        and tenant.stays[at].departure == was.stays[at].departure
    }
}

spec fn Ledger.has_same_moves(self, before: Ledger) -> Bool {
  identical(@occupants, before.occupants) and every who: NameKey {
    if before.tenants.get(who) is some(was) {
      @tenants.get(who) is some(tenant) and is_same_but_for_billing(tenant, was)
    } else {
      not @tenants.has(who)
    }
  }
}

spec fn Ledger.has_nobody_in(self, unit: NameKey) -> Bool {
  every who: NameKey { @listed(who, unit) == 0 }
}

// Whether the unit's last real move-out is the tenant's, and it's now empty.
spec fn Ledger.is_last_out(
  self,
  last_move_outs: Map<NameKey, RealMoveOut>,
  who: NameKey,
  unit: NameKey,
) -> Bool {
  last_move_outs.get(unit) is some(move_out) and move_out.who == who and @has_nobody_in(unit)
}

// Whether all that has been billed since `before` is today, once for each empty unit that has had a
// real move-out, to a tenant who made one.
spec fn Ledger.adds_move_out_day(self, before: Ledger, same_day: [Row], today: Date) -> Bool {
  every unit: NameKey {
    every who: NameKey {
      (every day: Date {
        @billed(who, unit, day) == before.billed(who, unit, day)
          or (day == today
            and @billed(who, unit, day) == before.billed(who, unit, day) + 1
            and before.has_nobody_in(unit)
            and has_real_move_out(same_day, who, unit, today)
            and every other: NameKey {
              other == who or @billed(other, unit, day) == before.billed(other, unit, day)
            })
      })
        and if before.has_nobody_in(unit) and has_real_move_out(same_day, who, unit, today) {
          any payer: NameKey { @billed(payer, unit, today) > 0 }
        } else {
          true
        }
    }
  }
}

proof fn billing_the_last_is_right(
  before: Ledger,
  after: Ledger,
  same_day: [Row],
  last_move_outs: Map<NameKey, RealMoveOut>,
  today: Date,
) {
  require every row in same_day { row.date == today }
  require lists_real_move_outs(last_move_outs, same_day, 0)
  require every who: NameKey {
    every unit: NameKey {
      every day: Date {
        after.billed(who, unit, day) - before.billed(who, unit, day)
          == Int(day == today and before.is_last_out(last_move_outs, who, unit))
      }
    }
  }

  claim after.adds_move_out_day(before, same_day, today)

  prove identical(rows_on(same_day, today), same_day)
  prove every unit: NameKey {
    if last_move_outs.get(unit) is some(move_out) {
      has_real_move_out(same_day, move_out.who, unit, today)
        and (not before.has_nobody_in(unit) or after.billed(move_out.who, unit, today) > 0)
    }
  }

  prove every who: NameKey {
    every unit: NameKey {
      if has_real_move_out(same_day, who, unit, today) { last_move_outs.has(unit) }
    }
  }
}

proof fn counts_after_billing(before: Tenant, after: Tenant, at: Size, today: Date) {
  require before.can_bill_move_out(at, today)
  require after.stays
    == before.stays.with_item_at(at, Stay { ..before.stays[at], is_move_out_billed: true })
  claim every unit: NameKey {
    every day: Date {
      move_outs_billed(after, unit, day) - move_outs_billed(before, unit, day)
        == Int(day == today and has_key(before.stays[at].unit, unit))
    }
  }
}

spec fn Ledger.has_same_counts(self, before: Ledger, who: NameKey) -> Bool {
  (every start: Start { @begun(who, start) == before.begun(who, start) }) and every unit: NameKey {
    (every day: Date { @held(who, unit, day) == before.held(who, unit, day) })
      and every left: Move { @ended(who, unit, left) == before.ended(who, unit, left) }
  }
}

proof fn same_counts_for(before: Ledger, after: Ledger, who: NameKey) {
  require after.has_same_moves(before)
  claim after.has_same_counts(before, who)
}

proof fn billing_changes_no_move(before: Ledger, after: Ledger, played: [Row], today: Date) {
  require after.has_same_moves(before)
  require before.is_sound(today), before.has_played(played), before.lets_each_unit_once()
  claim after.is_sound(today)
  claim after.has_played(played)
  claim after.lets_each_unit_once()

  prove every who: NameKey { after.has_same_counts(before, who) } by {
    same_counts_for(before, after, who)
  }
}

// What is true between days.

// Whether a move-out day is only billed for a unit that nobody else pays for on it.
spec fn Ledger.bills_each_unit_once(self, move_out_day: MoveOutDay) -> Bool {
  every unit: NameKey {
    every day: Date {
      every who: NameKey {
        @billed(who, unit, day) == 0
          or (move_out_day is :billable and @billed(who, unit, day) == 1 and every other: NameKey {
            @held(other, unit, day) == 0 and (other == who or @billed(other, unit, day) == 0)
          })
      }
    }
  }
}

spec fn Ledger.is_paid_for(self, unit: NameKey, day: Date) -> Bool {
  opaque
  any who: NameKey { @held(who, unit, day) > 0 or @billed(who, unit, day) > 0 }
}

spec fn Ledger.bills_only_real_move_outs(self, played: [Row]) -> Bool {
  every who: NameKey {
    every unit: NameKey {
      every day: Date {
        if @billed(who, unit, day) > 0 { has_real_move_out(played, who, unit, day) }
      }
    }
  }
}

spec fn Ledger.misses_no_move_out(self, played: [Row]) -> Bool {
  every who: NameKey {
    every unit: NameKey {
      every day: Date {
        if has_real_move_out(played, who, unit, day) { @is_paid_for(unit, day) }
      }
    }
  }
}

// Whether, for the rows played so far, no unit is paid for twice, only real move-outs are billed,
// and someone pays for the day of each if it's billable.
spec fn Ledger.obeys_move_out_rule(self, played: [Row], move_out_day: MoveOutDay) -> Bool {
  @bills_each_unit_once(move_out_day)
    and @bills_only_real_move_outs(played)
    and (move_out_day is :free or @misses_no_move_out(played))
}

proof fn rows_on_one_more_day(earlier: [Row], same_day: [Row], today: Date, day: Date) {
  require every row in earlier { row.date < today }, every row in same_day { row.date == today }
  claim if day >= today { rows_on(earlier, day).size == 0 }
  claim identical(
    rows_on(earlier + same_day, day),
    if day == today { same_day } else { rows_on(earlier, day) },
  )
}

proof fn real_move_outs_on_other_days(earlier: [Row], same_day: [Row], today: Date) {
  require every row in earlier { row.date < today }, every row in same_day { row.date == today }
  claim every who: NameKey {
    every unit: NameKey {
      every day: Date {
        has_real_move_out(earlier, who, unit, day)
            == (day != today and has_real_move_out(earlier + same_day, who, unit, day))
          and (day < today or not has_real_move_out(earlier, who, unit, day))
      }
    }
  } by {
    rows_on_one_more_day(earlier, same_day, today, day)
  }
}

proof fn real_move_outs_today(earlier: [Row], same_day: [Row], today: Date) {
  require every row in earlier { row.date < today }, every row in same_day { row.date == today }
  claim every who: NameKey {
    every unit: NameKey {
      has_real_move_out(earlier + same_day, who, unit, today)
        == has_real_move_out(same_day, who, unit, today)
    }
  }

  rows_on_one_more_day(earlier, same_day, today, today)
}

proof fn paid_for_today(
  evening: Ledger,
  night: Ledger,
  same_day: [Row],
  who: NameKey,
  unit: NameKey,
  today: Date,
) {
  require evening.is_sound(today), night.adds_move_out_day(evening, same_day, today)
  require every other: NameKey { night.has_same_counts(evening, other) }
  require has_real_move_out(same_day, who, unit, today)
  claim night.is_paid_for(unit, today)

  prove every other: NameKey {
    night.held(other, unit, today) == evening.listed(other, unit)
  }
}

proof fn still_paid_for(morning: Ledger, night: Ledger, unit: NameKey, day: Date) {
  require every who: NameKey {
    night.held(who, unit, day) == morning.held(who, unit, day)
      and night.billed(who, unit, day) == morning.billed(who, unit, day)
  }

  claim night.is_paid_for(unit, day) == morning.is_paid_for(unit, day)
}

proof fn one_more_day_billed(
  morning: Ledger,
  evening: Ledger,
  night: Ledger,
  earlier: [Row],
  same_day: [Row],
  move_out_day: MoveOutDay,
) {
  require same_day.size > 0, every row in same_day { row.date == same_day[0].date }
  require every row in earlier { row.date < same_day[0].date }
  require morning.obeys_move_out_rule(earlier, move_out_day)
  require evening.is_sound(same_day[0].date), evening.has_the_past_of(morning, same_day[0].date)
  require evening.has_same_billed_days(morning), night.has_same_moves(evening)
  require match move_out_day {
    :free => night.has_same_billed_days(evening)
    :billable => night.adds_move_out_day(evening, same_day, same_day[0].date)
  }

  claim night.obeys_move_out_rule(earlier + same_day, move_out_day)

  spec today = same_day[0].date
  prove every who: NameKey { night.has_same_counts(evening, who) } by {
    same_counts_for(evening, night, who)
  }

  real_move_outs_on_other_days(earlier, same_day, today)
  real_move_outs_today(earlier, same_day, today)
  prove every who: NameKey {
    every unit: NameKey {
      every day: Date {
        if day >= today { morning.billed(who, unit, day) == 0 }
      }
    }
  }

  prove night.bills_each_unit_once(move_out_day)
  prove night.bills_only_real_move_outs(earlier + same_day)
  prove every who: NameKey {
    every unit: NameKey {
      if move_out_day is :billable and has_real_move_out(same_day, who, unit, today) {
        night.is_paid_for(unit, today)
      }
    }
  } by {
    paid_for_today(evening, night, same_day, who, unit, today)
  }

  prove every unit: NameKey {
    every day: Date {
      if day < today {
        night.is_paid_for(unit, day) == morning.is_paid_for(unit, day)
      }
    }
  } by {
    still_paid_for(morning, night, unit, day)
  }

  prove move_out_day is :free or night.misses_no_move_out(earlier)
  prove move_out_day is :free or night.misses_no_move_out(earlier + same_day)
}

// At the end of the file.

proof fn paid_is_held_or_billed(tenant: Tenant) {
  claim every unit: NameKey {
    every day: Date {
      times_paid(tenant, unit, day)
        == stays_in(tenant, unit, day) + move_outs_billed(tenant, unit, day)
    }
  }
}

proof fn what_each_tenant_pays(ledger: Ledger, played: [Row], move_out_day: MoveOutDay) {
  require ledger.has_stays_from(played),
    ledger.lets_each_unit_once(),
    ledger.obeys_move_out_rule(played, move_out_day)

  spec everyone = ledger.tenants.values()
  claim every unit: NameKey {
    every day: Date { everyone.sum(tenant => times_paid(tenant, unit, day)) <= 1 }
  } by {
    one_payer_at_most(ledger, unit, day, move_out_day)
  }

  claim every tenant in everyone {
    every who: NameKey {
      if has_key(tenant.name, who) { pays_only_for(tenant, who, played, move_out_day) }
    }
  }

  claim every who: NameKey {
    every unit: NameKey {
      every day: Date {
        if move_out_day is :billable and has_real_move_out(played, who, unit, day) {
          any tenant in everyone { times_paid(tenant, unit, day) > 0 }
        }
      }
    }
  } by {
    someone_pays(ledger, unit, day)
  }

  prove every who, tenant in ledger.tenants {
    has_key(tenant.name, who) and pays_only_for(tenant, who, played, move_out_day)
  } by {
    only_move_outs_are_extra(ledger, played, who, tenant, move_out_day)
  }
}

proof fn only_move_outs_are_extra(
  ledger: Ledger,
  played: [Row],
  who: NameKey,
  tenant: Tenant,
  move_out_day: MoveOutDay,
) {
  require ledger.tenants.get(who) == tenant
  require ledger.bills_only_real_move_outs(played), ledger.bills_each_unit_once(move_out_day)
  claim pays_only_for(tenant, who, played, move_out_day)

  paid_is_held_or_billed(tenant)
}

proof fn someone_pays(ledger: Ledger, unit: NameKey, day: Date) {
  claim if ledger.is_paid_for(unit, day) {
    any tenant in ledger.tenants.values() { times_paid(tenant, unit, day) > 0 }
  }
}

proof fn one_payer_at_most(ledger: Ledger, unit: NameKey, day: Date, move_out_day: MoveOutDay) {
  require ledger.lets_each_unit_once(), ledger.bills_each_unit_once(move_out_day)
  claim ledger.tenants.values().sum(tenant => times_paid(tenant, unit, day)) <= 1

  prove every tenant in ledger.tenants.values() {
    times_paid(tenant, unit, day)
      == stays_in(tenant, unit, day) + move_outs_billed(tenant, unit, day)
  } by {
    paid_is_held_or_billed(tenant)
  }

  sum_of_one_payer(ledger.tenants.values(), unit, day)
}

proof fn sum_of_one_payer(everyone: [Tenant], unit: NameKey, day: Date) {
  require every tenant in everyone { times_paid(tenant, unit, day) <= 1 }
  require every later in 0..everyone.size {
    every earlier in 0..later {
      times_paid(everyone[earlier], unit, day) == 0 or times_paid(everyone[later], unit, day) == 0
    }
  }

  claim everyone.sum(tenant => times_paid(tenant, unit, day)) <= 1
}
