// What holds of the move-out days that a ledger has billed.
part of ledger

spec fn Ledger.billed(self, who: NameKey, unit: NameKey, day: Date) -> Int {
  if @tenants.get(who) is some(tenant) { move_outs_billed(tenant, unit, day) } else { 0 }
}

// Finding the day's rent changes.

// Whether the row at this position, if it's a move-out, is marked just if it's a rent change's.
spec fn is_marked_rightly(same_day: [Row], at: Int, is_marked: Bool) -> Bool {
  require 0 <= at < same_day.size

  every who: NameKey {
    every unit: NameKey {
      if same_day[at].action is :move_out and is_about(same_day[at], who, unit) {
        is_marked == moves_in_next(same_day[at + 1..], who, unit)
      }
    }
  }
}

proof fn one_row_earlier(same_day: [Row], at: Int) {
  require 0 <= at < same_day.size
  claim every who: NameKey {
    every unit: NameKey {
      moves_in_next(same_day[at..], who, unit)
        == if is_about(same_day[at], who, unit) {
          same_day[at].action is :move_in(_, _)
        } else {
          moves_in_next(same_day[at + 1..], who, unit)
        }
    }
  }
}

// Noting the day's move-outs.

// Whether the unit's entry in `last_out`, if any, is a move-out from it that could be billed today.
spec fn Ledger.lists_leaver(self, unit: NameKey, today: Date) -> Bool {
  if @last_out.get(unit) is some(leaver) {
    @tenants.get(leaver.who) is some(tenant)
      and tenant.can_bill_move_out(leaver.at, today)
      and has_key(tenant.stays[leaver.at].unit, unit)
  } else {
    true
  }
}

spec fn Ledger.lists_leavers(self, today: Date) -> Bool {
  every unit: NameKey { @lists_leaver(unit, today) }
}

spec fn Ledger.has_same_billed_days(self, before: Ledger) -> Bool {
  every who: NameKey {
    every unit: NameKey {
      every day: Date { @billed(who, unit, day) == before.billed(who, unit, day) }
    }
  }
}

// Whether nothing has been billed, and `last_out` is as it was.
spec fn Ledger.keeps_leavers(self, before: Ledger, today: Date) -> Bool {
  @has_same_billed_days(before) and identical(@last_out, before.last_out) and every unit: NameKey {
    @lists_leaver(unit, today) or not before.lists_leaver(unit, today)
  }
}

// Whether the row has been noted if it's a real move-out, and nothing has been billed.
spec fn Ledger.notes(self, before: Ledger, row: Row, is_rent_change: Bool) -> Bool {
  @has_same_billed_days(before) and every unit: NameKey {
    (@lists_leaver(unit, row.date) or not before.lists_leaver(unit, row.date))
      and if row.action is :move_out and has_key(row.unit, unit) and not is_rent_change {
        @last_out.get(unit) is some(leaver) and has_key(row.tenant, leaver.who)
      } else {
        @last_out.get(unit) == before.last_out.get(unit)
      }
  }
}

// Whether `last_out` has just the units with a real move-out in the first `done` of the day's rows,
// each with a tenant who made one.
spec fn Ledger.has_noted(self, before: Ledger, same_day: [Row], done: Int) -> Bool {
  require 0 <= done <= same_day.size

  @has_same_billed_days(before) and every unit: NameKey {
    if @last_out.get(unit) is some(leaver) {
      any at in 0..done {
        is_real_move_out(same_day[at], same_day[at + 1..], leaver.who, unit)
      }
    } else {
      every who: NameKey {
        every at in 0..done {
          not is_real_move_out(same_day[at], same_day[at + 1..], who, unit)
        }
      }
    }
  }
}

proof fn one_more_row_noted(
  morning: Ledger,
  before: Ledger,
  after: Ledger,
  same_day: [Row],
  at: Int,
  is_rent_change: Bool,
) {
  require 0 <= at < same_day.size, is_marked_rightly(same_day, at, is_rent_change)
  require before.has_noted(morning, same_day, at), after.notes(before, same_day[at], is_rent_change)
  claim after.has_noted(morning, same_day, at + 1)
}

// Billing them.

// Whether the two differ at most in which move-outs are billed.
spec fn is_same_but_for_billing(tenant: Tenant, was: Tenant) -> Bool {
  tenant.name == was.name
    and tenant.anchor == was.anchor
    and tenant.stays.size == was.stays.size
    and every at in 0..was.stays.size {
      tenant.stays[at].unit == was.stays[at].unit
        and tenant.stays[at].rent == was.stays[at].rent
        and tenant.stays[at].arrival == was.stays[at].arrival
        and tenant.stays[at].departure == was.stays[at].departure
    }
}

spec fn Ledger.has_same_moves(self, before: Ledger) -> Bool {
  identical(@occupants, before.occupants) and every who: NameKey {
    if before.tenants.get(who) is some(was) {
      @tenants.get(who) is some(tenant) and is_same_but_for_billing(tenant, was)
    } else {
      not @tenants.has(who)
    }
  }
}

// Whether the tenant was the last to move out of the unit today, and it's now empty.
spec fn Ledger.is_last_out(self, who: NameKey, unit: NameKey) -> Bool {
  @last_out.get(unit) is some(leaver)
    and leaver.who == who
    and every other: NameKey { @listed(other, unit) == 0 }
}

spec fn Ledger.has_billed_leavers(
  self,
  before: Ledger,
  today: Date,
  move_out_day: MoveOutDay,
) -> Bool {
  every who: NameKey {
    every unit: NameKey {
      every day: Date {
        @billed(who, unit, day) - before.billed(who, unit, day)
          == Int(move_out_day is :billable and day == today and before.is_last_out(who, unit))
      }
    }
  }
}

proof fn counts_after_billing(before: Tenant, after: Tenant, at: Size, today: Date) {
  require before.can_bill_move_out(at, today)
  require after.stays
    == before.stays.with_item_at(at, Stay { ..before.stays[at], is_move_out_billed: true })
  claim every unit: NameKey {
    every day: Date {
      move_outs_billed(after, unit, day) - move_outs_billed(before, unit, day)
        == Int(day == today and has_key(before.stays[at].unit, unit))
    }
  }
}

spec fn Ledger.has_same_counts(self, before: Ledger, who: NameKey) -> Bool {
  (every start: Start { @begun(who, start) == before.begun(who, start) }) and every unit: NameKey {
    (every day: Date { @held(who, unit, day) == before.held(who, unit, day) })
      and every left: Move { @ended(who, unit, left) == before.ended(who, unit, left) }
  }
}

proof fn same_counts_for(before: Ledger, after: Ledger, who: NameKey) {
  require after.has_same_moves(before)
  claim after.has_same_counts(before, who)
}

proof fn billing_changes_no_move(before: Ledger, after: Ledger, played: [Row], today: Date) {
  require after.has_same_moves(before)
  require before.is_sound(today), before.has_played(played), before.lets_each_unit_once()
  claim after.is_sound(today)
  claim after.has_played(played)
  claim after.lets_each_unit_once()

  prove every who: NameKey { after.has_same_counts(before, who) } by {
    same_counts_for(before, after, who)
  }
}

// What is true between days.

// Whether a move-out day is only billed for a unit that nobody else pays for on it.
spec fn Ledger.bills_each_unit_once(self, move_out_day: MoveOutDay) -> Bool {
  every unit: NameKey {
    every day: Date {
      every who: NameKey {
        @billed(who, unit, day) == 0
          or (move_out_day is :billable and @billed(who, unit, day) == 1 and every other: NameKey {
            @held(other, unit, day) == 0 and (other == who or @billed(other, unit, day) == 0)
          })
      }
    }
  }
}

spec fn Ledger.is_paid_for(self, unit: NameKey, day: Date) -> Bool {
  opaque
  any who: NameKey { @held(who, unit, day) > 0 or @billed(who, unit, day) > 0 }
}

spec fn Ledger.bills_only_real_move_outs(self, played: [Row]) -> Bool {
  every who: NameKey {
    every unit: NameKey {
      every day: Date {
        if @billed(who, unit, day) > 0 { has_real_move_out(played, who, unit, day) }
      }
    }
  }
}

spec fn Ledger.misses_no_move_out(self, played: [Row]) -> Bool {
  every who: NameKey {
    every unit: NameKey {
      every day: Date {
        if has_real_move_out(played, who, unit, day) { @is_paid_for(unit, day) }
      }
    }
  }
}

spec fn Ledger.obeys_move_out_rule(self, played: [Row], move_out_day: MoveOutDay) -> Bool {
  @bills_each_unit_once(move_out_day)
    and @bills_only_real_move_outs(played)
    and (move_out_day is :free or @misses_no_move_out(played))
}

proof fn rows_on_one_more_day(earlier: [Row], same_day: [Row], today: Date, day: Date) {
  require every row in earlier { row.date < today }, every row in same_day { row.date == today }
  claim if day >= today { rows_on(earlier, day).size == 0 }
  claim identical(
    rows_on(earlier + same_day, day),
    if day == today { same_day } else { rows_on(earlier, day) },
  )
}

proof fn real_move_outs_on_other_days(earlier: [Row], same_day: [Row], today: Date) {
  require every row in earlier { row.date < today }, every row in same_day { row.date == today }
  claim every who: NameKey {
    every unit: NameKey {
      every day: Date {
        has_real_move_out(earlier, who, unit, day)
            == (day != today and has_real_move_out(earlier + same_day, who, unit, day))
          and (day < today or not has_real_move_out(earlier, who, unit, day))
      }
    }
  } by {
    rows_on_one_more_day(earlier, same_day, today, day)
  }
}

proof fn real_move_outs_today(morning: Ledger, evening: Ledger, played: [Row], today: Date) {
  require evening.has_noted(morning, rows_on(played, today), rows_on(played, today).size)
  claim every unit: NameKey {
    if evening.last_out.get(unit) is some(leaver) {
      has_real_move_out(played, leaver.who, unit, today)
    }
  }

  claim every who: NameKey {
    every unit: NameKey {
      if has_real_move_out(played, who, unit, today) { evening.last_out.has(unit) }
    }
  }
}

proof fn paid_for_today(evening: Ledger, night: Ledger, unit: NameKey, today: Date) {
  require evening.is_sound(today), night.has_billed_leavers(evening, today, :billable)
  require every who: NameKey { night.has_same_counts(evening, who) }
  claim if evening.last_out.has(unit) { night.is_paid_for(unit, today) }

  if evening.last_out.get(unit) is some(leaver) {
    prove every who: NameKey { night.held(who, unit, today) == evening.listed(who, unit) }
    prove if evening.is_last_out(leaver.who, unit) { night.billed(leaver.who, unit, today) > 0 }
  }
}

proof fn still_paid_for(morning: Ledger, night: Ledger, unit: NameKey, day: Date) {
  require every who: NameKey {
    night.held(who, unit, day) == morning.held(who, unit, day)
      and night.billed(who, unit, day) == morning.billed(who, unit, day)
  }

  claim night.is_paid_for(unit, day) == morning.is_paid_for(unit, day)
}

proof fn one_more_day_billed(
  morning: Ledger,
  evening: Ledger,
  night: Ledger,
  earlier: [Row],
  same_day: [Row],
  move_out_day: MoveOutDay,
) {
  require same_day.size > 0, every row in same_day { row.date == same_day[0].date }
  require every row in earlier { row.date < same_day[0].date }
  require morning.obeys_move_out_rule(earlier, move_out_day)
  require evening.is_sound(same_day[0].date), evening.has_the_past_of(morning, same_day[0].date)
  require evening.has_noted(morning, same_day, same_day.size)
  require night.has_same_moves(evening),
    night.has_billed_leavers(evening, same_day[0].date, move_out_day)
  claim night.obeys_move_out_rule(earlier + same_day, move_out_day)

  spec today = same_day[0].date
  prove every who: NameKey { night.has_same_counts(evening, who) } by {
    same_counts_for(evening, night, who)
  }

  rows_on_one_more_day(earlier, same_day, today, today)
  real_move_outs_on_other_days(earlier, same_day, today)
  real_move_outs_today(morning, evening, earlier + same_day, today)
  prove every who: NameKey {
    every unit: NameKey {
      every day: Date {
        if day >= today { morning.billed(who, unit, day) == 0 }
      }
    }
  }

  prove night.bills_each_unit_once(move_out_day)
  prove night.bills_only_real_move_outs(earlier + same_day)
  prove every unit: NameKey {
    if move_out_day is :billable and evening.last_out.has(unit) { night.is_paid_for(unit, today) }
  } by {
    paid_for_today(evening, night, unit, today)
  }

  prove every unit: NameKey {
    every day: Date {
      if day < today {
        night.is_paid_for(unit, day) == morning.is_paid_for(unit, day)
      }
    }
  } by {
    still_paid_for(morning, night, unit, day)
  }

  prove move_out_day is :free or night.misses_no_move_out(earlier)
  prove move_out_day is :free or night.misses_no_move_out(earlier + same_day)
}

// At the end of the file.

proof fn paid_is_held_or_billed(tenant: Tenant) {
  claim every unit: NameKey {
    every day: Date {
      times_paid(tenant, unit, day)
        == stays_in(tenant, unit, day) + move_outs_billed(tenant, unit, day)
    }
  }
}

proof fn what_each_tenant_pays(ledger: Ledger, played: [Row], move_out_day: MoveOutDay) {
  require ledger.has_stays_from(played),
    ledger.lets_each_unit_once(),
    ledger.obeys_move_out_rule(played, move_out_day)

  spec everyone = ledger.tenants.values()
  claim every unit: NameKey {
    every day: Date { everyone.sum(tenant => times_paid(tenant, unit, day)) <= 1 }
  } by {
    one_payer_at_most(ledger, unit, day, move_out_day)
  }

  claim every tenant in everyone {
    every who: NameKey {
      if has_key(tenant.name, who) { pays_only_for(tenant, who, played, move_out_day) }
    }
  }

  claim every who: NameKey {
    every unit: NameKey {
      every day: Date {
        if move_out_day is :billable and has_real_move_out(played, who, unit, day) {
          any tenant in everyone { times_paid(tenant, unit, day) > 0 }
        }
      }
    }
  } by {
    someone_pays(ledger, unit, day)
  }

  prove every who, tenant in ledger.tenants {
    has_key(tenant.name, who) and pays_only_for(tenant, who, played, move_out_day)
  } by {
    only_move_outs_are_extra(ledger, played, who, tenant, move_out_day)
  }
}

proof fn only_move_outs_are_extra(
  ledger: Ledger,
  played: [Row],
  who: NameKey,
  tenant: Tenant,
  move_out_day: MoveOutDay,
) {
  require ledger.tenants.get(who) == tenant
  require ledger.bills_only_real_move_outs(played), ledger.bills_each_unit_once(move_out_day)
  claim pays_only_for(tenant, who, played, move_out_day)

  paid_is_held_or_billed(tenant)
}

proof fn someone_pays(ledger: Ledger, unit: NameKey, day: Date) {
  claim if ledger.is_paid_for(unit, day) {
    any tenant in ledger.tenants.values() { times_paid(tenant, unit, day) > 0 }
  }
}

proof fn one_payer_at_most(ledger: Ledger, unit: NameKey, day: Date, move_out_day: MoveOutDay) {
  require ledger.lets_each_unit_once(), ledger.bills_each_unit_once(move_out_day)
  claim ledger.tenants.values().sum(tenant => times_paid(tenant, unit, day)) <= 1

  prove every tenant in ledger.tenants.values() {
    times_paid(tenant, unit, day)
      == stays_in(tenant, unit, day) + move_outs_billed(tenant, unit, day)
  } by {
    paid_is_held_or_billed(tenant)
  }

  sum_of_one_payer(ledger.tenants.values(), unit, day)
}

proof fn sum_of_one_payer(everyone: [Tenant], unit: NameKey, day: Date) {
  require every tenant in everyone { times_paid(tenant, unit, day) <= 1 }
  require every later in 0..everyone.size {
    every earlier in 0..later {
      times_paid(everyone[earlier], unit, day) == 0 or times_paid(everyone[later], unit, day) == 0
    }
  }

  claim everyone.sum(tenant => times_paid(tenant, unit, day)) <= 1
}
