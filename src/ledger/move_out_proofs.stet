// What holds of the move-out days that a ledger has billed.
part of ledger

spec fn Ledger.billed(self, who: NameKey, unit: NameKey, day: Date) -> Int {
  if @tenants.get(who) is some(tenant) { move_outs_billed(tenant, unit, day) } else { 0 }
}

// Noting the day's move-outs.

// Whether the unit's entry in `last_out`, if any, is a move-out from it that could be billed today.
spec fn Ledger.lists_leaver(self, unit: NameKey, today: Date) -> Bool {
  if @last_out.get(unit) is some(leaver) {
    @tenants.get(leaver.who) is some(tenant)
      and tenant.can_bill_move_out(leaver.at, today)
      and has_key(tenant.stays[leaver.at].unit, unit)
  } else {
    true
  }
}

spec fn Ledger.lists_leavers(self, today: Date) -> Bool {
  every unit: NameKey { @lists_leaver(unit, today) }
}

spec fn Ledger.has_billed_the_same(self, before: Ledger) -> Bool {
  every who: NameKey {
    every unit: NameKey {
      every day: Date { @billed(who, unit, day) == before.billed(who, unit, day) }
    }
  }
}

// Whether the row's move-out, if it is one, has been noted, and nothing has been billed.
spec fn Ledger.notes(self, before: Ledger, row: Row) -> Bool {
  @has_billed_the_same(before) and every unit: NameKey {
    @last_out.has(unit) == (before.last_out.has(unit) or moves_out(row, unit, row.date))
      and (@lists_leaver(unit, row.date) or not before.lists_leaver(unit, row.date))
  }
}

spec fn Ledger.has_noted(self, before: Ledger, played: [Row]) -> Bool {
  @has_billed_the_same(before) and every row in played {
    every unit: NameKey {
      if moves_out(row, unit, row.date) { @last_out.has(unit) }
    }
  }
}

// Billing them.

// Whether the two differ at most in which move-outs are billed.
spec fn is_same_but_for_billing(tenant: Tenant, was: Tenant) -> Bool {
  tenant.name == was.name
    and tenant.anchor == was.anchor
    and tenant.stays.size == was.stays.size
    and every at in 0..was.stays.size {
      tenant.stays[at].unit == was.stays[at].unit
        and tenant.stays[at].rent == was.stays[at].rent
        and tenant.stays[at].arrival == was.stays[at].arrival
        and tenant.stays[at].departure == was.stays[at].departure
    }
}

spec fn Ledger.has_same_moves(self, before: Ledger) -> Bool {
  identical(@occupants, before.occupants) and every who: NameKey {
    if before.tenants.get(who) is some(was) {
      @tenants.get(who) is some(tenant) and is_same_but_for_billing(tenant, was)
    } else {
      not @tenants.has(who)
    }
  }
}

// Whether the tenant was the last to move out of the unit today, and it's now empty.
spec fn Ledger.is_last_out(self, who: NameKey, unit: NameKey) -> Bool {
  @last_out.get(unit) is some(leaver)
    and leaver.who == who
    and every other: NameKey { @listed(other, unit) == 0 }
}

spec fn Ledger.has_billed_leavers(self, before: Ledger, today: Date, lease: MoveOutDay) -> Bool {
  every who: NameKey {
    every unit: NameKey {
      every day: Date {
        @billed(who, unit, day) - before.billed(who, unit, day)
          == Int(lease is :billable and day == today and before.is_last_out(who, unit))
      }
    }
  }
}

proof fn counts_after_billing(before: Tenant, after: Tenant, at: Size, today: Date) {
  require before.can_bill_move_out(at, today)
  require after.stays
    == before.stays.with_item_at(at, Stay { ..before.stays[at], is_move_out_billed: true })
  claim every unit: NameKey {
    every day: Date {
      move_outs_billed(after, unit, day) - move_outs_billed(before, unit, day)
        == Int(day == today and has_key(before.stays[at].unit, unit))
    }
  }
}

spec fn Ledger.has_same_counts(self, before: Ledger, who: NameKey) -> Bool {
  (every start: Start { @begun(who, start) == before.begun(who, start) }) and every unit: NameKey {
    (every day: Date { @held(who, unit, day) == before.held(who, unit, day) })
      and every left: Move { @ended(who, unit, left) == before.ended(who, unit, left) }
  }
}

proof fn same_counts_for(before: Ledger, after: Ledger, who: NameKey) {
  require after.has_same_moves(before)
  claim after.has_same_counts(before, who)
}

proof fn billing_changes_no_move(before: Ledger, after: Ledger, played: [Row], today: Date) {
  require after.has_same_moves(before)
  require before.is_sound(today), before.has_played(played), before.lets_each_unit_once()
  claim after.is_sound(today)
  claim after.has_played(played)
  claim after.lets_each_unit_once()

  prove every who: NameKey { after.has_same_counts(before, who) } by {
    same_counts_for(before, after, who)
  }
}

// What is true between days.

// Whether a move-out day is only billed for a unit that nobody else pays for on it.
spec fn Ledger.bills_each_unit_once(self, lease: MoveOutDay) -> Bool {
  every unit: NameKey {
    every day: Date {
      every who: NameKey {
        @billed(who, unit, day) == 0
          or (lease is :billable and @billed(who, unit, day) == 1 and every other: NameKey {
            @held(other, unit, day) == 0 and (other == who or @billed(other, unit, day) == 0)
          })
      }
    }
  }
}

spec fn Ledger.is_paid_for(self, unit: NameKey, day: Date) -> Bool {
  any who: NameKey { @held(who, unit, day) > 0 or @billed(who, unit, day) > 0 }
}

spec fn Ledger.misses_no_move_out(self, played: [Row]) -> Bool {
  every row in played {
    every unit: NameKey {
      if moves_out(row, unit, row.date) { @is_paid_for(unit, row.date) }
    }
  }
}

spec fn Ledger.has_billed(self, played: [Row], lease: MoveOutDay) -> Bool {
  @bills_each_unit_once(lease) and (lease is :free or @misses_no_move_out(played))
}

// A billed move-out is one of the stay's departures, and each of those comes from a row.
proof fn a_billed_day_has_a_row(
  ledger: Ledger,
  played: [Row],
  who: NameKey,
  unit: NameKey,
  day: Date,
) {
  require ledger.has_recorded(who, played)
  claim if ledger.billed(who, unit, day) > 0 {
    any row in played { has_key(row.tenant, who) and moves_out(row, unit, day) }
  }

  if ledger.tenants.get(who) is some(tenant)
      and tenant.stays.find_where(
        stay => has_key(stay.unit, unit) and stay.pays_to_move_out_on(day)
      ) is some(at)
      and tenant.stays[at].departure is some(left) {
    prove ledger.ended(who, unit, left) > 0
  }
}

proof fn one_more_day_billed(
  morning: Ledger,
  evening: Ledger,
  night: Ledger,
  earlier: [Row],
  same_day: [Row],
  lease: MoveOutDay,
) {
  require same_day.size > 0, every row in same_day { row.date == same_day[0].date }
  require every row in earlier { row.date < same_day[0].date }
  require morning.has_stays_from(earlier), morning.has_billed(earlier, lease)
  require evening.is_sound(same_day[0].date), evening.has_the_past_of(morning, same_day[0].date)
  require evening.has_noted(morning, same_day)
  require night.has_same_moves(evening), night.has_billed_leavers(evening, same_day[0].date, lease)
  claim night.has_billed(earlier + same_day, lease)

  spec today = same_day[0].date
  prove every who: NameKey { night.has_same_counts(evening, who) } by {
    same_counts_for(evening, night, who)
  }

  prove every who: NameKey {
    every unit: NameKey {
      every day: Date {
        if day >= today { morning.billed(who, unit, day) == 0 }
      }
    }
  } by {
    a_billed_day_has_a_row(morning, earlier, who, unit, day)
  }

  prove night.bills_each_unit_once(lease)
  prove lease is :free or night.misses_no_move_out(earlier)
  prove lease is :free or night.misses_no_move_out(same_day)
}

// At the end of the file.

proof fn billing_in_any_order(ledger: Ledger, sorted: [Row], given: [Row], lease: MoveOutDay) {
  require is_permutation(sorted, given), ledger.has_billed(sorted, lease)
  claim ledger.has_billed(given, lease)
}

proof fn paid_is_held_or_billed(tenant: Tenant) {
  claim every unit: NameKey {
    every day: Date {
      times_paid(tenant, unit, day)
        == stays_in(tenant, unit, day) + move_outs_billed(tenant, unit, day)
    }
  }
}

proof fn what_each_tenant_pays(ledger: Ledger, played: [Row], lease: MoveOutDay) {
  require ledger.has_stays_from(played),
    ledger.lets_each_unit_once(),
    ledger.has_billed(played, lease)

  spec everyone = ledger.tenants.values()
  claim every unit: NameKey {
    every day: Date { everyone.sum(tenant => times_paid(tenant, unit, day)) <= 1 }
  } by {
    one_payer_at_most(ledger, unit, day, lease)
  }

  claim every tenant in everyone {
    every who: NameKey {
      if has_key(tenant.name, who) { pays_only_for(tenant, who, played, lease) }
    }
  }

  claim every row in played {
    every unit: NameKey {
      if lease is :billable and moves_out(row, unit, row.date) {
        any tenant in everyone { times_paid(tenant, unit, row.date) > 0 }
      }
    }
  } by {
    someone_pays(ledger, unit, row.date)
  }

  prove every who, tenant in ledger.tenants {
    has_key(tenant.name, who) and pays_only_for(tenant, who, played, lease)
  } by {
    only_move_outs_are_extra(ledger, played, who, tenant, lease)
  }
}

proof fn only_move_outs_are_extra(
  ledger: Ledger,
  played: [Row],
  who: NameKey,
  tenant: Tenant,
  lease: MoveOutDay,
) {
  require ledger.tenants.get(who) == tenant
  require ledger.has_recorded(who, played), ledger.bills_each_unit_once(lease)
  claim pays_only_for(tenant, who, played, lease)

  paid_is_held_or_billed(tenant)
  prove every unit: NameKey {
    every day: Date {
      if ledger.billed(who, unit, day) > 0 {
        any row in played { has_key(row.tenant, who) and moves_out(row, unit, day) }
      }
    }
  } by {
    a_billed_day_has_a_row(ledger, played, who, unit, day)
  }
}

proof fn someone_pays(ledger: Ledger, unit: NameKey, day: Date) {
  claim if ledger.is_paid_for(unit, day) {
    any tenant in ledger.tenants.values() { times_paid(tenant, unit, day) > 0 }
  }
}

proof fn one_payer_at_most(ledger: Ledger, unit: NameKey, day: Date, lease: MoveOutDay) {
  require ledger.lets_each_unit_once(), ledger.bills_each_unit_once(lease)
  claim ledger.tenants.values().sum(tenant => times_paid(tenant, unit, day)) <= 1

  prove every tenant in ledger.tenants.values() {
    times_paid(tenant, unit, day)
      == stays_in(tenant, unit, day) + move_outs_billed(tenant, unit, day)
  } by {
    paid_is_held_or_billed(tenant)
  }

  sum_of_one_payer(ledger.tenants.values(), unit, day)
}

proof fn sum_of_one_payer(everyone: [Tenant], unit: NameKey, day: Date) {
  require every tenant in everyone { times_paid(tenant, unit, day) <= 1 }
  require every later in 0..everyone.size {
    every earlier in 0..later {
      times_paid(everyone[earlier], unit, day) == 0 or times_paid(everyone[later], unit, day) == 0
    }
  }

  claim everyone.sum(tenant => times_paid(tenant, unit, day)) <= 1
}
