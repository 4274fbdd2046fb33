// The terms in which `tenants_in` claims that its tenants are the ones that the rows describe.
part of ledger

// Working out a key takes memory, so a proof has to be told that the call returns.
spec fn has_key(name: Str, key: NameKey) -> Bool { key_of(name) returns _ and key_of(name) == key }

spec fn enters(row: Row, unit: NameKey) -> Bool {
  match row.action {
    :move_in(_, _) => has_key(row.unit, unit)
    :transfer(to_unit, _) => has_key(to_unit, unit)
    :move_out => false
  }
}

spec fn leaves(row: Row, unit: NameKey) -> Bool {
  row.action is not :move_in(_, _) and has_key(row.unit, unit)
}

// 1 if the row has put the tenant in the unit by that day, and -1 if it has taken them out.
spec fn change(row: Row, who: NameKey, unit: NameKey, day: Date) -> Int {
  if day < row.date or not has_key(row.tenant, who) { return 0 }
  Int(enters(row, unit)) - Int(leaves(row, unit))
}

// How many of the tenant's stays have them in the unit on that day.
spec fn stays_in(tenant: Tenant, unit: NameKey, day: Date) -> Int {
  tenant.stays.count(stay => has_key(stay.unit, unit) and stay.occupies(day))
}

// How many of the tenant's stays in the unit pay for that day as the day of their move-out.
spec fn move_outs_billed(tenant: Tenant, unit: NameKey, day: Date) -> Int {
  tenant.stays.count(stay => has_key(stay.unit, unit) and stay.pays_to_move_out_on(day))
}

// How many of the tenant's stays in the unit pay for that day, for either reason.
spec fn times_paid(tenant: Tenant, unit: NameKey, day: Date) -> Int {
  tenant.stays.count(stay => has_key(stay.unit, unit) and stay.pays_for(day))
}

spec fn is_about(row: Row, who: NameKey, unit: NameKey) -> Bool {
  has_key(row.tenant, who) and (enters(row, unit) or leaves(row, unit))
}

// Whether the first of these rows to name the tenant and the unit is a move-in.
spec fn moves_in_next(later: [Row], who: NameKey, unit: NameKey) -> Bool {
  opaque
  any at in 0..later.size {
    is_about(later[at], who, unit)
      and later[at].action is :move_in(_, _)
      and every earlier in 0..at { not is_about(later[earlier], who, unit) }
  }
}

// A real move-out is one that isn't part of a rent change. This is whether the row is the tenant's
// real move-out from the unit. `later` is the rest of the day's rows.
spec fn is_real_move_out(row: Row, later: [Row], who: NameKey, unit: NameKey) -> Bool {
  row.action is :move_out and is_about(row, who, unit) and not moves_in_next(later, who, unit)
}

spec fn has_real_move_out(in_order: [Row], who: NameKey, unit: NameKey, day: Date) -> Bool {
  opaque
  same_day = rows_on(in_order, day)
  any at in 0..same_day.size {
    is_real_move_out(same_day[at], same_day[at + 1..], who, unit)
  }
}

spec fn rows_on(in_order: [Row], day: Date) -> [Row] { in_order.filter(row => row.date == day) }

// Whether the tenant pays for the days that they have a unit, and for no others, except that a
// billable day of their real move-out from it may be paid for too.
spec fn pays_only_for(
  tenant: Tenant,
  who: NameKey,
  in_order: [Row],
  move_out_day: MoveOutDay,
) -> Bool {
  every unit: NameKey {
    every day: Date {
      times_paid(tenant, unit, day) == stays_in(tenant, unit, day)
        or (move_out_day is :billable
          and times_paid(tenant, unit, day) > stays_in(tenant, unit, day)
          and has_real_move_out(in_order, who, unit, day))
    }
  }
}

// Whether the tenant is in each unit on just the days that their rows put them there.
spec fn has_the_units_of(tenant: Tenant, all_rows: [Row]) -> Bool {
  every who: NameKey {
    every unit: NameKey {
      every day: Date {
        if has_key(tenant.name, who) {
          stays_in(tenant, unit, day) == all_rows.sum(row => change(row, who, unit, day))
        }
      }
    }
  }
}

// How a stay begins.
spec data Start { unit: Text, rent: Rent, arrival: Move }

spec fn begins(row: Row, start: Start) -> Bool {
  row.date == start.arrival.date and match row.action {
    :move_in(rent, _) =>
      start.arrival.event == :move_in and start.unit == row.unit and start.rent == rent
    :transfer(to_unit, rent) =>
      start.arrival.event == :transfer and start.unit == to_unit and start.rent == rent
    :move_out => false
  }
}

spec fn ends(row: Row, unit: NameKey, departure: Move) -> Bool {
  leaves(row, unit)
    and departure.date == row.date
    and departure.event == if row.action is :move_out { :move_out } else { :transfer }
}

spec fn stays_begun(tenant: Tenant, start: Start) -> Int {
  tenant.stays.count(
    stay => stay.unit == start.unit and stay.rent == start.rent and stay.arrival == start.arrival
  )
}

spec fn stays_ended(tenant: Tenant, unit: NameKey, departure: Move) -> Int {
  tenant.stays.count(stay => has_key(stay.unit, unit) and stay.departure == departure)
}

// Whether the arrivals of the tenant's stays, and their departures, match their rows one for one.
spec fn has_the_moves_of(tenant: Tenant, who: NameKey, all_rows: [Row]) -> Bool {
  (every start: Start {
    stays_begun(tenant, start)
      == all_rows.count(row => has_key(row.tenant, who) and begins(row, start))
  })
    and every unit: NameKey {
      every departure: Move {
        stays_ended(tenant, unit, departure)
          == all_rows.count(row => has_key(row.tenant, who) and ends(row, unit, departure))
      }
    }
}

spec fn allows_anchor(row: Row, anchor: Anchor) -> Bool {
  if row.action is :move_in(_, some(given)) { given == anchor } else { true }
}

// Whether the row is a move-in that would give a new tenant this name and anchor.
spec fn introduces(row: Row, name: Str, anchor: Anchor) -> Bool {
  row.action is :move_in(_, given) and row.tenant == name and anchor == (given else row.date.day)
}

spec fn is_anchored_by(tenant: Tenant, who: NameKey, all_rows: [Row]) -> Bool {
  none_differs = every row in all_rows {
    if has_key(row.tenant, who) { allows_anchor(row, tenant.anchor) }
  }

  none_differs and any first in all_rows {
    introduces(first, tenant.name, tenant.anchor) and every row in all_rows {
      if has_key(row.tenant, who) { first.date <= row.date }
    }
  }
}
