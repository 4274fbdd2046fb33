// What holds of a ledger while its rows are being played.
part of ledger

// What a ledger holds.

// The position of the tenant's stay in the unit, if `occupants` has them in it.
spec fn Ledger.position(self, who: NameKey, unit: NameKey) -> Size? {
  if @occupants.get(unit) is some(occupants) and occupants.get(who) is some(at) { at } else { none }
}

spec fn Ledger.listed(self, who: NameKey, unit: NameKey) -> Int {
  if @position(who, unit) is none { 0 } else { 1 }
}

spec fn Ledger.held(self, who: NameKey, unit: NameKey, day: Date) -> Int {
  if @tenants.get(who) is some(tenant) { stays_in(tenant, unit, day) } else { 0 }
}

spec fn Ledger.begun(self, who: NameKey, start: Start) -> Int {
  if @tenants.get(who) is some(tenant) { stays_begun(tenant, start) } else { 0 }
}

spec fn Ledger.ended(self, who: NameKey, unit: NameKey, departure: Move) -> Int {
  if @tenants.get(who) is some(tenant) { stays_ended(tenant, unit, departure) } else { 0 }
}

spec fn Ledger.is_filed_by_name(self, who: NameKey) -> Bool {
  if @tenants.get(who) is some(tenant) { has_key(tenant.name, who) } else { true }
}

// What is true of it between rows.

// Whether `occupants` only points at stays in the right unit, which could be left on the date.
spec fn Ledger.lists_open_stays(self, date: Date) -> Bool {
  every who: NameKey {
    every unit: NameKey {
      if @position(who, unit) is some(at) {
        @tenants.get(who) is some(tenant)
          and tenant.can_leave(at, date)
          and has_key(tenant.stays[at].unit, unit)
      }
    }
  }
}

// Whether `occupants` and the stays agree, so that a row of this date can be played.
spec fn Ledger.is_sound(self, date: Date) -> Bool {
  @lists_open_stays(date) and every who: NameKey {
    every unit: NameKey {
      every day: Date {
        if day >= date { @held(who, unit, day) == @listed(who, unit) }
      }
    }
  }
}

spec fn Ledger.has_played(self, played: [Row]) -> Bool {
  @has_stays_from(played) and @has_anchors_from(played)
}

spec fn Ledger.has_stays_from(self, played: [Row]) -> Bool {
  every who: NameKey {
    @is_filed_by_name(who)
      and @has_recorded(who, played)
      and (every row in played {
        if has_key(row.tenant, who) { @tenants.has(who) }
      })
      and every unit: NameKey {
        every day: Date {
          @held(who, unit, day) == played.sum(row => change(row, who, unit, day))
        }
      }
  }
}

spec fn Ledger.has_recorded(self, who: NameKey, played: [Row]) -> Bool {
  (every start: Start {
    @begun(who, start) == played.count(row => has_key(row.tenant, who) and begins(row, start))
  })
    and every unit: NameKey {
      every departure: Move {
        @ended(who, unit, departure)
          == played.count(row => has_key(row.tenant, who) and ends(row, unit, departure))
      }
    }
}

spec fn Ledger.has_anchors_from(self, played: [Row]) -> Bool {
  every who: NameKey {
    if @tenants.get(who) is some(tenant) { is_anchored_by(tenant, who, played) }
  }
}

// Playing a row.

// Whether the row keeps its tenant's anchor, only leaves a unit that they're in, and only enters
// one that they aren't in.
spec fn Ledger.permits(self, row: Row) -> Bool {
  goes_somewhere = every unit: NameKey { not (enters(row, unit) and leaves(row, unit)) }
  goes_somewhere and every who: NameKey {
    if has_key(row.tenant, who) {
      (if @tenants.get(who) is some(tenant) { allows_anchor(row, tenant.anchor) } else { true })
        and every unit: NameKey {
          if @listed(who, unit) == 1 { not enters(row, unit) } else { not leaves(row, unit) }
        }
    }
  }
}

// Whether the ledger is `before` with the row played.
spec fn Ledger.follows(self, before: Ledger, row: Row) -> Bool {
  @lists_open_stays(row.date)
    and @counts_days_of(before, row)
    and @records(before, row)
    and @keeps_anchors(before, row)
}

// Whether the row's move, and no other, has been made in both the stays and `occupants`.
spec fn Ledger.counts_days_of(self, before: Ledger, row: Row) -> Bool {
  every who: NameKey {
    @tenants.has(who) == (before.tenants.has(who) or has_key(row.tenant, who))
      and (@is_filed_by_name(who) or not before.is_filed_by_name(who))
      and every unit: NameKey {
        @listed(who, unit) == before.listed(who, unit) + change(row, who, unit, row.date)
          and every day: Date {
            @held(who, unit, day) == before.held(who, unit, day) + change(row, who, unit, day)
          }
      }
  }
}

// Whether the stays that the row begins and ends, and no others, have been begun and ended.
spec fn Ledger.records(self, before: Ledger, row: Row) -> Bool {
  every who: NameKey {
    (every start: Start {
      @begun(who, start)
        == before.begun(who, start) + Int(has_key(row.tenant, who) and begins(row, start))
    })
      and every unit: NameKey {
        every departure: Move {
          @ended(who, unit, departure)
            == before.ended(who, unit, departure)
              + Int(has_key(row.tenant, who) and ends(row, unit, departure))
        }
      }
  }
}

// Whether every tenant has the name and anchor that they had, or a new one those of the row.
spec fn Ledger.keeps_anchors(self, before: Ledger, row: Row) -> Bool {
  every who: NameKey {
    if @tenants.get(who) is some(tenant) {
      if before.tenants.get(who) is some(was) {
        tenant.name == was.name
          and tenant.anchor == was.anchor
          and (not has_key(row.tenant, who) or allows_anchor(row, tenant.anchor))
      } else {
        introduces(row, tenant.name, tenant.anchor)
      }
    }
  }
}

// Whether all that has changed is one tenant's entry in `occupants` for one unit.
spec fn Ledger.only_relists(
  self,
  before: Ledger,
  tenant: NameKey,
  place: NameKey,
  stay: Size?,
) -> Bool {
  identical(@tenants, before.tenants) and every who: NameKey {
    every unit: NameKey {
      @position(who, unit)
        == if who == tenant and unit == place { stay } else { before.position(who, unit) }
    }
  }
}

// Whether `after` has the stays of `before`, but for the row's move. `at` is the stay that it ends.
spec fn has_moved(before: Tenant, after: Tenant, at: Size, row: Row) -> Bool {
  is_its_stay = before.can_leave(at, row.date) and every unit: NameKey {
    has_key(before.stays[at].unit, unit) == has_key(row.unit, unit)
  }

  match row.action {
    :move_in(rent, _) => {
      arrival = Move { event: :move_in, date: row.date }
      after.stays == before.stays + [Stay { unit: row.unit, rent, arrival }]
    }
    :transfer(unit, rent) => {
      arrival = Move { event: :transfer, date: row.date }
      is_its_stay
        and after.stays
          == tenants.ending(before.stays, at, arrival) + [Stay { unit, rent, arrival }]
    }
    :move_out => {
      departure = Move { event: :move_out, date: row.date }
      is_its_stay and after.stays == tenants.ending(before.stays, at, departure)
    }
  }
}

// What a move does to each count of the tenant's stays.
proof fn counts_after_move(before: Tenant, after: Tenant, at: Size, row: Row) {
  require has_moved(before, after, at, row)
  claim every unit: NameKey {
    every day: Date {
      stays_in(after, unit, day) - stays_in(before, unit, day)
        == if day < row.date { 0 } else { Int(enters(row, unit)) - Int(leaves(row, unit)) }
    }
  }

  claim every start: Start {
    stays_begun(after, start) == stays_begun(before, start) + Int(begins(row, start))
  }

  claim every unit: NameKey {
    every left: Move {
      stays_ended(after, unit, left) == stays_ended(before, unit, left) + Int(ends(row, unit, left))
    }
  }

  claim every unit: NameKey {
    every day: Date {
      move_outs_billed(after, unit, day) == move_outs_billed(before, unit, day)
    }
  }
}

proof fn one_more_row(before: Ledger, after: Ledger, played: [Row], row: Row) {
  require before.has_played(played), after.follows(before, row)
  require every each in played { each.date <= row.date }
  claim after.has_played(played + [row])

  stays_after_row(before, after, played, row)
}

proof fn stays_after_row(before: Ledger, after: Ledger, played: [Row], row: Row) {
  require before.has_stays_from(played),
    after.counts_days_of(before, row),
    after.records(before, row)
  claim after.has_stays_from(played + [row])
}

// Playing a day.

spec fn Ledger.lets_each_unit_once(self) -> Bool {
  every unit: NameKey {
    every day: Date {
      every who: NameKey {
        @held(who, unit, day) <= 1 and every other: NameKey {
          other == who or @held(who, unit, day) == 0 or @held(other, unit, day) == 0
        }
      }
    }
  }
}

spec fn Ledger.has_the_past_of(self, before: Ledger, today: Date) -> Bool {
  every who: NameKey {
    every unit: NameKey {
      every day: Date {
        if day < today { @held(who, unit, day) == before.held(who, unit, day) }
      }
    }
  }
}

// Whether everyone who is in a unit was in it before, or was put there by one of the rows.
spec fn Ledger.only_adds(self, before: Ledger, played: [Row]) -> Bool {
  every who: NameKey {
    every unit: NameKey {
      @listed(who, unit) <= before.listed(who, unit)
        or any row in played { has_key(row.tenant, who) and enters(row, unit) }
    }
  }
}

// Whether the row's tenant has the unit that they entered to themselves, if they're still in it.
spec fn Ledger.is_alone_after(self, row: Row) -> Bool {
  every who: NameKey {
    every unit: NameKey {
      if has_key(row.tenant, who) and enters(row, unit) and @listed(who, unit) == 1 {
        every other: NameKey { other == who or @listed(other, unit) == 0 }
      }
    }
  }
}

// A unit can only come to be shared by someone's entering it.
proof fn checking_arrivals_is_enough(before: Ledger, after: Ledger, played: [Row], today: Date) {
  require before.is_sound(today), before.lets_each_unit_once()
  require after.is_sound(today), after.has_the_past_of(before, today)
  require after.only_adds(before, played), every row in played { after.is_alone_after(row) }
  claim after.lets_each_unit_once()

  prove every who: NameKey {
    every unit: NameKey { before.listed(who, unit) == before.held(who, unit, today) }
  }
}

// Playing the file.

spec fn joined(days: [[Row]]) -> [Row] { days.flat_map(same_day => same_day) }

proof fn days_are_in_order(sorted: [Row]) {
  require every later in 0..sorted.size {
    every earlier in 0..later { sorted[earlier].date <= sorted[later].date }
  }

  decreases sorted.size

  spec days = sorted.chunks_by(row => row.date)
  claim joined(days) == sorted
  claim every same_day in days {
    every row in same_day { row.date == same_day[0].date }
  }

  claim every same_day in days { sorted[0].date <= same_day[0].date }
  claim every later in 0..days.size {
    every earlier in 0..later { days[earlier][0].date < days[later][0].date }
  }

  if sorted.size > 0 { days_are_in_order(sorted[days[0].size..]) }
}

proof fn order_does_not_matter(ledger: Ledger, sorted: [Row], given: [Row]) {
  require is_permutation(sorted, given),
    ledger.has_stays_from(sorted),
    ledger.has_anchors_from(sorted)
  claim ledger.has_stays_from(given)
  claim ledger.has_anchors_from(given)
}

// What is known of the tenant under each key is known of each tenant in the list.
proof fn from_keys_to_tenants(ledger: Ledger, played: [Row]) {
  require ledger.has_stays_from(played), ledger.has_anchors_from(played)

  spec everyone = ledger.tenants.values()
  claim every tenant in everyone {
    every who: NameKey {
      if has_key(tenant.name, who) { is_anchored_by(tenant, who, played) }
    }
  }

  claim every tenant in everyone {
    every who: NameKey {
      if has_key(tenant.name, who) { has_the_moves_of(tenant, who, played) }
    }
  }

  claim every tenant in everyone { has_the_units_of(tenant, played) }

  prove every who, tenant in ledger.tenants {
    has_key(tenant.name, who) and has_the_moves_of(tenant, who, played)
  }
}
