// What holds of a ledger while its rows are being played.
part of ledger

// The position of the tenant's stay in the unit, if `occupants` has them in it.
spec fn Ledger.position(self, who: NameKey, unit: NameKey) -> Size? {
  if @occupants.get(unit) is some(occupants) and occupants.get(who) is some(at) { at } else { none }
}

spec fn Ledger.listed(self, who: NameKey, unit: NameKey) -> Int {
  if @position(who, unit) is none { 0 } else { 1 }
}

spec fn Ledger.held(self, who: NameKey, unit: NameKey, day: Date) -> Int {
  if @tenants.get(who) is some(tenant) { stays_in(tenant, unit, day) } else { 0 }
}

// Whether `occupants` only points at stays in the right unit, which could be left on the date.
spec fn Ledger.is_sound(self, date: Date) -> Bool {
  every who: NameKey {
    every unit: NameKey {
      if @position(who, unit) is some(at) {
        @tenants.get(who) is some(tenant)
          and tenant.can_leave(at, date)
          and has_key(tenant.stays[at].unit, unit)
      }
    }
  }
}

// Whether the row's move, and no other, has been made in both the stays and `occupants`.
spec fn Ledger.follows(self, before: Ledger, row: Row) -> Bool {
  every who: NameKey {
    @tenants.has(who) == (before.tenants.has(who) or has_key(row.tenant, who))
      and (@is_filed_by_name(who) or not before.is_filed_by_name(who))
      and every unit: NameKey {
        @listed(who, unit) == before.listed(who, unit) + change(row, who, unit, row.date)
          and every day: Date {
            @held(who, unit, day) == before.held(who, unit, day) + change(row, who, unit, day)
          }
      }
  }
}

spec fn Ledger.is_filed_by_name(self, who: NameKey) -> Bool {
  if @tenants.get(who) is some(tenant) { has_key(tenant.name, who) } else { true }
}

spec fn Ledger.has_played(self, played: [Row]) -> Bool {
  every who: NameKey {
    @is_filed_by_name(who)
      and (every row in played {
        if has_key(row.tenant, who) { @tenants.has(who) }
      })
      and every unit: NameKey {
        every day: Date {
          @held(who, unit, day) == played.sum(row => change(row, who, unit, day))
        }
      }
  }
}

proof fn one_more_row(before: Ledger, after: Ledger, played: [Row], row: Row) {
  require before.has_played(played), after.follows(before, row)
  claim after.has_played(played + [row])
}

proof fn days_are_in_order(sorted: [Row]) {
  require every later in 0..sorted.size {
    every earlier in 0..later { sorted[earlier].date <= sorted[later].date }
  }

  decreases sorted.size

  spec days = sorted.chunks_by(row => row.date)
  claim days.flat_map(each => each) == sorted
  claim every same_day in days {
    every row in same_day { row.date == same_day[0].date }
  }

  claim every same_day in days { sorted[0].date <= same_day[0].date }
  claim every later in 0..days.size {
    every earlier in 0..later { days[earlier][0].date <= days[later][0].date }
  }

  if sorted.size > 0 { days_are_in_order(sorted[days[0].size..]) }
}
