// Plays the rows in order of date, to find each tenant's stays.
part ledger/move_out_day, ledger/terms, ledger/proofs, ledger/move_out_proofs

import time { Date }
import ./calendar { Anchor }
import ./names { NameKey, key_of }
import ./rows { Mistake, Row }
import ./stays { Move, MoveOutDay, Rent, Stay }
import ./tenants { Tenant }

type Ledger {
  tenants: Map<NameKey, Tenant> = Map(),
  // For each unit, who is in it, and the position of that stay among theirs.
  occupants: Map<NameKey, Map<NameKey, Size>> = Map(),
}

// Returns the tenants in the order that they first moved in. Rows of the same date are played in
// the order of the file.
pub fn tenants_in(take all_rows: List<Row>, move_out_day: MoveOutDay) -> List<Tenant> {
  // Everyone who has a row is listed, once.
  claim if succeeds {
    every row in old all_rows {
      every who: NameKey {
        if has_key(row.tenant, who) {
          any tenant in result { has_key(tenant.name, who) }
        }
      }
    }
  }

  claim if succeeds {
    every later in 0..result.size {
      every earlier in 0..later { key_of(result[earlier].name) != key_of(result[later].name) }
    }
  }

  // A tenant's anchor comes from a move-in on their earliest date, and no row gives them another.
  claim if succeeds {
    every tenant in result {
      every who: NameKey {
        if has_key(tenant.name, who) { is_anchored_by(tenant, who, old all_rows) }
      }
    }
  }

  // On any day, a tenant has the units that their rows up to that day have entered and not left.
  claim if succeeds {
    every tenant in result { has_the_units_of(tenant, old all_rows) }
  }

  // Each move-in or transfer begins one stay, with its own unit, rent and date, and each transfer
  // or move-out ends one. Nothing else begins or ends a stay.
  claim if succeeds {
    every tenant in result {
      every who: NameKey {
        if has_key(tenant.name, who) { has_the_moves_of(tenant, who, old all_rows) }
      }
    }
  }

  // No unit is paid for twice on one day, whether by one tenant or by two. A stay pays for every
  // day that it holds its unit, so no unit is held twice either.
  claim if succeeds {
    every unit: NameKey {
      every day: Date { result.sum(tenant => times_paid(tenant, unit, day)) <= 1 }
    }
  }

  // The only extra days that a tenant pays for are billable days of their own real move-outs, which
  // ledger/move_out_day.stet explains. The sort keeps the rows of one date in the file's order.
  spec in_order = (old all_rows).sorted_by(row => row.date)
  claim if succeeds {
    every tenant in result {
      every who: NameKey {
        if has_key(tenant.name, who) { pays_only_for(tenant, who, in_order, move_out_day) }
      }
    }
  }

  // The billable day of a real move-out is only free to the tenant if another stay pays for it.
  claim if succeeds and move_out_day is :billable {
    every who: NameKey {
      every unit: NameKey {
        every day: Date {
          if has_real_move_out(in_order, who, unit, day) {
            any tenant in result { times_paid(tenant, unit, day) > 0 }
          }
        }
      }
    }
  }

  claim if fails Mistake { line, .. } {
    any row in old all_rows { row.line == line }
  }

  all_rows.sort_by(row => row.date)
  proof stable_sorts_agree(all_rows, in_order, old all_rows, (a, b) => a.date < b.date)
  days = all_rows.chunks_by(row => row.date)
  proof days_are_in_order(all_rows)

  var ledger = Ledger {}
  for at, same_day in days {
    invariant ledger.has_played(joined(days[..at])) and ledger.lets_each_unit_once()
    invariant every ahead in at..days.size { ledger.is_sound(days[ahead][0].date) }
    invariant every row in joined(days[..at]) {
      every ahead in at..days.size { row.date <= days[ahead][0].date }
    }

    invariant ledger.obeys_move_out_rule(joined(days[..at]), move_out_day)
    invariant every row in joined(days[..at]) {
      every ahead in at..days.size { row.date != days[ahead][0].date }
    }

    spec morning = ledger
    row_stays = ledger.play_day(same_day, proof_only(joined(days[..at])))
    spec evening = ledger
    if move_out_day is :billable { ledger.bill_move_out_day(same_day, row_stays) }
    proof billing_changes_no_move(evening, ledger, joined(days[..at]) + same_day, same_day[0].date)
    proof one_more_day_billed(morning, evening, ledger, joined(days[..at]), same_day, move_out_day)
  }

  proof order_does_not_matter(ledger, all_rows, old all_rows)
  proof from_keys_to_tenants(ledger, old all_rows)
  proof what_each_tenant_pays(ledger, all_rows, move_out_day)
  ledger.tenants.values()
}

// Plays all the rows of one date, and returns each one's stay, as `play` does.
// `earlier` is the rows that have been played so far.
fn Ledger.play_day(edit self, same_day: [Row], earlier: ProofOnly<[Row]>) -> List<Size> {
  proved require same_day.size > 0, every row in same_day { row.date == same_day[0].date }
  proved require every row in earlier { row.date <= same_day[0].date }
  proved require @is_sound(same_day[0].date), @has_played(earlier), @lets_each_unit_once()
  claim if succeeds {
    @is_sound(same_day[0].date) and @has_played(earlier + same_day) and @lets_each_unit_once()
  }

  claim if succeeds { @has_the_past_of(old self, same_day[0].date) }
  claim if succeeds {
    @has_same_billed_days(old self) and @can_bill_move_outs(same_day, result)
  }

  claim if fails Mistake { line, .. } {
    any row in same_day { row.line == line }
  }

  spec today = same_day[0].date
  var row_stays = List<Size>()
  for at, row in same_day {
    invariant @is_sound(today) and @has_played(earlier + same_day[..at])
    invariant @has_the_past_of(old self, today) and @only_adds(old self, same_day[..at])
    invariant @has_same_billed_days(old self) and @can_bill_move_outs(same_day[..at], row_stays)

    spec before = self
    row_stays.push(@play(row))
    proof one_more_row(before, self, earlier + same_day[..at], row)
    prove earlier + same_day[..at + 1] == earlier + same_day[..at] + [row]
  }

  // This waits for the day's end, so that tenants can swap units or hand one over in any order.
  for row in reverse same_day { @refuse_shared_unit(row) }

  proof checking_arrivals_is_enough(old self, self, same_day, today)
  row_stays
}

// Returns the position, among the tenant's stays, of the one in the row's `unit`. That's the stay
// that a move-in begins, or that a transfer or a move-out ends.
fn Ledger.play(edit self, row: Row) -> Size {
  proved require @is_sound(row.date)
  claim if succeeds { @is_sound(row.date) }
  claim if succeeds { @follows(old self, row) }
  claim if succeeds {
    @leaves_billing_alone(old self, row.date) and @can_bill_row(row, result)
  }

  claim succeeds == (old self).permits(row)
  claim if fails Mistake { line, .. } { line == row.line }

  match row.action {
    :move_in(rent, anchor) => @move_in(row, rent, anchor)
    :transfer(to_unit, rent) => @transfer(row, to_unit, rent)
    :move_out => @move_out(row)
  }
}

fn Ledger.move_in(edit self, row: Row, rent: Rent, anchor: Anchor?) -> Size {
  proved require row.action == :move_in(rent, anchor)
  proved require @lists_open_stays(row.date)
  claim if succeeds { @follows(old self, row) }
  claim if succeeds { @leaves_billing_alone(old self, row.date) }
  claim succeeds == (old self).permits(row)
  claim if fails Mistake { line, .. } { line == row.line }

  edit tenant =
    @tenants.get_or_insert(key_of(row.tenant), Tenant(row.tenant, anchor else row.date.day))
  if anchor is some(day) and day != tenant.anchor {
    fail row.mistake("{row.tenant} already has anchor {tenant.anchor}, so it can't be {day}")
  }

  spec before = tenant
  at = tenant.move_in(row.unit, rent, row.date)
  proof counts_after_move(before, tenant, at, row)
  @occupy(row, row.unit, at)
  at
}

fn Ledger.transfer(edit self, row: Row, to_unit: Str, rent: Rent) -> Size {
  proved require row.action == :transfer(to_unit, rent)
  proved require @lists_open_stays(row.date)
  claim if succeeds { @follows(old self, row) }
  claim if succeeds { @leaves_billing_alone(old self, row.date) }
  claim succeeds == (old self).permits(row)
  claim if fails Mistake { line, .. } { line == row.line }

  (who, unit) = (key_of(row.tenant), key_of(row.unit))
  if key_of(to_unit) == unit { fail row.mistake("a transfer needs two different units") }

  old_stay = @vacate(who, unit) else fail not_in_unit(row)
  spec before = @tenant_of(who)
  new_stay = @tenant_of(who).transfer(old_stay, to_unit, rent, row.date)
  proof counts_after_move(before, @tenant_of(who), old_stay, row)
  @occupy(row, to_unit, new_stay)
  old_stay
}

fn Ledger.move_out(edit self, row: Row) -> Size {
  proved require row.action is :move_out
  proved require @lists_open_stays(row.date)
  claim if succeeds { @follows(old self, row) }
  claim if succeeds {
    @leaves_billing_alone(old self, row.date) and @can_bill_row(row, result)
  }

  claim succeeds == (old self).permits(row)
  claim if fails Mistake { line, .. } { line == row.line }

  (who, unit) = (key_of(row.tenant), key_of(row.unit))
  at = @vacate(who, unit) else fail not_in_unit(row)
  spec before = @tenant_of(who)
  @tenant_of(who).move_out(at, row.date)
  proof counts_after_move(before, @tenant_of(who), at, row)
  prove @counts_days_of(old self, row)  // Taking these apart keeps the search short.
  prove @records(old self, row)         // Likewise.
  at
}

fn Ledger.occupy(edit self, row: Row, unit: Str, stay: Size) {
  spec who = key_of(row.tenant)
  claim succeeds == ((old self).position(who, key_of(unit)) is none)
  claim if succeeds { @only_relists(old self, who, key_of(unit), stay) }

  edit occupants = @occupants.get_or_insert(key_of(unit), Map())
  tenant = key_of(row.tenant)
  if occupants.has(tenant) {
    fail row.mistake("{row.tenant} is already in unit {unit} on {row.date}")
  }

  occupants[tenant] = stay
}

// Takes the tenant out of the unit, and returns the position of their stay there, if they had one.
fn Ledger.vacate(edit self, who: NameKey, unit: NameKey) -> Size? {
  claim result == (old self).position(who, unit)
  claim @only_relists(old self, who, unit, none)

  edit occupants = @occupants.get_or_insert(unit, Map())
  occupants.swap_remove(who)
}

fn not_in_unit(row: Row) -> Mistake {
  row.mistake("{row.tenant} isn't in unit {row.unit} on {row.date}")
}

// Fails if the row put its tenant in a unit that someone else still has, as both would pay for it.
fn Ledger.refuse_shared_unit(self, row: Row) {
  claim succeeds == @is_alone_after(row)
  claim if fails Mistake { line, .. } { line == row.line }

  unit = match row.action {
    :move_in(_, _) => row.unit
    :transfer(to_unit, _) => to_unit
    :move_out => return
  }

  occupants = @occupants.get(key_of(unit)) else panic("the row has been played")
  tenant = key_of(row.tenant)
  if not occupants.has(tenant) { return }
  for other, _ in occupants {
    if other != tenant {
      name = @tenants.get(other)?.name else panic("anyone in a unit has moved in")
      fail row.mistake("unit {unit} is still rented to {name} on {row.date}")
    }
  }
}

fn Ledger.tenant_of(self, who: NameKey) -> edit Tenant {
  @tenants.get(who) else panic("anyone who was in a unit has moved in")
}
