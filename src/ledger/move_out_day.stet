// Who pays for the day of a move-out, at a site where that day is billable.
//
// A move-out is part of a rent change if the tenant's next row naming that unit is a move-in on the
// same date. Any other is a real move-out. Each unit that is empty at the end of a day is billed
// for that day to its last real move-out, if it had one. A unit that isn't empty is already paid
// for by whoever is in it.
part of ledger

// A tenant, and the position of their row among the day's.
data RealMoveOut { who: NameKey, at: Size }

// Takes a day that has just been played, and the stays that `play_day` returned for its rows.
fn Ledger.bill_move_out_day(edit self, same_day: [Row], row_stays: [Size]) {
  proved require same_day.size > 0, every row in same_day { row.date == same_day[0].date }
  proved require @can_bill_move_outs(same_day, row_stays)
  claim @has_same_moves(old self)
  claim @adds_move_out_day(old self, same_day, same_day[0].date)

  today = same_day[0].date
  last_move_outs = last_real_move_outs(same_day)
  for unit, move_out in last_move_outs {
    invariant @has_same_moves(old self)
    invariant every ahead: NameKey {
      if _rest.has(ahead) and last_move_outs.get(ahead) is some(waiting) {
        @can_bill(waiting.who, ahead, row_stays[waiting.at], today)
      }
    }

    invariant every who: NameKey {
      every place: NameKey {
        every day: Date {
          @billed(who, place, day) - (old self).billed(who, place, day) == Int(
            day == today
              and not _rest.has(place)
              and (old self).is_last_out(last_move_outs, who, place)
          )
        }
      }
    }

    prove every who: NameKey {
      (old self).is_last_out(last_move_outs, who, unit)
        == (who == move_out.who and @has_nobody_in(unit))
    }

    if @is_vacant(unit) {
      edit tenant = @tenant_of(move_out.who)
      spec before = tenant
      tenant.bill_move_out(row_stays[move_out.at], today)
      proof counts_after_billing(before, tenant, row_stays[move_out.at], today)
    }
  }

  proof billing_the_last_is_right(old self, self, same_day, last_move_outs, today)
}

// Returns the day's last real move-out from each unit that has one.
fn last_real_move_outs(same_day: [Row]) -> Map<NameKey, RealMoveOut> {
  claim lists_real_move_outs(result, same_day, 0)

  var found = Map<NameKey, RealMoveOut>()
  var moving_in = Set<(NameKey, NameKey)>()  // each tenant and unit whose next row is a move-in
  for at, row in reverse same_day {
    invariant lists_real_move_outs(found, same_day, at)
    invariant every tenant: NameKey {
      every place: NameKey {
        moving_in.has((tenant, place)) == moves_in_next(same_day[at..], tenant, place)
      }
    }

    proof one_row_earlier(same_day, at)
    (who, unit) = (key_of(row.tenant), key_of(row.unit))
    match row.action {
      :move_in(_, _) => _ = moving_in.add((who, unit))
      :transfer(to_unit, _) => {
        _ = moving_in.swap_remove((who, unit))
        _ = moving_in.swap_remove((who, key_of(to_unit)))
      }
      :move_out => {
        is_rent_change = moving_in.swap_remove((who, unit))
        if not is_rent_change and not found.has(unit) { found[unit] = RealMoveOut { who, at } }
      }
    }
  }

  found
}

fn Ledger.is_vacant(self, unit: NameKey) -> Bool {
  claim result == @has_nobody_in(unit)

  occupants = @occupants.get(unit) else return true
  occupants.is_empty()
}
