// Plays the rows in order of date, to find each tenant's stays.
import unicode
import ./calendar { Anchor }
import ./rows { Mistake, Row }
import ./stays { Rent }
import ./tenants { Tenant }

// Names are compared by this key, so "ann lee" and "Ann Lee" are one tenant.
type NameKey = distinct Text

fn key_of(name: Str) -> NameKey { NameKey(unicode.name_key(name)) }

type Ledger {
  tenants: Map<NameKey, Tenant> = Map(),
  // For each unit, who is in it, and the position of that stay among theirs.
  occupants: Map<NameKey, Map<NameKey, Size>> = Map(),
}

// Returns the tenants in the order that they first moved in. Rows of the same date are played in
// the order of the file.
pub fn tenants_in(take all_rows: List<Row>) -> List<Tenant> {
  all_rows.sort_by(row => row.date)
  var ledger = Ledger {}
  for same_day in all_rows.chunks_by(row => row.date) {
    for row in same_day { ledger.play(row) }

    // This waits for the day's end, so that tenants can swap units or hand one over in any order.
    for row in reverse same_day { ledger.refuse_shared_unit(row) }
  }

  ledger.tenants.values()
}

fn Ledger.play(edit self, row: Row) {
  match row.action {
    :move_in(rent, anchor) => @move_in(row, rent, anchor)
    :transfer(to_unit, rent) => @transfer(row, to_unit, rent)
    :move_out => {
      at = @vacate(row)
      @tenant_of(row).move_out(at, row.date)
    }
  }
}

fn Ledger.move_in(edit self, row: Row, rent: Rent, anchor: Anchor?) {
  edit tenant =
    @tenants.get_or_insert(key_of(row.tenant), Tenant(row.tenant, anchor else row.date.day))
  if anchor is some(day) and day != tenant.anchor {
    fail row.mistake("{row.tenant} already has anchor {tenant.anchor}, so it can't be {day}")
  }

  at = tenant.move_in(row.unit, rent, row.date)
  @occupy(row, row.unit, at)
}

fn Ledger.transfer(edit self, row: Row, to_unit: Str, rent: Rent) {
  if key_of(to_unit) == key_of(row.unit) {
    fail row.mistake("a transfer needs two different units")
  }

  old_stay = @vacate(row)
  new_stay = @tenant_of(row).transfer(old_stay, to_unit, rent, row.date)
  @occupy(row, to_unit, new_stay)
}

fn Ledger.occupy(edit self, row: Row, unit: Str, stay: Size) {
  edit occupants = @occupants.get_or_insert(key_of(unit), Map())
  tenant = key_of(row.tenant)
  if occupants.has(tenant) {
    fail row.mistake("{row.tenant} is already in unit {unit} on {row.date}")
  }

  occupants[tenant] = stay
}

// Takes the row's tenant out of its unit, and returns the position of their stay there.
fn Ledger.vacate(edit self, row: Row) -> Size {
  edit occupants = @occupants.get_or_insert(key_of(row.unit), Map())
  occupants.swap_remove(key_of(row.tenant))
    else fail row.mistake("{row.tenant} isn't in unit {row.unit} on {row.date}")
}

// Fails if the row put its tenant in a unit that someone else still has, as both would pay for it.
fn Ledger.refuse_shared_unit(self, row: Row) {
  unit = match row.action {
    :move_in(_, _) => row.unit
    :transfer(to_unit, _) => to_unit
    :move_out => return
  }

  occupants = @occupants.get(key_of(unit)) else panic("the row has been played")
  tenant = key_of(row.tenant)
  if not occupants.has(tenant) { return }
  for other, _ in occupants {
    if other != tenant {
      name = @tenants.get(other)?.name else panic("anyone in a unit has moved in")
      fail row.mistake("unit {unit} is still rented to {name} on {row.date}")
    }
  }
}

fn Ledger.tenant_of(self, row: Row) -> edit Tenant {
  @tenants.get(key_of(row.tenant)) else panic("anyone who was in a unit has moved in")
}
