// Turns generated values into the rows of a small business. Rows drawn freely would nearly always
// be refused, so a history starts out right, and slips are made in it afterwards.
import ./model { Account, Entry, ModelDay, Year }
import ./stays { MoveOutDay }

type Name = ann | bo | cy
type Unit = a | b | c
type Cents = Int where 0 <= it <= 50_000
type AnchorDay = Int where 1 <= it <= 31
type Wait = Int where 0 <= it <= 35

// What a step does if its unit is taken. If the unit is free, the step's tenant moves in.
type Turn =
  | leave
  | hand_over       // to the step's tenant, whose row comes first
  | move(to: Unit)  // which is a swap if another tenant has that unit

pub data Step {
  wait: Wait?,  // optional, so that steps often share a day
  tenant: Name,
  unit: Unit,
  turn: Turn,
  cents: Cents,
  anchor: AnchorDay?,
  is_in_capitals: Bool,
  rows_early: u8,  // how far up the file its rows are written
}

pub type Steps = List<Step> where it.size <= 18

// The rows of a file, and the model's calendar. A test names a day by its position among the days.
pub data History { days: List<ModelDay>, entries: List<Entry> }

pub fn History.new(year: Year, steps: [Step]) -> History {
  History { days: model.days_around(year), entries: entries_for(steps) }
}

// With every step taken by one tenant, their bills have many more lines.
pub fn History.of_one_tenant(year: Year, steps: [Step]) -> History {
  History(year, steps.map(step => Step { ..step, tenant: :ann }))
}

pub fn History.file(self) -> Text { model.file_of(@days, @entries) }

pub fn History.date(self, day: Int) -> Text { @days[day].text }

// Fails if the model refuses the rows.
pub fn History.accounts(self, move_out_day: MoveOutDay) -> List<Account> {
  model.accounts_of(@days, @entries, move_out_day is :billable)
}

fn entries_for(steps: [Step]) -> List<Entry> {
  var entries = List<Entry>(), holders = Map<Unit, Name>(), today = 90
  for step in steps {
    today += step.wait else 0
    for entry in take_step(edit holders, step, today) {
      is_new = not entries.any(each => each.tenant.lower_ascii() == entry.tenant)
      var written = Entry { ..entry, anchor: if is_new { step.anchor } else { none } }
      if step.is_in_capitals {
        written.tenant = entry.tenant.upper_ascii()
        written.unit = entry.unit.upper_ascii()
      }

      // A row can go anywhere below the earlier rows of its own date.
      highest = 1 + (entries.find_last_where(each => each.day == today) else -1)
      entries.insert(max(highest, entries.size - Int(step.rows_early)), written)
    }
  }

  entries
}

fn take_step(edit holders: Map<Unit, Name>, step: Step, day: Int) -> List<Entry> {
  enters = Entry {
    day,
    tenant: step.tenant.name,
    kind: :move_in,
    unit: step.unit.name,
    cents: step.cents,
  }

  holder = holders.swap_remove(step.unit) else {
    holders[step.unit] = step.tenant
    return [enters]
  }

  leaves = Entry { ..enters, tenant: holder.name, kind: :move_out }
  match step.turn {
    :hand_over => {
      holders[step.unit] = step.tenant
      if holder == step.tenant { [leaves, enters] } else { [enters, leaves] }
    }
    :move(to) if to != step.unit and holders.get(to) != holder => {
      moves = Entry { ..leaves, kind: :transfer, to_unit: to.name }
      displaced = holders.swap_remove(to)
      holders[to] = holder
      other = displaced else return [moves]
      holders[step.unit] = other
      [moves, Entry { ..moves, tenant: other.name, unit: to.name, to_unit: step.unit.name }]
    }
    else => [leaves]
  }
}

// A day on which something is likely to be billed, or the day before or after it.
pub data Cut { row: u8, months_later: Int where 0 <= it <= 1, nudge: Int where -1 <= it <= 1 }
pub type Cuts = List<Cut> where it.size <= 6

pub fn Cut.day_in(self, history: History) -> Int {
  history.entries[Int(@row) % history.entries.size].day + 30 * @months_later + @nudge
}

// What a clerk might get wrong in one row. Some slips leave a file that can still be billed.
pub type Slip =
  | omitted
  | repeated
  | backdated(Wait)
  | wrong_tenant(Name)
  | wrong_unit(Unit)
  | wrong_destination(Unit)
  | wrong_anchor(AnchorDay)

pub fn History.with_slip(self, at: Size, slip: Slip) -> History {
  var entries = copy @entries
  match slip {
    :omitted => entries.remove(at)
    :repeated => entries.push(entries[at])
    :backdated(days) => entries[at].day -= days
    :wrong_tenant(tenant) => entries[at].tenant = tenant.name
    :wrong_unit(unit) => entries[at].unit = unit.name
    :wrong_destination(unit) => entries[at].to_unit = unit.name.upper_ascii()
    :wrong_anchor(day) => entries[at].anchor = day
  }

  History { days: @days, entries }
}
