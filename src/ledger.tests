import ./helpers { header }
import ./model { Account, Entry, Holding, ModelDay }

// Describes the tenants and their stays, or else the mistake.
pub fn played(lines: [Str], move_out_day: MoveOutDay = :free) -> Text {
  found = tenants_in(rows.read(header + lines.join("\n")), move_out_day) catch e {
    return "{e.line}: {e.message}"
  }

  found
    .map(tenant => {
      spans = tenant.stays.map(stay => {
        "{stay.unit} {stay.arrival.date}..{stay.departure.map(left => "{left.date}") else ""}"
          + if stay.is_move_out_billed { " billed" } else { "" }
      })

      "{tenant.name} ({tenant.anchor}) {spans.join(", ")}"
    })
    .join("; ")
}

pub const ann_moves_in = "2024-01-31,Ann,move-in,A1,,100,"

test "the anchor is the day of the first move-in, unless it's given" {
  expect played([ann_moves_in]) == "Ann (31) A1 2024-01-31.."
  expect played(["2024-01-31,Ann,move-in,A1,,100,5"]) == "Ann (5) A1 2024-01-31.."
}

test "rows may be in any order of date" {
  expect played([
    "2024-03-05,Ann,move-out,B2,,,",
    "2024-02-10,Ann,transfer,A1,B2,90,",
    ann_moves_in,
  ]) == "Ann (31) A1 2024-01-31..2024-02-10, B2 2024-02-10..2024-03-05"
}

test "rows of one date are played in the file's order" {
  leaves = "2024-01-31,Ann,move-out,A1,,,"
  expect played([ann_moves_in, leaves]) == "Ann (31) A1 2024-01-31..2024-01-31"
  expect played([leaves, ann_moves_in]) == "2: Ann isn't in unit A1 on 2024-01-31"
}

test "a tenant keeps their anchor for a second unit, and when they come back" {
  expect played([ann_moves_in, "2024-02-10,Ann,move-in,B2,,90,31"])
    == "Ann (31) A1 2024-01-31.., B2 2024-02-10.."
  expect played([ann_moves_in, "2024-02-10,Ann,move-out,A1,,,", "2024-06-07,Ann,move-in,A1,,90,"])
    == "Ann (31) A1 2024-01-31..2024-02-10, A1 2024-06-07.."
  expect played([ann_moves_in, "2024-02-10,Ann,move-in,B2,,90,10"])
    == "3: Ann already has anchor 31, so it can't be 10"
}

test "a tenant can only leave a unit that they're in" {
  expect played([ann_moves_in, "2024-02-10,Bo,move-out,A1,,,"])
    == "3: Bo isn't in unit A1 on 2024-02-10"
  expect played([ann_moves_in, "2024-02-10,Ann,transfer,B2,C3,90,"])
    == "3: Ann isn't in unit B2 on 2024-02-10"
  expect played([ann_moves_in, "2024-01-30,Ann,move-out,A1,,,"])
    == "3: Ann isn't in unit A1 on 2024-01-30"
}

test "a repeated row isn't billed twice" {
  expect played([ann_moves_in, ann_moves_in]) == "3: Ann is already in unit A1 on 2024-01-31"
  moves = "2024-02-10,Ann,transfer,A1,B2,90,"
  expect played([ann_moves_in, moves, moves]) == "4: Ann isn't in unit A1 on 2024-02-10"
}

test "a transfer goes to a unit that the tenant isn't in" {
  expect played([ann_moves_in, "2024-02-10,Ann,transfer,A1,a1,90,"])
    == "3: a transfer needs two different units"
  expect played([
    ann_moves_in,
    "2024-02-01,Ann,move-in,B2,,90,",
    "2024-02-10,Ann,transfer,A1,B2,90,",
  ]) == "4: Ann is already in unit B2 on 2024-02-10"
}

test "two tenants can't have one unit on the same day" {
  expect played([ann_moves_in, "2024-01-31,Bo,move-in,A1,,100,"])
    == "3: unit A1 is still rented to Ann on 2024-01-31"
  expect played([ann_moves_in, "2024-02-10,Ann,move-out,A1,,,", "2024-02-09,Bo,move-in,a1,,100,"])
    == "4: unit a1 is still rented to Ann on 2024-02-09"
  expect played([
    ann_moves_in,
    "2024-01-05,Bo,move-in,B2,,90,",
    "2024-02-10,Bo,transfer,B2,A1,100,",
  ]) == "4: unit A1 is still rented to Ann on 2024-02-10"
}

test "a unit can be let again on the day that it's left" {
  expect played([ann_moves_in, "2024-02-10,Bo,move-in,A1,,100,", "2024-02-10,Ann,move-out,A1,,,"])
    == "Ann (31) A1 2024-01-31..2024-02-10; Bo (10) A1 2024-02-10.."
}

test "two tenants can swap units" {
  swap_rows = ["2024-02-10,Ann,transfer,A1,B2,90,", "2024-02-10,Bo,transfer,B2,A1,100,"]
  expect played([ann_moves_in, "2024-02-01,Bo,move-in,B2,,90,", swap_rows[0], swap_rows[1]])
    == "Ann (31) A1 2024-01-31..2024-02-10, B2 2024-02-10..; "
      + "Bo (1) B2 2024-02-01..2024-02-10, A1 2024-02-10.."
}

test "a move-out day is billed if it's billable, and a transfer's day never is" {
  expect played(
    [ann_moves_in, "2024-02-10,Ann,transfer,A1,B2,90,", "2024-02-10,Ann,move-out,b2,,,"],
    :billable,
  ) == "Ann (31) A1 2024-01-31..2024-02-10, B2 2024-02-10..2024-02-10 billed"
}

const ann_leaves = "2024-02-10,Ann,move-out,A1,,,"
const bo_enters = "2024-02-10,Bo,move-in,a1,,100,"
const bo_leaves = "2024-02-10,Bo,move-out,a1,,,"

test "a move-out day isn't billed if the unit has someone in it at the day's end" {
  for lines in [
    [ann_moves_in, ann_leaves, bo_enters],
    [ann_moves_in, bo_enters, ann_leaves],
    [ann_moves_in, bo_enters, bo_leaves],
    [ann_moves_in, ann_leaves, "2024-02-10,Ann,move-in,A1,,120,"],
  ] {
    expect played(lines, :billable) == played(lines, :free)
  }
}

test "a move-out day is billed if the unit is let the next day, or only passed through" {
  expect played([ann_moves_in, ann_leaves, "2024-02-11,Bo,move-in,A1,,100,"], :billable)
    == "Ann (31) A1 2024-01-31..2024-02-10 billed; Bo (11) A1 2024-02-11.."
  expect played(
    [ann_moves_in, ann_leaves, bo_enters, "2024-02-10,Bo,transfer,a1,B2,90,"],
    :billable,
  )
    == "Ann (31) A1 2024-01-31..2024-02-10 billed; "
      + "Bo (10) a1 2024-02-10..2024-02-10, B2 2024-02-10.."
}

test "of two move-outs from a unit on one day, only the last is billed" {
  expect played([ann_moves_in, ann_leaves, bo_enters, bo_leaves], :billable)
    == "Ann (31) A1 2024-01-31..2024-02-10; Bo (10) a1 2024-02-10..2024-02-10 billed"
  expect played([ann_moves_in, bo_enters, bo_leaves, ann_leaves], :billable)
    == "Ann (31) A1 2024-01-31..2024-02-10 billed; Bo (10) a1 2024-02-10..2024-02-10"
}

fn as_account(tenant: Tenant, days: [ModelDay]) -> Account {
  holdings = tenant.stays.map(stay => {
    (came, came_by) = (position_of(stay.arrival, days), stay.arrival.event.title)
    holding = Holding { unit: stay.unit, cents: stay.rent.units, came, came_by }
    left = stay.departure else return holding
    went = position_of(left, days) + Int(stay.is_move_out_billed)
    Holding { ..holding, went, went_by: left.event.title }
  })

  Account { name: tenant.name, anchor: tenant.anchor, holdings }
}

fn position_of(move: stays.Move, days: [ModelDay]) -> Int {
  days.find_where(each => each.text == "{move.date}") else panic("no row has this date")
}

// Every row for two tenants and two units, on the second and third of the days. Each has a rent of
// its own, and the names are in capitals on the third day.
fn possible_entries() -> List<Entry> {
  var entries = List<Entry>()
  for (day, names, units) in [(1, ["Ann", "Bo"], ["a", "b"]), (2, ["ANN", "BO"], ["A", "B"])] {
    for tenant in names {
      for at, unit in units {
        entry = Entry { day, tenant, kind: :move_out, unit }
        entries.push(entry)
        entries.push(Entry { ..entry, kind: :move_in, cents: entries.size })
        entries.push(Entry { ..entry, kind: :move_in, cents: entries.size, anchor: 30 })
        entries.push(Entry {
          ..entry,
          kind: :transfer,
          to_unit: units[1 - at],
          cents: entries.size,
        })
      }
    }
  }

  entries
}

fn expect_stays_as_model(days: [ModelDay], entries: [Entry], move_out_day: MoveOutDay) {
  file = model.file_of(days, entries)
  expected = model.accounts_of(days, entries, move_out_day is :billable) catch refusal {
    // With two tenants there is one message. The file is compared so that a failure shows it.
    expect (file, played(file.lines()[1..], move_out_day))
      == (file, "{refusal.line}: {refusal.messages[0]}")
    return
  }

  found = tenants_in(rows.read(file), move_out_day).map(tenant => as_account(tenant, days))
  expect (file, found) == (file, expected)
}

test "any three rows are played or refused as the model has it" {
  // October 30 and 31, and November 1.
  days = copy model.days_around(2024)[29..32]
  ann = Entry { day: 0, tenant: "Ann", kind: :move_in, unit: "a", cents: 100 }
  bo = Entry { day: 0, tenant: "Bo", kind: :move_in, unit: "b", cents: 200, anchor: 5 }
  earlier = copy [ann, bo][..each(0..3)]
  move_out_day = each(MoveOutDay.all)
  entries = possible_entries()
  for first in entries {
    for second in entries {
      for third in entries {
        expect_stays_as_model(days, earlier + [first, second, third], move_out_day)
      }
    }
  }
}

// What the tenants have before a busy day: nothing, one unit, one each, or both units for Ann.
fn possible_mornings() -> List<List<Entry>> {
  ann = Entry { day: 0, tenant: "Ann", kind: :move_in, unit: "a", cents: 100 }
  [[], [ann], [ann, Entry { ..ann, tenant: "Bo", unit: "b" }], [ann, Entry { ..ann, unit: "b" }]]
}

fn is_in(entries: [Entry], tenant: Str, unit: Str) -> Bool {
  entries.count(entry => entry.names(tenant, unit)) % 2 == 1
}

// Every way to add one to `length` moves on the second day, each of which its tenant can make.
fn busy_days(entries: List<Entry>, length: Int) -> List<List<Entry>> {
  var moves = List<Entry>()
  for tenant in ["Ann", "Bo"] {
    for (unit, to_unit) in [("a", "b"), ("b", "a")] {
      kind: model.Kind = if is_in(entries, tenant, unit) { :move_out } else { :move_in }
      entry = Entry { day: 1, tenant, kind, unit, cents: entries.size }
      moves.push(entry)
      if kind == :move_out and not is_in(entries, tenant, to_unit) {
        moves.push(Entry { ..entry, kind: :transfer, to_unit })
      }
    }
  }

  var found = moves.map(move => entries + [move])
  if length > 1 {
    for move in moves { found.append(busy_days(entries + [move], length - 1)) }
  }

  found
}

test "any five moves on one day are billed as the model has it" {
  days = copy model.days_around(2024)[..3]
  for entries in busy_days(possible_mornings()[each(0..4)], 5) {
    expect_stays_as_model(days, entries, :billable)
  }
}

// Each tenant, unit and day that is paid for, or none if the rows are refused.
fn days_paid_by_stays(days: [ModelDay], entries: [Entry], move_out_day: MoveOutDay) -> List<Text>? {
  found = tenants_in(rows.read(model.file_of(days, entries)), move_out_day) catch _ { return none }
  var paid = List<Text>()
  for tenant in found {
    for holding in as_account(tenant, days).holdings {
      for day in holding.came..min(holding.went, days.size) {
        paid.push("{tenant.name} {holding.unit} {days[day].text}")
      }
    }
  }

  paid.sorted()
}

// Every way to add one rent change to the second day, with or without other rows between its two.
fn with_a_rent_change(entries: [Entry]) -> List<List<Entry>> {
  var found = List<List<Entry>>()
  for (tenant, unit) in [("Ann", "a"), ("Ann", "b"), ("Bo", "a"), ("Bo", "b")] {
    leaves = Entry { day: 1, tenant: tenant.upper_ascii(), kind: :move_out, unit }
    returns = Entry { day: 1, tenant, kind: :move_in, unit, cents: 120 }
    for first in entries.count(entry => entry.day == 0)..=entries.size {
      if not is_in(entries[..first], tenant, unit) { continue }
      for second in first..=entries.size {
        if entries[first..second].any(entry => entry.names(tenant, unit)) { break }
        var changed = copy entries
        changed.insert(second, returns)
        changed.insert(first, leaves)
        found.push(changed)
      }
    }
  }

  found
}

// This doesn't ask the model who should pay.
test "a rent change never alters which days anyone pays for, whatever else happens that day" {
  days = copy model.days_around(2024)[..3]
  move_out_day = each(MoveOutDay.all)
  for entries in busy_days(possible_mornings()[each(0..4)], 4) {
    expected = days_paid_by_stays(days, entries, move_out_day)
    for changed in with_a_rent_change(entries) {
      file = model.file_of(days, changed)  // This is compared so that a failure shows it.
      expect (file, days_paid_by_stays(days, changed, move_out_day)) == (file, expected)
    }
  }
}
