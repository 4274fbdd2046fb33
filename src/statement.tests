// Compares one tenant's printed table with the model's.
import ./helpers { day, header }
import ./ledger
import ./model { Holding, Year, days_around, dollars, model_table }
import ./rows

fn printed_table(file: Str, through: Str) -> List<Text> {
  var output = List<u8>()
  everyone = ledger.tenants_in(rows.read(file), :free)
  write(Selection(everyone, none), day(through), :free, piece => output.extend(piece))
  lines = output.utf8_lossy().lines().map(line => line.words().list().join(" "))
  headings_at = lines.find_where(line => line.starts_with("Period Item")) else panic("no table")
  copy lines[headings_at + 1..lines.size - 2]
}

type Unit = a | b | c
type Cents = Int where 0 <= it <= 50_000
type Wait = Int where 0 <= it <= 35
type AnchorDay = Int where 1 <= it <= 31

// A step moves in to `unit` if it's free. Otherwise it transfers to `to` if that's free, and
// otherwise it moves out.
data Step { wait: Wait, unit: Unit, to: Unit, cents: Cents }
type Steps = List<Step> where it.size <= 12

test "the statement matches a day-by-day model" (
  year: Year,
  given: AnchorDay?,
  first_wait: Wait,
  steps: Steps,
) {
  days = days_around(year)
  var today = 90 + first_wait
  anchor = given else days[today].day
  anchor_cell = given.map(number => "{number}") else ""
  var file = "{header}{days[today].text},Ann,move-in,a,,99.99,{anchor_cell}\n"
  var holdings: List<Holding> = [
    Holding { unit: "a", cents: 9999, came: today, came_by: "Move-in" },
  ]

  for step in steps {
    today += step.wait
    (unit, to, rent) = (step.unit.name, step.to.name, dollars(step.cents))
    is_to_free = not holdings.any(each => each.unit == to and each.went_by == "")
    file += "{days[today].text},Ann,"
    if holdings.find_where(each => each.unit == unit and each.went_by == "") is some(at) {
      holdings[at].went = today
      holdings[at].went_by = if is_to_free { "Transfer" } else { "Move-out" }
      if is_to_free {
        file += "transfer,{unit},{to},{rent},\n"
        holdings.push(Holding { unit: to, cents: step.cents, came: today, came_by: "Transfer" })
      } else {
        file += "move-out,{unit},,,\n"
      }
    } else {
      file += "move-in,{unit},,{rent},\n"
      holdings.push(Holding { unit, cents: step.cents, came: today, came_by: "Move-in" })
    }
  }

  // A tenant who left on the day that they came has no table.
  expected = model_table(days, anchor, holdings, today + 40).lines
  if expected.size > 1 {
    expect printed_table(file, days[today + 40].text) == expected
  }
}

test "a transfer between equal units on any day of a leap year's spring changes no total" {
  anchor = each(1, 28, 29, 30, 31)
  stay = "{header}2024-01-20,Ann,move-in,a,,100.01,{anchor}\n"
  totals = printed_table("{stay}2024-05-10,Ann,move-out,a,,,", "2024-06-01")
    .filter(line => line.contains("total"))
  for date in day("2024-01-20").through(day("2024-05-10")) {
    moved = "{stay}{date},Ann,transfer,a,b,100.01,\n2024-05-10,Ann,move-out,b,,,"
    expect printed_table(moved, "2024-06-01").filter(line => line.contains("total")) == totals
  }
}

test "totals beyond the largest rent are printed exactly" {
  file = "{header}2024-01-01,Ann,move-in,a,,92233720368547758.07,"
  expect printed_table(file, "2024-02-01").last() == "Tenant total 184467440737095516.14"
}
