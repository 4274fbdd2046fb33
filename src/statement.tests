// Compares the printed statement with a model that walks the calendar a day at a time, as a clerk
// might. The model shares no code with the program, and doesn't use the library's dates.
import ./helpers { day, header }
import ./ledger
import ./rows

data ModelDay { text: Text, day: Int, ends_month: Bool }

// Every day from October of the year before to the end of the year after.
fn days_around(middle: Int) -> List<ModelDay> {
  var days = List<ModelDay>()
  for year in middle - 1..=middle + 1 {
    is_leap = year % 4 == 0 and (year % 100 != 0 or year % 400 == 0)
    for at, length in [31, if is_leap { 29 } else { 28 }, 31, 30, 31, 30, 31, 31, 30, 31, 30, 31] {
      if year < middle and at < 9 { continue }
      for number in 1..=length {
        text = "{year}-{(at + 1).zero_pad(2)}-{number.zero_pad(2)}"
        days.push(ModelDay { text, day: number, ends_month: number == length })
      }
    }
  }

  days
}

// `came` and `went` are positions among the days.
data Holding {
  unit: Text,
  cents: Int,
  came: Int,
  came_by: Text,
  went: Int = 9999,
  went_by: Text = "",
}

fn dollars(cents: Int) -> Text {
  "{if cents < 0 { "-" } else { "" }}{cents.abs() / 100}.{(cents.abs() % 100).zero_pad(2)}"
}

// Returns the lines of one tenant's table below its headings, with single spaces between words.
fn model_table(days: [ModelDay], anchor: Int, holdings: [Holding], through: Int) -> List<Text> {
  var due_days = List<Int>(), table_lines = List<Text>(), tenant_total = 0
  for at, each in days {
    if each.day == anchor or (each.ends_month and each.day < anchor) { due_days.push(at) }
  }

  for at, start in due_days {
    if start > through { break }
    end = due_days[at + 1]
    var lines = List<Text>(), total = 0
    for today in start..end {
      for holding in holdings {
        had = today > start and holding.came < today <= holding.went
        has = holding.came <= today < holding.went
        if had == has { continue }

        exact = holding.cents * (end - today)
        price = exact / (end - start) + if exact % (end - start) * 2 >= end - start { 1 } else { 0 }
        amount = if has { price } else { -price }
        cause = if holding.came == today { holding.came_by } else { "Rent" }
        item = if has { "{cause} charge" } else { "{holding.went_by} credit" }
        share = "{end - today}/{end - start} {dollars(holding.cents)}"
        lines.push("{item} {holding.unit} {days[today].text} {share} {dollars(amount)}")
        total += amount
      }
    }

    if lines.is_empty() { continue }
    lines[0] = "{days[start].text} to {days[end - 1].text} {lines[0]}"
    table_lines.append(lines + ["Period total {dollars(total)}"])
    tenant_total += total
  }

  table_lines + ["Tenant total {dollars(tenant_total)}"]
}

fn printed_table(file: Str, through: Str) -> List<Text> {
  var output = List<u8>()
  write(ledger.tenants_in(rows.read(file)), day(through), piece => output.extend(piece))
  lines = output.utf8_lossy().lines().map(line => line.words().list().join(" "))
  headings_at = lines.find_where(line => line.starts_with("Period Item")) else panic("no table")
  copy lines[headings_at + 1..lines.size - 2]
}

type Unit = a | b | c
type Cents = Int where 0 <= it <= 50_000
type Wait = Int where 0 <= it <= 35
type Year = Int where 2023 <= it <= 2024 or it == 2100
type AnchorDay = Int where 1 <= it <= 31

// A step moves in to `unit` if it's free. Otherwise it transfers to `to` if that's free, and
// otherwise it moves out.
data Step { wait: Wait, unit: Unit, to: Unit, cents: Cents }
type Steps = List<Step> where it.size <= 12

test "the statement matches a day-by-day model" (
  year: Year,
  given: AnchorDay?,
  first_wait: Wait,
  steps: Steps,
) {
  days = days_around(year)
  var today = 90 + first_wait
  anchor = given else days[today].day
  anchor_cell = given.map(number => "{number}") else ""
  var file = "{header}{days[today].text},Ann,move-in,a,,99.99,{anchor_cell}\n"
  var holdings: List<Holding> = [
    Holding { unit: "a", cents: 9999, came: today, came_by: "Move-in" },
  ]

  for step in steps {
    today += step.wait
    (unit, to, rent) = (step.unit.name, step.to.name, dollars(step.cents))
    is_to_free = not holdings.any(each => each.unit == to and each.went_by == "")
    file += "{days[today].text},Ann,"
    if holdings.find_where(each => each.unit == unit and each.went_by == "") is some(at) {
      holdings[at].went = today
      holdings[at].went_by = if is_to_free { "Transfer" } else { "Move-out" }
      if is_to_free {
        file += "transfer,{unit},{to},{rent},\n"
        holdings.push(Holding { unit: to, cents: step.cents, came: today, came_by: "Transfer" })
      } else {
        file += "move-out,{unit},,,\n"
      }
    } else {
      file += "move-in,{unit},,{rent},\n"
      holdings.push(Holding { unit, cents: step.cents, came: today, came_by: "Move-in" })
    }
  }

  // A tenant who left on the day that they came has no table.
  expected = model_table(days, anchor, holdings, today + 40)
  if expected.size > 1 {
    expect printed_table(file, days[today + 40].text) == expected
  }
}

test "a transfer between equal units on any day of a leap year's spring changes no total" {
  anchor = each(1, 28, 29, 30, 31)
  stay = "{header}2024-01-20,Ann,move-in,a,,100.01,{anchor}\n"
  totals = printed_table("{stay}2024-05-10,Ann,move-out,a,,,", "2024-06-01")
    .filter(line => line.contains("total"))
  for date in day("2024-01-20").through(day("2024-05-10")) {
    moved = "{stay}{date},Ann,transfer,a,b,100.01,\n2024-05-10,Ann,move-out,b,,,"
    expect printed_table(moved, "2024-06-01").filter(line => line.contains("total")) == totals
  }
}

test "totals beyond the largest rent are printed exactly" {
  file = "{header}2024-01-01,Ann,move-in,a,,92233720368547758.07,"
  expect printed_table(file, "2024-02-01").last() == "Tenant total 184467440737095516.14"
}
