// Lays out the bills for the clerk.
import unicode
import ./calendar { BillableDate }
import ./proration { Line }
import ./tenants { Bill, Tenant }

// The spec leaves these choices to the builder, and has every statement say what they are.
const choices = """
  Input:     CSV with the columns date, tenant, event, unit, to_unit, rent and anchor. Each row is a
             move-in, a transfer or a move-out. A blank anchor is the day of the first move-in.
  Periods:   A period runs from the anchor day to the day before the next one. In a month that is
             too short for the anchor, the last day stands in for it.
  Rounding:  Each line is the monthly rent x the days to the period's end / the days in the period,
             rounded to the nearest cent. Half a cent rounds away from zero.
  Transfers: The day of a transfer is charged to the new unit only.
  Move-outs: The move-out day is not billable. The move-in day is.
  """

const headings: List<Text> = ["Period", "Item", "Unit", "From", "Days", "Rent", "Amount"]
const alignments: List<unicode.Align> = [:left, :left, :left, :left, :right, :right, :right]

// Passes the statement to `add`, a tenant at a time.
pub fn write<E>(all_tenants: [Tenant], through: BillableDate, add: fn([u8]) fails E) {
  add("Rent for the billing periods that begin on or before {through}\n\n{choices}\n")

  var total: i128 = 0
  for tenant in all_tenants {
    bills = tenant.bills(through)
    add("\n{tenant.name}, anchor day {tenant.anchor}\n")
    add(if bills.is_empty() { "Nothing to bill.\n" } else { table_of(bills) })
    total += total_of(bills)
  }

  add("\nTotal for all tenants: {money_text(total)}\n")
}

fn total_of(bills: [Bill]) -> i128 { bills.sum(bill => bill.total()) }

fn table_of(bills: [Bill]) -> Text {
  var rows: List<List<Text>> = [headings]
  for bill in bills {
    for at, line in bill.lines {
      rows.push([
        if at == 0 { "{bill.period.start} to {bill.period.last_day()}" } else { "" },
        item_name(line),
        line.unit,
        "{line.first_day}",
        "{line.days}/{bill.period.length()}",
        "{line.rent}",
        "{line.amount}",
      ])
    }

    rows.push(["", "Period total", "", "", "", "", money_text(bill.total())])
  }

  rows.push(["Tenant total", "", "", "", "", "", money_text(total_of(bills))])
  unicode.format_table(rows, alignments)
}

fn item_name(line: Line) -> Text { "{line.event?.title else "Rent"} {line.side.name}" }

// A total is never negative, and may be too large for a Money.
fn money_text(cents: i128) -> Text {
  require cents >= 0

  "{cents / 100}.{Int(cents % 100).zero_pad(2)}"
}
