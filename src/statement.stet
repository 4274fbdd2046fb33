// Lays out the bills for the clerk.
import unicode
import ./calendar { BillableDate, Period }
import ./proration { Line }
import ./runs { Dates, Totals }
import ./selection { Selection }
import ./stays { MoveOutDay }
import ./tenants { Bill, Tenant, total_of }

// The spec leaves these choices to the builder, and has every statement say what they are.
const fixed_choices = """
  Input:     CSV with the columns date, tenant, event, unit, to_unit, rent and anchor. Each row is a
             move-in, a transfer or a move-out. A blank anchor is the day of the first move-in.
  Periods:   A period runs from the anchor day to the day before the next one. In a month that is
             too short for the anchor, the last day stands in for it.
  Rounding:  Each line is the monthly rent x the days to the period's end / the days in the period,
             rounded to the nearest cent. Half a cent rounds away from zero.
  Transfers: The day of a transfer is charged to the new unit only.
  """

const free_move_outs = "Move-outs: The move-out day is not billable. The move-in day is."
const billable_move_outs = """
  Move-outs: The move-out day is billable. So is the move-in day. But a move-out day is free if
             another stay pays for the unit that day, or if the move-out is part of a rent change.
  """

fn choices(move_out_day: MoveOutDay) -> Text {
  move_outs = match move_out_day {
    :free => free_move_outs
    :billable => billable_move_outs
  }

  "{fixed_choices}\n{move_outs}"
}

const headings: List<Text> = ["Period", "Item", "Unit", "From", "Days", "Rent", "Amount"]
const alignments: List<unicode.Align> = [:left, :left, :left, :left, :right, :right, :right]

// Passes the statement to `add`, a tenant at a time.
pub fn write<E>(
  selected: Selection,
  through: BillableDate,
  move_out_day: MoveOutDay,
  add: fn([u8]) fails E,
) {
  add("Rent for the billing periods that begin on or before {through}\n\n{choices(move_out_day)}\n")

  var total: i128 = 0
  for tenant in selected.tenants {
    bills = tenant.bills(through)
    add(heading_of(tenant))
    add(
      if bills.is_empty() { "Nothing to bill.\n" } else { table_of(bills, has_period_totals: true) }
    )
    total += total_of(bills)
  }

  add("\nTotal for {selected.name else "all tenants"}: {money_text(total)}\n")
}

// Passes a run's opening to `add`, has `write_lines` write its lines, and then passes its closing.
pub fn write_run<E>(
  dates: Dates,
  move_out_day: MoveOutDay,
  add: fn([u8]) fails E,
  write_lines: fn() -> Totals fails E,
) {
  add("Charges and credits dated {dates.from} to {dates.through}\n\n{choices(move_out_day)}\n")
  totals = write_lines()
  add(
    "\nBilled before {dates.from}: {money_text(totals.before)}\n"
      + "Total for this run: {money_text(totals.within)}\n"
      + "Billed through {dates.through}: {money_text(totals.before + totals.within)}\n"
  )
}

// Passes a run's lines to `add`, as a table for each tenant.
pub fn write_tables<E>(selected: Selection, dates: Dates, add: fn([u8]) fails E) -> Totals {
  runs.for_each_tenant(selected.tenants, dates, (tenant, bills) => {
    add(heading_of(tenant))
    add(table_of(bills, has_period_totals: false))
  })
}

// Passes a run's lines to `add`, as CSV.
pub fn write_csv<E>(selected: Selection, dates: Dates, add: fn([u8]) fails E) -> Totals {
  add("date,tenant,unit,item,period_start,period_end,days,period_days,rent,amount\n")
  runs.for_each_tenant(selected.tenants, dates, (tenant, bills) => {
    for bill in bills {
      for line in bill.lines { add(csv_row(tenant, bill.period, line)) }
    }
  })
}

fn csv_row(tenant: Tenant, period: Period, line: Line) -> Text {
  "{line.first_day},{csv_cell(tenant.name)},{csv_cell(line.unit)},{item_name(line)},"
    + "{period.start},{period.last_day()},{line.days},{period.length()},{line.rent},{line.amount}\n"
}

// A name never has a line break. csv.Writer isn't used, since it would also quote a name that
// begins with a byte-order mark, as a pasted one can.
fn csv_cell(name: Str) -> Text {
  if name.has(',') or name.has('"') { "\"{name.replace(`"`, `""`)}\"" } else { name }
}

fn heading_of(tenant: Tenant) -> Text { "\n{tenant.name}, anchor day {tenant.anchor}\n" }

fn table_of(bills: [Bill], has_period_totals: Bool) -> Text {
  var rows: List<List<Text>> = [headings]
  for bill in bills {
    for at, line in bill.lines {
      rows.push([
        if at == 0 { "{bill.period.start} to {bill.period.last_day()}" } else { "" },
        item_name(line),
        line.unit,
        "{line.first_day}",
        "{line.days}/{bill.period.length()}",
        "{line.rent}",
        "{line.amount}",
      ])
    }

    if has_period_totals {
      rows.push(["", "Period total", "", "", "", "", money_text(bill.total())])
    }
  }

  rows.push(["Tenant total", "", "", "", "", "", money_text(total_of(bills))])
  unicode.format_table(rows, alignments)
}

fn item_name(line: Line) -> Text { "{line.event?.title else "Rent"} {line.side.name}" }

// A total may be too large for a Money.
fn money_text(cents: i128) -> Text {
  (sign, size) = if cents < 0 { ("-", -cents) } else { ("", cents) }
  "{sign}{size / 100}.{Int(size % 100).zero_pad(2)}"
}
