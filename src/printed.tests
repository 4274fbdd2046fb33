// What the command is expected to print, and how tests read back what it did print.
import ./stays { MoveOutDay }

pub const example_statement: [u8] = embed "../examples/tenants.txt"

// The choices that the option doesn't affect are taken from the example's statement.
fn choices(move_out_day: MoveOutDay) -> Text {
  example = example_statement.utf8_lossy()
  fixed = example.split_text("\n\n").list()[1].cut_text("Move-outs:").0
  fixed + match move_out_day {
    :free => "Move-outs: The move-out day is not billable. The move-in day is."
    :billable => """
      Move-outs: The move-out day is billable. So is the move-in day. But a move-out day is free if
                 another stay pays for the unit that day, or if the move-out is part of a rent change.
      """
  }
}

pub fn statement_page(through: Str, body: Str, move_out_day: MoveOutDay = :free) -> Text {
  page("Rent for the billing periods that begin on or before {through}", body, move_out_day)
}

pub fn run_page(from: Str, through: Str, body: Str, move_out_day: MoveOutDay = :free) -> Text {
  page("Charges and credits dated {from} to {through}", body, move_out_day)
}

fn page(first_line: Str, body: Str, move_out_day: MoveOutDay) -> Text {
  "{first_line}\n\n{choices(move_out_day)}\n\n{body}\n"
}

// A page's lines below the choices, with single spaces between words.
pub fn body_lines(output: Str) -> List<Text> {
  lines = output.lines().map(line => line.words().list().join(" "))
  last_choice = lines.find_where(line => line.starts_with("Move-outs:")) else panic("no choices")
  gap = lines[last_choice..].find_where(line => line.is_empty()) else panic("only choices")
  copy lines[last_choice + gap + 1..]
}

pub const csv_header = "date,tenant,unit,item,period_start,period_end,days,period_days,rent,amount"

pub data CsvRow {
  date: Str,
  tenant: Str,
  unit: Str,
  item: Str,
  days: Str,
  period_days: Str,
  rent: Str,
  amount: Str,
}

// The rows below the header. No name in them may need quotes.
pub fn csv_rows(csv: Str) -> List<CsvRow> {
  csv.lines()[1..].map(row => {
    [date, tenant, unit, item, _, _, days, period_days, rent, amount] =
      row.split(',').list() else panic("a row has ten cells")
    CsvRow { date, tenant, unit, item, days, period_days, rent, amount }
  })
}
