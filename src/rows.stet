// Reads the clerk's CSV file, and checks each row by itself.
import csv
import time { Date }
import unicode
import ./calendar { Anchor, BillableDate }
import ./stays { Money, Rent }

pub type Column = date | tenant | event | unit | to_unit | rent | anchor

// A transfer is from the row's unit to `to_unit`, and `rent` is the new unit's.
pub type Action =
  | move_in(rent: Rent, anchor: Anchor?)
  | transfer(to_unit: Text, rent: Rent)
  | move_out

pub data Row { line: Int, date: BillableDate, tenant: Text, unit: Text, action: Action }

// Something that the clerk has to mend in the file.
pub data Mistake { line: Int, message: Text }

pub fn Row.mistake(self, message: Str) -> Mistake { Mistake { line: @line, message } }

pub fn read(file: [u8]) -> List<Row> {
  text = file.utf8()
    else fail Mistake { line: first_line_not_utf8(file), message: "this isn't UTF-8 text" }
  read_csv(text) catch csv.ParseError(e) {
    fail Mistake { line: e.line, message: "{e.kind.message()}" }
  }
}

fn first_line_not_utf8(file: [u8]) -> Int {
  at = file.split('\n').list().find_where(line => line.utf8() is none)
  1 + (at else panic("the file isn't UTF-8, so one of its lines isn't"))
}

fn read_csv(text: Str) -> List<Row> {
  var reader = csv.named_reader(text, ',')
  reader.rename_columns(name => name.trim().lower_ascii())

  // Even a column that may be blank is required, or a misspelled `anchor` would go unnoticed.
  if Column.all.first_where(column => not reader.names.has(column.name)) is some(missing) {
    fail mistake(reader, "the header has no \"{missing.name}\" column")
  }

  var rows = List<Row>()
  while reader.next() {
    // A spreadsheet saves an empty row as a line of commas.
    if not reader.row.all(each => each.is_blank()) { rows.push(read_row(reader)) }
  }

  rows
}

fn read_row(reader: csv.Reader) -> Row {
  date = read_date(reader)
  tenant = required(reader, :tenant)
  action = read_action(reader)
  Row { line: reader.line, date, tenant, unit: required(reader, :unit), action }
}

fn read_action(reader: csv.Reader) -> Action {
  match required(reader, :event).lower_ascii() {
    "move-in" => {
      expect_blank(reader, [:to_unit], "move-in")
      :move_in(read_rent(reader), read_anchor(reader))
    }
    "transfer" => {
      expect_blank(reader, [:anchor], "transfer")
      :transfer(required(reader, :to_unit), read_rent(reader))
    }
    "move-out" => {
      expect_blank(reader, [:to_unit, :rent, :anchor], "move-out")
      :move_out
    }
    else => fail misfit(reader, :event, "move-in, transfer or move-out")
  }
}

fn read_date(reader: csv.Reader) -> BillableDate {
  date = Date.parse(required(reader, :date))
    else fail misfit(reader, :date, "a real date written as YYYY-MM-DD")
  BillableDate.of(date) else fail misfit(reader, :date, "in the years 0001 to 9998")
}

fn read_rent(reader: csv.Reader) -> Rent {
  text = required(reader, :rent)

  // Money.read would also take 1e3, and 1.500, which many people write for fifteen hundred.
  (whole, fraction) = text.cut('.')
  cents = fraction else "00"
  if not is_digits(whole) or not is_digits(cents) or cents.size > 2 {
    fail misfit(reader, :rent, "an amount such as 95 or 1250.50")
  }

  amount = Money.read(text) else fail mistake(reader, "rent \"{text}\" is too large")
  Rent.of(amount) else panic("an amount with no sign isn't negative")
}

fn read_anchor(reader: csv.Reader) -> Anchor? {
  text = cell(reader, :anchor)
  if text.is_empty() { return none }
  if is_digits(text) and text.to_int() is some(day) and 1 <= day <= 31 { return day }
  fail misfit(reader, :anchor, "a day of the month from 1 to 31")
}

fn is_digits(text: Str) -> Bool {
  not text.is_empty() and text.bytes.all(byte => byte.is_digit())
}

fn cell(reader: csv.Reader, column: Column) -> Text {
  text = unicode.trim(reader.get(column.name) else panic("the header has every column"))

  // Names are printed in the statement, where a line break could pass for a charge.
  if text.chars.any(char => char.is_unsafe_to_print()) {
    fail mistake(reader, "{column.name} has a line break or another control character in it")
  }

  text
}

fn required(reader: csv.Reader, column: Column) -> Text {
  text = cell(reader, column)
  if text.is_empty() { fail mistake(reader, "{column.name} can't be blank") }
  text
}

fn expect_blank(reader: csv.Reader, columns: [Column], event: Str) {
  for column in columns {
    if not cell(reader, column).is_empty() {
      fail mistake(reader, "{column.name} has to be blank for a {event}")
    }
  }
}

fn misfit(reader: csv.Reader, column: Column, wanted: Str) -> Mistake {
  mistake(reader, "{column.name} \"{cell(reader, column)}\" isn't {wanted}")
}

fn mistake(reader: csv.Reader, message: Str) -> Mistake { Mistake { line: reader.line, message } }
