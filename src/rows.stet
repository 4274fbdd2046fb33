// Reads the clerk's CSV file, and checks each row by itself.
import csv
import time { Date }
import unicode
import ./calendar { Anchor, BillableDate }
import ./names { looks_blank }
import ./stays { Event, Money, Rent }

pub type Column = date | tenant | event | unit | to_unit | rent | anchor

// A transfer is from the row's unit to `to_unit`, and `rent` is the new unit's.
pub type Action =
  | move_in(rent: Rent, anchor: Anchor?)
  | transfer(to_unit: Text, rent: Rent)
  | move_out

pub data Row { line: Int, date: BillableDate, tenant: Text, unit: Text, action: Action }

// Something that the clerk has to mend in the file.
pub data Mistake { line: Int, message: Text }

pub fn Row.mistake(self, message: Str) -> Mistake { Mistake { line: @line, message } }

// Returns at least one row.
pub fn read(file: [u8]) -> List<Row> {
  text = file.utf8()
    else fail Mistake { line: first_line_not_utf8(file), message: "this isn't UTF-8 text" }
  read_csv(text)
}

fn first_line_not_utf8(file: [u8]) -> Int {
  at = file.split('\n').list().find_where(line => line.utf8() is none)
  1 + (at else panic("the file isn't UTF-8, so one of its lines isn't"))
}

// A row as it was written. `positions` says where each Column is among the texts.
type Cells { line: Int, texts: [Text], positions: [Int] }

// The header is read here, since csv.named_reader would refuse two ignored columns with the same
// name, and an empty row of the wrong width.
fn read_csv(text: Str) -> List<Row> {
  var reader = csv.reader(text, ',')
  _ = next_filled_row(edit reader)  // An empty file is refused as a header with no columns.
  header_line = reader.line
  headings = reader.row.map(heading => unicode.trim(heading).lower_ascii())
  positions = Column.all.map(column => position_of(column, headings, header_line))

  var rows = List<Row>()
  while next_filled_row(edit reader) {
    cells = Cells { line: reader.line, texts: reader.row, positions }
    if cells.texts.size != headings.size {
      fail mistake(cells, "a row has a different number of cells than the header")
    }

    rows.push(read_row(cells))
  }

  if rows.is_empty() {
    fail Mistake { line: header_line, message: "there are no rows below the header" }
  }

  rows
}

// Returns false at the end of the file. A spreadsheet saves an empty row as a line of commas.
fn next_filled_row(edit reader: csv.Reader) -> Bool {
  while next_row(edit reader) {
    if not reader.row.all(each => looks_blank(each)) { return true }
  }

  false
}

// A quote that's left open isn't noticed until the next one, which may be many rows on. So the line
// to mend is where the row began, and not where the reader stopped.
fn next_row(edit reader: csv.Reader) -> Bool {
  has_row = reader.next() catch csv.ParseError(e) {
    place = if e.line == reader.line {
      ""
    } else {
      "a quote in this row runs on to line {e.line}, where "
    }

    fail Mistake { line: reader.line, message: "{place}{e.kind.message()}" }
  }

  if has_row and reader.row.any(each => hides_a_row(each)) {
    message = "a quote isn't closed, so its cell takes in another row"
    fail Mistake { line: reader.line, message }
  }

  has_row
}

// Two stray quotes in a column of notes, such as ditto marks, are valid CSV for one long cell. It
// runs over a line's end and takes in a cell of every other column, so a date and an event too.
fn hides_a_row(text: Str) -> Bool {
  if not text.has('\n') { return false }
  pieces = text.split_in(ascii_set(",\n")).map(piece => unicode.trim(piece).lower_ascii())
  pieces.size > Column.all.size
    and pieces.any(piece => Date.parse(piece) is not none)
    and pieces.any(piece => event_named(piece) is not none)
}

// Even a column that may be blank is required, or a misspelled `anchor` would go unnoticed.
fn position_of(column: Column, headings: [Text], line: Int) -> Int {
  if headings.count(heading => heading == column.name) > 1 {
    fail Mistake { line, message: "two columns have the same name" }
  }

  headings.find_where(heading => heading == column.name)
    else fail Mistake { line, message: "the header has no \"{column.name}\" column" }
}

fn read_row(cells: Cells) -> Row {
  date = read_date(cells)
  tenant = required(cells, :tenant)
  action = read_action(cells)
  Row { line: cells.line, date, tenant, unit: required(cells, :unit), action }
}

fn read_action(cells: Cells) -> Action {
  event = read_event(cells)
  match event {
    :move_in => {
      expect_blank(cells, [:to_unit], event)
      :move_in(read_rent(cells), read_anchor(cells))
    }
    :transfer => {
      expect_blank(cells, [:anchor], event)
      :transfer(required(cells, :to_unit), read_rent(cells))
    }
    :move_out => {
      expect_blank(cells, [:to_unit, :rent, :anchor], event)
      :move_out
    }
  }
}

fn read_event(cells: Cells) -> Event {
  event_named(required(cells, :event).lower_ascii()) else fail misfit(cells, :event, event_words())
}

fn event_named(word: Str) -> Event? { Event.all.first_where(event => event.word == word) }

// All the events' words, listed as in "a, b or c".
fn event_words() -> Text {
  words = Event.all.map(event => event.word)
  last = words.size - 1
  "{words[..last].join(", ")} or {words[last]}"
}

fn read_date(cells: Cells) -> BillableDate {
  date = Date.parse(required(cells, :date))
    else fail misfit(cells, :date, "a real date written as YYYY-MM-DD")
  BillableDate.of(date) else fail misfit(cells, :date, "in the years 0001 to 9998")
}

fn read_rent(cells: Cells) -> Rent {
  text = required(cells, :rent)

  // Money.read would also take 1e3, and 1.500, which many people write for fifteen hundred.
  (whole, fraction) = text.cut('.')
  cents = fraction else "00"
  if not is_digits(whole) or not is_digits(cents) or cents.size > 2 {
    fail misfit(cells, :rent, "an amount such as 95 or 1250.50")
  }

  amount = Money.read(text) else fail mistake(cells, "rent \"{text}\" is too large")
  Rent.of(amount) else panic("an amount with no sign isn't negative")
}

fn read_anchor(cells: Cells) -> Anchor? {
  text = cell(cells, :anchor)
  if text.is_empty() { return none }
  day = day_of_month(text) else fail misfit(cells, :anchor, "a day of the month from 1 to 31")

  // A rent typed as 1,025, in a row that lacks its last comma, leaves 025 in this cell.
  if text.size > 2 { fail misfit(cells, :anchor, "one or two digits") }
  day
}

fn day_of_month(text: Str) -> Anchor? {
  if is_digits(text) { Anchor.of(try text.to_int()) } else { none }
}

fn is_digits(text: Str) -> Bool {
  not text.is_empty() and text.bytes.all(byte => byte.is_digit())
}

fn cell(cells: Cells, column: Column) -> Text {
  text = unicode.trim(cells.texts[cells.positions[Int(column)]])

  // Names are printed in the statement, where a line break could pass for a charge.
  if text.chars.any(char => char.is_unsafe_to_print()) {
    fail mistake(cells, "{column.name} has a line break or another control character in it")
  }

  if looks_blank(text) { "" } else { text }
}

fn required(cells: Cells, column: Column) -> Text {
  text = cell(cells, column)
  if text.is_empty() { fail mistake(cells, "{column.name} can't be blank") }
  text
}

fn expect_blank(cells: Cells, columns: [Column], event: Event) {
  for column in columns {
    if not cell(cells, column).is_empty() {
      fail mistake(cells, "{column.name} has to be blank for a {event.word}")
    }
  }
}

fn misfit(cells: Cells, column: Column, wanted: Str) -> Mistake {
  mistake(cells, "{column.name} \"{cell(cells, column)}\" isn't {wanted}")
}

fn mistake(cells: Cells, message: Str) -> Mistake { Mistake { line: cells.line, message } }
