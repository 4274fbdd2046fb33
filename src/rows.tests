import ./helpers { day, header }

fn complaint(file: [u8]) -> Text {
  _ = read(file) catch e { return "{e.line}: {e.message}" }
  "accepted"
}

fn about_row(row: Str) -> Text { complaint("{header}{row}\n") }

test "each kind of row is read" {
  file = """
    {header}2024-01-31,Ann,move-in,A1,,100,
    2024-02-01,Bo,move-in,A2,,0.5,31
    2024-02-10,Ann,transfer,A1,B2,150.25,
    2024-03-05,Ann,move-out,B2,,,
    """
  expect read(file) == [
    Row {
      line: 2,
      date: day("2024-01-31"),
      tenant: "Ann",
      unit: "A1",
      action: :move_in(100, none),
    },
    Row { line: 3, date: day("2024-02-01"), tenant: "Bo", unit: "A2", action: :move_in(0.50, 31) },
    Row {
      line: 4,
      date: day("2024-02-10"),
      tenant: "Ann",
      unit: "A1",
      action: :transfer("B2", 150.25),
    },
    Row { line: 5, date: day("2024-03-05"), tenant: "Ann", unit: "B2", action: :move_out },
  ]
}

test "a spreadsheet's export is read" {
  headings = "\u{feff}Tenant, Date ,Note,Event,Unit,To_Unit,Rent,Anchor\r\n"
  expect read("{headings},,,,,,,\r\n\r\n\"Lee, Ann\", 2024-01-31 ,\"a\nb\",Move-Out, A1 ,,,\r\n")
    == [Row { line: 4, date: day("2024-01-31"), tenant: "Lee, Ann", unit: "A1", action: :move_out }]
}

test "the header needs every column, once" {
  expect about_row("2024-01-31,Ann,move-in,A1,,100,") == "accepted"
  expect complaint(header) == "1: there are no rows below the header"
  expect complaint("") == `1: the header has no "date" column`
  expect complaint(header.replace("anchor", "anchr")) == `1: the header has no "anchor" column`
  expect complaint("Rent,{header}") == "1: two columns have the same name"
}

test "a file that isn't CSV text is refused" {
  expect about_row("2024-01-31,Ann,move-in,A1,,1,250.00,")
    == "2: a row has a different number of cells than the header"
  expect about_row(`2024-01-31,"Ann,move-in,A1,,100,`) == "2: a quote isn't closed"
  expect complaint(concat([header, "\n", [0xe9]])) == "3: this isn't UTF-8 text"
}

test "a quote that's left open is blamed on its own row, and not on the next row to have one" {
  file = """
    {header}2024-01-01,"Lee, Ann,move-in,A1,,100,
    2024-01-02,Bo,move-in,A2,,100,
    2024-01-03,"Diaz, Cy",move-in,A3,,100,
    """
  expect complaint(file)
    == "2: a quote in this row runs on to line 4, where there's text after a cell's closing quote"
}

test "a date has to exist" {
  date = each("2023-02-29", "2024-04-31", "1/31/2024", "2024-1-5")
  expect about_row("{date},Ann,move-out,A1,,,")
    == "2: date \"{date}\" isn't a real date written as YYYY-MM-DD"
}

test "a date has to leave room for its period" {
  date = each("0000-12-31", "9999-01-01")
  expect about_row("{date},Ann,move-out,A1,,,")
    == "2: date \"{date}\" isn't in the years 0001 to 9998"
}

test "a rent is a plain amount in whole cents" {
  rent = each("-5", "+5", "$5", "1e3", "1.500", "9.999", "5.", ".5", "1.2.3")
  expect about_row("2024-01-31,Ann,move-in,A1,,{rent},")
    == "2: rent \"{rent}\" isn't an amount such as 95 or 1250.50"
}

test "a rent has to fit" {
  expect about_row("2024-01-31,Ann,move-in,A1,,92233720368547758.07,") == "accepted"
  expect about_row("2024-01-31,Ann,move-in,A1,,92233720368547758.08,")
    == `2: rent "92233720368547758.08" is too large`
}

test "an anchor is a day of the month" {
  anchor = each("0", "32", "-1", "+1", "1st", "99999999999999999999")
  expect about_row("2024-01-31,Ann,move-in,A1,,100,{anchor}")
    == "2: anchor \"{anchor}\" isn't a day of the month from 1 to 31"
}

test "an anchor is accepted just if it's a day of the month in one or two digits" {
  (number, width) = (each(0..40), each(1..6))
  anchor = number.zero_pad(width)
  row = "2024-01-31,Ann,move-in,A1,,100,{anchor}"
  if 1 <= number <= 31 and width <= 2 {
    expect read(header + row)[0].action == :move_in(100, number)
  } else {
    expect about_row(row).starts_with("2: anchor \"{anchor}\" isn't ")
  }
}

test "a rent with a comma for its thousands is refused, however many commas its row lacks" {
  start = each("2024-01-31,Ann,move-in,A1,,", "2024-01-31,Ann,transfer,A1,B2,")
  columns = header.trim() + each("", ",note", ",note,note")
  (thousands, cents) = (each(1, 12, 999, 1001), each("", ".00", ".5"))
  for rest in 0..1000 {
    rent = "{(thousands * 1000 + rest).with_commas()}{cents}"
    for ending in ["", ",", ",,", ",5"] {
      row = "{start}{rent}{ending}"
      expect (row, complaint("{columns}\n{row}\n").starts_with("2: ")) == (row, true)
    }
  }
}

test "a row has the cells that its event needs, and no others" {
  expect about_row("2024-01-31, ,move-in,A1,,100,") == "2: tenant can't be blank"
  expect about_row("2024-01-31,Ann,move-in,,,100,") == "2: unit can't be blank"
  expect about_row("2024-01-31,Ann,move-in,A1,,,") == "2: rent can't be blank"
  expect about_row("2024-01-31,Ann,move-in,A1,B2,100,")
    == "2: to_unit has to be blank for a move-in"
  expect about_row("2024-01-31,Ann,transfer,A1,,100,") == "2: to_unit can't be blank"
  expect about_row("2024-01-31,Ann,transfer,A1,B2,100,5")
    == "2: anchor has to be blank for a transfer"
  expect about_row("2024-01-31,Ann,move-out,A1,,100,") == "2: rent has to be blank for a move-out"
  expect about_row("2024-01-31,Ann,move-out,A1,B2,,") == "2: to_unit has to be blank for a move-out"
  expect about_row("2024-01-31,Ann,evict,A1,,,")
    == `2: event "evict" isn't move-in, transfer or move-out`
}

test "a name can't add lines to the statement" {
  expect about_row("2024-01-31,\"Ann\nTotal\",move-out,A1,,,")
    == "2: tenant has a line break or another control character in it"
}

test "a name can't write over the statement" {
  control = each("\r", "\u{8}", "\u{1b}[1A", "\u{202e}")
  expect about_row("2024-01-31,Ann,move-out,\"A{control}1\",,,")
    == "2: unit has a line break or another control character in it"
}

test "no-break spaces around a cell are ignored" {
  row = "2024-01-31,Ann,move-in,A1,,100,"
  expect read(header + row.replace(",", "\u{a0},\u{a0}")) == read(header + row)
}

test "a zero-width space isn't a name" {
  expect about_row("2024-01-31,\u{200b},move-in,A1,,100,") == "2: tenant can't be blank"
}

test "other columns are ignored, even if they share a name" {
  others = each("note,note", "Note,note", " , ", ",")
  row = "2024-01-31,Ann,move-in,A1,,100,"
  expect read("{others},{header}x,y,{row}") == read("{header}{row}")
}

test "an empty row is ignored, wherever it is and however many cells it has" {
  empty = each("", "  ", ",,", ",,,,,,", ",,,,,,,,")
  file = "{empty}\n{header}{empty}\n2024-01-31,Ann,move-in,A1,,100,\n{empty}\n"
  expect read(file).map(row => row.line) == [4]
}

test "a column's name may have the same spaces around it as a cell" {
  row = "2024-01-31,Ann,move-in,A1,,100,"
  expect complaint(header.replace("rent", "\u{a0}rent\u{a0}") + row) == "accepted"
}

test "a row that was cut short is refused" {
  expect about_row("2024-01-31,Ann,move-in,A1,,10")
    == "2: a row has a different number of cells than the header"
}

test "a move-out isn't lost between two ditto marks" {
  file = """
    {header.trim()},note
    2024-01-01,Ann,move-in,A1,,100,,paid cash
    2024-01-02,Bo,move-in,A2,,100,,"
    2024-01-05,Ann,move-out,A1,,,,"
    """
  expect complaint(file) == "3: a quote isn't closed, so its cell takes in another row"
}

const sample_rows: List<Text> = [
  "2024-01-31,Ann,move-in,A1,,100,",
  "2024-02-01,Bo, Move-In ,A2,,90,5",
  " 2024-02-10 ,Ann,transfer,A1,B2,150,",
  "2024-03-05,Bo,move-out,A2,,,",
]

// The header and the sample rows, each with its note as it would be typed, in the given column.
fn with_notes(column: Size, notes: [Text], ending: Str = "\n") -> Text {
  var file = ""
  for at, row in [copy header.trim()] + sample_rows {
    var cells = row.split(',').map(each => copy each)
    cells.insert(column, notes[at])
    file += cells.join(",") + ending
  }

  file
}

test "wherever its notes have stray quotes, a file that's accepted has all its rows" {
  (column, ending) = (each(0..8), each("\n", "\r\n"))
  expected = read(header + sample_rows.join("\n"))
  pairs = [(`"`, `"`), (`"big`, `lock is 5"`), (`"paid, late`, `"ok"`), (`""`, `"ok"`)]
  for opens in 0..5 {
    for closes in opens + 1..5 {
      for (opening, closing) in pairs {
        var notes: List<Text> = List.filled(5, "x")
        notes[opens] = opening
        notes[closes] = closing
        found = read(with_notes(column, notes, ending)) catch _ { continue }
        expect found == expected
      }
    }
  }
}

test "a note of several lines is ignored, even if it speaks of dates and events" {
  note = each(
    "2024-03-05, move-out\nkeys returned",
    "pays by cash, card, check, transfer,\nlate in May, June, July, August, October",
    "was 2024-03-05,Bo,move-out,A2,,,, until\u{a0}Monday,2024-03-04,",
    "late on\n2024-01-05,2024-02-05,2024-03-05,2024-04-05,2024-05-05,2024-06-05,2024-07-05,",
  )
  expect read(with_notes(each(0..8), List.filled(5, "\"{note}\""))).size == sample_rows.size
}

test "the columns may be in any order" {
  var headings = header.trim().split(',').list()
  var cells =
    each("2024-01-31,Ann,move-in,A1,,100,5", "2024-02-10,Ann,transfer,A1,B2,90,").split(',').list()
  expected = read("{header}{cells.join(",")}")
  (left, right) = (each(0..7), each(0..7))
  headings.swap(left, right)
  cells.swap(left, right)
  expect read("{headings.join(",")}\n{cells.join(",")}") == expected
}
