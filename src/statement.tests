// These tests write statements directly, without the command around them.
import ./helpers { day, header }
import ./histories { History, Steps }
import ./ledger
import ./model { Year }
import ./printed
import ./rows

// The statement's lines below the choices, with single spaces between words.
fn lines_of(file: Str, through: Str) -> List<Text> {
  var output = List<u8>()
  everyone = ledger.tenants_in(rows.read(file), :free)
  write(Selection(everyone, none), day(through), :free, piece => output.extend(piece))
  printed.body_lines(output.utf8_lossy())
}

test "a busy tenant's statement matches a day-by-day model" (year: Year, steps: Steps) {
  history = History.of_one_tenant(year, steps)
  latest = history.entries.map(entry => entry.day).max() else return
  expect lines_of(history.file(), history.date(latest + 40))
    == model.statement_of(history.days, history.accounts(:free), latest + 40)
}

test "a transfer between equal units on any day of a leap year's spring changes no total" {
  anchor = each(1, 28, 29, 30, 31)
  stay = "{header}2024-01-20,Ann,move-in,a,,100.01,{anchor}\n"
  totals = lines_of("{stay}2024-05-10,Ann,move-out,a,,,", "2024-06-01")
    .filter(line => line.contains("total"))
  for date in day("2024-01-20").through(day("2024-05-10")) {
    moved = "{stay}{date},Ann,transfer,a,b,100.01,\n2024-05-10,Ann,move-out,b,,,"
    expect lines_of(moved, "2024-06-01").filter(line => line.contains("total")) == totals
  }
}

test "totals beyond the largest rent are printed exactly" {
  file = "{header}2024-01-01,Ann,move-in,a,,92233720368547758.07,"
  expect lines_of(file, "2024-02-01").last_items(3)
    == ["Tenant total 184467440737095516.14", "", "Total for all tenants: 184467440737095516.14"]
}
