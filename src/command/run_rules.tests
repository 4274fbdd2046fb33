// The rules that runs keep on any generated history. These don't ask the model what is right.
import server/scenarios
import ../histories { Cuts, History, Steps }
import ../main { body_of, run_dates, run_on, with_history }
import ../model { Year }
import ../printed
import ../stays { MoveOutDay }

// The tenant, item, unit, date, days, rent and amount of each line of a statement or a run.
fn table_lines(body: [Text]) -> List<Text> {
  var tenant = "", found = List<Text>()
  for line in body {
    if line.cut_text(", anchor day ") is (name, some(_)) { tenant = name }
    if line.contains(" charge ") or line.contains(" credit ") {
      found.push("{tenant} {line.words().list().last_items(7).join(" ")}")
    }
  }

  found
}

// The same, for a run's CSV.
fn csv_lines(csv: Str) -> List<Text> {
  printed.csv_rows(csv).map(row => {
    share = "{row.days}/{row.period_days} {row.rent}"
    "{row.tenant} {row.item} {row.unit} {row.date} {share} {row.amount}"
  })
}

fn cents_at_end(line: Str) -> Int {
  line.words().last()?.replace(".", "").to_int() else panic("the line ends with an amount")
}

test "back-to-back runs have each of the statement's lines once, and their figures join up" (
  year: Year,
  steps: Steps,
  cuts: Cuts,
) with scenarios {
  move_out_day = each(MoveOutDay.all)
  with_history(year, steps, history => {
    // The last run ends after the last row, so that no line of the statement is dated later.
    end = history.days.size - 1
    last_days = Set.of(cuts.map(cut => cut.day_in(history)) + [end]).keys().sorted()

    var posted = List<Text>(), billed = 0, from = 0
    for through in last_days {
      dates = run_dates(history, from, through)
      body = body_of(run_on(history, move_out_day, dates))
      lines = table_lines(body)
      expect csv_lines(run_on(history, move_out_day, "{dates} --csv").stdout) == lines

      total = lines.sum(line => cents_at_end(line))
      expect body.last_items(3).map(line => cents_at_end(line)) == [billed, total, billed + total]
      posted.extend(lines)
      billed += total
      from = through + 1
    }

    whole = body_of(run_on(history, move_out_day, "--through {history.date(end)}"))
    expect posted.sorted() == table_lines(whole).sorted()
    expect billed == cents_at_end(whole[whole.size - 1])
  })
}

test "rows dated after a run's last day change nothing that it prints" (
  year: Year,
  steps: Steps,
  length: u8,
) with scenarios {
  move_out_day = each(MoveOutDay.all)
  with_history(year, steps, history => {
    // Each run ends on the eve of a row, other than the first day's.
    row_days = Set.of(history.entries.map(entry => entry.day)).keys().sorted()
    for next in row_days[1..] {
      dates = run_dates(history, max(0, next - 1 - Int(length)), next - 1)
      earlier = History { ..history, entries: history.entries.filter(entry => entry.day < next) }
      so_far = run_on(earlier, move_out_day, dates)
      expect so_far.exit_code == 0
      expect run_on(history, move_out_day, dates) == so_far
    }
  })
}
