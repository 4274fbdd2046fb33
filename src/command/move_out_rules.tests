// The rules about move-out days that hold on any generated history. These read only the file and
// what is printed, and don't ask the model who should pay.
import server/scenarios
import ../histories { History, Steps }
import ../main { run_dates, run_on, with_history }
import ../model { Year }
import ../printed
import ../stays { MoveOutDay }

// How many times the printed rows have each tenant pay for each unit on each day, if not 0.
fn times_charged(history: History, move_out_day: MoveOutDay) -> Map<(Text, Text, Int), Int> {
  ran = run_on(history, move_out_day, "{run_dates(history, 0, history.days.size - 1)} --csv")
  expect ran.exit_code == 0

  var paid = Map<(Text, Text, Int), Int>()
  for row in printed.csv_rows(ran.stdout) {
    first =
      history.days.find_where(each => each.text == row.date) else panic("the date is in the run")
    times = if row.item.ends_with("charge") { 1 } else { -1 }
    for day in first..first + (row.days.to_int() else panic("the days are a number")) {
      paid.get_or_insert((row.tenant.lower_ascii(), row.unit.lower_ascii(), day), 0) += times
    }
  }

  paid.retain((_, times) => times != 0)
  paid
}

test "the option only adds move-out days, and each unit that's moved out of is paid for once" (
  year: Year,
  steps: Steps,
) with scenarios {
  with_history(year, steps, history => {
    entries = history.entries
    move_outs = entries
      .filter(entry => entry.kind == :move_out)
      .map(entry => (entry.tenant.lower_ascii(), entry.unit.lower_ascii(), entry.day))
    (before, after) = (times_charged(history, :free), times_charged(history, :billable))
    expect before.all((key, times) => after.get(key) == times)
    expect after.all((key, times) => times == 1 and (before.has(key) or move_outs.has(key)))

    unit_days = Set.of(after.map((key, _) => (key.1, key.2)))
    expect unit_days.size == after.size
    for at, entry in entries {
      if model.is_real_move_out(entries, at) {
        expect unit_days.has((entry.unit.lower_ascii(), entry.day))
      }
    }
  })
}

// The words of the choice about move-outs, with single spaces.
fn stated_choice(output: Str) -> Text {
  (_, some(rest)) = output.cut_text("\nMove-outs:") else panic("no choices")
  rest.cut_text("\n\n").0.words().list().join(" ")
}

test "the stated choice accounts for each move-out day, billed or free" (year: Year, steps: Steps)
    with scenarios {
  move_out_day = each(MoveOutDay.all)
  with_history(year, steps, history => {
    dates = run_dates(history, 0, 0)
    choice = stated_choice(run_on(history, move_out_day).stdout)
    expect stated_choice(run_on(history, move_out_day, dates).stdout) == choice
    expect stated_choice(run_on(history, move_out_day, "{dates} --csv").stderr) == choice

    entries = history.entries
    (held, paid) = (times_charged(history, :free), times_charged(history, move_out_day))
    for at, entry in entries {
      if entry.kind != :move_out { continue }
      key = (entry.tenant.lower_ascii(), entry.unit.lower_ascii(), entry.day)
      if paid.has(key) and not held.has(key) {
        expect choice.starts_with("The move-out day is billable.")
      } else if not choice.starts_with("The move-out day is not billable.") {
        if model.is_real_move_out(entries, at) {
          expect paid.any((other, _) => other.1 == key.1 and other.2 == key.2)
          expect choice.contains("free if another stay pays for the unit that day")
        } else {
          expect choice.contains("if the move-out is part of a rent change")
        }
      }
    }
  })
}
