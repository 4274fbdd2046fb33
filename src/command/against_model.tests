// Compares what the command prints for generated histories with what the model would.
import server/scenarios
import ../histories { Cut, History, Slip, Steps }
import ../main { body_of, refusal, run_dates, run_on, with_history, with_tool }
import ../model { Account, Year }
import ../printed { csv_header }
import ../stays { MoveOutDay }

// From before a history's first period until after its last row.
type Through = Int where 50 <= it <= 780

fn expect_statement_as_model(history: History, move_out_day: MoveOutDay, through: Int?) {
  ran = run_on(history, move_out_day, through.map(day => "--through {history.date(day)}") else "")
  latest = history.entries.map(entry => entry.day).max() else {
    expect ran == refusal(1, "line 1: there are no rows below the header")
    return
  }

  accounts = history.accounts(move_out_day) catch e {
    expect e.messages.map(message => refusal(1, "line {e.line}: {message}")).has(ran)
    return
  }

  last = through else latest
  expect body_of(ran) == model.statement_of(history.days, accounts, last)
  expect ran.stdout.lines()[0]
    == "Rent for the billing periods that begin on or before {history.date(last)}"
}

test "a business's whole statement matches the model" (year: Year, steps: Steps, through: Through)
    with scenarios {
  history = History(year, steps)
  expect history.accounts(:free) succeeds
  with_tool(() => {
    for move_out_day in MoveOutDay.all {
      expect_statement_as_model(history, move_out_day, none)
      expect_statement_as_model(history, move_out_day, through)
    }
  })
}

test "a slip in any row is refused or billed as the model has it" (
  year: Year,
  steps: Steps,
  slip: Slip,
  through: Through?,
) with scenarios {
  with_history(year, steps, history => {
    for at in 0..history.entries.size {
      slipped = history.with_slip(at, slip)
      for move_out_day in MoveOutDay.all {
        expect_statement_as_model(slipped, move_out_day, through)
      }
    }
  })
}

// `only` is the tenant to ask for, if any.
fn expect_run_as_model(
  history: History,
  move_out_day: MoveOutDay,
  only: Account?,
  from: Int,
  through: Int,
) {
  accounts: List<Account> = if only is some(one) { [one] } else { history.accounts(move_out_day) }
  for_one = only.map(one => " --tenant {one.name.upper_ascii()}") else ""
  options = run_dates(history, from, through) + for_one
  expected = model.run_of(history.days, accounts, from, through)
  expect body_of(run_on(history, move_out_day, options)) == expected

  ran = run_on(history, move_out_day, "{options} --csv")
  expect ran.exit_code == 0
  expect ran.stdout == "{csv_header}\n{model.csv_of(history.days, accounts, from, through)}"
  expect ran.stderr.ends_with("\n\n{expected.last_items(3).join("\n")}\n")
}

test "a run matches the model, as a table and as CSV, for everyone and for each tenant" (
  year: Year,
  steps: Steps,
  one: Cut,
  other: Cut,
) with scenarios {
  with_history(year, steps, history => {
    ends = [one.day_in(history), other.day_in(history)].sorted()
    for move_out_day in MoveOutDay.all {
      expect_run_as_model(history, move_out_day, none, ends[0], ends[1])
      for account in history.accounts(move_out_day) {
        expect_run_as_model(history, move_out_day, account, ends[0], ends[1])
      }
    }
  })
}
