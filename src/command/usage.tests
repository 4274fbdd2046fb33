// The command line, the help and the exit codes.
import server/scenarios { run_command, start_command }
import ../helpers { header }
import ../main { refusal, with_tool }

test "a wrong command line exits with 2" with scenarios {
  with_tool(() => {
    expect run_command("x") == refusal(2, `"x": no such file or folder`)
    expect run_command("") == refusal(2, "too few arguments for FILE: expected 1 (see --help)")
    expect run_command("in --through 2024-02-30")
      == refusal(2, "--through must be a date, such as 2026-01-02 (see --help)")
    expect run_command("in --through 9999-01-01")
      == refusal(2, "--through: must be in the years 0001 to 9998 (see --help)")
    expect run_command("--help").stdout.contains(header)
  })
}

test "a run needs two dates, in order" with scenarios {
  with_tool(() => {
    expect run_command("in --from 2024-02-01") == refusal(2, "--from needs --through (see --help)")
    expect run_command("in --from 2024-02-02 --through 2024-02-01")
      == refusal(2, "--from is later than --through (see --help)")
    expect run_command("in --from 2024-02-30 --through 2024-03-31")
      == refusal(2, "--from must be a date, such as 2026-01-02 (see --help)")
    expect run_command("in --from 0000-12-31 --through 2024-03-31")
      == refusal(2, "--from: must be in the years 0001 to 9998 (see --help)")
  })
}

test "an option that's given twice takes its last value" with scenarios {
  with_tool(() => {
    expect run_command("in --tenant 'Ann Lee' --tenant 'Bo Diaz'").stdout
      .ends_with("Total for Bo Diaz: 110.95\n")
    expect run_command("in --through 2024-05-01 --through 2024-01-31").stdout
      .ends_with("all tenants: 132.76\n")
  })
}

test "the help gives --bill-move-out-day" with scenarios {
  with_tool(() => {
    expect run_command("--help").stdout.contains("\n  --bill-move-out-day ")
  })
}

test "a reader that goes away ends the tool with 141" with scenarios {
  with_tool(() => {
    process = start_command("in")
    process.close_output()
    expect process.wait_for_exit(1m) == 141
  })
}
