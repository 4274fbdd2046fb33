// These tests run the real main on a simulated machine.
import tasks
import server/scenarios { CommandResult, run_command, start_command }
import ./helpers { header }

const example: [u8] = embed "../examples/tenants.csv"
const example_statement: [u8] = embed "../examples/tenants.txt"

fn with_tool(scene: fn()) {
  scenarios.run(main, autostart: false, files: [("in", example.utf8_lossy())], scene)
}

fn refusal(exit_code: u8, message: Str) -> CommandResult {
  CommandResult { exit_code, stderr: "prorate: {message}\n" }
}

test "the example's statement, from a file or standard input" with scenarios {
  with_tool(() => {
    expected = CommandResult { stdout: example_statement.utf8_lossy() }
    expect run_command("in") == expected
    expect run_command("-", input: example.utf8_lossy()) == expected
  })
}

test "--through bills whole periods that begin by its date" with scenarios {
  with_tool(() => {
    expect run_command("in --through 2024-01-30").stdout.count("\nNothing to bill.\n") == 2
    expect run_command("in --through 2024-01-31").stdout.ends_with("all tenants: 132.76\n")
    expect run_command("in --through 2024-04-30").stdout.ends_with("all tenants: 453.71\n")
    expect run_command("in --through 2024-05-01").stdout.ends_with("all tenants: 533.70\n")
  })
}

test "a mistake anywhere in the file means no bills" with scenarios {
  with_tool(() => {
    good = example.utf8_lossy()
    expect run_command("-", input: "{good}2024-02-30,Cy,move-in,D4,,50,\n")
      == refusal(1, `line 7: date "2024-02-30" isn't a real date written as YYYY-MM-DD`)
    expect run_command("- --through 2024-01-31", input: "{good}2024-05-01,Cy,move-out,D4,,,\n")
      == refusal(1, "line 7: Cy isn't in unit D4 on 2024-05-01")
    expect run_command("-", input: header)
      == refusal(1, "line 1: there are no rows below the header")
  })
}

test "a wrong command line exits with 2" with scenarios {
  with_tool(() => {
    expect run_command("x") == refusal(2, `"x": no such file or folder`)
    expect run_command("") == refusal(2, "too few arguments for FILE: expected 1 (see --help)")
    expect run_command("in --through 2024-02-30")
      == refusal(2, "--through must be a date, such as 2026-01-02 (see --help)")
    expect run_command("in --through 9999-01-01")
      == refusal(2, "--through: must be in the years 0001 to 9998 (see --help)")
    expect run_command("--help").stdout.contains(header)
  })
}

test "a reader that goes away ends the tool with 141" with scenarios {
  with_tool(() => {
    process = start_command("in")
    process.close_output()
    expect process.wait_for_exit(1m) == 141
  })
}

// Changes one byte of the example, or cuts it there.
test "damaged input is billed or refused, and never hangs or panics" (
  position: u16,
  new_byte: u8?,
) {
  var input = copy example
  index = Int(position) % input.size
  if new_byte is some(byte) { input[index] = byte } else { input.truncate(index) }
  _ = tasks.isolated(limits: tasks.Limits { cpu: :total(5s), memory: 1 << 28 }, () => {
    tenants = ledger.tenants_in(rows.read(input)) catch rows.Mistake(_) { return 0 }
    var printed = 0
    statement.write(tenants, helpers.day("2024-12-31"), piece => printed += piece.size)
    printed
  })
}
