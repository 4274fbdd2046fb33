// Worked examples of statements.
import server/scenarios { CommandResult, run_command }
import ../main { example, with_tool }
import ../printed { example_statement }

test "the example's statement, from a file or standard input" with scenarios {
  with_tool(() => {
    expected = CommandResult { stdout: example_statement.utf8_lossy() }
    expect run_command("in") == expected
    expect run_command("-", input: example.utf8_lossy()) == expected
  })
}

test "--through bills whole periods that begin by its date" with scenarios {
  with_tool(() => {
    expect run_command("in --through 2024-01-30").stdout.count("\nNothing to bill.\n") == 2
    expect run_command("in --through 2024-01-31").stdout.ends_with("all tenants: 132.76\n")
    expect run_command("in --through 2024-04-30").stdout.ends_with("all tenants: 453.71\n")
    expect run_command("in --through 2024-05-01").stdout.ends_with("all tenants: 533.70\n")
  })
}
