// Runs the real main on a simulated machine, where the file "in" is the example. The tests that use
// this are in command/, by subject, and in names.tests.
import server/scenarios { CommandResult, run_command }
import ./histories { History, Steps }
import ./model { Year }
import ./printed

pub const example: [u8] = embed "../examples/tenants.csv"

pub fn with_tool(scene: fn()) {
  scenarios.run(main, autostart: false, files: [("in", example.utf8_lossy())], scene)
}

// Expects the command to work, and to print just this.
pub fn expect_output(arguments: Str, stdout: Str, input: Str = "") {
  with_tool(() => {
    expect run_command(arguments, input: input) == CommandResult { stdout }
  })
}

pub fn refusal(exit_code: u8, message: Str) -> CommandResult {
  CommandResult { exit_code, stderr: "prorate: {message}\n" }
}

// Plays the scene on the history that the steps make, unless it has no rows.
pub fn with_history(year: Year, steps: Steps, scene: fn(History)) {
  history = History(year, steps)
  if not history.entries.is_empty() { with_tool(() => scene(history)) }
}

// Runs the command with the history's file as its standard input.
pub fn run_on(history: History, move_out_day: MoveOutDay, options: Str = "") -> CommandResult {
  flag = if move_out_day is :billable { "--bill-move-out-day" } else { "" }
  run_command("- {flag} {options}", input: history.file())
}

pub fn run_dates(history: History, from: Int, through: Int) -> Text {
  "--from {history.date(from)} --through {history.date(through)}"
}

// Expects the command to have worked. Returns its lines below the choices, with single spaces.
pub fn body_of(ran: CommandResult) -> List<Text> {
  expect ran.exit_code == 0 and ran.stderr == ""
  printed.body_lines(ran.stdout)
}
