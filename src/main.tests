// These tests run the real main on a simulated machine.
import tasks
import server/scenarios { CommandResult, run_command, start_command }
import ./helpers { header }
import ./histories { History, Steps }
import ./model { Year }
import ./printed

pub const example: [u8] = embed "../examples/tenants.csv"

pub fn with_tool(scene: fn()) {
  scenarios.run(main, autostart: false, files: [("in", example.utf8_lossy())], scene)
}

// Expects the command to work, and to print just this.
pub fn expect_output(arguments: Str, stdout: Str, input: Str = "") {
  with_tool(() => {
    expect run_command(arguments, input: input) == CommandResult { stdout }
  })
}

pub fn refusal(exit_code: u8, message: Str) -> CommandResult {
  CommandResult { exit_code, stderr: "prorate: {message}\n" }
}

test "a mistake anywhere in the file means no bills" with scenarios {
  with_tool(() => {
    good = example.utf8_lossy()
    expect run_command("-", input: "{good}2024-02-30,Cy,move-in,D4,,50,\n")
      == refusal(1, `line 7: date "2024-02-30" isn't a real date written as YYYY-MM-DD`)
    expect run_command("- --through 2024-01-31", input: "{good}2024-05-01,Cy,move-out,D4,,,\n")
      == refusal(1, "line 7: Cy isn't in unit D4 on 2024-05-01")
    expect run_command("-", input: header)
      == refusal(1, "line 1: there are no rows below the header")
  })
}

test "a rent of 1,025 in a row that lacks its last comma is refused" with scenarios {
  with_tool(() => {
    expect run_command("-", input: "{header}2024-01-10,Ann,move-in,A1,,1,025\n")
      == refusal(1, `line 2: anchor "025" isn't one or two digits`)
  })
}

test "a header with no rows is blamed, even below empty rows" with scenarios {
  with_tool(() => {
    expect run_command("-", input: "\n,,\n{header}")
      == refusal(1, "line 3: there are no rows below the header")
  })
}

// Expects the line that follows `above` to be blamed.
fn expect_blame(above: Str, rest: Str) {
  ran = run_command("-", input: "{above}{rest}")
  expect ran.exit_code == 1 and ran.stdout == ""
  expect ran.stderr.split(':').get(1) == " line {above.count("\n") + 1}"
}

test "any mistake is blamed on the line where its row begins, whatever is around it"
    with scenarios {
  gap = each("", "\n", ",,\r\n\r\n")
  (name, note) = each(("Ann", ""), (`"Lee, Ann"`, `""`), ("Ann", "\"a\nb\""), ("Ann", `", Jr"`))
  columns = "{header.trim()},note\n"
  earlier = "{gap}2024-01-01,{name},move-in,A1,,100,,{note}\n{gap}"
  later = "{gap}2024-01-03,{name},move-in,A3,,100,,{note}\n"
  with_tool(() => {
    expect_blame(gap, "{columns}{gap}")
    for wrong in ["anchr", "anchor,rent", `"anchor`] {
      expect_blame(gap, columns.replace("anchor", wrong) + earlier)
    }

    for row in [
      `2024-01-02,"Bo,move-in,A2,,100,,`,
      `2024-01-02,Bo",move-in,A2,,100,,`,
      `2024-01-02,"Bo" Diaz,move-in,A2,,100,,`,
      `2024-01-02,Bo,move-in,A2,,100,,"`,
      "2024-01-02,Bo\r,move-in,A2,,100,,",
      "2024-01-02,Bo,move-in,A2,,100",
      "2024-01-32,Bo,move-in,A2,,100,,{note}",
      "2024-01-02,Bo,move-in,A1,,100,,{note}",
      "2024-01-02,Bo,move-out,A2,,,,{note}",
    ] {
      expect_blame("{gap}{columns}{earlier}", "{row}\n{later}")
    }
  })
}

test "a wrong command line exits with 2" with scenarios {
  with_tool(() => {
    expect run_command("x") == refusal(2, `"x": no such file or folder`)
    expect run_command("") == refusal(2, "too few arguments for FILE: expected 1 (see --help)")
    expect run_command("in --through 2024-02-30")
      == refusal(2, "--through must be a date, such as 2026-01-02 (see --help)")
    expect run_command("in --through 9999-01-01")
      == refusal(2, "--through: must be in the years 0001 to 9998 (see --help)")
    expect run_command("--help").stdout.contains(header)
  })
}

test "a reader that goes away ends the tool with 141" with scenarios {
  with_tool(() => {
    process = start_command("in")
    process.close_output()
    expect process.wait_for_exit(1m) == 141
  })
}

// Changes one byte of the example, or cuts it there.
test "damaged input is billed or refused, and never hangs or panics" (
  position: u16,
  new_byte: u8?,
) {
  var input = copy example
  index = Int(position) % input.size
  if new_byte is some(byte) { input[index] = byte } else { input.truncate(index) }
  _ = tasks.isolated(limits: tasks.Limits { cpu: :total(5s), memory: 1 << 28 }, () => {
    tenants = ledger.tenants_in(rows.read(input), :free) catch rows.Mistake(_) { return 0 }
    var size = 0
    through = helpers.day("2024-12-31")
    statement.write(Selection(tenants, none), through, :free, piece => size += piece.size)
    size
  })
}

// Plays the scene on the history that the steps make, unless it has no rows.
pub fn with_history(year: Year, steps: Steps, scene: fn(History)) {
  history = History(year, steps)
  if not history.entries.is_empty() { with_tool(() => scene(history)) }
}

// Runs the command with the history's file as its standard input.
pub fn run_on(history: History, move_out_day: MoveOutDay, options: Str = "") -> CommandResult {
  flag = if move_out_day is :billable { "--bill-move-out-day" } else { "" }
  run_command("- {flag} {options}", input: history.file())
}

pub fn run_dates(history: History, from: Int, through: Int) -> Text {
  "--from {history.date(from)} --through {history.date(through)}"
}

// Expects the command to have worked. Returns its lines below the choices, with single spaces.
pub fn body_of(ran: CommandResult) -> List<Text> {
  expect ran.exit_code == 0 and ran.stderr == ""
  printed.body_lines(ran.stdout)
}

test "a run needs two dates, in order" with scenarios {
  with_tool(() => {
    expect run_command("in --from 2024-02-01") == refusal(2, "--from needs --through (see --help)")
    expect run_command("in --from 2024-02-02 --through 2024-02-01")
      == refusal(2, "--from is later than --through (see --help)")
    expect run_command("in --from 2024-02-30 --through 2024-03-31")
      == refusal(2, "--from must be a date, such as 2026-01-02 (see --help)")
    expect run_command("in --from 0000-12-31 --through 2024-03-31")
      == refusal(2, "--from: must be in the years 0001 to 9998 (see --help)")
  })
}

test "a mistake is refused whatever the dates or tenant, and ahead of an unknown tenant"
    with scenarios {
  with_tool(() => {
    input = "{example.utf8_lossy()}2024-09-01,Bo Diaz,move-out,C3,,,\n"
    for more in ["", "--csv --tenant 'Ann Lee'", "--tenant Nobody"] {
      expect run_command("- --from 2024-02-01 --through 2024-02-29 {more}", input: input)
        == refusal(1, "line 7: Bo Diaz isn't in unit C3 on 2024-09-01")
    }
  })
}

test "the help gives --bill-move-out-day" with scenarios {
  with_tool(() => {
    expect run_command("--help").stdout.contains("\n  --bill-move-out-day ")
  })
}
