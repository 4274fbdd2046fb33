// These tests run the real main on a simulated machine.
import tasks
import server/scenarios { CommandResult, run_command, start_command }
import ./helpers { header }
import ./histories { History, Steps }
import ./model { Year }
import ./printed { csv_header, example_statement, run_page, statement_page }

pub const example: [u8] = embed "../examples/tenants.csv"

pub fn with_tool(scene: fn()) {
  scenarios.run(main, autostart: false, files: [("in", example.utf8_lossy())], scene)
}

// Expects the command to work, and to print just this.
pub fn expect_output(arguments: Str, stdout: Str, input: Str = "") {
  with_tool(() => {
    expect run_command(arguments, input: input) == CommandResult { stdout }
  })
}

pub fn refusal(exit_code: u8, message: Str) -> CommandResult {
  CommandResult { exit_code, stderr: "prorate: {message}\n" }
}

test "the example's statement, from a file or standard input" with scenarios {
  with_tool(() => {
    expected = CommandResult { stdout: example_statement.utf8_lossy() }
    expect run_command("in") == expected
    expect run_command("-", input: example.utf8_lossy()) == expected
  })
}

test "--through bills whole periods that begin by its date" with scenarios {
  with_tool(() => {
    expect run_command("in --through 2024-01-30").stdout.count("\nNothing to bill.\n") == 2
    expect run_command("in --through 2024-01-31").stdout.ends_with("all tenants: 132.76\n")
    expect run_command("in --through 2024-04-30").stdout.ends_with("all tenants: 453.71\n")
    expect run_command("in --through 2024-05-01").stdout.ends_with("all tenants: 533.70\n")
  })
}

test "a mistake anywhere in the file means no bills" with scenarios {
  with_tool(() => {
    good = example.utf8_lossy()
    expect run_command("-", input: "{good}2024-02-30,Cy,move-in,D4,,50,\n")
      == refusal(1, `line 7: date "2024-02-30" isn't a real date written as YYYY-MM-DD`)
    expect run_command("- --through 2024-01-31", input: "{good}2024-05-01,Cy,move-out,D4,,,\n")
      == refusal(1, "line 7: Cy isn't in unit D4 on 2024-05-01")
    expect run_command("-", input: header)
      == refusal(1, "line 1: there are no rows below the header")
  })
}

test "a rent of 1,025 in a row that lacks its last comma is refused" with scenarios {
  with_tool(() => {
    expect run_command("-", input: "{header}2024-01-10,Ann,move-in,A1,,1,025\n")
      == refusal(1, `line 2: anchor "025" isn't one or two digits`)
  })
}

test "a header with no rows is blamed, even below empty rows" with scenarios {
  with_tool(() => {
    expect run_command("-", input: "\n,,\n{header}")
      == refusal(1, "line 3: there are no rows below the header")
  })
}

// Expects the line that follows `above` to be blamed.
fn expect_blame(above: Str, rest: Str) {
  ran = run_command("-", input: "{above}{rest}")
  expect ran.exit_code == 1 and ran.stdout == ""
  expect ran.stderr.split(':').get(1) == " line {above.count("\n") + 1}"
}

test "any mistake is blamed on the line where its row begins, whatever is around it"
    with scenarios {
  gap = each("", "\n", ",,\r\n\r\n")
  (name, note) = each(("Ann", ""), (`"Lee, Ann"`, `""`), ("Ann", "\"a\nb\""), ("Ann", `", Jr"`))
  columns = "{header.trim()},note\n"
  earlier = "{gap}2024-01-01,{name},move-in,A1,,100,,{note}\n{gap}"
  later = "{gap}2024-01-03,{name},move-in,A3,,100,,{note}\n"
  with_tool(() => {
    expect_blame(gap, "{columns}{gap}")
    for wrong in ["anchr", "anchor,rent", `"anchor`] {
      expect_blame(gap, columns.replace("anchor", wrong) + earlier)
    }

    for row in [
      `2024-01-02,"Bo,move-in,A2,,100,,`,
      `2024-01-02,Bo",move-in,A2,,100,,`,
      `2024-01-02,"Bo" Diaz,move-in,A2,,100,,`,
      `2024-01-02,Bo,move-in,A2,,100,,"`,
      "2024-01-02,Bo\r,move-in,A2,,100,,",
      "2024-01-02,Bo,move-in,A2,,100",
      "2024-01-32,Bo,move-in,A2,,100,,{note}",
      "2024-01-02,Bo,move-in,A1,,100,,{note}",
      "2024-01-02,Bo,move-out,A2,,,,{note}",
    ] {
      expect_blame("{gap}{columns}{earlier}", "{row}\n{later}")
    }
  })
}

test "a wrong command line exits with 2" with scenarios {
  with_tool(() => {
    expect run_command("x") == refusal(2, `"x": no such file or folder`)
    expect run_command("") == refusal(2, "too few arguments for FILE: expected 1 (see --help)")
    expect run_command("in --through 2024-02-30")
      == refusal(2, "--through must be a date, such as 2026-01-02 (see --help)")
    expect run_command("in --through 9999-01-01")
      == refusal(2, "--through: must be in the years 0001 to 9998 (see --help)")
    expect run_command("--help").stdout.contains(header)
  })
}

test "a reader that goes away ends the tool with 141" with scenarios {
  with_tool(() => {
    process = start_command("in")
    process.close_output()
    expect process.wait_for_exit(1m) == 141
  })
}

// Changes one byte of the example, or cuts it there.
test "damaged input is billed or refused, and never hangs or panics" (
  position: u16,
  new_byte: u8?,
) {
  var input = copy example
  index = Int(position) % input.size
  if new_byte is some(byte) { input[index] = byte } else { input.truncate(index) }
  _ = tasks.isolated(limits: tasks.Limits { cpu: :total(5s), memory: 1 << 28 }, () => {
    tenants = ledger.tenants_in(rows.read(input), :free) catch rows.Mistake(_) { return 0 }
    var size = 0
    through = helpers.day("2024-12-31")
    statement.write(Selection(tenants, none), through, :free, piece => size += piece.size)
    size
  })
}

// Plays the scene on the history that the steps make, unless it has no rows.
pub fn with_history(year: Year, steps: Steps, scene: fn(History)) {
  history = History(year, steps)
  if not history.entries.is_empty() { with_tool(() => scene(history)) }
}

// Runs the command with the history's file as its standard input.
pub fn run_on(history: History, move_out_day: MoveOutDay, options: Str = "") -> CommandResult {
  flag = if move_out_day is :billable { "--bill-move-out-day" } else { "" }
  run_command("- {flag} {options}", input: history.file())
}

pub fn run_dates(history: History, from: Int, through: Int) -> Text {
  "--from {history.date(from)} --through {history.date(through)}"
}

// Expects the command to have worked. Returns its lines below the choices, with single spaces.
pub fn body_of(ran: CommandResult) -> List<Text> {
  expect ran.exit_code == 0 and ran.stderr == ""
  printed.body_lines(ran.stdout)
}

test "a run has the lines between its dates, whenever their period began" with scenarios {
  body = """
    Ann Lee, anchor day 31
    Period                    Item             Unit  From         Days    Rent  Amount
    2024-01-31 to 2024-02-28  Transfer credit  A1    2024-02-10  19/29  100.00  -65.52
                              Transfer charge  B2    2024-02-10  19/29  150.00   98.28
    2024-02-29 to 2024-03-30  Rent charge      B2    2024-02-29  31/31  150.00  150.00
    Tenant total                                                                182.76

    Billed before 2024-02-01: 100.00
    Total for this run: 182.76
    Billed through 2024-02-29: 282.76
    """
  expected = run_page("2024-02-01", "2024-02-29", body)
  expect_output("in --from 2024-02-01 --through 2024-02-29", expected)
}

test "a run of one day shows 0.00 and -0.05, and counts a tenant who is left out" with scenarios {
  input = header + """
    2024-01-01,Cy Park,move-in,D1,,50.00,
    2024-02-01,Cy Park,move-out,D1,,,
    2024-04-01,Di Roy,move-in,L7,,1.50,
    2024-04-30,Di Roy,move-out,L7,,,
    2024-03-31,Ed Fox,move-in,E5,,0.00,
    2024-05-01,Ed Fox,transfer,E5,E6,90.00,
    """
  body = """
    Ed Fox, anchor day 31
    Period                    Item         Unit  From         Days  Rent  Amount
    2024-04-30 to 2024-05-30  Rent charge  E5    2024-04-30  31/31  0.00    0.00
    Tenant total                                                            0.00

    Di Roy, anchor day 1
    Period                    Item             Unit  From        Days  Rent  Amount
    2024-04-01 to 2024-04-30  Move-out credit  L7    2024-04-30  1/30  1.50   -0.05
    Tenant total                                                              -0.05

    Billed before 2024-04-30: 51.50
    Total for this run: -0.05
    Billed through 2024-04-30: 51.45
    """
  expected = run_page("2024-04-30", "2024-04-30", body)
  expect_output("- --from 2024-04-30 --through 2024-04-30", expected, input: input)
}

test "a run with no lines still has its closing figures" with scenarios {
  body = """
    Billed before 0001-01-01: 0.00
    Total for this run: 0.00
    Billed through 2024-01-30: 0.00
    """
  expected = run_page("0001-01-01", "2024-01-30", body)
  expect_output("in --from 0001-01-01 --through 2024-01-30", expected)
}

test "a run's figures are exact beyond the largest rent, on either side of zero" with scenarios {
  input = header + """
    2024-04-01,Ann,move-in,a,,92233720368547758.07,
    2024-04-01,Ann,move-in,b,,92233720368547758.07,
    2024-04-02,Ann,move-out,a,,,
    2024-04-02,Ann,move-out,b,,,
    """
  with_tool(() => {
    expect run_command("- --from 2024-04-02 --through 9998-12-31", input: input).stdout
        .lines()
        .last_items(3)
      == [
        "Billed before 2024-04-02: 184467440737095516.14",
        "Total for this run: -178318526045858998.94",
        "Billed through 9998-12-31: 6148914691236517.20",
      ]
  })
}

test "--csv prints only a run's rows, and the rest goes to standard error" with scenarios {
  input = header + """
    2027-01-31,"Lee, Ann",move-in,A1,,100.00,
    2027-02-20,"Bo ""Red"" Diaz",move-in,C3,,79.99,1
    2027-03-10,"Lee, Ann",transfer,A1,B2,100.00,
    2027-03-16,"Bo ""Red"" Diaz",move-out,C3,,,
    2027-04-02,"Lee, Ann",move-out,B2,,,
    """
  csv_rows = """
    2027-02-28,"Lee, Ann",A1,Rent charge,2027-02-28,2027-03-30,31,31,100.00,100.00
    2027-03-10,"Lee, Ann",A1,Transfer credit,2027-02-28,2027-03-30,21,31,100.00,-67.74
    2027-03-10,"Lee, Ann",B2,Transfer charge,2027-02-28,2027-03-30,21,31,100.00,67.74
    2027-03-31,"Lee, Ann",B2,Rent charge,2027-03-31,2027-04-29,30,30,100.00,100.00
    2027-03-01,"Bo ""Red"" Diaz",C3,Rent charge,2027-03-01,2027-03-31,31,31,79.99,79.99
    2027-03-16,"Bo ""Red"" Diaz",C3,Move-out credit,2027-03-01,2027-03-31,16,31,79.99,-41.29
    """
  closing = """
    Billed before 2027-02-28: 125.71
    Total for this run: 238.70
    Billed through 2027-03-31: 364.41
    """
  with_tool(() => {
    expect run_command("- --from 2027-02-28 --through 2027-03-31 --csv", input: input)
      == CommandResult {
        stdout: "{csv_header}\n{csv_rows}\n",
        stderr: run_page("2027-02-28", "2027-03-31", closing),
      }

    expect run_command("in --from 2020-01-01 --through 2020-01-01 --csv").stdout == "{csv_header}\n"
    expect run_command("in --through 2024-02-29 --csv")
      == refusal(2, "--csv needs --from (see --help)")
  })
}

test "--csv quotes just the names that hold a comma or a quote, and alters none" with scenarios {
  cell = each(`"a,b"`, `"5' x 10"""`, `""""`, "O'Neil; Jr", "=1+1", "-5", "\u{feff}Éva  Lee", `\.`)
  with_tool(() => {
    input = "{header}2024-01-01,{cell},move-in,{cell},,1250,"
    expect run_command("- --from 2024-01-01 --through 2024-01-01 --csv", input: input).stdout
      == "{csv_header}\n2024-01-01,{cell},{cell},Move-in charge,2024-01-01,2024-01-31,31,31,1250.00,1250.00\n"
  })
}

test "a run needs two dates, in order" with scenarios {
  with_tool(() => {
    expect run_command("in --from 2024-02-01") == refusal(2, "--from needs --through (see --help)")
    expect run_command("in --from 2024-02-02 --through 2024-02-01")
      == refusal(2, "--from is later than --through (see --help)")
    expect run_command("in --from 2024-02-30 --through 2024-03-31")
      == refusal(2, "--from must be a date, such as 2026-01-02 (see --help)")
    expect run_command("in --from 0000-12-31 --through 2024-03-31")
      == refusal(2, "--from: must be in the years 0001 to 9998 (see --help)")
  })
}

test "--tenant limits a statement, which still goes to the file's latest date" with scenarios {
  name = each(" ann  LEE", "Ann\u{a0}L\u{200b}ee")
  body = """
    Ann Lee, anchor day 31
    Period                    Item             Unit  From         Days    Rent  Amount
    2024-01-31 to 2024-02-28  Move-in charge   A1    2024-01-31  29/29  100.00  100.00
                              Transfer credit  A1    2024-02-10  19/29  100.00  -65.52
                              Transfer charge  B2    2024-02-10  19/29  150.00   98.28
                              Period total                                      132.76
    2024-02-29 to 2024-03-30  Rent charge      B2    2024-02-29  31/31  150.00  150.00
                              Period total                                      150.00
    2024-03-31 to 2024-04-29  Rent charge      B2    2024-03-31  30/30  150.00  150.00
                              Move-out credit  B2    2024-04-12  18/30  150.00  -90.00
                              Period total                                       60.00
    Tenant total                                                                342.76

    Total for Ann Lee: 342.76
    """
  expected = statement_page("2024-04-16", body)
  expect_output("in --tenant '{name}'", expected)
}

test "i, I, ı and İ are one letter in a tenant, a unit and --tenant, but í is another"
    with scenarios {
  input = header + """
    2027-04-01,İpek Işık,move-in,Kapı 1,,300,
    2027-04-01,Ípek Işık,move-in,B1,,60,
    2027-04-21,ipek ışık,move-out,KAPI 1,,,
    """
  body = """
    İpek Işık, anchor day 1
    Period                    Item             Unit    From         Days    Rent   Amount
    2027-04-01 to 2027-04-30  Move-in charge   Kapı 1  2027-04-01  30/30  300.00   300.00
                              Move-out credit  Kapı 1  2027-04-21  10/30  300.00  -100.00
                              Period total                                         200.00
    Tenant total                                                                   200.00

    Total for İpek Işık: 200.00
    """
  expected = statement_page("2027-04-21", body)
  expect_output("- --tenant 'IPEK IŞIK'", expected, input: input)
}

test "a name in capitals is billed on the account that it already has" with scenarios {
  (name, spelling) = each(("Ali Yılmaz", "ALI YILMAZ"), ("Jan Weiß", "Jan Weiss"))
  anchors = each(("", ""), ("01", "1"))
  input = header + """
    2024-01-01,{name},move-in,A1,,100,{anchors.0}
    2024-01-20,{spelling},move-in,B1,,100,{anchors.1}
    """
  body = """
    {name}, anchor day 1
    Period                    Item            Unit  From         Days    Rent  Amount
    2024-01-01 to 2024-01-31  Move-in charge  A1    2024-01-01  31/31  100.00  100.00
                              Move-in charge  B1    2024-01-20  12/31  100.00   38.71
                              Period total                                     138.71
    Tenant total                                                               138.71

    Total for all tenants: 138.71
    """
  expected = statement_page("2024-01-20", body)
  expect_output("-", expected, input: input)
}

test "--tenant limits a run and all three of its figures" with scenarios {
  body = """
    Billed before 2024-04-02: 110.95
    Total for this run: 0.00
    Billed through 2024-04-15: 110.95
    """
  with_tool(() => {
    options = "in --from 2024-04-02 --through 2024-04-15 --tenant 'Bo Diaz'"
    expected = run_page("2024-04-02", "2024-04-15", body)
    expect run_command(options) == CommandResult { stdout: expected }
    expect run_command("{options} --csv")
      == CommandResult { stdout: "{csv_header}\n", stderr: expected }
  })
}

test "--tenant needs a row in the file, of any date" with scenarios {
  options = each(
    "",
    "--from 2024-02-01 --through 2024-02-29",
    "--from 2024-02-01 --through 2024-02-29 --csv",
  )
  with_tool(() => {
    for name in ["Ann Leigh", "Ann", "A1", ""] {
      expect run_command("in {options} --tenant '{name}'")
        == refusal(2, "the file has no row for tenant \"{name}\"")
    }

    expect run_command("in {options} --tenant 'bo diaz'").exit_code == 0
    expect body_of(run_command("in --through 2024-02-29 --tenant 'bo diaz'"))
      == ["Bo Diaz, anchor day 1", "Nothing to bill.", "", "Total for Bo Diaz: 0.00"]
  })
}

test "a mistake is refused whatever the dates or tenant, and ahead of an unknown tenant"
    with scenarios {
  with_tool(() => {
    input = "{example.utf8_lossy()}2024-09-01,Bo Diaz,move-out,C3,,,\n"
    for more in ["", "--csv --tenant 'Ann Lee'", "--tenant Nobody"] {
      expect run_command("- --from 2024-02-01 --through 2024-02-29 {more}", input: input)
        == refusal(1, "line 7: Bo Diaz isn't in unit C3 on 2024-09-01")
    }
  })
}

test "the help gives --bill-move-out-day" with scenarios {
  with_tool(() => {
    expect run_command("--help").stdout.contains("\n  --bill-move-out-day ")
  })
}
