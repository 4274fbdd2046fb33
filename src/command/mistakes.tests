// What the command does with a file that has a mistake in it.
import tasks
import server/scenarios { run_command }
import ../helpers { header }
import ../ledger
import ../main { example, refusal, with_tool }
import ../rows
import ../selection { Selection }
import ../statement

test "a mistake anywhere in the file means no bills" with scenarios {
  with_tool(() => {
    good = example.utf8_lossy()
    expect run_command("-", input: "{good}2024-02-30,Cy,move-in,D4,,50,\n")
      == refusal(1, `line 7: date "2024-02-30" isn't a real date written as YYYY-MM-DD`)
    expect run_command("- --through 2024-01-31", input: "{good}2024-05-01,Cy,move-out,D4,,,\n")
      == refusal(1, "line 7: Cy isn't in unit D4 on 2024-05-01")
    expect run_command("-", input: header)
      == refusal(1, "line 1: there are no rows below the header")
  })
}

test "a mistake is refused whatever the dates or tenant, and ahead of an unknown tenant"
    with scenarios {
  with_tool(() => {
    input = "{example.utf8_lossy()}2024-09-01,Bo Diaz,move-out,C3,,,\n"
    for more in ["", "--csv --tenant 'Ann Lee'", "--tenant Nobody"] {
      expect run_command("- --from 2024-02-01 --through 2024-02-29 {more}", input: input)
        == refusal(1, "line 7: Bo Diaz isn't in unit C3 on 2024-09-01")
    }
  })
}

test "a rent of 1,025 in a row that lacks its last comma is refused" with scenarios {
  with_tool(() => {
    expect run_command("-", input: "{header}2024-01-10,Ann,move-in,A1,,1,025\n")
      == refusal(1, `line 2: anchor "025" isn't one or two digits`)
  })
}

test "a rent of 1,250 in a row that lacks its last comma is refused" with scenarios {
  with_tool(() => {
    expect run_command("-", input: "{header}2027-04-10,Ann,move-in,A1,,1,250\n")
      == refusal(1, `line 2: anchor "250" isn't a day of the month from 1 to 31`)
  })
}

test "a unit that's let the day before it's left is refused" with scenarios {
  input = header + """
    2027-04-01,Ann,move-in,A1,,90,
    2027-04-10,Ann,move-out,A1,,,
    2027-04-09,Bo,move-in,a1,,90,
    """
  with_tool(() => {
    expect run_command("-", input: input)
      == refusal(1, "line 4: unit a1 is still rented to Ann on 2027-04-09")
  })
}

test "a transfer between two ditto marks is refused" with scenarios {
  input = """
    date,tenant,event,unit,to_unit,rent,anchor,note
    2027-04-01,Ann,move-in,A1,,90,,paid cash
    2027-04-02,Bo,move-in,B1,,90,,"
    2027-04-05,Ann,transfer,A1,C1,120,,"
    """
  with_tool(() => {
    expect run_command("-", input: input)
      == refusal(1, "line 3: a quote isn't closed, so its cell takes in another row")
  })
}

test "a header with no rows is blamed, even below empty rows" with scenarios {
  with_tool(() => {
    expect run_command("-", input: "\n,,\n{header}")
      == refusal(1, "line 3: there are no rows below the header")
  })
}

// Expects the line that follows `above` to be blamed.
fn expect_blame(above: Str, rest: Str) {
  ran = run_command("-", input: "{above}{rest}")
  expect ran.exit_code == 1 and ran.stdout == ""
  expect ran.stderr.split(':').get(1) == " line {above.count("\n") + 1}"
}

test "any mistake is blamed on the line where its row begins, whatever is around it"
    with scenarios {
  gap = each("", "\n", ",,\r\n\r\n")
  (name, note) = each(("Ann", ""), (`"Lee, Ann"`, `""`), ("Ann", "\"a\nb\""), ("Ann", `", Jr"`))
  columns = "{header.trim()},note\n"
  earlier = "{gap}2024-01-01,{name},move-in,A1,,100,,{note}\n{gap}"
  later = "{gap}2024-01-03,{name},move-in,A3,,100,,{note}\n"
  with_tool(() => {
    expect_blame(gap, "{columns}{gap}")
    for wrong in ["anchr", "anchor,rent", `"anchor`] {
      expect_blame(gap, columns.replace("anchor", wrong) + earlier)
    }

    for row in [
      `2024-01-02,"Bo,move-in,A2,,100,,`,
      `2024-01-02,Bo",move-in,A2,,100,,`,
      `2024-01-02,"Bo" Diaz,move-in,A2,,100,,`,
      `2024-01-02,Bo,move-in,A2,,100,,"`,
      "2024-01-02,Bo\r,move-in,A2,,100,,",
      "2024-01-02,Bo,move-in,A2,,100",
      "2024-01-32,Bo,move-in,A2,,100,,{note}",
      "2024-01-02,Bo,move-in,A1,,100,,{note}",
      "2024-01-02,Bo,move-out,A2,,,,{note}",
    ] {
      expect_blame("{gap}{columns}{earlier}", "{row}\n{later}")
    }
  })
}

// Changes one byte of the example, or cuts it there.
test "damaged input is billed or refused, and never hangs or panics" (
  position: u16,
  new_byte: u8?,
) {
  var input = copy example
  index = Int(position) % input.size
  if new_byte is some(byte) { input[index] = byte } else { input.truncate(index) }
  _ = tasks.isolated(limits: tasks.Limits { cpu: :total(5s), memory: 1 << 28 }, () => {
    tenants = ledger.tenants_in(rows.read(input), :free) catch rows.Mistake(_) { return 0 }
    var size = 0
    through = helpers.day("2024-12-31")
    statement.write(Selection(tenants, none), through, :free, piece => size += piece.size)
    size
  })
}
