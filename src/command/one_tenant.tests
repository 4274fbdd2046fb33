// Worked examples of --tenant.
import server/scenarios { CommandResult, run_command }
import ../main { body_of, expect_output, refusal, with_tool }
import ../printed { csv_header, run_page, statement_page }

test "--tenant limits a statement, which still goes to the file's latest date" with scenarios {
  name = each(" ann  LEE", "Ann\u{a0}L\u{200b}ee")
  body = """
    Ann Lee, anchor day 31
    Period                    Item             Unit  From         Days    Rent  Amount
    2024-01-31 to 2024-02-28  Move-in charge   A1    2024-01-31  29/29  100.00  100.00
                              Transfer credit  A1    2024-02-10  19/29  100.00  -65.52
                              Transfer charge  B2    2024-02-10  19/29  150.00   98.28
                              Period total                                      132.76
    2024-02-29 to 2024-03-30  Rent charge      B2    2024-02-29  31/31  150.00  150.00
                              Period total                                      150.00
    2024-03-31 to 2024-04-29  Rent charge      B2    2024-03-31  30/30  150.00  150.00
                              Move-out credit  B2    2024-04-12  18/30  150.00  -90.00
                              Period total                                       60.00
    Tenant total                                                                342.76

    Total for Ann Lee: 342.76
    """
  expected = statement_page("2024-04-16", body)
  expect_output("in --tenant '{name}'", expected)
}

test "--tenant limits a run and all three of its figures" with scenarios {
  body = """
    Billed before 2024-04-02: 110.95
    Total for this run: 0.00
    Billed through 2024-04-15: 110.95
    """
  with_tool(() => {
    options = "in --from 2024-04-02 --through 2024-04-15 --tenant 'Bo Diaz'"
    expected = run_page("2024-04-02", "2024-04-15", body)
    expect run_command(options) == CommandResult { stdout: expected }
    expect run_command("{options} --csv")
      == CommandResult { stdout: "{csv_header}\n", stderr: expected }
  })
}

test "--tenant needs a row in the file, of any date" with scenarios {
  options = each(
    "",
    "--from 2024-02-01 --through 2024-02-29",
    "--from 2024-02-01 --through 2024-02-29 --csv",
  )
  with_tool(() => {
    for name in ["Ann Leigh", "Ann", "A1", ""] {
      expect run_command("in {options} --tenant '{name}'")
        == refusal(2, "the file has no row for tenant \"{name}\"")
    }

    expect run_command("in {options} --tenant 'bo diaz'").exit_code == 0
    expect body_of(run_command("in --through 2024-02-29 --tenant 'bo diaz'"))
      == ["Bo Diaz, anchor day 1", "Nothing to bill.", "", "Total for Bo Diaz: 0.00"]
  })
}
