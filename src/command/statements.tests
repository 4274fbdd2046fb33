// Worked examples of statements.
import server/scenarios { CommandResult, run_command }
import ../helpers { header }
import ../main { example, expect_output, with_tool }
import ../printed { example_statement, statement_page }

test "the example's statement, from a file or standard input" with scenarios {
  with_tool(() => {
    expected = CommandResult { stdout: example_statement.utf8_lossy() }
    expect run_command("in") == expected
    expect run_command("-", input: example.utf8_lossy()) == expected
  })
}

test "--through bills whole periods that begin by its date" with scenarios {
  with_tool(() => {
    expect run_command("in --through 2024-01-30").stdout.count("\nNothing to bill.\n") == 2
    expect run_command("in --through 2024-01-31").stdout.ends_with("all tenants: 132.76\n")
    expect run_command("in --through 2024-04-30").stdout.ends_with("all tenants: 453.71\n")
    expect run_command("in --through 2024-05-01").stdout.ends_with("all tenants: 533.70\n")
  })
}

test "a period is printed whole, and a tenant who comes later has nothing to bill" with scenarios {
  input = header + """
    2027-04-01,Ann,move-in,A1,,100.01,
    2027-04-16,Ann,move-out,A1,,,
    2027-04-20,Bo,move-in,A1,,100.01,
    """
  body = """
    Ann, anchor day 1
    Period                    Item             Unit  From         Days    Rent  Amount
    2027-04-01 to 2027-04-30  Move-in charge   A1    2027-04-01  30/30  100.01  100.01
                              Move-out credit  A1    2027-04-16  15/30  100.01  -50.01
                              Period total                                       50.00
    Tenant total                                                                 50.00

    Bo, anchor day 20
    Nothing to bill.

    Total for all tenants: 50.00
    """
  expected = statement_page("2027-04-10", body)
  expect_output("- --through 2027-04-10", expected, input: input)
}

test "tenants swap units, take a second one, and come back on their old anchor" with scenarios {
  input = header + """
    2027-04-01,Ann,move-in,A1,,90,
    2027-04-06,Bo,move-in,B1,,120,
    2027-04-16,Ann,transfer,A1,B1,120,
    2027-04-16,Bo,transfer,B1,A1,90,
    2027-04-21,Bo,move-in,C1,,60,
    2027-05-01,Ann,move-out,B1,,,
    2027-06-21,Ann,move-in,B1,,150,
    """
  body = """
    Ann, anchor day 1
    Period                    Item             Unit  From         Days    Rent  Amount
    2027-04-01 to 2027-04-30  Move-in charge   A1    2027-04-01  30/30   90.00   90.00
                              Transfer credit  A1    2027-04-16  15/30   90.00  -45.00
                              Transfer charge  B1    2027-04-16  15/30  120.00   60.00
                              Period total                                      105.00
    2027-06-01 to 2027-06-30  Move-in charge   B1    2027-06-21  10/30  150.00   50.00
                              Period total                                       50.00
    Tenant total                                                                155.00

    Bo, anchor day 6
    Period                    Item             Unit  From         Days    Rent  Amount
    2027-04-06 to 2027-05-05  Move-in charge   B1    2027-04-06  30/30  120.00  120.00
                              Transfer credit  B1    2027-04-16  20/30  120.00  -80.00
                              Transfer charge  A1    2027-04-16  20/30   90.00   60.00
                              Move-in charge   C1    2027-04-21  15/30   60.00   30.00
                              Period total                                      130.00
    2027-05-06 to 2027-06-05  Rent charge      A1    2027-05-06  31/31   90.00   90.00
                              Rent charge      C1    2027-05-06  31/31   60.00   60.00
                              Period total                                      150.00
    2027-06-06 to 2027-07-05  Rent charge      A1    2027-06-06  30/30   90.00   90.00
                              Rent charge      C1    2027-06-06  30/30   60.00   60.00
                              Period total                                      150.00
    Tenant total                                                                430.00

    Total for all tenants: 585.00
    """
  expected = statement_page("2027-06-21", body)
  expect_output("-", expected, input: input)
}

test "a spreadsheet's export is billed, with its rows out of order" with scenarios {
  input = "\u{feff}Tenant,Note,Date,Event,Rent,Unit,To_Unit,Anchor\r\n"
    + "Ann Lee,\"keys back,\r\nlock cut\",2027-03-15,Move-Out,,A1,,\r\n"
    + ",,,,,,,\r\n"
    + "Ann Lee,, 2027-01-30 ,move-in,93,A1,,\r\n"
  body = """
    Ann Lee, anchor day 30
    Period                    Item             Unit  From         Days   Rent  Amount
    2027-01-30 to 2027-02-27  Move-in charge   A1    2027-01-30  29/29  93.00   93.00
                              Period total                                      93.00
    2027-02-28 to 2027-03-29  Rent charge      A1    2027-02-28  30/30  93.00   93.00
                              Move-out credit  A1    2027-03-15  15/30  93.00  -46.50
                              Period total                                      46.50
    Tenant total                                                               139.50

    Total for all tenants: 139.50
    """
  expected = statement_page("2027-03-15", body)
  expect_output("-", expected, input: input)
}
