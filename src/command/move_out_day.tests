// Worked examples of --bill-move-out-day.
import server/scenarios { CommandResult, run_command }
import ../helpers { header }
import ../main { body_of, expect_output, with_tool }
import ../printed { csv_header, run_page, statement_page }

test "--bill-move-out-day credits a move-out from the next day, but not a transfer" with scenarios {
  input = header + """
    2024-01-31,Ann Lee,move-in,A1,,100.00,
    2024-02-10,Ann Lee,transfer,A1,B2,150.00,
    2024-04-12,Ann Lee,move-out,B2,,,
    """
  body = """
    Ann Lee, anchor day 31
    Period                    Item             Unit  From         Days    Rent  Amount
    2024-01-31 to 2024-02-28  Move-in charge   A1    2024-01-31  29/29  100.00  100.00
                              Transfer credit  A1    2024-02-10  19/29  100.00  -65.52
                              Transfer charge  B2    2024-02-10  19/29  150.00   98.28
                              Period total                                      132.76
    2024-02-29 to 2024-03-30  Rent charge      B2    2024-02-29  31/31  150.00  150.00
                              Period total                                      150.00
    2024-03-31 to 2024-04-29  Rent charge      B2    2024-03-31  30/30  150.00  150.00
                              Move-out credit  B2    2024-04-13  17/30  150.00  -85.00
                              Period total                                       65.00
    Tenant total                                                                347.76

    Total for all tenants: 347.76
    """
  expected = statement_page("2024-04-12", body, :billable)
  expect_output("- --bill-move-out-day", expected, input: input)
}

test "--bill-move-out-day gives no credit on a period's last day" with scenarios {
  input = header + """
    2027-01-31,Bo Diaz,move-in,C3,,79.99,
    2027-02-27,Bo Diaz,move-out,C3,,,
    """
  body = """
    Bo Diaz, anchor day 31
    Period                    Item            Unit  From         Days   Rent  Amount
    2027-01-31 to 2027-02-27  Move-in charge  C3    2027-01-31  28/28  79.99   79.99
                              Period total                                     79.99
    Tenant total                                                               79.99

    Total for all tenants: 79.99
    """
  expected = statement_page("2027-03-31", body, :billable)
  expect_output("- --bill-move-out-day --through 2027-03-31", expected, input: input)
}

test "--bill-move-out-day charges the rent for a move-out on a billing day" with scenarios {
  input = header + """
    2027-01-31,Bo Diaz,move-in,C3,,79.99,
    2027-02-28,Bo Diaz,move-out,C3,,,
    """
  body = """
    Bo Diaz, anchor day 31
    Period                    Item             Unit  From         Days   Rent  Amount
    2027-01-31 to 2027-02-27  Move-in charge   C3    2027-01-31  28/28  79.99   79.99
                              Period total                                      79.99
    2027-02-28 to 2027-03-30  Rent charge      C3    2027-02-28  31/31  79.99   79.99
                              Move-out credit  C3    2027-03-01  30/31  79.99  -77.41
                              Period total                                       2.58
    Tenant total                                                                82.57

    Total for all tenants: 82.57
    """
  expected = statement_page("2027-02-28", body, :billable)
  expect_output("- --bill-move-out-day", expected, input: input)
}

test "without the option, a move-out on a billing day is charged nothing" with scenarios {
  input = header + """
    2027-01-31,Bo Diaz,move-in,C3,,79.99,
    2027-02-28,Bo Diaz,move-out,C3,,,
    """
  body = """
    Bo Diaz, anchor day 31
    Period                    Item            Unit  From         Days   Rent  Amount
    2027-01-31 to 2027-02-27  Move-in charge  C3    2027-01-31  28/28  79.99   79.99
                              Period total                                     79.99
    Tenant total                                                               79.99

    Total for all tenants: 79.99
    """
  expected = statement_page("2027-02-28", body)
  expect_output("-", expected, input: input)
}

test "--bill-move-out-day charges one day for moving in and out on it" with scenarios {
  input = header + """
    2027-04-10,Cy Park,move-in,D4,,90.00,1
    2027-04-10,Cy Park,move-out,D4,,,
    """
  body = """
    Cy Park, anchor day 1
    Period                    Item             Unit  From         Days   Rent  Amount
    2027-04-01 to 2027-04-30  Move-in charge   D4    2027-04-10  21/30  90.00   63.00
                              Move-out credit  D4    2027-04-11  20/30  90.00  -60.00
                              Period total                                       3.00
    Tenant total                                                                 3.00

    Total for all tenants: 3.00
    """
  expected = statement_page("2027-04-10", body, :billable)
  expect_output("- --bill-move-out-day", expected, input: input)
}

test "a unit that's let again on its move-out day is billed once, even under --tenant"
    with scenarios {
  newcomer = each("Bo", "Ann")
  options = each("", "--tenant Ann")
  input = header + """
    2024-04-01,Ann,move-in,A1,,90.00,
    2024-04-10,Ann,move-out,A1,,,
    2024-04-10,{newcomer},move-in,A1,,120.00,
    """
  with_tool(() => {
    body = body_of(run_command("- {options} --bill-move-out-day", input: input))
    expect body.has("Move-out credit A1 2024-04-10 21/30 90.00 -63.00")
    expect body == body_of(run_command("- {options}", input: input))
  })
}

test "a tenant whose move-out day is free is told why it can be" with scenarios {
  input = header + """
    2027-01-01,Ann,move-in,A1,,310.00,
    2027-01-10,Ann,move-out,A1,,,
    2027-01-10,Bo,move-in,A1,,310.00,
    """
  body = """
    Ann, anchor day 1
    Period                    Item             Unit  From         Days    Rent   Amount
    2027-01-01 to 2027-01-31  Move-in charge   A1    2027-01-01  31/31  310.00   310.00
                              Move-out credit  A1    2027-01-10  22/31  310.00  -220.00
                              Period total                                        90.00
    Tenant total                                                                  90.00

    Total for Ann: 90.00
    """
  expected = statement_page("2027-01-10", body, :billable)
  expect_output("- --bill-move-out-day --tenant Ann", expected, input: input)
}

test "changing units by a move-out and a move-in bills that day for both" with scenarios {
  input = header + """
    2027-04-01,Ann,move-in,A1,,90,
    2027-04-10,Ann,move-out,A1,,,
    2027-04-10,Ann,move-in,B1,,90,
    """
  body = """
    Ann, anchor day 1
    Period                    Item             Unit  From         Days   Rent  Amount
    2027-04-01 to 2027-04-30  Move-in charge   A1    2027-04-01  30/30  90.00   90.00
                              Move-in charge   B1    2027-04-10  21/30  90.00   63.00
                              Move-out credit  A1    2027-04-11  20/30  90.00  -60.00
                              Period total                                      93.00
    Tenant total                                                                93.00

    Total for all tenants: 93.00
    """
  expected = statement_page("2027-04-10", body, :billable)
  expect_output("- --bill-move-out-day", expected, input: input)
}

test "the last move-out pays, and a transfer back into the unit isn't a rent change"
    with scenarios {
  input = header + """
    2027-04-01,Ann,move-in,A1,,90,
    2027-04-01,Cy,move-in,C1,,300,
    2027-04-01,Cy,move-in,C2,,60,
    2027-04-10,Bo,move-in,A1,,150,1
    2027-04-10,Bo,move-out,A1,,,
    2027-04-10,Ann,move-out,A1,,,
    2027-04-10,Cy,move-out,C1,,,
    2027-04-10,Cy,transfer,C2,C1,300,
    2027-04-10,Cy,transfer,C1,C3,120,
    """
  body = """
    Ann, anchor day 1
    Period                    Item             Unit  From         Days   Rent  Amount
    2027-04-01 to 2027-04-30  Move-in charge   A1    2027-04-01  30/30  90.00   90.00
                              Move-out credit  A1    2027-04-11  20/30  90.00  -60.00
                              Period total                                      30.00
    Tenant total                                                                30.00

    Cy, anchor day 1
    Period                    Item             Unit  From         Days    Rent   Amount
    2027-04-01 to 2027-04-30  Move-in charge   C1    2027-04-01  30/30  300.00   300.00
                              Move-in charge   C2    2027-04-01  30/30   60.00    60.00
                              Transfer credit  C2    2027-04-10  21/30   60.00   -42.00
                              Transfer charge  C3    2027-04-10  21/30  120.00    84.00
                              Move-out credit  C1    2027-04-11  20/30  300.00  -200.00
                              Period total                                       202.00
    Tenant total                                                                 202.00

    Bo, anchor day 1
    Nothing to bill.

    Total for all tenants: 232.00
    """
  expected = statement_page("2027-04-10", body, :billable)
  expect_output("- --bill-move-out-day", expected, input: input)
}

test "a rent change and a transfer on one day bill only the new unit" with scenarios {
  input = header + """
    2024-01-01,Ann,move-in,A1,,100,
    2024-02-01,Ann,move-out,A1,,,
    2024-02-01,Ann,move-in,A1,,120,
    2024-02-01,Ann,transfer,A1,B1,120,
    """
  body = """
    Ann, anchor day 1
    Period                    Item             Unit  From         Days    Rent  Amount
    2024-01-01 to 2024-01-31  Move-in charge   A1    2024-01-01  31/31  100.00  100.00
                              Period total                                      100.00
    2024-02-01 to 2024-02-29  Transfer charge  B1    2024-02-01  29/29  120.00  120.00
                              Period total                                      120.00
    Tenant total                                                                220.00

    Total for all tenants: 220.00
    """
  expected = statement_page("2024-02-01", body, :billable)
  expect_output("- --bill-move-out-day", expected, input: input)
}

test "a rent change is passed over in choosing the last row to move out" with scenarios {
  input = header + """
    2027-04-01,Ann,move-in,A1,,300,
    2027-04-01,Cy,move-in,C1,,300,
    2027-04-11,Bo,move-in,A1,,90,1
    2027-04-11,Bo,move-out,A1,,,
    2027-04-11,Ann,move-out,A1,,,
    2027-04-11,Ann,move-in,A1,,330,
    2027-04-11,Ann,transfer,A1,B1,330,
    2027-04-11,Cy,move-out,C1,,,
    2027-04-11,Cy,move-in,C1,,360,
    2027-04-11,Cy,move-out,C1,,,
    """
  csv_rows = """
    2027-04-11,Ann,A1,Move-out credit,2027-04-01,2027-04-30,20,30,300.00,-200.00
    2027-04-11,Ann,B1,Transfer charge,2027-04-01,2027-04-30,20,30,330.00,220.00
    2027-04-11,Cy,C1,Move-out credit,2027-04-01,2027-04-30,20,30,300.00,-200.00
    2027-04-11,Cy,C1,Move-in charge,2027-04-01,2027-04-30,20,30,360.00,240.00
    2027-04-12,Cy,C1,Move-out credit,2027-04-01,2027-04-30,19,30,360.00,-228.00
    2027-04-11,Bo,A1,Move-in charge,2027-04-01,2027-04-30,20,30,90.00,60.00
    2027-04-12,Bo,A1,Move-out credit,2027-04-01,2027-04-30,19,30,90.00,-57.00
    """
  with_tool(() => {
    options = "--bill-move-out-day --from 2027-04-02 --through 2027-04-30 --csv"
    ran = run_command("- {options}", input: input)
    expect ran.exit_code == 0 and ran.stdout == "{csv_header}\n{csv_rows}\n"
  })
}

const two_move_outs = header + """
  2024-01-31,Ann Lee,move-in,A1,,100.00,
  2024-02-10,Ann Lee,transfer,A1,B2,150.00,
  2024-04-12,Ann Lee,move-out,B2,,,
  2024-03-20,Bo Diaz,move-in,C3,,79.99,1
  2024-04-30,Bo Diaz,move-out,C3,,,
  """

test "a run that ends on a billed move-out day doesn't have its credit" with scenarios {
  body = """
    Bo Diaz, anchor day 1
    Period                    Item         Unit  From         Days   Rent  Amount
    2024-04-01 to 2024-04-30  Rent charge  C3    2024-04-01  30/30  79.99   79.99
    Tenant total                                                            79.99

    Billed before 2024-04-01: 463.72
    Total for this run: 79.99
    Billed through 2024-04-12: 543.71
    """
  expected = run_page("2024-04-01", "2024-04-12", body, :billable)
  expect_output(
    "- --bill-move-out-day --from 2024-04-01 --through 2024-04-12",
    expected,
    input: two_move_outs,
  )
}

test "a run that begins the day after a billed move-out has its credit, and --csv states the choice"
    with scenarios {
  csv_row = "2024-04-13,Ann Lee,B2,Move-out credit,2024-03-31,2024-04-29,17,30,150.00,-85.00"
  closing = """
    Billed before 2024-04-13: 543.71
    Total for this run: -85.00
    Billed through 2024-05-31: 458.71
    """
  with_tool(() => {
    options = "--bill-move-out-day --from 2024-04-13 --through 2024-05-31 --csv"
    expect run_command("- {options}", input: two_move_outs) == CommandResult {
      stdout: "{csv_header}\n{csv_row}\n",
      stderr: run_page("2024-04-13", "2024-05-31", closing, :billable),
    }
  })
}

test "--bill-move-out-day works with --tenant" with scenarios {
  body = """
    Bo Diaz, anchor day 1
    Period                    Item         Unit  From         Days   Rent  Amount
    2024-04-01 to 2024-04-30  Rent charge  C3    2024-04-01  30/30  79.99   79.99
    Tenant total                                                            79.99

    Billed before 2024-04-01: 30.96
    Total for this run: 79.99
    Billed through 2024-05-31: 110.95
    """
  expected = run_page("2024-04-01", "2024-05-31", body, :billable)
  expect_output(
    "- --tenant 'bo diaz' --bill-move-out-day --from 2024-04-01 --through 2024-05-31",
    expected,
    input: two_move_outs,
  )
}
