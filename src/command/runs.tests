// Worked examples of runs, as tables and as CSV.
import server/scenarios { CommandResult, run_command }
import ../helpers { header }
import ../main { body_of, expect_output, refusal, with_tool }
import ../printed { csv_header, run_page }

test "a run has the lines between its dates, whenever their period began" with scenarios {
  body = """
    Ann Lee, anchor day 31
    Period                    Item             Unit  From         Days    Rent  Amount
    2024-01-31 to 2024-02-28  Transfer credit  A1    2024-02-10  19/29  100.00  -65.52
                              Transfer charge  B2    2024-02-10  19/29  150.00   98.28
    2024-02-29 to 2024-03-30  Rent charge      B2    2024-02-29  31/31  150.00  150.00
    Tenant total                                                                182.76

    Billed before 2024-02-01: 100.00
    Total for this run: 182.76
    Billed through 2024-02-29: 282.76
    """
  expected = run_page("2024-02-01", "2024-02-29", body)
  expect_output("in --from 2024-02-01 --through 2024-02-29", expected)
}

test "a run of one day shows 0.00 and -0.05, and counts a tenant who is left out" with scenarios {
  input = header + """
    2024-01-01,Cy Park,move-in,D1,,50.00,
    2024-02-01,Cy Park,move-out,D1,,,
    2024-04-01,Di Roy,move-in,L7,,1.50,
    2024-04-30,Di Roy,move-out,L7,,,
    2024-03-31,Ed Fox,move-in,E5,,0.00,
    2024-05-01,Ed Fox,transfer,E5,E6,90.00,
    """
  body = """
    Ed Fox, anchor day 31
    Period                    Item         Unit  From         Days  Rent  Amount
    2024-04-30 to 2024-05-30  Rent charge  E5    2024-04-30  31/31  0.00    0.00
    Tenant total                                                            0.00

    Di Roy, anchor day 1
    Period                    Item             Unit  From        Days  Rent  Amount
    2024-04-01 to 2024-04-30  Move-out credit  L7    2024-04-30  1/30  1.50   -0.05
    Tenant total                                                              -0.05

    Billed before 2024-04-30: 51.50
    Total for this run: -0.05
    Billed through 2024-04-30: 51.45
    """
  expected = run_page("2024-04-30", "2024-04-30", body)
  expect_output("- --from 2024-04-30 --through 2024-04-30", expected, input: input)
}

test "a run with no lines still has its closing figures" with scenarios {
  body = """
    Billed before 0001-01-01: 0.00
    Total for this run: 0.00
    Billed through 2024-01-30: 0.00
    """
  expected = run_page("0001-01-01", "2024-01-30", body)
  expect_output("in --from 0001-01-01 --through 2024-01-30", expected)
}

test "a run's figures are exact beyond the largest rent, on either side of zero" with scenarios {
  input = header + """
    2024-04-01,Ann,move-in,a,,92233720368547758.07,
    2024-04-01,Ann,move-in,b,,92233720368547758.07,
    2024-04-02,Ann,move-out,a,,,
    2024-04-02,Ann,move-out,b,,,
    """
  with_tool(() => {
    expect run_command("- --from 2024-04-02 --through 9998-12-31", input: input).stdout
        .lines()
        .last_items(3)
      == [
        "Billed before 2024-04-02: 184467440737095516.14",
        "Total for this run: -178318526045858998.94",
        "Billed through 9998-12-31: 6148914691236517.20",
      ]
  })
}

test "a run's figures don't show that an earlier row was given to another tenant" with scenarios {
  input = header + """
    2023-12-01,Ann,move-in,A1,,100,
    2023-12-01,Bo,move-in,B1,,100,
    2024-01-01,{each("Ann", "Bo")},move-in,C1,,50,
    """
  with_tool(() => {
    expect body_of(run_command("- --from 2024-02-01 --through 2024-02-29", input: input))
        .last_items(3)
      == [
        "Billed before 2024-02-01: 450.00",
        "Total for this run: 250.00",
        "Billed through 2024-02-29: 700.00",
      ]
  })
}

test "--csv prints only a run's rows, and the rest goes to standard error" with scenarios {
  input = header + """
    2027-01-31,"Lee, Ann",move-in,A1,,100.00,
    2027-02-20,"Bo ""Red"" Diaz",move-in,C3,,79.99,1
    2027-03-10,"Lee, Ann",transfer,A1,B2,100.00,
    2027-03-16,"Bo ""Red"" Diaz",move-out,C3,,,
    2027-04-02,"Lee, Ann",move-out,B2,,,
    """
  csv_rows = """
    2027-02-28,"Lee, Ann",A1,Rent charge,2027-02-28,2027-03-30,31,31,100.00,100.00
    2027-03-10,"Lee, Ann",A1,Transfer credit,2027-02-28,2027-03-30,21,31,100.00,-67.74
    2027-03-10,"Lee, Ann",B2,Transfer charge,2027-02-28,2027-03-30,21,31,100.00,67.74
    2027-03-31,"Lee, Ann",B2,Rent charge,2027-03-31,2027-04-29,30,30,100.00,100.00
    2027-03-01,"Bo ""Red"" Diaz",C3,Rent charge,2027-03-01,2027-03-31,31,31,79.99,79.99
    2027-03-16,"Bo ""Red"" Diaz",C3,Move-out credit,2027-03-01,2027-03-31,16,31,79.99,-41.29
    """
  closing = """
    Billed before 2027-02-28: 125.71
    Total for this run: 238.70
    Billed through 2027-03-31: 364.41
    """
  with_tool(() => {
    expect run_command("- --from 2027-02-28 --through 2027-03-31 --csv", input: input)
      == CommandResult {
        stdout: "{csv_header}\n{csv_rows}\n",
        stderr: run_page("2027-02-28", "2027-03-31", closing),
      }

    expect run_command("in --from 2020-01-01 --through 2020-01-01 --csv").stdout == "{csv_header}\n"
    expect run_command("in --through 2024-02-29 --csv")
      == refusal(2, "--csv needs --from (see --help)")
  })
}

test "--csv quotes just the names that hold a comma or a quote, and alters none" with scenarios {
  cell = each(`"a,b"`, `"5' x 10"""`, `""""`, "O'Neil; Jr", "=1+1", "-5", "\u{feff}Éva  Lee", `\.`)
  with_tool(() => {
    input = "{header}2024-01-01,{cell},move-in,{cell},,1250,"
    expect run_command("- --from 2024-01-01 --through 2024-01-01 --csv", input: input).stdout
      == "{csv_header}\n2024-01-01,{cell},{cell},Move-in charge,2024-01-01,2024-01-31,31,31,1250.00,1250.00\n"
  })
}
