Rent for the billing periods that begin on or before 2024-04-16

Input:     CSV with the columns date, tenant, event, unit, to_unit, rent and anchor. Each row is a
           move-in, a transfer or a move-out. A blank anchor is the day of the first move-in.
Periods:   A period runs from the anchor day to the day before the next one. In a month that is
           too short for the anchor, the last day stands in for it.
Rounding:  Each line is the monthly rent x the days to the period's end / the days in the period,
           rounded to the nearest cent. Half a cent rounds away from zero.
Transfers: The day of a transfer is charged to the new unit only.
Move-outs: The move-out day is not billable. The move-in day is.

Ann Lee, anchor day 31
Period                    Item             Unit  From         Days    Rent  Amount
2024-01-31 to 2024-02-28  Move-in charge   A1    2024-01-31  29/29  100.00  100.00
                          Transfer credit  A1    2024-02-10  19/29  100.00  -65.52
                          Transfer charge  B2    2024-02-10  19/29  150.00   98.28
                          Period total                                      132.76
2024-02-29 to 2024-03-30  Rent charge      B2    2024-02-29  31/31  150.00  150.00
                          Period total                                      150.00
2024-03-31 to 2024-04-29  Rent charge      B2    2024-03-31  30/30  150.00  150.00
                          Move-out credit  B2    2024-04-12  18/30  150.00  -90.00
                          Period total                                       60.00
Tenant total                                                                342.76

Bo Diaz, anchor day 1
Period                    Item             Unit  From         Days   Rent  Amount
2024-03-01 to 2024-03-31  Move-in charge   C3    2024-03-20  12/31  79.99   30.96
                          Period total                                      30.96
2024-04-01 to 2024-04-30  Rent charge      C3    2024-04-01  30/30  79.99   79.99
                          Transfer credit  C3    2024-04-16  15/30  79.99  -40.00
                          Transfer charge  C4    2024-04-16  15/30  79.99   40.00
                          Period total                                      79.99
Tenant total                                                               110.95

Total for all tenants: 453.71
