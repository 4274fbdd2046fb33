#!/bin/sh
# Bills a large business, and then the longest stay that the calendar allows.
set -eu

header='date,tenant,event,unit,to_unit,rent,anchor'

expect_total() {
  last=$(tail -n 1 out)
  [ "$last" = "Total for all tenants: $1" ] || { echo "expected $1, but got: $last"; exit 1; }
}

# Checks the three figures that a run ends with.
expect_figures() {
  figures=$(tail -n 3 "$1" | sed 's/.*: //' | tr '\n' ' ')
  [ "$figures" = "$2 " ] || { echo "expected $2, but got: $figures"; exit 1; }
}

# 10,000 tenants on every anchor stay for exactly 60 periods, with an equal transfer each year.
awk -v header="$header" 'BEGIN {
  print header
  for (n = 0; n < 10000; n++) {
    anchor = n % 31 + 1
    printf "2020-01-%02d,Tenant %d,move-in,%d-2019,,99.99,\n", anchor, n, n
    for (year = 2020; year < 2025; year++)
      printf "%d-02-%02d,Tenant %d,transfer,%d-%d,%d-%d,99.99,\n", year, n % 28 + 1, n, n, year - 1, n, year
    printf "2025-01-%02d,Tenant %d,move-out,%d-2024,,,\n", anchor, n, n
  }
}' > in
"$PROGRAM" in > out
expect_total 59994000.00

# Each calendar year has 12 billing days, and a transfer adds nothing.
"$PROGRAM" in --from 2021-01-01 --through 2024-12-31 > out
expect_figures out '11998800.00 47995200.00 59994000.00'
"$PROGRAM" in --from 2021-01-01 --through 2024-12-31 --csv > out 2> err
expect_figures err '11998800.00 47995200.00 59994000.00'
cents=$(awk -F, 'NR > 1 { sub(/\./, "", $10); sum += $10 } END { printf "%.0f", sum }' out)
[ "$cents" = 4799520000 ] || { echo "the CSV adds up to $cents cents"; exit 1; }
"$PROGRAM" in --from 2021-01-01 --through 2024-12-31 --tenant 'tenant 9999' > out
expect_figures out '1199.88 4799.52 5999.40'

# Each move-out is on a billing day in January, which costs 3.23. But anchors 29, 30 and 31 have
# shorter periods then, so their 322 tenants each pay 3.33, 3.45 and 3.57.
"$PROGRAM" in --bill-move-out-day > out
expect_total 60026512.52
"$PROGRAM" in --bill-move-out-day --from 2025-01-01 --through 2025-02-01 --csv > out 2> err
expect_figures err '59994000.00 32512.52 60026512.52'

# One tenant has a rent change and a transfer for each of 20,000 units, all on one day.
awk -v header="$header" 'BEGIN {
  print header
  for (n = 0; n < 20000; n++) printf "2024-01-01,Ann,move-in,a%d,,31,\n", n
  for (n = 0; n < 20000; n++) printf "2024-01-10,Ann,move-out,a%d,,,\n", n
  for (n = 0; n < 20000; n++) printf "2024-01-10,Ann,move-in,a%d,,62,\n", n
  for (n = 0; n < 20000; n++) printf "2024-01-10,Ann,transfer,a%d,b%d,62,\n", n, n
}' > in
"$PROGRAM" in --bill-move-out-day > out
expect_total 1060000.00

# 9,998 years are 119,976 periods.
printf '%s\n0001-01-31,Ann,move-in,A1,,1.00,\n' "$header" > in
"$PROGRAM" in --through 9998-12-31 > out
expect_total 119976.00
"$PROGRAM" in --from 0001-02-01 --through 9998-12-31 --csv > out 2> err
expect_figures err '1.00 119975.00 119976.00'
