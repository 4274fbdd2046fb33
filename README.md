# prorate

This command works out the rent at a self-storage business. A clerk gives it a file of move-ins,
unit transfers and move-outs, and it prints each tenant's charges and credits, prorated to the cent.
It can print a [statement](#printing-a-statement) of everything so far, or just
[one month's run](#the-monthly-run) for the books.

Each tenant is billed on their own day of the month, which is called their *anchor*. It survives
short months, so a tenant anchored on the 31st is billed on the last day of February, and on the
31st again in March.

## Printing a statement

Run these from the project's folder. The first builds the command as tmp/main.

    stet build
    tmp/main examples/tenants.csv

The file is CSV, with one row for each event. The example has these rows.

    date,tenant,event,unit,to_unit,rent,anchor
    2024-01-31,Ann Lee,move-in,A1,,100.00,
    2024-02-10,Ann Lee,transfer,A1,B2,150.00,
    2024-04-12,Ann Lee,move-out,B2,,,
    2024-03-20,Bo Diaz,move-in,C3,,79.99,1
    2024-04-16,Bo Diaz,transfer,C3,C4,79.99,

The statement has a table for each tenant. This is Ann Lee's, and
[examples/tenants.txt](examples/tenants.txt) has the whole statement.

    Ann Lee, anchor day 31
    Period                    Item             Unit  From         Days    Rent  Amount
    2024-01-31 to 2024-02-28  Move-in charge   A1    2024-01-31  29/29  100.00  100.00
                              Transfer credit  A1    2024-02-10  19/29  100.00  -65.52
                              Transfer charge  B2    2024-02-10  19/29  150.00   98.28
                              Period total                                      132.76
    2024-02-29 to 2024-03-30  Rent charge      B2    2024-02-29  31/31  150.00  150.00
                              Period total                                      150.00
    2024-03-31 to 2024-04-29  Rent charge      B2    2024-03-31  30/30  150.00  150.00
                              Move-out credit  B2    2024-04-12  18/30  150.00  -90.00
                              Period total                                       60.00
    Tenant total                                                                342.76

The statement has every billing period that begins on or before the latest date in the file. To
choose another date, add an option such as `--through 2024-06-30`.

## The monthly run

    tmp/main examples/tenants.csv --from 2024-02-01 --through 2024-02-29

With `--from`, the command prints a *run* in place of the statement. A run has just the lines whose
From date is between the two dates, both included, whenever their period began. Tenants with no such
line are left out.

    Ann Lee, anchor day 31
    Period                    Item             Unit  From         Days    Rent  Amount
    2024-01-31 to 2024-02-28  Transfer credit  A1    2024-02-10  19/29  100.00  -65.52
                              Transfer charge  B2    2024-02-10  19/29  150.00   98.28
    2024-02-29 to 2024-03-30  Rent charge      B2    2024-02-29  31/31  150.00  150.00
    Tenant total                                                                182.76

    Billed before 2024-02-01: 100.00
    Total for this run: 182.76
    Billed through 2024-02-29: 282.76

Begin each run on the day after the last one ended. If its "Billed before" isn't the last run's
"Billed through", an earlier row was added or changed.

Add `--csv` to get the same lines for the books. Standard output then has only the rows, and the
first line, the choices and the three closing lines go to standard error. The rows begin like this.

    date,tenant,unit,item,period_start,period_end,days,period_days,rent,amount
    2024-02-10,Ann Lee,A1,Transfer credit,2024-01-31,2024-02-28,19,29,100.00,-65.52

## The file

Every row has a date, a tenant and an event. This table says what goes in its other cells.

| event | unit | to_unit | rent | anchor |
|-|-|-|-|-|
| `move-in` | the unit taken | blank | its monthly rent | 1 to 31 in one or two digits, or blank for the day of the tenant's first move-in |
| `transfer` | the unit left | the unit taken | the new unit's monthly rent | blank |
| `move-out` | the unit left | blank | blank | blank |

Rows may be in any order, but those of one date take effect in the order of the file. A unit may be
let again on the day that it's left. Two tenants with the same name are taken for one, so tell them
apart, as by an account number. Give `-` as the file to read standard input.

Add `--tenant NAME` to limit a statement or a run, with its totals, to one tenant. The whole file is
checked, whichever tenant or dates are asked for.

The exit code is 1 for a mistake in the file, and 3 if output was lost. It's 2 for a wrong option, a
file that can't be read, or a `--tenant` who has no row in the file.

## How it bills

- Rent is charged in advance, to the end of the period. Leaving a unit credits the rest of it.
- Each line is rent × days ÷ the period's length, rounded to the nearest cent, with half a cent
  going away from zero. A stay that is both charged and credited for part of one period is rounded
  twice, so it can differ by a cent from rounding its days once.
- The move-in day is billable and the move-out day is not, unless `--bill-move-out-day` is given.
  The day of a transfer goes to the new unit.

Every statement begins by stating these choices and the input layout.

## Billing the move-out day

    tmp/main examples/tenants.csv --bill-move-out-day

If a site's lease has the tenant pay for the day that they move out, add `--bill-move-out-day`, and
enter the day that they really left. It works with a statement, a run, `--csv` and `--tenant`.

**Use it for all of a site's runs or for none.** It changes the date and amount of past credits too,
so runs with and without it don't join up, and could post a credit twice or miss it.

- The Move-out credit is from the day after the move-out, so it may be in the next run.
- A move-out on a period's last day has no credit. One on a billing day is charged that period's
  rent, and credited from the next day. Moving in and out on one day costs that day.
- No unit is paid for twice on one day. So if someone else has the unit at the end of the move-out
  day, they pay for it, and the tenant who left is credited from that day, as without the option.
  If several move out of a unit on one day and leave it empty, the last row pays, even if that
  leaves a one-day stay free.
- A move-out is part of a rent change if that tenant's next row naming that unit is a move-in on the
  same date, at any rent. Its day is never billed as a move-out day, and it's passed over in
  choosing the last row.

## Limits

- A statement needs no `--through`, so one future date in the file bills everyone up to it, as does
  2204 typed for 2024. The statement's first line gives the date.
- Names that are nearly the same are different names, with no warning. A move-in as O’Neil for
  O'Neil opens a second account, and one to A01 for A1 can let the unit twice.
- Names ignore case, and the file can't say which language one is in. So i, I, ı and İ are one
  letter in tenants, units and `--tenant`, though í is another. Yılmaz and Yilmaz are one name, as
  are Weiß and Weiss. Two such tenants need an account number to tell them apart.
- A name with a direction mark, such as U+200F, is refused, though other invisible characters are
  ignored.
- A file needn't end with a line break. So one that was cut short in its last cell is billed as it
  stands, as with anchor 3 for 31.
- A rent has no commas. `1,025` is refused even if its row lacks its last comma, since 025 isn't an
  anchor. But `99,25` there can't be told from a rent and an anchor, and is billed as 99.00 on
  anchor 25. And if the column after `rent` is one that's ignored, `1,025` in such a row is taken
  for a rent of 1.00 and a note.
- Two stray quotes in a column of notes can hide a row that has a slip of its own, such as a
  move-out dated 1/10/2024, and the tenant goes on being billed. That can't be told from a note of
  several lines.
- An anchor never changes, even for a tenant who leaves and comes back. To give them a new one, list
  them under another name.
- A rent is changed by a move-out and a move-in on one day, and is shown as those two moves.
- With `--bill-move-out-day`, changing units by a move-out and a move-in bills that day for both
  units, so the clerk should enter a transfer.
- With `--bill-move-out-day`, a transfer between equal rents can change a total, even another
  tenant's. Its own lines still cancel. But it may change which unit is empty at a day's end, and so
  whether a move-out day is billed.
- "Billed before" can match the last run's "Billed through" even though a row that was already
  posted has been given to another tenant, since it's one sum for all of them.
- `--csv` writes names unaltered, so a spreadsheet may take one that begins with `=` for a formula.
- An option that is given twice takes its last value, so `--tenant Ann --tenant Bo` bills only Bo.

## What's proved, and what's tested

Most of the rules about days and money are proved, as listed here. Reading the file and printing the
bills are only tested. `stet prove --thorough` checks the proofs, and
`stet test --thorough --scripts` runs the tests. A *stay* is one tenant's time in one unit.

**From rows to stays.** For any rows that are accepted, in any order, it's proved that:

- Everyone who has a row is listed once. Their anchor comes from a move-in on their earliest date,
  and none of their rows names another.
- Each move-in or transfer begins one stay in a unit, with the row's unit, rent and date. Each
  transfer or move-out ends one, in the row's unit and on its date. Nothing else begins or ends one.
- On any day, a tenant has just the units that their rows up to that day have entered and not left.
- No unit is paid for twice on one day, whether by one tenant or by two. So none is held twice.
- A tenant pays for each day that they have a unit. The only other days that they pay for are days
  on which they moved out of it, other than as part of a rent change, and only with
  `--bill-move-out-day`.
- With that option, someone pays for a unit on the day of each such move-out. That's whoever has it
  at the day's end, or else a tenant who moved out. Which of several pays, at which of their rents,
  and that a rent change doesn't affect the choice, are only tested.

It's also proved that a row that has been read is refused for these reasons, and no others: it
changes an anchor, leaves a unit that its tenant isn't in, enters one that they are in, or has them
sharing a unit at the day's end. That a whole file with no mistake is accepted is only tested.

**From stays to bills.** Given a tenant's anchor and stays, it's proved for every date and rent
that:

- Each period runs from one month's billing day to the next month's. That day is the anchor, or
  the last day of a month that is too short for it.
- The bills are in order. No period has two, and none begins after the `--through` date.
- To the end of the period that the `--through` date is in, the charges less the credits cover each
  day once for each unit that the tenant had on it, or whose move-out on it is billed. They cover no
  other day.
- Each line has the unit and rent of one of the tenant's stays. It runs from that stay's arrival or
  departure, from the day after a billed move-out, or else from the period's start, and its days are
  those from then to the period's end. Its amount is its rent × its days ÷ the period's length, to
  the nearest cent.
- Billing a move-out adds one day's share of the rent to that day's period, to within a cent, and
  nothing to any other.
- A stay that covers a full period costs exactly its rent.
- Each stay's cost in a period is less than a cent from its exact share, and is never below zero or
  above the rent. A period's total is the sum of those costs.
- A transfer gives its day to the new unit and not the old one, and neither adds nor loses a day.
- A transfer to a unit of the same rent changes no period's total.

The two rules about transfers are proved apart from any billed move-out day, which a transfer can
change (see [Limits](#limits)).

**From bills to runs.** Given a tenant's anchor and stays, it's proved for any run's dates that:

- The run has just the lines of their statement that are dated in the run, with none lost, repeated
  or changed. The statement may be through the run's last day or any later one.
- Their part of the run's total is the sum of those lines. Their part of "Billed before" is the sum
  of their lines before the run, and their part of "Billed through" is the two together.
- Their part of "Billed before" is their part of the previous run's "Billed through", if that run
  ended the day before.
- No stay has a line before it begins, and ending it changes none of its lines of an earlier date.
  That later rows change nothing else in a run, such as the order of its lines, is only tested.

**Where the proofs stop.** They begin with rows that have been read, and end with bills that are yet
to be printed. These are only tested:

- The file and the command line are read rightly. No row is lost, and a header or a cell that's
  wrong is refused.
- The right spellings count as the same name. The proofs compare names as the code does.
- Rows of one date take effect in the file's order. Tenants, and the lines of a bill, are listed in
  the right order.
- The right one of several mistakes is reported, with its wording and its line, and nothing else is
  printed.
- A statement goes to the file's latest date by default, and is printed rightly, with its tenant and
  grand totals.
- The `--tenant` is found. A run shows the right tenants, adds up their parts of its figures, and is
  printed rightly as a table or as CSV.

The proofs are about runs that finish, and don't rule out a panic. Lookups and arithmetic that the
compiler couldn't prove safe are checked at run time.

**The tests** have examples, and an independent day-by-day model. Stays and refusals are compared
with it for every three rows of a business with two tenants, two units and two dates. The command's
tables, totals and refusals are compared with it on generated histories of three tenants, with units
that change hands, rows out of order, and a slip in each row in turn. Names are tried with every
invisible character and kind of space that they may hold, and with every letter in each of its
cases. Notes are tried with stray quotes in every column, and rents with every three digits after a
comma.

Runs are compared with the model too, as tables and as CSV, for everyone and for each tenant. Apart
from the model, generated histories are cut into back-to-back runs whose lines and figures have to
make up the statement, and are run with and without the rows that come after a run's last day.

The three-row files, and the generated histories of three tenants, are tried with and without
`--bill-move-out-day`. The days that the two print are also compared with each other, to check that
only move-out days are added. Every day of up to five moves, by two tenants in two units, is
compared with the model. And a rent change is added at every place in each day of up to four moves,
to check that everyone still pays for the same days.
