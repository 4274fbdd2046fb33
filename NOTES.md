# Notes

## Rules that must always hold

1. My billing day never drifts. It is my anchor, or the last day of a month that is too short for
   it, and the next month it is my anchor again.
2. A full period costs me exactly the monthly rent, however many days it has. Part of one costs my
   days' share of that period's actual length, to within a cent. It never costs more than the
   monthly rent, and I am never credited more than I was charged.
3. I pay once for each day that I have a unit, and no unit is paid for twice on one day, whether by
   one tenant or by two. The day of a transfer is charged to the new unit alone. The only other days
   that I pay for are days on which I moved out, and only with `--bill-move-out-day`. A rent change
   never alters which days anyone pays for, whatever else happens on its date.
4. Moving between two equally priced units never changes my total, even by a cent. The one exception
   is with `--bill-move-out-day`: the transfer's own lines still cancel, but it may change which
   unit is empty at a day's end, and so whether a move-out day is billed.
5. A file with a mistake in it produces no bills, and the clerk is told which line to mend.
6. However I cut the calendar into back-to-back runs, each charge and credit is in exactly one, at
   its amount on the statement. Each run's "Billed before" is the previous run's "Billed through".
7. Valid rows dated after a run's last day never change its lines or figures.
8. A run's table and CSV have the same lines, which add up to its total.
9. Names of tenants or of units are one name if they differ only in case, in invisible characters
   such as a zero-width space, or in the kind and number of spaces around and between their words.
   Accents count, so Eva and Éva are two tenants.
10. A rent typed with a comma for its thousands is never billed as a rent and an anchor.

## Other rules that a user would notice

- The header needs all seven columns, once each, in any order. Other columns, and empty rows, are
  ignored. Any other row needs as many cells as the header.
- Events and column headings ignore surrounding spaces, and the case of the letters A to Z.
- A cell that has only spaces and invisible characters is blank.
- A note in an ignored column may have several lines. But one that also has a row's worth of cells,
  with a date and an event among them, is refused, since two stray quotes would hide a row that way.
- Dates are YYYY-MM-DD, in the years 0001 to 9998, so that every period has dates at both ends. A
  billed move-out on 9998-12-31 is credited from 9999-01-01, a date that only a statement reaches.
- A rent is digits with at most two decimals, and may be 0. It has no sign, symbol or separator.
- A tenant may have several units at once. They share the tenant's anchor and bill.
- It's a mistake to fill in a cell that the row's event doesn't use, to put a control character in a
  cell that's read, or to have no rows at all.
- Only one mistake is reported at a time. A wrong option is reported ahead of a mistake in the file,
  and that ahead of an unknown `--tenant`.
- A row of several lines is reported by its first, except for text that isn't UTF-8. For a shared
  unit, the line reported is the day's last that put one of its tenants there.
- Tenants are listed in the order that they first moved in.
- A stay has no lines in a period in which none of its days is paid for, and a period with no lines
  isn't shown. So unless its move-out day is billed, leaving on a billing day shows no credit, and a
  stay that begins and ends on one day shows nothing.
- A statement prints a period whole, with any events in it after the `--through` date. A run
  doesn't, so its "Billed through" can differ from the total of a statement with the same
  `--through`.
- A run shows a line of 0.00 like any other. It names a period on the first of its lines that is
  shown, and has no Period total rows.
- With `--csv`, losing standard error is lost output too. The closing figures are printed only once
  all the rows have been written.
