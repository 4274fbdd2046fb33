# Notes

## Open questions about the spec

None.

## Rules that must always hold

1. My billing day never drifts. It is my anchor, or the last day of a month that is too short for
   it, and the next month it is my anchor again.
2. A full period costs me exactly the monthly rent, however many days it has.
3. I pay once for each day that I have a unit, and for no other day. The day of a transfer is
   charged to exactly one unit, the new one. The day that I move out is free, unless
   `--bill-move-out-day` is given. With it, the only extra days that I pay for are days on which I
   moved out.
4. Moving between two equally priced units never changes my total, even by a cent. The one exception
   is with `--bill-move-out-day`: the transfer's own lines still cancel, but it may change which
   unit is empty at a day's end, and so whether a move-out day is billed.
5. Part of a period costs my days' share of that period's actual length, to within a cent. It never
   costs more than the monthly rent, and I am never credited more than I was charged.
6. A file with a mistake in it produces no bills, and the clerk is told which line to mend.
7. No unit is paid for twice on one day, whether by one tenant or by two.
8. However I cut the calendar into back-to-back runs, each charge and credit is in exactly one, at
   its amount on the statement. Each run's "Billed before" is the previous run's "Billed through".
9. Valid rows dated after a run's last day never change its lines or figures.
10. A run's table and CSV have the same lines, which add up to its total.
11. A rent change never alters which days anyone pays for, whatever else happens on its date.
12. Names that differ only in case are one name.
13. A rent typed with a comma for its thousands is never billed as a rent and an anchor.

## Other rules that a user would notice

- The header needs all seven columns, once each, in any order. Other columns, and empty rows, are
  ignored. Any other row needs as many cells as the header.
- A note in an ignored column may have several lines. But one that also has a row's worth of cells,
  with a date and an event among them, is refused, since two stray quotes would hide a row that way.
- Rows may be in any order. Rows of the same date take effect in the order of the file.
- Names of tenants, units, events and columns ignore case and surrounding spaces. Two tenants with
  the same name are one tenant, so the clerk has to tell them apart, as by an account number.
  Accents count, so Eva and Éva are two tenants.
- In an event or a column's name, ı and İ don't count as i, so MOVE-İN is refused.
- A tenant's or unit's name also ignores invisible characters, such as a zero-width space, and the
  kind and number of spaces between its words. A cell that has nothing else is blank.
- Dates are YYYY-MM-DD, in the years 0001 to 9998, so that every period has dates at both ends.
- A rent is digits with at most two decimals, and may be 0. It has no sign, symbol or separator.
- A tenant may have several units at once. They share the tenant's anchor and bill.
- It's a mistake to leave a unit that one isn't in, to enter one that one is already in, or for two
  tenants to have one unit at the end of a day. A unit may be let again on the day that it's left.
- It's a mistake to fill in a cell that the row's event doesn't use, to put a control character in a
  cell that's read, or to have no rows at all.
- Only one mistake is reported at a time. The whole file is checked, whatever the dates or tenant.
- A wrong option is reported ahead of a mistake in the file, and that ahead of an unknown
  `--tenant`.
- A row of several lines is reported by its first, except for text that isn't UTF-8.
- For a shared unit, the line reported is the day's last that put one of its tenants there.
- A statement prints a period whole, with any events in it after the `--through` date. A run
  doesn't, so its "Billed through" can differ from the total of a statement with the same
  `--through`.
- A run shows a tenant who has a line in it, even one of 0.00, and no other. It names a period on
  the first of its lines that is shown, and has no Period total rows.
- A `--tenant` is known if they have any row in the file, even one dated after `--through`.
- With `--csv`, standard error gets the run as it would be printed, less its tenants. Losing that is
  lost output too. The closing figures are printed only once all the rows have been written.
- A unit that is entered and left on the same day has no lines, unless that day is billed as a
  move-out day. Nor has a period with no unit.
- Leaving a unit on a billing day shows no credit, since that period was never charged for it. But
  if that day is billed as a move-out day, the period is charged, and credited from the next day.
- A move-out day is billed only if the unit is empty at the end of it. If several stays in the unit
  ended in a move-out that day, it's billed to the one whose move-out row is last in the file,
  passing over any that is part of a rent change.
- A move-out followed by a transfer back into the unit isn't part of a rent change.
- A move-out of one unit and a move-in to another on the same day aren't a transfer, so
  `--bill-move-out-day` bills that day for both units.
- A billed move-out on 9998-12-31 is credited from 9999-01-01, a date that only a statement reaches.
- Tenants are listed in the order that they first moved in.
