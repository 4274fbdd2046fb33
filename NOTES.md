# Notes

## Open questions about the spec

- **May a tenant's anchor ever change?** The spec gives each tenant one, so a tenant who leaves and
  comes back keeps theirs, and a row that names a different one is refused.
- **Can the rent of a unit change during a stay?** The spec has no such event, so there is none. A
  rent is set by a move-in or a transfer.
- **How far is a tenant who hasn't left billed?** The spec doesn't say. The clerk can give a date,
  and otherwise it is the latest date in the file, so that the same file always gives the same bills.

## Rules that must always hold

1. My billing day never drifts. It is my anchor, or the last day of a month that is too short for
   it, and the next month it is my anchor again.
2. A full period costs me exactly the monthly rent, however many days it has.
3. I pay once for each day that I have a unit, and for no other day. The day of a transfer is
   charged to exactly one unit, the new one, and the day that I move out is free.
4. Moving between two equally priced units never changes my total, even by a cent.
5. Part of a period costs my days' share of that period's actual length, to within a cent. It never
   costs more than the monthly rent, and I am never credited more than I was charged.
6. A file with a mistake in it produces no bills, and the clerk is told which line to mend.
