# Reviews

## 2027-01-06, at 5867c4d

One bug was found. The inputs below leave out the header,
`date,tenant,event,unit,to_unit,rent,anchor`.

### Bug: a rent change and a transfer on one day bill that day for both units

With `--bill-move-out-day`, Ann's rent goes up on 1 February, entered as README.md says, and she
transfers that same day. A site that raises its rents on billing days could well have this.

    2024-01-01,Ann,move-in,A1,,100,
    2024-02-01,Ann,move-out,A1,,,
    2024-02-01,Ann,move-in,A1,,120,
    2024-02-01,Ann,transfer,A1,B1,120,

**The right answer** is 220.00: January in A1, and February in B1. SPEC.md charges the day of a
transfer to exactly one unit, and the ticket says that it "still goes to the new unit only".
README.md says that the day of a rent change is billed only at the new rent. And the transfer is
between equal rents, so it mustn't change the total. The program does give 220.00 without the last
row, without the two middle rows, or without the option.

**The program** gives 223.45 and exits 0. It bills 1 February for B1, and for A1 too, at the old
rent. A run's CSV has the same lines.

    2024-02-01 to 2024-02-29  Rent charge      A1    2024-02-01  29/29  100.00  100.00
                              Transfer charge  B1    2024-02-01  29/29  120.00  120.00
                              Move-out credit  A1    2024-02-02  28/29  100.00  -96.55

This fits NOTES.md's line on which move-out is billed, but breaks its rules 3 and 4.

### For the owner to decide

Each of these was seen, and follows from a rule or a gap that README.md or NOTES.md gives.

1. **With the option, a move-out day is free if the unit is let again that day.** Ann has A1 at 100
   from 2024-01-01 and moves out on the 10th. She pays 32.26, but 29.03 if Bob moves in that day.
   The ticket has no such exception, and her statement still says "The move-out day is billable".
   This is NOTES.md's open question. It also lets an equal transfer change a total: had she gone to
   B1 at 100 on the 5th and left that on the 10th, she'd pay 32.26 even with Bob moving into A1.
2. **Stray quotes still hide a row that has a slip of its own.** With a `note` column added, these
   rows give 100.00 and exit 0, and Ann is billed every month after. It's the same if the date is
   right but the event is `move out`, or if cells are missing. Without the quotes it's refused.

       2024-01-01,Ann,move-in,A1,,100,,"
       1/10/2024,Ann,move-out,A1,,,,"

3. **With the option, changing units by a move-out and a move-in bills the day twice.** Going from
   A1 to B1 that way on 2024-01-10, both at 100, makes January cost 103.23. NOTES.md says so, but
   README.md's section on the option doesn't warn the clerk to enter a transfer.

The limits that the owner has already settled behave as README.md says. One is wider than its
example: if `rent` is the last column, a file that's cut short can bill 12 for 125.

### What was tried

- The 16 given cases, which all match.
- 2,500 random histories against a separate model of NOTES.md's rules, with no difference. They had
  swaps, hand-overs, several moves on a day, shuffled rows, anchors 28 to 31, leap and century
  years, and rents from 0 to the largest. Each valid one was run as a statement, a run and CSV, with
  and without the option, and about half of the runs had `--tenant`. The 318 with a shared unit were
  refused.
- Odd text: a byte-order mark, CRLF, bare CR, UTF-16, stray quotes, long notes, bad dates and rents,
  and names in several scripts. A name with an invisible direction mark, such as U+200F, is refused
  as a control character, though NOTES.md says that names ignore invisible characters.
- The same rows twice, two files joined, the example cut at every byte, a link, a pipe, a folder,
  the program's own output as its input, and a full or closed standard output.
- Options given twice. The last wins, so `--tenant Ann --tenant Bob` bills only Bob.
- Size, with the option: 450,000 rows for 30,000 tenants took 6 s. One tenant with 50,000 stays,
  100,000 move-outs from one unit on one day, and a 20 MB note each took under a second.

## 2027-01-06, second review, at 5a25dbe

Two small bugs were found, both in which names count as the same. The bug above is still open, and
is worse than either. The inputs again leave out the header.

### Bug: Weiß and Weiss are billed as one tenant

    2024-01-01,Jan Weiß,move-in,A1,,100,
    2024-01-20,Jan Weiss,move-in,B1,,100,

**The right answer** is two tenants, with anchors 1 and 20, who owe 100.00 each. The owner settled
that nearly identical names stay different, and README.md's Limits say so. These are two surnames,
and no rule in NOTES.md tells the clerk that they need an account number. The program does give
that answer for Jan Weis.

**The program** prints one tenant and exits 0. Jan Weiß is charged 138.71 for both units, with B1
on anchor 1, and Jan Weiss gets no bill. `--tenant 'Jan Weiss'` prints Jan Weiß's statement.

The owner may prefer this, since both are WEISS in capitals. If so, the Limits should say it.

### Bug: a Turkish name in capitals opens a second account

    2024-01-01,Ali Yılmaz,move-in,A1,,100,
    2024-01-20,ALI YILMAZ,move-in,B1,,100,

**The right answer** is one tenant, with anchor 1, who owes 138.71. NOTES.md says that names ignore
case, and YILMAZ is Yılmaz in capitals. The program does give that answer for Yilmaz with a dot.

**The program** prints two tenants, with anchors 1 and 20, totals 200.00, and exits 0. İpek and ipek
are split too. Given only the first row, it refuses a move-out from A1 by ALI YILMAZ, and
`--tenant 'ALI YILMAZ'` exits 2.

### For the owner to decide

Each of these was seen, and none is ruled out by README.md or NOTES.md.

1. **With the option, one tenant's equal transfer can change another's bill.** Ann has A1 at 100
   from 2024-01-01 and moves out on the 10th, the day that Bob moves into it. She pays 29.03. If Bob
   then transfers to B1 at the same rent that day, she pays 32.26. This belongs with NOTES.md's open
   question, as does the next.
2. **With the option, a one-day stay can be free.** Take the same Ann, with Bob moving into A1 and
   out again on the 10th. If her move-out row comes after his, he has "Nothing to bill", though the
   ticket gives a one-day stay "the usual Move-in charge".
3. **A comma in a rent can pass for an anchor.** `2024-01-10,Ann,move-in,A1,,1,025` is billed at
   1.00 a month on anchor 25, and `99,25` there at 99.00, with exit 0. It takes a row typed by hand
   that also lacks its last comma. With that comma, it's refused.
4. **"Billed before" misses a posted row that is given to another tenant.** Ann and Bob both have
   anchor 1. Change Ann's move-in of 2024-01-01, at 50, to Bob's, and February's three figures stay
   the same, though January's 50.00 was posted to Ann. README.md doesn't say that figures which
   match can still hide a change.

### What was tried

- 3,000 random histories with up to five moves a day, checked against the promises in SPEC.md and
  the tickets, where the last review used a model of NOTES.md. With and without the option,
  back-to-back runs always joined up, and later rows changed no run. An added equal transfer changed
  no total without the option. With it, it changed one in 345 histories, each of which had a unit
  let again on a move-out day.
- Names that differ by case in German, Turkish and Greek, by a ligature, or by a variant of a kanji.
- Stray quotes with six kinds of line ending. They hid a row only where the line between them ended
  in a bare CR and the others in LF. Also the line that's blamed after blank and multi-line rows.
- Rents and anchors at and past the largest number, signed dates, and 22 odd command lines.
- A named pipe, slow and non-blocking pipes, closed standard input and error, a limit on file size,
  output sent to the input file, and other time zones.
- The order of 179,700 interleaved rows with 600 on a date, which gave the sorted file's statement.
- Size: 200,000 tenants in one unit, and 100,000 move-outs on a day, each took about a second or
  less. The slowest was one tenant with 50,000 stays and a year typed as 0024, at 6 s. The most
  memory was 719 MB, for one tenant with 600 units billed to 2204.
