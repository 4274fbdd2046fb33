// prorate FILE [--through DATE] [--tenant NAME] [--bill-move-out-day]
// prorate FILE --from DATE --through DATE [--csv] [--tenant NAME] [--bill-move-out-day]
//
// rows.stet reads the file, ledger.stet turns its rows into tenants, and selection.stet finds those
// who were asked for. statement.stet lays out their bills, or the part of them that runs.stet
// picks. The rules about money are in calendar.stet, proration.stet and tenants.stet.
import cli
import io
import system
import ./calendar { BillableDate }
import ./ledger
import ./rows
import ./runs { Dates, Totals }
import ./selection { Selection, UnknownTenant }
import ./statement
import ./stays { MoveOutDay }

// Prints each billing period's rent charges and credits, prorated to the cent.
//
// FILE is CSV, or - for standard input. For example:
//
//     date,tenant,event,unit,to_unit,rent,anchor
//     2024-01-31,Ann Lee,move-in,A1,,100.00,
//     2024-02-10,Ann Lee,transfer,A1,B2,150.00,
//     2024-04-12,Ann Lee,move-out,B2,,,
//
// A blank anchor is the day of the tenant's first move-in.
data Options {
  file: cli.FileOrDash,
  through: BillableDate?,   // bill the periods that begin by this date (default: the file's latest)
  from: BillableDate?,      // print a run: just the lines dated from this date to --through
  csv: Bool,                // print the run as CSV, with its totals on standard error
  tenant: Text?,            // limit the statement or the run to this tenant
  bill_move_out_day: Bool,  // bill the move-out day, unless the unit is let again that day
}
  where from is none or through is not none, "--from needs --through",
    from is not none or not csv, "--csv needs --from",
    not (from is some(first) and through is some(last) and first > last),
    "--from is later than --through"

Options is cli.Cli {
  file as "FILE", through as "--through DATE", from as "--from DATE", tenant as "--tenant NAME"
}

fn Options.move_out_day(self) -> MoveOutDay {
  if @bill_move_out_day { :billable } else { :free }
}

type Failure = read_failed(Text) | write_failed(Text)

// The whole file is checked before anything is printed, so a mistake never leaves half a statement.
fn bill_file(options: Options) {
  file = (io.reader_or_stdin(options.file.path()).read_all()) catch e {
    fail Failure.read_failed("{e}")
  }

  events = rows.read(file)
  latest = events.max_by(row => row.date)?.date else panic("a file with no rows is refused")
  everyone = ledger.tenants_in(events, options.move_out_day())
  selected = Selection(everyone, options.tenant)
  print(selected, options.through else latest, options) catch io.Error(e) {
    fail Failure.write_failed("the output is incomplete: {e}")
  }
}

fn print(selected: Selection, through: BillableDate, options: Options) {
  move_out_day = options.move_out_day()
  match options.from {
    none => io.with_stdout(add => statement.write(selected, through, move_out_day, add))
    some(from) if options.csv => print_csv_run(selected, Dates { from, through }, move_out_day)
    some(from) => print_table_run(selected, Dates { from, through }, move_out_day)
  }
}

fn print_table_run(selected: Selection, dates: Dates, move_out_day: MoveOutDay) {
  io.with_stdout(add => {
    statement.write_run(
      dates,
      move_out_day,
      add,
      () => statement.write_tables(selected, dates, add),
    )
  })
}

// Standard output gets only the rows. It's flushed ahead of the closing figures, so that they never
// vouch for rows that were lost.
fn print_csv_run(selected: Selection, dates: Dates, move_out_day: MoveOutDay) {
  statement.write_run(dates, move_out_day, write_stderr, () => {
    var totals = Totals {}
    io.with_stdout(add => totals = statement.write_csv(selected, dates, add))
    totals
  })
}

// io.print_error would ignore a failure, and the clerk needs these figures.
fn write_stderr(text: [u8]) {
  if Stderr.write(text) is :failed(reason) {
    fail Failure.write_failed("standard error is incomplete: {reason}")
  }
}

fn report_error(exit_code: u8, message: Str) -> u8 {
  io.report(exit_code, "prorate: {system.unquoted_line(message)}")
}

fn main() -> u8 {
  options = cli.read<Options>("prorate") catch e { return cli.report(e) }
  bill_file(options) catch e {
    return match e {
      rows.Mistake(mistake) => report_error(1, "line {mistake.line}: {mistake.message}")
      UnknownTenant { name } => report_error(2, "the file has no row for tenant \"{name}\"")
      Failure(:read_failed(message)) => report_error(2, message)
      Failure(:write_failed(message)) => report_error(3, message)
    }
  }

  0
}
