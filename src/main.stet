// corrcheck [--places N] [FILE]
//
// Reads a table of correlations, and says whether any real data could have them.
import cli
import io
import system
import ./elimination
import ./evidence
import ./repairs
import ./report
import ./sheets { Sheet }
import ./shrinking

// Decides exactly whether a table of correlations is possible. It reads FILE or standard input, and
// exits with 0 if the table is possible, 1 if it's impossible, and 2 if it can't be read.
data Options {
  file: cli.FileOrDash?,
  // decimal places in a repair (default: as many as the table needs, and at least 4)
  places: Size?,
}

Options is cli.Cli { file as "FILE", places as "--places N" }

table Outcome | exit_code: u8 {
  possible    | 0
  impossible  | 1
  unreadable  | 2
  output_lost | 3
}

fn read_sheet(file: cli.FileOrDash?) -> Sheet {
  bytes = io.reader_or_stdin(file?.path()).read_all()
  text = bytes.utf8() else fail sheets.Unreadable { line: none, reason: "the text isn't UTF-8" }
  sheets.parse(text)
}

// Each part is printed as soon as it's known, since the later ones take longer on a large table.
fn check(sheet: Sheet, places: Size) -> Outcome {
  proved require sheet.is_valid()

  match elimination.decide(sheet.table) {
    :possible(rank) => {
      io.write_stdout(report.possible(sheet.table.size(), rank))
      :possible
    }
    :impossible(weights) => {
      io.write_stdout(report.impossible(sheet.names, evidence.simplest(sheet.table, weights)))
      needed = shrinking.least_needed(sheet.table)
      io.write_stdout(report.shrinkage(needed))
      io.write_stdout(report.repair(repairs.suggest(sheet, needed, places)))
      :impossible
    }
  }
}

// Prints the message on standard error, with any control characters escaped.
fn stop(outcome: Outcome, message: Str) -> u8 {
  io.report(outcome.exit_code, "corrcheck: {system.unquoted_line(message)}")
}

fn main() -> u8 {
  options = cli.read<Options>("corrcheck") catch e { return cli.report(e) }
  sheet = read_sheet(options.file) catch e { return stop(:unreadable, "{e}") }
  places = options.places else repairs.default_places(sheet.table)
  outcome = check(sheet, places) catch e {
    return stop(:output_lost, "the output is incomplete: {e}")
  }

  outcome.exit_code
}
