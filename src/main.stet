// corrcheck [--places N] [--keep NAMES... | --doubt NAMES... | --suspects] [--repair-only] [FILE]
//
// Reads a table of correlations, and says whether any real data could have them.
import big { Integer }
import cli
import io
import system
import unix { Stderr }
import ./correlations { Table, are_against, is_semidefinite }
import ./elimination
import ./evidence { Evidence }
import ./grids { grid_of }
import ./keeping { Kept }
import ./repairs { Repair }
import ./report
import ./requests { Request }
import ./sheets { Sheet }
import ./shrinking
import ./suggestions
import ./suspects
import ./triangles

// Decides exactly whether a table of correlations is possible. It reads FILE or standard input, and
// exits with 0 if the table is possible, 1 if it's impossible, and 2 if it can't be read.
data Options {
  file: cli.FileOrDash?,
  // a repair gets 4 or more decimal places, to suit the table, unless you ask for N
  places: Size?,
  // keep the correlations among these comma-separated variables, as one group
  keep: List<Text>,
  // keep every correlation that involves none of these comma-separated variables
  doubt: List<Text>,
  // list each variable that --doubt could name alone, in place of a repair
  suspects: Bool,
  // print just the repair, even for a possible table, and all else on standard error
  repair_only: Bool,
}
  where not (repair_only and suspects), "--repair-only and --suspects can't be used together",
    Int(keep.size > 0) + Int(doubt.size > 0) + Int(suspects) <= 1,
    "--keep, --doubt and --suspects can't be used together"

Options is cli.Cli {
  file as "FILE", places as "--places N", keep as "--keep NAMES", doubt as "--doubt NAMES"
}

table Outcome | exit_code: u8 {
  possible    | 0
  impossible  | 1
  refused     | 2  // The table can't be read, or a list of names can't be used.
  output_lost | 3
}

// What standard output is for. The rest of the report goes to standard error.
type Output = whole_report | repair_only

// Prints any part of the report but a repair's table.
fn Output.tell(self, words: Str) {
  match self {
    :whole_report => io.write_stdout(words)
    // The table is what was asked for, so it's printed even if nobody is reading these.
    :repair_only => _ = Stderr.write(words)
  }
}

// All that's been written to standard error, apart from the reason for stopping.
spec fn told() -> [u8] { Stderr.write.calls.flat_map(call => call.args.bytes) }

// Whether just these words and this table have been printed, each where it belongs.
spec fn Output.has_printed(self, words: [u8], csv: [u8]) -> Bool {
  match self {
    :whole_report => io.printed() == words + csv and told() == ""
    :repair_only => io.printed() == csv and told() == words
  }
}

fn read_sheet(file: cli.FileOrDash?) -> Sheet {
  claim if succeeds {
    result.is_valid() and any io.Reader.read_all(_) returned bytes {
      grid_of(bytes).holds(result.table) and grid_of(bytes).has_names(result.names)
    }
  }

  claim every io.Reader.read_all(_) returned bytes {
    succeeds == (is_utf8(bytes) and grids.is_readable(bytes))
  }

  // It reads once, and doesn't give up without trying.
  claim io.Reader.read_all.calls.size <= 1
  claim io.reader_or_stdin failed or io.Reader.read_all called

  bytes = io.reader_or_stdin(file?.path()).read_all()
  text = bytes.utf8() else fail sheets.Unreadable { line: none, reason: "the text isn't UTF-8" }
  sheets.parse(text)
}

fn request_in(options: Options, names: [Text]) -> Request {
  claim if options.keep.size > 0 {
    fails or result.has_lists and requests.keeps_within(result.kept, options.keep, names)
  } else if options.doubt.size > 0 {
    fails or result.has_lists and requests.keeps_all_but(result.kept, options.doubt, names)
  } else {
    succeeds and not result.has_lists and result.kept.is_nothing(names.size)
  }

  claim if succeeds { result.wants_suspects == options.suspects }

  kept = if not options.keep.is_empty() {
    requests.keep(options.keep, names)
  } else if not options.doubt.is_empty() {
    requests.doubt(options.doubt, names)
  } else {
    Kept.nothing(names.size)
  }

  has_lists = not options.keep.is_empty() or not options.doubt.is_empty()
  Request { kept, has_lists, wants_suspects: options.suspects }
}

fn check(sheet: Sheet, request: Request, places: Size?, output: Output) -> Outcome {
  spec kept = request.kept
  proved require sheet.is_valid(), request.kept.size() == sheet.table.size()
  claim if succeeds {
    result == if is_semidefinite(sheet.table) { :possible } else { :impossible }
  }

  // Only lost output keeps it from a verdict.
  claim fails == (io.write_stdout failed)

  // A lone table is written all at once, so not even a panic can leave a part of it.
  claim if output is :repair_only { io.write_stdout.calls.size <= 1 }

  claim if succeeds and result is :possible and output is :whole_report {
    io.printed() is some(page) and page.starts_with("Possible: ") and told() == ""
  }

  // A possible table's repair is never shrunk without saying so.
  claim if succeeds and result is :possible and output is :repair_only {
    last report.possible returned verdict
      and last suggestions.suggest(_, kept, 0, _) returned repair
      and repair.is_best_for(sheet, kept, 0, places)
      and (repair.places < sheet.table.places or repair.changes_nothing(sheet.table))
      and io.printed() == repair.csv
      and if repair.shrinkage == 0 {
        told() == verdict
      } else {
        told() == verdict + report.spoiled_by_rounding + report.repair_heading(repair)
      }
  }

  // A rejection prints its evidence, the least shrinkage and a repair, and nothing else, so long as
  // what's kept leaves room for a repair. Keeping nothing always does.
  claim if succeeds
      and result is :impossible
      and not request.wants_suspects
      and (kept.is_nothing(sheet.table.size()) or kept.allows_repair(sheet.table)) {
    last evidence.simplest returned found
      and evidence.refutes(found, sheet.table)
      and last shrinking.least_needed returned needed
      and needed > 0
      and shrinking.is_least_for(sheet.table, kept, needed)
      and last suggestions.suggest returned repair
      and repair.is_best_for(sheet, kept, needed, places)
      and output.has_printed(
        report.impossible(sheet.names, found)
          + report.shrinkage(request, needed)
          + report.repair_heading(repair),
        repair.csv,
      )
  }

  // If there's no room, it prints weights that show that from kept correlations alone.
  claim if succeeds
      and result is :impossible
      and not request.wants_suspects
      and not kept.allows_repair(sheet.table) {
    last Kept.first_conflict returned some(conflict)
      and conflict.is_among(sheet.table, kept)
      and last evidence.simplest returned found
      and evidence.refutes(found, conflict.table)
      and output.has_printed(
        report.impossible(conflict.names(sheet.names), found) + report.no_repair,
        "",
      )
  }

  // Or it prints its evidence and all the suspects.
  claim if succeeds and result is :impossible and request.wants_suspects {
    last evidence.simplest returned found
      and evidence.refutes(found, sheet.table)
      and last suspects.find returned listed
      and suspects.are_all_for(sheet.table, listed)
      and output.has_printed(
        report.impossible(sheet.names, found) + report.suspect_list(sheet.names, listed),
        "",
      )
  }

  claim never panics except [triangles.numbers_are_too_long, "deep recursion"]

  match elimination.decide(sheet.table) {
    :possible(rank) => {
      output.tell(report.possible(sheet.table.size(), rank))
      if output is :repair_only { repair_possible(sheet, request.kept, places, output) }
      :possible
    }
    :impossible(weights) => {
      if request.wants_suspects {
        list_suspects(sheet, weights, output)
      } else {
        repair_impossible(sheet, weights, request, places, output)
      }

      :impossible
    }
  }
}

fn repair_possible(sheet: Sheet, kept: Kept, places: Size?, output: Output) {
  proved require sheet.is_valid(), is_semidefinite(sheet.table), kept.size() == sheet.table.size()

  repair = suggestions.suggest(sheet, kept, 0, places)
  if repair.shrinkage > 0 {
    output.tell(report.spoiled_by_rounding + report.repair_heading(repair))
  }

  io.write_stdout(repair.csv)
}

spec fn is_refuted(sheet: Sheet, weights: [Integer]) -> Bool {
  sheet.is_valid() and not is_semidefinite(sheet.table) and are_against(weights, sheet.table)
}

// Each part is printed as soon as it's known, since the later ones take longer on a large table.
fn repair_impossible(
  sheet: Sheet,
  weights: [Integer],
  request: Request,
  places: Size?,
  output: Output,
) {
  proved require is_refuted(sheet, weights), request.kept.size() == sheet.table.size()

  kept = request.kept
  proof if kept.is_nothing(sheet.table.size()) { keeping.diagonal_allows_repair(kept, sheet.table) }
  if kept.first_conflict(sheet.table) is some(conflict) {
    _ = print_evidence(conflict.names(sheet.names), conflict.table, conflict.weights, output)
    output.tell(report.no_repair)
    return
  }

  _ = print_evidence(sheet.names, sheet.table, weights, output)
  needed = shrinking.least_needed(sheet.table, kept)
  output.tell(report.shrinkage(request, needed))
  print_repair(suggestions.suggest(sheet, kept, needed, places), output)
}

fn list_suspects(sheet: Sheet, weights: [Integer], output: Output) {
  proved require is_refuted(sheet, weights)

  found = print_evidence(sheet.names, sheet.table, weights, output)
  output.tell(report.suspect_list(sheet.names, suspects.find(sheet.table, found.weights)))
}

fn print_evidence(names: [Text], table: Table, weights: [Integer], output: Output) -> Evidence {
  proved require are_against(weights, table), names.size == table.size()
  claim if succeeds {
    last evidence.simplest returned found
      and identical(found, result)
      and evidence.refutes(found, table)
      and output.has_printed(report.impossible(names, found), "")
  }

  shown = evidence.simplest(table, weights)
  output.tell(report.impossible(names, shown))
  shown
}

fn print_repair(repair: Repair, output: Output) {
  heading = report.repair_heading(repair)
  match output {
    :whole_report => io.write_stdout(heading + repair.csv)
    :repair_only => {
      output.tell(heading)
      io.write_stdout(repair.csv)
    }
  }
}

// Prints the message on standard error, with any control characters escaped.
fn stop(outcome: Outcome, message: Str) -> u8 {
  io.report(outcome.exit_code, "corrcheck: {system.unquoted_line(message)}")
}

fn main() -> u8 {
  // The table that's checked is the one that was read, and the exit code is its verdict.
  claim before check(sheet, _, _, _) { last read_sheet returned read and identical(read, sheet) }
  claim check.calls.size <= 1
  claim before check(sheet, request, _, _) {
    last request_in(_, names) returned asked and identical(asked, request) and names == sheet.names
  }

  claim before check(_, _, places, output) {
    last cli.read<Options> returned options
      and options.places == places
      and options.repair_only == (output is :repair_only)
  }

  claim every read_sheet(_) returned sheet {
    if request_in failed {
      result == 2 and check never called
    } else if check failed {
      result == 3
    } else {
      result == if is_semidefinite(sheet.table) { 0 } else { 1 }
    }
  }

  claim if read_sheet failed { result == 2 }

  // Unless the options stop it, a table is read, and then checked.
  claim cli.read failed or read_sheet called
  claim after read_sheet(_) returned _ { request_in called }
  claim after request_in(_, _) returned _ { check called }

  claim never panics except [triangles.numbers_are_too_long, "deep recursion"]
  claim never uses Stdout except [check, cli.read, cli.report]

  options = cli.read<Options>("corrcheck") catch e { return cli.report(e) }
  sheet = read_sheet(options.file) catch e { return stop(:refused, "{e}") }
  request = request_in(options, sheet.names) catch e { return stop(:refused, "{e}") }
  output: Output = if options.repair_only { :repair_only } else { :whole_report }
  outcome = check(sheet, request, options.places, output) catch e {
    return stop(:output_lost, "the output is incomplete: {e}")
  }

  outcome.exit_code
}
