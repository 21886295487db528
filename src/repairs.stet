// Suggests a possible table to use in place of the given one. Rounding can make any table
// impossible, so a repair is judged by its printed text, and by nothing else.
import big
import ./axes { Axes }
import ./correlations { Table, is_semidefinite }
import ./decimals { Exact, Number, written }
import ./elimination
import ./estimates
import ./grids { grid_of }
import ./keeping { Kept }
import ./roundings { Rounding, Rule, rule_for }
import ./sheets { Printout, Sheet }
import ./shrinking { Shrinkage, total }
import ./triangles
import ./witnesses { Witness }

part proofs/repairs

// With fewer places than this, rounding would often move a correlation more than shrinking does.
const least_default_places = 4

// When something is kept, the default places are given up if they'd cost this much more shrinkage.
const percentage_point = 100

pub data Repair { shrinkage: Shrinkage, places: Size, csv: Text }

fn default_places(table: Table) -> Size { max(table.places, least_default_places) }

// Whether the repair is right, and has the places and the shrinkage that it should. `asked` is the
// places that the user gave.
pub spec fn Repair.is_best_for(
  self,
  sheet: Sheet,
  kept: Kept,
  needed: Shrinkage,
  asked: Size?,
) -> Bool {
  opaque

  usual: Size = asked else max(sheet.table.places, 4)
  @is_right_for(sheet, kept, needed, @places)
    and (kept.count() == 0 or none_passes(sheet, kept, @places, needed, @shrinkage))
    and if kept.count() == 0 or asked is not none {
      @places == usual
    } else {
      @places == usual and @shrinkage < needed + 100
        or none_passes(sheet, kept, usual, needed, needed + 100)
          and @places == sheet.table.places + 4
          and @shrinkage == needed
    }
}

// Whether the repair passes if it's fed back, is what it says it is, and strengthens nothing.
pub spec fn Repair.is_right_for(
  self,
  sheet: Sheet,
  kept: Kept,
  needed: Shrinkage,
  places: Size,
) -> Bool {
  opaque

  (sheets.parse(@csv) catch _ { none }) is some(read_back)
    and is_semidefinite(read_back.table)
    and @shrinkage >= needed
    and @places == places
    and @is_made_from(sheet, kept)
    and @only_weakens(sheet.table)
}

// Whether no repair at these places passes with a shrinkage from `start` up to, but not at, `end`.
pub spec fn none_passes(sheet: Sheet, kept: Kept, places: Size, start: Int, end: Int) -> Bool {
  opaque

  every other: Repair {
    every read_back: Table {
      if start <= other.shrinkage < end
          and other.places == places
          and other.reads_as(read_back, sheet, kept) {
        not is_semidefinite(read_back)
      }
    }
  }
}

// Whether the repair is what it says it is, and its text holds this table.
pub spec fn Repair.reads_as(self, read_back: Table, sheet: Sheet, kept: Kept) -> Bool {
  @is_made_from(sheet, kept) and grid_of(@csv).holds(read_back)
}

// Whether the repair's text has the sheet's names, and each of its correlations kept, or else
// shrunk and rounded just as the repair says.
pub spec fn Repair.is_made_from(self, sheet: Sheet, kept: Kept) -> Bool {
  grid = grid_of(@csv)
  grid.has_names(sheet.names)
    and kept.size() == sheet.names.size
    and every i in 0..sheet.names.size {
      every j in 0..sheet.names.size {
        written(grid.number(i, j)) is some(printed)
          and is_repaired(printed, sheet.table.exact(i, j), kept.has(i, j), @shrinkage, @places)
      }
    }
}

pub spec fn is_repaired(
  printed: Exact,
  given: Exact,
  is_kept: Bool,
  shrinkage: Int,
  places: Int,
) -> Bool {
  if is_kept {
    decimals.is_same(given, printed) and decimals.has_at_least(printed, places)
  } else {
    printed.places == places and is_shrunk_and_rounded(printed, given, shrinkage)
  }
}

pub spec fn is_shrunk_and_rounded(printed: Exact, given: Exact, shrinkage: Int) -> Bool {
  big.is_rounded_quotient(
    printed.units,
    given.units * big.power(10, printed.places) * (10_000 - shrinkage),
    big.power(10, given.places) * 10_000,
    :down,
  )
}

// Whether every number in the repair's text lies between 0 and the table's.
pub spec fn Repair.only_weakens(self, table: Table) -> Bool {
  every i in 0..table.size() {
    every j in 0..table.size() {
      written(grid_of(@csv).number(i, j)) is some(printed) and is_weaker(printed, table.exact(i, j))
    }
  }
}

pub spec fn is_weaker(printed: Exact, given: Exact) -> Bool {
  roundings.is_between_zero_and(
    printed.units * big.power(10, given.places),
    given.units * big.power(10, printed.places),
  )
}

// Whether every number in the repair's text is exactly the table's.
pub spec fn Repair.changes_nothing(self, table: Table) -> Bool {
  every i in 0..table.size() {
    every j in 0..table.size() {
      decimals.spells(grid_of(@csv).number(i, j), table.exact(i, j))
    }
  }
}

// The repair for an impossible table, given the shrinkage that's needed without rounding.
pub fn suggest(sheet: Sheet, kept: Kept, needed: Shrinkage, asked: Size?) -> Repair {
  require needed > 0
  proved require sheet.is_valid(),
    kept.size() == sheet.table.size(),
    kept.allows_repair(sheet.table)
  proved require shrinking.is_enough_for(sheet.table, kept, needed)
  claim result.is_best_for(sheet, kept, needed, asked)

  // Places that the user didn't choose cost less than 1 percentage point.
  claim if asked is none and kept.count() > 0 { result.shrinkage < needed + 100 }

  // There's always a repair, if only the table with just the kept correlations.
  claim never panics except [triangles.numbers_are_too_long, "deep recursion"]
  claim terminates

  places = asked else default_places(sheet.table)
  too_much = needed + percentage_point
  if asked is not none or kept.count() == 0 or too_much > total {
    return repair_at(sheet, kept, needed, places)
  }

  first_to_pass(sheet, kept, places, needed, too_much) else unrounded_repair(sheet, kept, needed)
}

// Shrinks by just what's needed, and has enough places to leave nothing to round.
fn unrounded_repair(sheet: Sheet, kept: Kept, needed: Shrinkage) -> Repair {
  proved require sheet.is_valid(), shrinking.is_enough_for(sheet.table, kept, needed)
  claim result.shrinkage == needed
    and result.is_right_for(sheet, kept, needed, sheet.table.places + 4)

  proof shrinking.places_fit_in_memory(sheet.table)
  repair = shrink_and_print(sheet, kept, needed, sheet.table.places + shrinking.total_places)
  passes = passes_as_printed(repair.csv)
  proof exactly_shrunk_table_passes(repair, sheet, kept, sheets.parse(repair.csv).table)
  if not passes { panic("a table that was shrunk by enough was rejected") }
  repair
}

// Starts from the shrinkage that's needed without rounding, and adds more until the text passes.
fn repair_at(sheet: Sheet, kept: Kept, needed: Shrinkage, places: Size) -> Repair {
  require needed > 0
  proved require sheet.is_valid(),
    kept.size() == sheet.table.size(),
    kept.allows_repair(sheet.table)
  claim result.is_right_for(sheet, kept, needed, places)
  claim if kept.count() > 0 { none_passes(sheet, kept, places, needed, result.shrinkage) }

  if kept.count() == 0 { return leap_to_repair(sheet, kept, needed, places) }
  first_to_pass(sheet, kept, places, needed, total) else leap_to_repair(sheet, kept, total, places)
}

// Finds a repair in a few tries, but may leap over one that shrinks less.
fn leap_to_repair(sheet: Sheet, kept: Kept, needed: Shrinkage, places: Size) -> Repair {
  require needed > 0
  proved require sheet.is_valid(),
    kept.size() == sheet.table.size(),
    kept.allows_repair(sheet.table)
  claim result.is_right_for(sheet, kept, needed, places)

  var shrinkage = needed, stride = 1
  loop {
    invariant shrinkage >= needed and 1 <= stride <= 2 * total
    invariant shrinkage == total or stride <= shrinkage
    decreases total - shrinkage

    shrinkage = next_worth_trying(sheet.table, kept, shrinkage, places)
    repair = shrink_and_print(sheet, kept, shrinkage, places)
    if passes_as_printed(repair.csv) { return repair }
    proof if shrinkage == total {
      full_shrinkage_passes(repair, sheet, kept, sheets.parse(repair.csv).table)
    }

    if shrinkage == total {
      panic("a table with just the kept correlations was rejected")
    }

    shrinkage = min(shrinkage + stride, total)
    stride *= 2
  }
}

// The repair for a table that's possible already, which is the table itself unless rounding would
// make it impossible.
pub fn restate(sheet: Sheet, kept: Kept, asked: Size?) -> Repair {
  proved require sheet.is_valid(), kept.size() == sheet.table.size(), is_semidefinite(sheet.table)
  claim result.is_best_for(sheet, kept, 0, asked)
  claim (result.shrinkage == 0)
    == passes_as_printed(shrink_and_print(sheet, kept, 0, result.places).csv)

  // With as many places as the table needs, no correlation changes.
  claim if result.places >= sheet.table.places { result.changes_nothing(sheet.table) }

  claim never panics except [triangles.numbers_are_too_long, "deep recursion"]
  claim terminates

  // Floating point isn't asked first, since it can't judge a singular table.
  places = asked else default_places(sheet.table)
  unshrunk = shrink_and_print(sheet, kept, 0, places)
  survives_rounding = passes_as_printed(unshrunk.csv)
  proof if places >= sheet.table.places {
    unrounded_table_passes(unshrunk, sheet, kept, sheets.parse(unshrunk.csv).table)
  }

  if survives_rounding { return unshrunk }
  proof {
    keeping.no_repair_is_missed(kept, sheet.table, sheet.table)
    rule = rule_for(sheet.table.places, 0, places)
    rejected_text_settles_it(unshrunk, sheet, kept, rule, sheets.parse(unshrunk.csv).table)
    one_more_fails(sheet, kept, places, 0, 0)
  }

  repair_at(sheet, kept, 1, places)
}

// If a kept group is singular, or nearly so, a repair passes only where its rounding happens to fit
// the relation among the group's variables. Those shrinkages are scattered, so each one is tried.
fn first_to_pass(
  sheet: Sheet,
  kept: Kept,
  places: Size,
  start: Shrinkage,
  end: Shrinkage,
) -> Repair? {
  proved require sheet.is_valid(), kept.size() == sheet.table.size()
  claim if result is some(repair) {
    repair.is_right_for(sheet, kept, start, places) and repair.shrinkage < end
  }

  claim none_passes(sheet, kept, places, start, result?.shrinkage else end)

  table = sheet.table
  axes = Axes.new(table, kept, places)
  var recent = List<Witness>()
  for shrinkage in start..end {
    // A shrinkage is passed over only once its table is known to be impossible.
    invariant none_passes(sheet, kept, places, start, shrinkage)

    rounding = Rounding.new(table.places, shrinkage, places)
    if not rule_out(table, kept, rounding, axes, edit recent) {
      repair = shrink_and_print(sheet, kept, shrinkage, places)
      :impossible(weights) = verdict_on(repair.csv) else return repair
      proof rejected_text_settles_it(
        repair,
        sheet,
        kept,
        rounding.rule(),
        sheets.parse(repair.csv).table,
      )
      witnesses.remember(edit recent, Witness.new(table, kept, weights))
    }

    proof one_more_fails(sheet, kept, places, start, shrinkage)
  }

  none
}

// Whether weights can be found, without eliminating, that show the rounded table to be impossible.
fn rule_out(
  table: Table,
  kept: Kept,
  rounding: Rounding,
  axes: Axes,
  edit recent: List<Witness>,
) -> Bool {
  proved require kept.size() == table.size(), axes.are_for(table)
  proved require every witness in recent { witness.is_for(table, kept) }
  claim every witness in recent { witness.is_for(table, kept) }
  claim if result { witnesses.is_impossible(table, kept, rounding.rule()) }

  if recent.any(witness => witness.refutes(table, kept, rounding)) { return true }
  guess = Witness.new(table, kept, axes.weights_against(table, rounding) else return false)
  if not guess.refutes(table, kept, rounding) { return false }
  witnesses.remember(edit recent, guess)
  true
}

fn shrink_and_print(sheet: Sheet, kept: Kept, shrinkage: Shrinkage, places: Size) -> Repair {
  proved require sheet.is_valid(), kept.size() == sheet.table.size()
  claim result.shrinkage == shrinkage and result.places == places and grids.is_readable(result.csv)
  claim result.is_made_from(sheet, kept) and result.only_weakens(sheet.table)

  printout = Printout {
    names: sheet.names,
    triangle: rounded(sheet.table, kept, shrinkage, places),
  }

  repair = Repair { shrinkage, places, csv: sheets.to_csv(printout) }
  proof text_has_rounded_table(repair, sheet, kept, printout)
  repair
}

// Skips the repairs that plainly fail, since each exact check takes a whole elimination.
fn next_worth_trying(table: Table, kept: Kept, from: Shrinkage, places: Size) -> Shrinkage {
  require from > 0
  proved require kept.size() == table.size(), table.has_unit_diagonal()
  claim result >= from

  shrinking.search(from - 1, from, shrinkage => looks_possible(table, kept, shrinkage, places))
}

fn looks_possible(table: Table, kept: Kept, shrinkage: Shrinkage, places: Size) -> Bool {
  proved require kept.size() == table.size(), table.has_unit_diagonal()

  estimates.looks_possible(Table.of(rounded(table, kept, shrinkage, places)))
}

pub fn passes_as_printed(csv: Str) -> Bool {
  proved require grids.is_readable(csv)
  claim result == is_semidefinite(sheets.parse(csv).table)

  verdict_on(csv) is :possible(_)
}

// Treats the text just as the command would if it were given it.
fn verdict_on(csv: Str) -> elimination.Verdict {
  proved require grids.is_readable(csv)
  claim (result is :possible(_)) == is_semidefinite(sheets.parse(csv).table)
  claim if result is :impossible(weights) { weights.size == grid_of(csv).size() }

  sheet = sheets.parse(csv) catch _ { panic("a repair couldn't be read back") }
  elimination.decide(sheet.table)
}

// The repair's lower triangle.
fn rounded(table: Table, kept: Kept, shrinkage: Shrinkage, places: Size) -> List<List<Number>> {
  proved require kept.size() == table.size(), table.has_unit_diagonal()
  claim result.size == table.size() and every i, row in result { row.size == i + 1 }
  claim every i in 0..table.size() {
    every j in 0..=i {
      is_repaired(result[i][j].exact(), table.exact(i, j), kept.has(i, j), shrinkage, places)
        and is_weaker(result[i][j].exact(), table.exact(i, j))
    }
  }

  rounding = Rounding.new(table.places, shrinkage, places)
  List.filled_by(table.size(), i => List.filled_by(i + 1, j => {
    printed = if i == j {
      Number { units: rounding.new_unit, places }
    } else if kept.has(i, j) {
      Number { units: table.at(i, j), places: table.places }.with_at_least(places)
    } else {
      Number { units: rounding.apply(table.at(i, j)), places }
    }

    proof decimals.compare_at(table.exact(i, j), printed.exact(), table.places + printed.places)
    prove is_repaired(printed.exact(), table.exact(i, j), kept.has(i, j), shrinkage, places)
    prove is_weaker(printed.exact(), table.exact(i, j))
    printed
  }))
}
