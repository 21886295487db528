// The two searches for a shrinkage that survives rounding.
import ./axes { Axes }
import ./correlations { Table }
import ./drafts
import ./estimates
import ./keeping { Kept }
import ./repairs { Repair, none_passes }
import ./roundings { Rounding }
import ./sheets { Sheet }
import ./shrinking { Shrinkage, total }
import ./witnesses { Witness }

// Finds a repair in a few tries, but may leap over one that shrinks less.
pub fn leap_to_repair(sheet: Sheet, kept: Kept, needed: Shrinkage, places: Size) -> Repair {
  require needed > 0
  proved require sheet.is_valid(),
    kept.size() == sheet.table.size(),
    kept.allows_repair(sheet.table)
  claim result.is_right_for(sheet, kept, needed, places)

  var shrinkage = needed, stride = 1
  loop {
    invariant shrinkage >= needed and 1 <= stride <= 2 * total
    invariant shrinkage == total or stride <= shrinkage
    decreases total - shrinkage

    shrinkage = next_worth_trying(sheet.table, kept, shrinkage, places)
    repair = drafts.shrink_and_print(sheet, kept, shrinkage, places)
    if drafts.passes_as_printed(repair.csv) { return repair }
    proof if shrinkage == total {
      repairs.full_shrinkage_passes(repair, sheet, kept, sheets.parse(repair.csv).table)
    }

    if shrinkage == total {
      panic("a table with just the kept correlations was rejected")
    }

    shrinkage = min(shrinkage + stride, total)
    stride *= 2
  }
}

// Skips the repairs that plainly fail, since each exact check takes a whole elimination.
fn next_worth_trying(table: Table, kept: Kept, from: Shrinkage, places: Size) -> Shrinkage {
  require from > 0
  proved require kept.size() == table.size(), table.has_unit_diagonal()
  claim result >= from

  shrinking.search(from - 1, from, shrinkage => looks_possible(table, kept, shrinkage, places))
}

fn looks_possible(table: Table, kept: Kept, shrinkage: Shrinkage, places: Size) -> Bool {
  proved require kept.size() == table.size(), table.has_unit_diagonal()

  estimates.looks_possible(Table.of(drafts.rounded(table, kept, shrinkage, places)))
}

// If a kept group is singular, or nearly so, a repair passes only where its rounding happens to fit
// the relation among the group's variables. Those shrinkages are scattered, so each one is tried.
pub fn first_to_pass(
  sheet: Sheet,
  kept: Kept,
  places: Size,
  start: Shrinkage,
  end: Shrinkage,
) -> Repair? {
  proved require sheet.is_valid(), kept.size() == sheet.table.size()
  claim if result is some(repair) {
    repair.is_right_for(sheet, kept, start, places) and repair.shrinkage < end
  }

  claim none_passes(sheet, kept, places, start, result?.shrinkage else end)

  table = sheet.table
  axes = Axes.new(table, kept, places)
  var recent = List<Witness>()
  for shrinkage in start..end {
    // A shrinkage is passed over only once its table is known to be impossible.
    invariant none_passes(sheet, kept, places, start, shrinkage)

    rounding = Rounding.new(table.places, shrinkage, places)
    if not rule_out(table, kept, rounding, axes, edit recent) {
      repair = drafts.shrink_and_print(sheet, kept, shrinkage, places)
      :impossible(weights) = drafts.verdict_on(repair.csv) else return repair
      proof repairs.rejected_text_settles_it(
        repair,
        sheet,
        kept,
        rounding.rule(),
        sheets.parse(repair.csv).table,
      )
      witnesses.remember(edit recent, Witness.new(table, kept, weights))
    }

    proof repairs.one_more_fails(sheet, kept, places, start, shrinkage)
  }

  none
}

// Whether weights can be found, without eliminating, that show the rounded table to be impossible.
fn rule_out(
  table: Table,
  kept: Kept,
  rounding: Rounding,
  axes: Axes,
  edit recent: List<Witness>,
) -> Bool {
  proved require kept.size() == table.size(), axes.are_for(table)
  proved require every witness in recent { witness.is_for(table, kept) }
  claim every witness in recent { witness.is_for(table, kept) }
  claim if result { witnesses.is_impossible(table, kept, rounding.rule()) }

  if recent.any(witness => witness.refutes(table, kept, rounding)) { return true }
  guess = Witness.new(table, kept, axes.weights_against(table, rounding) else return false)
  if not guess.refutes(table, kept, rounding) { return false }
  witnesses.remember(edit recent, guess)
  true
}
