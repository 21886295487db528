// The two searches for a shrinkage that survives rounding.
import ./axes { Axes }
import ./correlations { Table }
import ./drafts
import ./keeping { Kept }
import ./repairs { Repair, none_passes }
import ./roundings { Rounding }
import ./sheets { Sheet }
import ./shrinking { Shrinkage, total }
import ./witnesses { Witness }

// The search for a repair that keeps nothing. It takes a few tries, but may leap over one that
// shrinks less. It gives up when it gets to 100%.
pub fn leap(sheet: Sheet, places: Size, start: Shrinkage) -> Repair? {
  require start > 0
  proved require sheet.is_valid()

  // The repair is right however the groups of one variable each are numbered.
  claim if result is some(repair) {
    every asked: Kept {
      if asked.is_nothing(sheet.table.size()) { repair.is_right_for(sheet, asked, start, places) }
    }
  }

  kept = Kept.nothing(sheet.table.size())
  axes = Axes.new(sheet.table, kept, places)
  var shrinkage = start, stride = 1
  loop {
    invariant shrinkage >= start and 1 <= stride <= 2 * total
    invariant shrinkage == total or stride <= shrinkage
    decreases total - shrinkage

    // This skips the repairs that plainly fail, since each exact check takes a whole elimination.
    shrinkage = shrinking.guess_from(sheet.table, axes, shrinkage, places)
    if shrinkage == total { return none }
    repair = drafts.shrink_and_print(sheet, kept, shrinkage, places)
    if drafts.passes_as_printed(repair.csv) { return repair }
    shrinkage = min(shrinkage + stride, total)
    stride *= 2
  }
}

// The search for a repair that keeps something. It finds the first that passes, from `start` up to,
// but not at, `end`.
//
// If a kept group is singular, or nearly so, a repair passes only where its rounding happens to fit
// the relation among the group's variables. Those shrinkages are scattered, so each one is tried.
pub fn step(sheet: Sheet, kept: Kept, places: Size, start: Shrinkage, end: Shrinkage) -> Repair? {
  proved require sheet.is_valid(), kept.size() == sheet.table.size()
  claim if result is some(repair) {
    repair.is_right_for(sheet, kept, start, places) and repair.shrinkage < end
  }

  claim none_passes(sheet, kept, places, start, result?.shrinkage else end)

  table = sheet.table
  axes = Axes.new(table, kept, places)
  var recent = List<Witness>()
  for shrinkage in start..end {
    // A shrinkage is passed over only once its table is known to be impossible.
    invariant none_passes(sheet, kept, places, start, shrinkage)

    rounding = Rounding.new(table.places, shrinkage, places)
    if not rule_out(table, kept, rounding, axes, edit recent) {
      repair = drafts.shrink_and_print(sheet, kept, shrinkage, places)
      :impossible(weights) = drafts.verdict_on(repair.csv) else return repair
      proof repairs.rejected_text_settles_it(
        repair,
        sheet,
        kept,
        rounding.rule(),
        sheets.parse(repair.csv).table,
      )
      witnesses.remember(edit recent, Witness.new(table, kept, weights))
    }

    proof repairs.one_more_fails(sheet, kept, places, start, shrinkage)
  }

  none
}

// Whether weights can be found, without eliminating, that show the rounded table to be impossible.
fn rule_out(
  table: Table,
  kept: Kept,
  rounding: Rounding,
  axes: Axes,
  edit recent: List<Witness>,
) -> Bool {
  proved require kept.size() == table.size(), axes.are_for(table)
  proved require every witness in recent { witness.is_for(table, kept) }
  claim every witness in recent { witness.is_for(table, kept) }
  claim if result { witnesses.is_impossible(table, kept, rounding.rule()) }

  if recent.any(witness => witness.refutes(table, kept, rounding)) { return true }
  guess = Witness.new(table, kept, axes.weights_against(table, rounding) else return false)
  if not guess.refutes(table, kept, rounding) { return false }
  witnesses.remember(edit recent, guess)
  true
}
