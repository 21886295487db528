// Suggests a possible table to use in place of the given one, by choosing its places and the search
// that finds its shrinkage.
import ./correlations { Table, is_semidefinite }
import ./drafts
import ./keeping { Kept }
import ./repairs { Repair, none_passes }
import ./roundings { rule_for }
import ./searches
import ./sheets { Sheet }
import ./shrinking { Shrinkage, total }
import ./triangles

// With fewer places than this, rounding would often move a correlation more than shrinking does.
const least_default_places = 4

// When something is kept, the default places are given up if they'd cost this much more shrinkage.
const percentage_point = 100

fn default_places(table: Table) -> Size { max(table.places, least_default_places) }

// The repair for an impossible table, given the shrinkage that's needed without rounding.
pub fn suggest(sheet: Sheet, kept: Kept, needed: Shrinkage, asked: Size?) -> Repair {
  require needed > 0
  proved require sheet.is_valid(),
    kept.size() == sheet.table.size(),
    kept.allows_repair(sheet.table)
  proved require shrinking.is_enough_for(sheet.table, kept, needed)
  claim result.is_best_for(sheet, kept, needed, asked)

  // Places that the user didn't choose cost less than 1 percentage point.
  claim if asked is none and kept.count() > 0 { result.shrinkage < needed + 100 }

  // There's always a repair, if only the table with just the kept correlations.
  claim never panics except [triangles.numbers_are_too_long, "deep recursion"]
  claim terminates

  places = asked else default_places(sheet.table)
  too_much = needed + percentage_point
  if asked is not none or kept.count() == 0 or too_much > total {
    return repair_at(sheet, kept, needed, places)
  }

  searches.first_to_pass(sheet, kept, places, needed, too_much)
    else unrounded_repair(sheet, kept, needed)
}

// The repair for a table that's possible already, which is the table itself unless rounding would
// make it impossible.
pub fn restate(sheet: Sheet, kept: Kept, asked: Size?) -> Repair {
  proved require sheet.is_valid(), kept.size() == sheet.table.size(), is_semidefinite(sheet.table)
  claim result.is_best_for(sheet, kept, 0, asked)
  claim (result.shrinkage == 0)
    == drafts.passes_as_printed(drafts.shrink_and_print(sheet, kept, 0, result.places).csv)

  // With as many places as the table needs, no correlation changes.
  claim if result.places >= sheet.table.places { result.changes_nothing(sheet.table) }

  claim never panics except [triangles.numbers_are_too_long, "deep recursion"]
  claim terminates

  // Floating point isn't asked first, since it can't judge a singular table.
  places = asked else default_places(sheet.table)
  unshrunk = drafts.shrink_and_print(sheet, kept, 0, places)
  survives_rounding = drafts.passes_as_printed(unshrunk.csv)
  proof if places >= sheet.table.places {
    repairs.unrounded_table_passes(unshrunk, sheet, kept, sheets.parse(unshrunk.csv).table)
  }

  if survives_rounding { return unshrunk }
  proof {
    keeping.no_repair_is_missed(kept, sheet.table, sheet.table)
    rule = rule_for(sheet.table.places, 0, places)
    repairs.rejected_text_settles_it(unshrunk, sheet, kept, rule, sheets.parse(unshrunk.csv).table)
    repairs.one_more_fails(sheet, kept, places, 0, 0)
  }

  repair_at(sheet, kept, 1, places)
}

// Starts from the shrinkage that's needed without rounding, and adds more until the text passes.
fn repair_at(sheet: Sheet, kept: Kept, needed: Shrinkage, places: Size) -> Repair {
  require needed > 0
  proved require sheet.is_valid(),
    kept.size() == sheet.table.size(),
    kept.allows_repair(sheet.table)
  claim result.is_right_for(sheet, kept, needed, places)
  claim if kept.count() > 0 { none_passes(sheet, kept, places, needed, result.shrinkage) }

  if kept.count() == 0 { return searches.leap_to_repair(sheet, kept, needed, places) }
  searches.first_to_pass(sheet, kept, places, needed, total)
    else searches.leap_to_repair(sheet, kept, total, places)
}

// Shrinks by just what's needed, and has enough places to leave nothing to round.
fn unrounded_repair(sheet: Sheet, kept: Kept, needed: Shrinkage) -> Repair {
  proved require sheet.is_valid(), shrinking.is_enough_for(sheet.table, kept, needed)
  claim result.shrinkage == needed
    and result.is_right_for(sheet, kept, needed, sheet.table.places + 4)

  proof shrinking.places_fit_in_memory(sheet.table)
  repair = drafts.shrink_and_print(sheet, kept, needed, sheet.table.places + shrinking.total_places)
  passes = drafts.passes_as_printed(repair.csv)
  proof repairs.exactly_shrunk_table_passes(repair, sheet, kept, sheets.parse(repair.csv).table)
  if not passes { panic("a table that was shrunk by enough was rejected") }
  repair
}
