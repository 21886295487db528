// Suggests a possible table to use in place of the given one, by choosing its places and the search
// that finds its shrinkage.
import ./correlations { is_semidefinite }
import ./drafts
import ./keeping { Kept }
import ./repairs { Repair }
import ./roundings { rule_for }
import ./searches
import ./sheets { Sheet }
import ./shrinking { Shrinkage, total }
import ./triangles

// With fewer places than this, rounding would often move a correlation more than shrinking does.
const least_default_places = 4

// When something is kept, the default places are given up if they'd cost this much more shrinkage.
const percentage_point = 100

// The repair to print. `needed` is the least shrinkage without rounding, which is 0 for a possible
// table, and `asked` is the places that the user gave.
pub fn suggest(sheet: Sheet, kept: Kept, needed: Shrinkage, asked: Size?) -> Repair {
  proved require sheet.is_valid(), kept.size() == sheet.table.size()
  proved require if needed == 0 {
    is_semidefinite(sheet.table)
  } else {
    kept.allows_repair(sheet.table) and shrinking.is_enough_for(sheet.table, kept, needed)
  }

  claim result.is_best_for(sheet, kept, needed, asked)

  // Places that the user didn't choose cost less than 1 percentage point.
  claim if asked is none and kept.count() > 0 { result.shrinkage < needed + 100 }

  // A possible table is shrunk only if rounding would make it impossible.
  claim if needed == 0 {
    (result.shrinkage == 0)
      == drafts.passes_as_printed(drafts.shrink_and_print(sheet, kept, 0, result.places).csv)
  }

  // With as many places as it needs, none of its correlations changes.
  claim if needed == 0 and result.places >= sheet.table.places {
    result.changes_nothing(sheet.table)
  }

  // There's always a repair, if only the table with just the kept correlations.
  claim never panics except [triangles.numbers_are_too_long, "deep recursion"]
  claim terminates

  places = asked else max(sheet.table.places, least_default_places)
  if needed == 0 and unshrunk(sheet, kept, places) is some(repair) { return repair }
  proof if needed == 0 { keeping.no_repair_is_missed(kept, sheet.table, sheet.table) }

  start = max(needed, 1)
  if kept.count() == 0 {
    proof keeping.count_of_zero_is_nothing(kept)
    return searches.leap(sheet, places, start) else fully_shrunk(sheet, kept, places)
  }

  // Default places are given up if nothing passes short of `too_much`. But if that's beyond 100%,
  // even the repair at 100% costs less than a point, so they stay.
  too_much = needed + percentage_point
  if asked is none and too_much <= total {
    return searches.step(sheet, kept, places, start, too_much) else unrounded(sheet, kept, needed)
  }

  searches.step(sheet, kept, places, start, total) else fully_shrunk(sheet, kept, places)
}

// A possible table that's only rounded, if it's still possible. Floating point isn't asked first,
// since it can't judge a singular table.
fn unshrunk(sheet: Sheet, kept: Kept, places: Size) -> Repair? {
  proved require sheet.is_valid(), kept.size() == sheet.table.size(), is_semidefinite(sheet.table)

  repair = drafts.shrink_and_print(sheet, kept, 0, places)
  survives_rounding = drafts.passes_as_printed(repair.csv)
  proof if places >= sheet.table.places {
    repairs.unrounded_table_passes(repair, sheet, kept, sheets.parse(repair.csv).table)
  }

  if survives_rounding { return repair }
  proof {
    rule = rule_for(sheet.table.places, 0, places)
    repairs.rejected_text_settles_it(repair, sheet, kept, rule, sheets.parse(repair.csv).table)
    repairs.one_more_fails(sheet, kept, places, 0, 0)
  }

  none
}

// Shrinks by just what's needed, and has enough places to leave nothing to round.
fn unrounded(sheet: Sheet, kept: Kept, needed: Shrinkage) -> Repair {
  proved require sheet.is_valid(), shrinking.is_enough_for(sheet.table, kept, needed)
  claim result.shrinkage == needed
    and result.is_right_for(sheet, kept, needed, sheet.table.places + 4)

  proof shrinking.places_fit_in_memory(sheet.table)
  repair = drafts.shrink_and_print(sheet, kept, needed, sheet.table.places + shrinking.total_places)
  passes = drafts.passes_as_printed(repair.csv)
  proof repairs.exactly_shrunk_table_passes(repair, sheet, kept, sheets.parse(repair.csv).table)
  if not passes { panic("a table that was shrunk by enough was rejected") }
  repair
}

// Leaves just the kept correlations, which passes at any places.
fn fully_shrunk(sheet: Sheet, kept: Kept, places: Size) -> Repair {
  proved require sheet.is_valid(),
    kept.size() == sheet.table.size(),
    kept.allows_repair(sheet.table)
  claim result.shrinkage == total and result.is_right_for(sheet, kept, total, places)

  repair = drafts.shrink_and_print(sheet, kept, total, places)
  passes = drafts.passes_as_printed(repair.csv)
  proof repairs.full_shrinkage_passes(repair, sheet, kept, sheets.parse(repair.csv).table)
  if not passes {
    panic("a table with just the kept correlations was rejected")
  }

  repair
}
