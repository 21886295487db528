// What makes a repair right, for the claims in suggestions.stet and the modules that it uses.
import big
import ./correlations { Table, is_semidefinite }
import ./decimals { Exact, written }
import ./grids { grid_of }
import ./keeping { Kept }
import ./roundings { Rule, rule_for }
import ./sheets { Printout, Sheet }
import ./shrinking { Shrinkage, total }
import ./witnesses

part proofs/repairs

pub data Repair { shrinkage: Shrinkage, places: Size, csv: Text }

// Whether the repair is right, and has the places and the shrinkage that it should. `asked` is the
// places that the user gave.
pub spec fn Repair.is_best_for(
  self,
  sheet: Sheet,
  kept: Kept,
  needed: Shrinkage,
  asked: Size?,
) -> Bool {
  opaque

  usual: Size = asked else max(sheet.table.places, 4)
  @is_right_for(sheet, kept, needed, @places)
    and (kept.count() == 0 or none_passes(sheet, kept, @places, needed, @shrinkage))
    and if kept.count() == 0 or asked is not none {
      @places == usual
    } else {
      @places == usual and @shrinkage < needed + 100
        or none_passes(sheet, kept, usual, needed, needed + 100)
          and @places == sheet.table.places + 4
          and @shrinkage == needed
    }
}

// Whether the repair passes if it's fed back, is what it says it is, and strengthens nothing.
pub spec fn Repair.is_right_for(
  self,
  sheet: Sheet,
  kept: Kept,
  needed: Shrinkage,
  places: Size,
) -> Bool {
  opaque

  (sheets.parse(@csv) catch _ { none }) is some(read_back)
    and is_semidefinite(read_back.table)
    and @shrinkage >= needed
    and @places == places
    and @is_made_from(sheet, kept)
    and @only_weakens(sheet.table)
}

// Whether no repair at these places passes with a shrinkage from `start` up to, but not at, `end`.
pub spec fn none_passes(sheet: Sheet, kept: Kept, places: Size, start: Int, end: Int) -> Bool {
  opaque

  every other: Repair {
    every read_back: Table {
      if start <= other.shrinkage < end
          and other.places == places
          and other.reads_as(read_back, sheet, kept) {
        not is_semidefinite(read_back)
      }
    }
  }
}

// Whether the repair is what it says it is, and its text holds this table.
pub spec fn Repair.reads_as(self, read_back: Table, sheet: Sheet, kept: Kept) -> Bool {
  @is_made_from(sheet, kept) and grid_of(@csv).holds(read_back)
}

// Whether the repair's text has the sheet's names, and each of its correlations kept, or else
// shrunk and rounded just as the repair says.
pub spec fn Repair.is_made_from(self, sheet: Sheet, kept: Kept) -> Bool {
  grid = grid_of(@csv)
  grid.has_names(sheet.names)
    and kept.size() == sheet.names.size
    and every i in 0..sheet.names.size {
      every j in 0..sheet.names.size {
        written(grid.number(i, j)) is some(printed)
          and is_repaired(printed, sheet.table.exact(i, j), kept.has(i, j), @shrinkage, @places)
      }
    }
}

pub spec fn is_repaired(
  printed: Exact,
  given: Exact,
  is_kept: Bool,
  shrinkage: Int,
  places: Int,
) -> Bool {
  if is_kept {
    decimals.is_same(given, printed) and decimals.has_at_least(printed, places)
  } else {
    printed.places == places and is_shrunk_and_rounded(printed, given, shrinkage)
  }
}

pub spec fn is_shrunk_and_rounded(printed: Exact, given: Exact, shrinkage: Int) -> Bool {
  big.is_rounded_quotient(
    printed.units,
    given.units * big.power(10, printed.places) * (10_000 - shrinkage),
    big.power(10, given.places) * 10_000,
    :down,
  )
}

// Whether every number in the repair's text lies between 0 and the table's.
pub spec fn Repair.only_weakens(self, table: Table) -> Bool {
  every i in 0..table.size() {
    every j in 0..table.size() {
      written(grid_of(@csv).number(i, j)) is some(printed) and is_weaker(printed, table.exact(i, j))
    }
  }
}

pub spec fn is_weaker(printed: Exact, given: Exact) -> Bool {
  roundings.is_between_zero_and(
    printed.units * big.power(10, given.places),
    given.units * big.power(10, printed.places),
  )
}

// Whether every number in the repair's text is exactly the table's.
pub spec fn Repair.changes_nothing(self, table: Table) -> Bool {
  every i in 0..table.size() {
    every j in 0..table.size() {
      decimals.spells(grid_of(@csv).number(i, j), table.exact(i, j))
    }
  }
}
