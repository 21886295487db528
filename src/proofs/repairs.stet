part of repairs

proof fn text_has_rounded_table(repair: Repair, sheet: Sheet, kept: Kept, printed: Printout) {
  spec n = sheet.names.size

  require printed.names == sheet.names, kept.size() == n, grid_of(repair.csv).shows(printed)
  require every i in 0..n {
    every j in 0..=i {
      is_repaired(
        printed.exact(i, j),
        sheet.table.exact(i, j),
        kept.has(i, j),
        repair.shrinkage,
        repair.places,
      ) and is_weaker(printed.exact(i, j), sheet.table.exact(i, j))
    }
  }

  claim repair.is_made_from(sheet, kept) and repair.only_weakens(sheet.table)

  prove every i in 0..n {
    every j in 0..n {
      is_repaired(
        printed.exact(i, j),
        sheet.table.exact(i, j),
        kept.has(i, j),
        repair.shrinkage,
        repair.places,
      ) and is_weaker(printed.exact(i, j), sheet.table.exact(i, j))
    }
  }
}

// Shrinking by 100% leaves a text that reads as a table with just the kept correlations.
proof fn full_shrinkage_passes(repair: Repair, sheet: Sheet, kept: Kept, read_back: Table) {
  spec grid = grid_of(repair.csv)
  spec table = sheet.table

  require repair.shrinkage == total, repair.is_made_from(sheet, kept)
  require grid.holds(read_back), kept.allows_repair(table)

  claim is_semidefinite(read_back)

  prove written("") is none
  prove every i in 0..kept.size() {
    every j in 0..kept.size() {
      if kept.has(i, j) {
        decimals.is_same(table.exact(i, j), read_back.exact(i, j))
      } else {
        read_back.entry(i, j) == 0
      }
    }
  } by {
    prove decimals.spells(grid.number(i, j), read_back.exact(i, j))
    if written(grid.number(i, j)) is some(printed) {
      if kept.has(i, j) {
        decimals.same_is_transitive(table.exact(i, j), printed, read_back.exact(i, j))
      } else {
        prove printed.units == 0
      }
    }
  }

  keeping.repair_means_possible(kept, table, read_back)
}

// If nothing is shrunk or rounded, the text reads as the same possible table.
proof fn unrounded_table_passes(repair: Repair, sheet: Sheet, kept: Kept, read_back: Table) {
  spec grid = grid_of(repair.csv)
  spec table = sheet.table

  require repair.shrinkage == 0, repair.places >= table.places, repair.is_made_from(sheet, kept)
  require grid.holds(read_back), is_semidefinite(table)

  claim repair.changes_nothing(table) and is_semidefinite(read_back)

  prove written("") is none
  prove every i in 0..kept.size() {
    every j in 0..kept.size() {
      decimals.spells(grid.number(i, j), table.exact(i, j))
        and decimals.is_same(table.exact(i, j), read_back.exact(i, j))
    }
  } by {
    if written(grid.number(i, j)) is some(printed) {
      if not kept.has(i, j) { more_places_round_nothing(printed, table.exact(i, j)) }
      decimals.same_is_transitive(table.exact(i, j), printed, read_back.exact(i, j))
    }
  }

  // With every correlation kept, a table allows a repair just if it's possible.
  everything = Kept { group_of: kept.group_of.map(_ => 0) }
  keeping.repair_means_possible(everything, table, table)
  keeping.repair_means_possible(everything, table, read_back)
}

proof fn more_places_round_nothing(printed: Exact, given: Exact) {
  require printed.places >= given.places >= 0, is_shrunk_and_rounded(printed, given, 0)
  claim decimals.is_same(given, printed)

  big.exponents_add(10, given.places, printed.places - given.places)
}
