// Why a repair's text has the rounded table, and which repairs are sure to pass.
part of repairs

pub proof fn text_has_rounded_table(repair: Repair, sheet: Sheet, kept: Kept, printed: Printout) {
  spec n = sheet.names.size

  require printed.names == sheet.names, kept.size() == n, grid_of(repair.csv).shows(printed)
  require every i in 0..n {
    every j in 0..=i {
      is_repaired(
        printed.exact(i, j),
        sheet.table.exact(i, j),
        kept.has(i, j),
        repair.shrinkage,
        repair.places,
      ) and is_weaker(printed.exact(i, j), sheet.table.exact(i, j))
    }
  }

  claim repair.is_made_from(sheet, kept) and repair.only_weakens(sheet.table)

  prove every i in 0..n {
    every j in 0..n {
      is_repaired(
        printed.exact(i, j),
        sheet.table.exact(i, j),
        kept.has(i, j),
        repair.shrinkage,
        repair.places,
      ) and is_weaker(printed.exact(i, j), sheet.table.exact(i, j))
    }
  }
}

// Any repair's text reads as the rounded table.
proof fn text_reads_as_rounded(
  repair: Repair,
  sheet: Sheet,
  kept: Kept,
  rule: Rule,
  read_back: Table,
) {
  spec grid = grid_of(repair.csv)
  spec table = sheet.table
  spec unit = big.power(10, read_back.places)

  require repair.is_made_from(sheet, kept), grid.holds(read_back)
  require rule == rule_for(table.places, repair.shrinkage, repair.places)

  claim rule.gives(read_back, table, kept)

  prove written("") is none
  prove every i in 0..kept.size() {
    every j in 0..=i {
      if kept.has(i, j) {
        read_back.entry(i, j) * rule.old_unit == table.entry(i, j) * unit
      } else {
        read_back.entry(i, j) * rule.new_unit == rule.of(table.entry(i, j)) * unit
      }
    }
  } by {
    prove decimals.spells(grid.number(i, j), read_back.exact(i, j))
    if written(grid.number(i, j)) is some(printed) {
      if kept.has(i, j) {
        decimals.same_is_transitive(table.exact(i, j), printed, read_back.exact(i, j))
        decimals.compare_at(
          table.exact(i, j),
          read_back.exact(i, j),
          table.places + read_back.places,
        )
      } else {
        roundings.quotient_is_unique(
          printed.units,
          table.entry(i, j) * rule.new_unit * (10_000 - rule.shrinkage),
          rule.old_unit * 10_000,
        )
        decimals.compare_at(printed, read_back.exact(i, j), printed.places + read_back.places)
      }
    }
  }
}

pub proof fn one_more_fails(sheet: Sheet, kept: Kept, places: Size, start: Int, shrinkage: Int) {
  spec rule = rule_for(sheet.table.places, shrinkage, places)

  require none_passes(sheet, kept, places, start, shrinkage)
  require witnesses.is_impossible(sheet.table, kept, rule)

  claim none_passes(sheet, kept, places, start, shrinkage + 1)

  prove every other: Repair {
    every read_back: Table {
      if other.shrinkage == shrinkage
          and other.places == places
          and other.reads_as(read_back, sheet, kept) {
        not is_semidefinite(read_back)
      }
    }
  } by {
    if other.shrinkage == shrinkage
        and other.places == places
        and other.reads_as(read_back, sheet, kept) {
      text_reads_as_rounded(other, sheet, kept, rule, read_back)
    }
  }
}

// If one repair's text is impossible, so is any other's with the same shrinkage and places.
pub proof fn rejected_text_settles_it(
  repair: Repair,
  sheet: Sheet,
  kept: Kept,
  rule: Rule,
  read_back: Table,
) {
  require repair.is_made_from(sheet, kept), grid_of(repair.csv).holds(read_back)
  require rule == rule_for(sheet.table.places, repair.shrinkage, repair.places)
  require not is_semidefinite(read_back)
  claim witnesses.is_impossible(sheet.table, kept, rule)

  text_reads_as_rounded(repair, sheet, kept, rule, read_back)
  witnesses.one_table_settles_it(read_back, sheet.table, kept, rule)
}

// ## Repairs that are sure to pass

// If there's nothing to round, the text reads as the table that's shrunk exactly.
proof fn exact_text_passes(repair: Repair, sheet: Sheet, kept: Kept, rule: Rule, read_back: Table) {
  spec table = sheet.table
  spec unit = big.power(10, read_back.places)

  require repair.is_made_from(sheet, kept), grid_of(repair.csv).holds(read_back)
  require rule == rule_for(table.places, repair.shrinkage, repair.places)
  require shrinking.is_enough_for(table, kept, repair.shrinkage), rounds_nothing(rule, table)

  claim is_semidefinite(read_back)

  text_reads_as_rounded(repair, sheet, kept, rule, read_back)
  shrinking.enough_at_any_places(
    read_back,
    table,
    kept,
    repair.shrinkage,
    rule.old_unit * 10_000,
    unit,
  )
}

spec fn rounds_nothing(rule: Rule, table: Table) -> Bool {
  every i in 0..table.size() {
    every j in 0..=i {
      rule.of(table.entry(i, j)) * rule.old_unit * 10_000
        == table.entry(i, j) * rule.new_unit * (10_000 - rule.shrinkage)
    }
  }
}

// Shrinking by 100% leaves just the kept correlations.
pub proof fn full_shrinkage_passes(repair: Repair, sheet: Sheet, kept: Kept, read_back: Table) {
  spec table = sheet.table

  require repair.shrinkage == total, repair.is_made_from(sheet, kept)
  require grid_of(repair.csv).holds(read_back), kept.allows_repair(table)

  claim is_semidefinite(read_back)

  exact_text_passes(repair, sheet, kept, rule_for(table.places, total, repair.places), read_back)
}

// With no shrinkage, and at least the table's places, the text has the same possible table.
pub proof fn unrounded_table_passes(repair: Repair, sheet: Sheet, kept: Kept, read_back: Table) {
  spec grid = grid_of(repair.csv)
  spec table = sheet.table

  require repair.shrinkage == 0, repair.places >= table.places, repair.is_made_from(sheet, kept)
  require grid.holds(read_back), is_semidefinite(table)

  claim repair.changes_nothing(table) and is_semidefinite(read_back)

  big.exponents_add(10, table.places, repair.places - table.places)
  exact_text_passes(repair, sheet, kept, rule_for(table.places, 0, repair.places), read_back)
  prove every i in 0..kept.size() {
    every j in 0..kept.size() { decimals.spells(grid.number(i, j), table.exact(i, j)) }
  } by {
    if written(grid.number(i, j)) is some(printed) and not kept.has(i, j) {
      more_places_round_nothing(printed, table.exact(i, j))
    }
  }
}

proof fn more_places_round_nothing(printed: Exact, given: Exact) {
  require printed.places >= given.places >= 0, is_shrunk_and_rounded(printed, given, 0)
  claim decimals.is_same(given, printed)

  big.exponents_add(10, given.places, printed.places - given.places)
}

// With four more places than the table's, any shrinkage that's enough will pass.
pub proof fn exactly_shrunk_table_passes(
  repair: Repair,
  sheet: Sheet,
  kept: Kept,
  read_back: Table,
) {
  spec table = sheet.table

  require repair.places == table.places + 4
  require repair.is_made_from(sheet, kept), grid_of(repair.csv).holds(read_back)
  require shrinking.is_enough_for(table, kept, repair.shrinkage)

  claim is_semidefinite(read_back)

  rule = rule_for(table.places, repair.shrinkage, repair.places)
  big.exponents_add(10, table.places, 4)
  prove every i in 0..table.size() {
    every j in 0..=i {
      rule.of(table.entry(i, j)) == table.entry(i, j) * (10_000 - repair.shrinkage)
    }
  }

  exact_text_passes(repair, sheet, kept, rule, read_back)
}
