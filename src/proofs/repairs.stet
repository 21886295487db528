part of repairs

proof fn text_has_rounded_table(repair: Repair, sheet: Sheet, kept: Kept, printed: Printout) {
  spec n = sheet.names.size

  require printed.names == sheet.names, kept.size() == n, grid_of(repair.csv).shows(printed)
  require every i in 0..n {
    every j in 0..=i {
      is_repaired(
        printed.exact(i, j),
        sheet.table.exact(i, j),
        kept.has(i, j),
        repair.shrinkage,
        repair.places,
      ) and is_weaker(printed.exact(i, j), sheet.table.exact(i, j))
    }
  }

  claim repair.is_made_from(sheet, kept) and repair.only_weakens(sheet.table)

  prove every i in 0..n {
    every j in 0..n {
      is_repaired(
        printed.exact(i, j),
        sheet.table.exact(i, j),
        kept.has(i, j),
        repair.shrinkage,
        repair.places,
      ) and is_weaker(printed.exact(i, j), sheet.table.exact(i, j))
    }
  } by {
    prove printed.exact(i, j) == printed.exact(j, i)
      and sheet.table.exact(i, j) == sheet.table.exact(j, i)
  }
}

// Shrinking by 100% leaves a text that reads as a table with no correlations.
proof fn full_shrinkage_passes(repair: Repair, sheet: Sheet, kept: Kept, read_back: Table) {
  spec grid = grid_of(repair.csv)

  require repair.shrinkage == total, repair.is_made_from(sheet, kept)
  require grid.holds(read_back), read_back.has_unit_diagonal()

  claim is_semidefinite(read_back)

  prove written("") is none
  prove every i in 0..read_back.size() {
    every j in 0..read_back.size() { i == j or read_back.entry(i, j) == 0 }
  } by {
    prove written(grid.number(i, j)) is some(printed) and printed.units == 0
    prove decimals.spells(grid.number(i, j), read_back.exact(i, j))
  }

  no_correlations_is_semidefinite(read_back)
}

proof fn no_correlations_is_semidefinite(table: Table) {
  spec n = table.size()

  require table.has_unit_diagonal()
  require every i in 0..n {
    every j in 0..n { i == j or table.entry(i, j) == 0 }
  }

  claim is_semidefinite(table)

  prove every weights: List<Integer> {
    weights.size != n or correlations.variance_of(table, weights) >= 0
  } by {
    prove every i in 0..n {
      weights[i].value() * correlations.covariance_of(table, weights, i) >= 0
    } by {
      covariance_with_itself(table, weights, i, n)
    }
  }
}

proof fn covariance_with_itself(table: Table, weights: [Integer], i: Int, count: Int) {
  require weights.size == table.size(), 0 <= i < weights.size, 0 <= count <= weights.size
  require every j in 0..count { i == j or table.entry(i, j) == 0 }
  claim range_list(0, count).sum(j => table.rows[max(i, j)][min(i, j)].value() * weights[j].value())
    == if i < count { table.entry(i, i) * weights[i].value() } else { 0 }

  if count > 0 {
    covariance_with_itself(table, weights, i, count - 1)
    prove i == count - 1 or table.entry(i, count - 1) == 0
  }
}
