// Finds the variables whose correlations could be shrunk alone to make a table possible.
import ./correlations { Table, is_semidefinite }
import ./keeping { Kept }
import ./shrinking { Shrinkage }

pub data Suspect { variable: Size, needed: Shrinkage }

// What's kept if just this variable is doubted.
pub fn doubting(size: Size, variable: Size) -> Kept {
  claim result.size() == size and every i in 0..size {
    every j in 0..size {
      result.has(i, j) == (i == j or i != variable and j != variable)
    }
  }

  Kept.all_but(size, i => i == variable)
}

// Lists the least shrinkage first, and ties in the table's order.
pub fn find(table: Table) -> List<Suspect> {
  proved require table.size() > 0, table.has_unit_diagonal(), not is_semidefinite(table)

  var found = List<Suspect>()
  for variable in 0..table.size() {
    kept = doubting(table.size(), variable)
    if kept.first_conflict(table) is none {
      found.push(Suspect { variable, needed: shrinking.least_needed(table, kept) })
    }
  }

  found.sorted_by(suspect => suspect.needed)
}
