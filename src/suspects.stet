// Finds the variables whose correlations could be shrunk alone to make a table possible.
import big { Integer }
import ./correlations { Table, are_against, is_semidefinite }
import ./keeping { Kept }
import ./shrinking { Shrinkage }

pub data Suspect { variable: Size, needed: Shrinkage }

// What's kept if just this variable is doubted.
pub fn doubting(size: Size, variable: Size) -> Kept {
  claim result.size() == size and every i in 0..size {
    every j in 0..size {
      result.has(i, j) == (i == j or i != variable and j != variable)
    }
  }

  Kept.all_but(size, i => i == variable)
}

// Whether the list has each variable whose doubting allows a repair, with its least shrinkage, and
// no other. The least shrinkage comes first, and ties are in the table's order.
pub spec fn are_all_for(table: Table, listed: [Suspect]) -> Bool {
  are_all_before(table, listed, table.size()) and every k in 1..listed.size {
    (listed[k - 1].needed, listed[k - 1].variable) < (listed[k].needed, listed[k].variable)
  }
}

spec fn are_all_before(table: Table, listed: [Suspect], end: Int) -> Bool {
  require end <= table.size()

  (every suspect in listed {
    suspect.variable < end
      and shrinking.is_least_for(table, doubting(table.size(), suspect.variable), suspect.needed)
  })
    and every variable in 0..end {
      doubting(table.size(), variable).allows_repair(table)
        == listed.any(suspect => suspect.variable == variable)
    }
}

// Weights against the table don't depend on the correlations of a variable that they leave out, so
// doubting that one can't help. The fewer variables they have, the fewer are tried.
pub fn find(table: Table, weights: [Integer]) -> List<Suspect> {
  proved require table.size() > 0, table.has_unit_diagonal(), not is_semidefinite(table)
  proved require are_against(weights, table)
  claim are_all_for(table, result)
  claim terminates

  var found = List<Suspect>()
  for variable in 0..table.size() {
    invariant are_all_before(table, found, variable)
    invariant every k in 0..found.size {
      every earlier in 0..k { found[earlier].variable < found[k].variable }
    }

    kept = doubting(table.size(), variable)
    proof if weights[variable].is_zero() {
      keeping.kept_weights_allow_no_repair(kept, table, weights)
    }

    if not weights[variable].is_zero() and kept.first_conflict(table) is none {
      found.push(Suspect { variable, needed: shrinking.least_needed(table, kept) })
    }
  }

  found.sorted_by(suspect => (suspect.needed, suspect.variable))
}
