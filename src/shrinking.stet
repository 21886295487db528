// Finds how far a table's correlations have to shrink toward 0 before it's possible.
import big { Integer }
import ./correlations { Table }
import ./decimals { Number }
import ./elimination

// Shrinkage is counted in hundredths of a percent. This much leaves no correlation at all.
pub const total = 10_000
const total_places = 4

pub type Shrinkage = Int where 0 <= it <= total

pub fn percent(shrinkage: Shrinkage) -> Text {
  "{Number { units: Integer.from_int(shrinkage), places: 2 }}%"
}

// Shrinks every correlation off the diagonal. The result has more places, so nothing is rounded.
pub fn shrunk(table: Table, shrinkage: Shrinkage) -> Table {
  rows = List.filled_by(table.size(), i => List.filled_by(i + 1, j => {
    table.at(i, j).mul_int(if i == j { total } else { total - shrinkage })
  }))

  Table { places: table.places + total_places, rows }
}

// The least shrinkage that makes an impossible table possible. Any more does too, since a blend of
// two possible tables is possible, and the table with no correlations is one.
pub fn least_needed(table: Table) -> Shrinkage {
  claim result > 0
  claim result == total or passes(table, result)
  claim result == 1 or not passes(table, result - 1)

  var failing: Shrinkage = 0, passing: Shrinkage = total
  while passing - failing > 1 {
    invariant failing < passing
    invariant passing == total or passes(table, passing)
    invariant failing == 0 or not passes(table, failing)

    middle = (failing + passing) / 2
    if passes(table, middle) { passing = middle } else { failing = middle }
  }

  passing
}

fn passes(table: Table, shrinkage: Shrinkage) -> Bool {
  elimination.is_possible(shrunk(table, shrinkage))
}
