// Finds how far a table's correlations have to shrink toward 0 before it's possible.
import big { Integer }
import ./correlations { Table }
import ./decimals { Number }
import ./elimination
import ./estimates
import ./evidence

// Shrinkage is counted in hundredths of a percent. This much leaves no correlation at all.
pub const total = 10_000
const total_places = 4

pub type Shrinkage = Int where 0 <= it <= total

pub fn percent(shrinkage: Shrinkage) -> Text {
  "{Number { units: Integer.from_int(shrinkage), places: 2 }}%"
}

// Shrinks every correlation off the diagonal. The result has more places, so nothing is rounded.
pub fn shrunk(table: Table, shrinkage: Shrinkage) -> Table {
  claim result.size() == table.size() and result.places == table.places + 4
  claim every i in 0..table.size() {
    every j in 0..=i {
      result.rows[i][j].value()
        == table.rows[i][j].value() * (if i == j { 10_000 } else { 10_000 - shrinkage })
    }
  }

  rows = List.filled_by(table.size(), i => List.filled_by(i + 1, j => {
    table.at(i, j).mul_int(if i == j { total } else { total - shrinkage })
  }))

  Table { places: table.places + total_places, rows }
}

// The least shrinkage that makes an impossible table possible. Any more does too, since a blend of
// two possible tables is possible, and the table with no correlations is one.
pub fn least_needed(table: Table) -> Shrinkage {
  claim result > 0
  claim result == total or passes(table, result)
  claim result == 1 or not passes(table, result - 1)

  // The guess is nearly always right, and then just one elimination is needed.
  guess = search(0, 1, shrinkage => estimates.looks_possible(shrunk(table, shrinkage)))
  search(0, guess, shrinkage => passes(table, shrinkage))
}

// Finds a shrinkage above `too_little` that's enough, where one step less isn't. The two ends of
// the range aren't tried. It tries the guess and its neighbors, and then bisects.
pub fn search(
  too_little: Shrinkage,
  guess: Shrinkage,
  is_enough: fn(Shrinkage) -> Bool,
) -> Shrinkage {
  require too_little < total

  var failing = too_little, passing: Shrinkage = total
  while passing - failing > 1 {
    // This end is either where it began, or has been tried.
    invariant passing == total or is_enough(passing)
    invariant failing == too_little or not is_enough(failing)  // So is this one.

    near_guess = guess.clamp(failing + 1, passing - 1)
    next = if (near_guess - guess).abs() <= 1 { near_guess } else { (failing + passing) / 2 }
    if is_enough(next) { passing = next } else { failing = next }
  }

  passing
}

// Either way the answer is exact. Weights that check out just settle it sooner than eliminating.
fn passes(table: Table, shrinkage: Shrinkage) -> Bool {
  candidate = shrunk(table, shrinkage)
  if estimates.weights_against(candidate) is some(weights)
      and evidence.check(candidate, weights) is not none {
    return false
  }

  elimination.is_possible(candidate)
}
