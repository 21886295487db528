// Finds how far the correlations that aren't kept have to shrink toward 0 for a table to be
// possible.
import big { Integer }
import ./axes { Axes }
import ./correlations { Table, is_semidefinite, variance_of }
import ./decimals { Number }
import ./elimination
import ./estimates
import ./evidence
import ./keeping { Kept }
import ./roundings { Rounding }

part proofs/shrinking

// Shrinkage is counted in hundredths of a percent. This much leaves only the kept correlations.
pub const total = 10_000
pub const total_places = 4

pub type Shrinkage = Int where 0 <= it <= total

pub fn percent(shrinkage: Shrinkage) -> Text {
  claim result.ends_with("%")
  claim decimals.written(result.bytes[..result.size - 1])
    == decimals.Exact { units: shrinkage, places: 2 }

  digits = Number { units: Integer.from_int(shrinkage), places: 2 }.text()
  digits + "%"
}

// Whether `smaller` is the table with every correlation that isn't kept shrunk by exactly this
// much.
pub spec fn is_shrunk(smaller: Table, table: Table, kept: Kept, shrinkage: Int) -> Bool {
  smaller.size() == table.size() == kept.size()
    and smaller.places == table.places + 4
    and every i in 0..table.size() {
      every j in 0..=i {
        smaller.rows[i][j].value()
          == table.rows[i][j].value() * (if kept.has(i, j) { 10_000 } else { 10_000 - shrinkage })
      }
    }
}

// Whether the table is possible once it's shrunk by this many hundredths of a percent. What's left
// is a blend of the table and the one with only the kept correlations, and so are its variances.
pub spec fn is_enough_for(table: Table, kept: Kept, shrinkage: Int) -> Bool {
  opaque

  kept.size() == table.size() and every weights: List<Integer> {
    weights.size != table.size() or blended(table, kept, weights, shrinkage) >= 0
  }
}

// Whether this much is enough, and so is any more, but no less is.
pub spec fn is_least_for(table: Table, kept: Kept, needed: Int) -> Bool {
  every shrinkage in 0..=10_000 {
    is_enough_for(table, kept, shrinkage) == (shrinkage >= needed)
  }
}

pub spec fn blended(table: Table, kept: Kept, weights: [Integer], shrinkage: Int) -> Int {
  require weights.size == table.size(), kept.size() == table.size()

  (10_000 - shrinkage) * variance_of(table, weights) + shrinkage * kept.variance(table, weights)
}

// The result has more places, so nothing is rounded.
pub fn shrunk(table: Table, kept: Kept, shrinkage: Shrinkage) -> Table {
  proved require table.places <= 1 << 54, kept.size() == table.size()
  claim is_shrunk(result, table, kept, shrinkage)

  rows = List.filled_by(table.size(), i => List.filled_by(i + 1, j => {
    table.at(i, j).mul_int(if kept.has(i, j) { total } else { total - shrinkage })
  }))

  Table { places: table.places + total_places, rows }
}

// The least shrinkage that makes an impossible table possible.
pub fn least_needed(table: Table, kept: Kept) -> Shrinkage {
  proved require table.size() > 0, table.has_unit_diagonal(), not is_semidefinite(table)
  proved require kept.size() == table.size(), kept.allows_repair(table)
  claim result > 0 and is_least_for(table, kept, result)
  claim terminates

  proof places_fit_in_memory(table)

  // The guess is nearly always right, and then just one elimination is needed.
  places = table.places + total_places
  guess = guess_from(table, Axes.new(table, kept, places), 1, places)
  needed = search(0, guess, shrinkage => passes(table, kept, shrinkage))
  proof boundary_is_least(table, kept, needed)
  needed
}

// A shrinkage of `start` or more at which the table, rounded at these places, begins to look
// possible.
pub fn guess_from(table: Table, axes: Axes, start: Shrinkage, places: Size) -> Shrinkage {
  require start > 0
  proved require axes.are_for(table)
  claim result >= start

  search(start - 1, start, shrinkage => {
    axes.look_possible(table, Rounding.new(table.places, shrinkage, places))
  })
}

// Finds a shrinkage above `too_little` that's enough, where one step less isn't. The two ends of
// the range aren't tried. It tries the guess and its neighbors, and then bisects.
fn search(too_little: Shrinkage, guess: Shrinkage, is_enough: fn(Shrinkage) -> Bool) -> Shrinkage {
  require too_little < total

  var failing = too_little, passing: Shrinkage = total
  while passing - failing > 1 {
    // This end is either where it began, or has been tried.
    invariant passing == total or is_enough(passing)
    invariant failing == too_little or not is_enough(failing)  // So is this one.

    near_guess = guess.clamp(failing + 1, passing - 1)
    next = if (near_guess - guess).abs() <= 1 { near_guess } else { (failing + passing) / 2 }
    if is_enough(next) { passing = next } else { failing = next }
  }

  passing
}

// Either way the answer is exact. Weights that check out just settle it sooner than eliminating.
fn passes(table: Table, kept: Kept, shrinkage: Shrinkage) -> Bool {
  proved require table.places <= 1 << 54, kept.size() == table.size()
  claim result == is_enough_for(table, kept, shrinkage)

  candidate = shrunk(table, kept, shrinkage)
  proof enough_means_possible(candidate, table, kept, shrinkage)
  if estimates.weights_against(candidate) is some(weights)
      and evidence.check(candidate, weights) is not none {
    return false
  }

  elimination.is_possible(candidate)
}
