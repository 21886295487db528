// Quick guesses in floating point, which tell the searches where to look. Nothing here decides
// anything: a wrong guess only costs time, or more shrinkage in a repair that keeps nothing.
import big { Integer }
import math
import ./correlations { Table }
import ./decimals

// Added to the diagonal, so that rounding errors don't make a singular table look impossible.
const tolerance = 1e-11

// Whole-number weights keep about as many digits as the floats had.
const weight_scale = 1e16

// Weights whose variance is probably negative, if the table looks impossible. This is for a table
// that's been made already, to save eliminating it. To guess at a shrinkage without making its
// table, as the searches do, use axes.stet.
pub fn weights_against(table: Table) -> List<Integer>? {
  var weights = try factor_of(table).weights_against()
  weights.grow_to(table.size(), Integer.from_int(0))
  weights
}

// Whether these variables would still look possible if their correlations were this much stronger.
pub fn has_margin(table: Table, members: [Size], margin: F64) -> Bool {
  require every member in members { member < table.size() }

  unit = decimals.power_of_ten(table.places)
  factor = Factor.empty().extended(
    members.size,
    (i, j) => as_float(table.at(members[i], members[j]), unit) * (1.0 + margin),
  )
  factor.is_complete()
}

fn factor_of(table: Table) -> Factor {
  unit = decimals.power_of_ten(table.places)
  Factor.empty().extended(table.size(), (i, j) => as_float(table.at(i, j), unit))
}

pub fn as_float(units: Integer, unit: Integer) -> F64 {
  units.divide_to_float(unit) else F64.infinity()
}

// The rows of a Cholesky factor. If it stopped at a pivot that wasn't positive, `breakdown` is the
// rest of that pivot's row.
pub type Factor { rows: List<List<F64>>, breakdown: List<F64>? }
  claim every i, row in @rows { row.size == i + 1 }
  claim if @breakdown is some(row) { row.size == @rows.size }

// How many variables it has got to, counting one that it broke down at.
pub spec fn Factor.size(self) -> Int { @rows.size + Int(@breakdown is not none) }

pub fn Factor.empty() -> Factor { Factor { rows: [], breakdown: none } }

pub fn Factor.is_complete(self) -> Bool { @breakdown is none }

// The factor of `size` variables, which begin with those that this one has rows for.
pub fn Factor.extended(self, size: Size, correlation: fn(Size, Size) -> F64) -> Factor {
  proved require @size() <= size
  claim result.size() <= size

  var rows = copy @rows
  for i in @rows.size..size {
    invariant rows.size == i and every k, done in rows { done.size == k + 1 }

    var row = List<F64>()
    for j, above in rows {
      row.push((correlation(i, j) - math.dot(row, above[..j])) / above[j])
    }

    pivot = 1.0 + tolerance - math.dot(row, row)
    if pivot <= 0.0 or pivot.is_nan() { return Factor { rows, breakdown: row } }
    row.push(pivot.sqrt())
    rows.push(row)
  }

  Factor { rows, breakdown: none }
}

// Weights for the variables up to the breakdown, whose variance is probably negative.
pub fn Factor.weights_against(self) -> List<Integer>? {
  claim if result is some(weights) { weights.size == @size() }

  var residual = copy try @breakdown
  var weights = List.filled(residual.size + 1, Integer.from_int(0))
  weights[residual.size] = try Integer.from_float(weight_scale)
  for i, row in reverse @rows {
    weight = -residual[i] / row[i]
    for j in 0..i { residual[j] += weight * row[j] }
    weights[i] = try Integer.from_float(weight * weight_scale)
  }

  weights
}
