// Quick guesses in floating point, which tell the searches where to look. Nothing here decides
// anything: a wrong guess only costs time, or a little more shrinkage in a repair.
import big { Integer }
import math
import ./correlations { Table }
import ./decimals

// Added to the diagonal, so that rounding errors don't make a singular table look impossible.
const tolerance = 1e-11

// Whole-number weights keep about as many digits as the floats had.
const weight_scale = 1e16

pub fn looks_possible(table: Table) -> Bool { cholesky_rows(table).breakdown is none }

// Weights whose variance is probably negative, if the table looks impossible.
pub fn weights_against(table: Table) -> List<Integer>? {
  factor = cholesky_rows(table)
  var residual = try factor.breakdown
  var weights = List.filled(table.size(), Integer.from_int(0))
  weights[residual.size] = try Integer.from_float(weight_scale)
  for i, row in reverse factor.rows {
    weight = -residual[i] / row[i]
    for j in 0..i { residual[j] += weight * row[j] }
    weights[i] = try Integer.from_float(weight * weight_scale)
  }

  weights
}

// The rows of a Cholesky factor. If it stopped at a pivot that wasn't positive, `breakdown` is the
// rest of that pivot's row.
data Factor { rows: List<List<F64>>, breakdown: List<F64>? }

fn cholesky_rows(table: Table) -> Factor {
  claim every i, row in result.rows { row.size == i + 1 }
  claim if result.breakdown is some(row) { row.size == result.rows.size < table.size() }

  unit = decimals.power_of_ten(table.places)
  var rows = List<List<F64>>()
  for i in 0..table.size() {
    var row = List<F64>()
    for j, above in rows {
      correlation = table.at(i, j).divide_to_float(unit) else F64.infinity()
      row.push((correlation - math.dot(row, above[..j])) / above[j])
    }

    pivot = 1.0 + tolerance - math.dot(row, row)
    if pivot <= 0.0 or pivot.is_nan() { return Factor { rows, breakdown: row } }
    row.push(pivot.sqrt())
    rows.push(row)
  }

  Factor { rows, breakdown: none }
}
