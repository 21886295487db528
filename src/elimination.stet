// Decides whether a table is possible (positive semidefinite), by Bareiss's fraction-free
// elimination.
//
// Variables are eliminated from the last to the first. What remains after each step is the
// covariance of the other variables, given the eliminated ones, times the latest pivot. That pivot
// is positive, so the table is possible exactly if what remains is. Each remaining entry is a
// determinant of part of the table, which is why a step can divide by the pivot before it and
// leave no remainder. So entries grow by a fixed number of digits a step, instead of doubling.
import big { Integer }
import ./correlations { Table }
import ./triangles { Triangle }

pub type Verdict =
  | possible(rank: Size)                // The rank is how many pivots weren't zero.
  | impossible(weights: List<Integer>)  // These have a negative variance, and may be very long.

pub fn decide(table: Table) -> Verdict {
  var triangle = Triangle.new(table.rows), divisor = Integer.from_int(1), rank: Size = 0
  for k in reverse 0..table.size() {
    if weights_for_remainder(triangle, k) is some(weights) {
      return :impossible(back_substitute(triangle, weights, divisor, table.size()))
    }

    // If the pivot is zero, so is the rest of its row. The variable is then a combination of those
    // that were eliminated, and skipping it leaves the divisor right for the next step.
    pivot = triangle.row(k)[k]
    if pivot.is_zero() { continue }

    triangle.eliminate(k, divisor)
    divisor = pivot
    rank += 1
  }

  :possible(rank)
}

pub fn is_possible(table: Table) -> Bool { decide(table) is :possible(_) }

// Looks for a plain contradiction among the remaining variables, 0 to k, and returns weights for
// them that show it.
fn weights_for_remainder(triangle: Triangle, k: Size) -> List<Integer>? {
  var weights = List.filled(k + 1, Integer.from_int(0))

  // Testing every variance, and not only the pivot, stops as early as possible. That saves time,
  // and leaves fewer variables in the evidence.
  for i in reverse 0..=k {
    if triangle.is_diagonal_negative(i) {
      weights[i] = Integer.from_int(1)
      return weights
    }
  }

  // A variable with no variance can't have a covariance c with another, whose variance is v. The
  // weights -(v + 1) and c would have the variance -c² (v + 2).
  row = triangle.row(k)
  if not row[k].is_zero() { return none }
  other = try row.find_where(covariance => not covariance.is_zero())
  weights[k] = triangle.row(other)[other].add_int(1).neg()
  weights[other] = row[other]
  weights
}

// Extends weights for the remaining variables to the whole table. Each eliminated variable gets the
// weight that cancels its covariance with the sum so far. The divisor is the determinant of the
// eliminated variables, so by Cramer's rule, scaling by it first makes every weight whole.
fn back_substitute(
  triangle: Triangle,
  remaining: [Integer],
  divisor: Integer,
  size: Size,
) -> List<Integer> {
  var weights = remaining.map(weight => weight.mul(divisor))
  for k in remaining.size..size {
    row = triangle.row(k)
    var covariance = Integer.from_int(0)
    for j, weight in weights { covariance = covariance.add(row[j].mul(weight)) }

    // A variable that was skipped for its zero pivot isn't needed.
    weights.push(covariance.neg().div_rounded(row[k], :down) else Integer.from_int(0))
  }

  weights
}
