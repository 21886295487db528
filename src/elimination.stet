// Decides whether a table is possible (positive semidefinite), by Bareiss's fraction-free
// elimination.
//
// Variables are eliminated from the last to the first. What remains after each step is the
// covariance of the other variables, given the eliminated ones, times the latest pivot. That pivot
// is positive, so the table is possible exactly if what remains is. Each remaining entry is a
// determinant of part of the table, which is why a step can divide by the pivot before it and
// leave no remainder. So entries grow by a fixed number of digits a step, instead of doubling.
import big { Integer }
import ./bareiss { divisor_at, eliminated, entry_at, pivot_of }
import ./correlations { Table, are_against, is_semidefinite, variance_of }
import ./determinants { item }
import ./scales
import ./triangles { Triangle }

part proofs/stages, proofs/acceptance, proofs/rejection, proofs/multiplying

pub type Verdict =
  | possible(rank: Size)                // The rank is how many pivots weren't zero.
  | impossible(weights: List<Integer>)  // These have a negative variance, and may be very long.

pub fn decide(table: Table) -> Verdict {
  // A table is accepted if it's possible, and only then.
  claim (result is :possible(_)) == is_semidefinite(table)
  claim if result is :impossible(weights) { are_against(weights, table) }

  // It always reaches a verdict, unless its numbers outgrow any memory.
  claim never panics except [triangles.numbers_are_too_long, "deep recursion"]
  claim terminates

  exponents = scales.exponents_for(table)
  shorter = scales.multiplied(table, exponents)
  match eliminate_all(shorter) {
    :possible(rank) => {
      proof passing_is_semidefinite(shorter, table, exponents)
      :possible(rank)
    }
    :impossible(weights) => {
      original = scales.original_weights(weights, exponents)
      proof original_is_against(shorter, table, exponents, weights, original)
      :impossible(original)
    }
  }
}

fn eliminate_all(table: Table) -> Verdict {
  claim match result {
    :possible(_) => passes_down_to(table, 0)
    :impossible(weights) => are_against(weights, table)
  }

  var triangle = Triangle.new(table.rows), divisor = Integer.from_int(1), rank: Size = 0
  proof start(table, triangle)
  for k in reverse 0..table.size() {
    // The triangle and the divisor are the determinants that bareiss.stet describes, and every
    // variable so far has had a positive pivot or a row of zeros.
    invariant is_at_stage(triangle, table, k)
      and divisor.value() == divisor_at(table, k)
      and passes_down_to(table, k)

    if weights_for_remainder(triangle, k, proof_only(table)) is some(remaining) {
      weights = back_substitute(triangle, remaining, divisor, table)
      return :impossible(weights)
    }

    // If the pivot is zero, so is the rest of its row. The variable is then a combination of those
    // that were eliminated, and skipping it leaves the divisor right for the next step.
    pivot = triangle.row(k)[k]
    proof pass_variable(triangle, table, k)
    if pivot.is_zero() { continue }

    spec before = triangle
    triangle.eliminate(k, divisor)
    proof step_reaches_next_stage(before, triangle, table, k)
    divisor = pivot
    rank += 1
  }

  :possible(rank)
}

pub fn is_possible(table: Table) -> Bool {
  claim result == is_semidefinite(table)

  decide(table) is :possible(_)
}

// Looks for a plain contradiction among the remaining variables, 0 to k, and returns weights for
// them that show it.
fn weights_for_remainder(triangle: Triangle, k: Size, table: ProofOnly<Table>) -> List<Integer>? {
  proved require k < table.size(), is_at_stage(triangle, table, k + 1)
  claim if result is some(weights) {
    weights.size == k + 1 and variance_at(table, k + 1, values(weights), k + 1) < 0
  } else {
    passes(table, k)
  }

  proof remaining_rows(triangle, table, k + 1)
  var weights = List.filled(k + 1, Integer.from_int(0))

  // Testing every variance, and not only the pivot, stops as early as possible. That saves time,
  // and leaves fewer variables in the evidence.
  if last_negative_variance(triangle, k) is some(i) {
    weights[i] = Integer.from_int(1)
    proof variance_of_pair(table, k + 1, values(weights), -1, i, k + 1)
    return weights
  }

  // A variable with no variance can't have a covariance c with another, whose variance is v. The
  // weights -(v + 1) and c would have the variance -c² (v + 2).
  row = triangle.row(k)
  if not row[k].is_zero() { return none }
  other = try row.find_where(covariance => not covariance.is_zero())
  weights[k] = triangle.row(other)[other].add_int(1).neg()
  weights[other] = row[other]
  proof zero_pivot_fails(table, k, values(weights), other)
  weights
}

fn last_negative_variance(triangle: Triangle, k: Size) -> Size? {
  proved require k < triangle.size()
  claim if result is some(i) {
    i <= k and triangle.at(i, i) < 0
  } else {
    every i in 0..=k { triangle.at(i, i) >= 0 }
  }

  for i in reverse 0..k + 1 {
    if triangle.is_diagonal_negative(i) { return i }
  }

  none
}

// Extends weights for the remaining variables to the whole table. Each eliminated variable gets the
// weight that cancels its covariance with the sum so far. The divisor is the determinant of the
// eliminated variables, so by Cramer's rule, scaling by it first makes every weight whole.
fn back_substitute(
  triangle: Triangle,
  remaining: [Integer],
  divisor: Integer,
  table: Table,
) -> List<Integer> {
  spec stage = remaining.size
  proved require is_at_stage(triangle, table, stage), passes_down_to(table, stage)
  proved require divisor.value() == divisor_at(table, stage)
  proved require variance_at(table, stage, values(remaining), stage) < 0
  claim are_against(result, table)

  spec whole = extended(table, values(remaining))
  var weights = remaining.map(weight => weight.mul(divisor))
  prove every j in 0..stage { weights[j].value() == item(whole, j) } by {
    extended_weight(table, values(remaining), j)
  }

  for k in remaining.size..table.size() {
    invariant weights.size == k and every j in 0..k { weights[j].value() == item(whole, j) }

    row = triangle.row(k)
    proof finished_row(triangle, table, stage, k)
    var covariance = Integer.from_int(0)
    for j, weight in weights {
      invariant covariance.value() == covariance_at(table, k + 1, whole, k, j)

      covariance = covariance.add(row[j].mul(weight))
    }

    // A variable that was skipped for its zero pivot isn't needed.
    weight = covariance.neg().div_rounded(row[k], :down) else Integer.from_int(0)
    proof {
      extended_cancels(table, values(remaining), k)
      if row[k].value() > 0 {
        rounding_is_exact(weight.value(), item(whole, k), row[k].value())
      }
    }

    weights.push(weight)
  }

  proof {
    extended_is_negative(table, values(remaining), table.size())
    prove values(weights) == whole
    variance_at_first_stage(table, weights)
  }

  weights
}
