// Turns the elimination's weights into evidence that's checked, and short enough to check by hand.
import big { Integer }
import ./correlations { Table, are_against, variance_of }
import ./decimals { Number }

// Whole-number weights, one for each variable, and the variance of their weighted sum.
pub data Evidence { weights: List<Integer>, variance: Number }

// Whether the variance is below zero, and is exactly what the table gives for the weights.
pub spec fn refutes(evidence: Evidence, table: Table) -> Bool {
  are_against(evidence.weights, table)
    and evidence.variance.places == table.places
    and evidence.variance.units.value() == variance_of(table, evidence.weights)
}

pub fn check(table: Table, weights: List<Integer>) -> Evidence? {
  require weights.size == table.size()
  claim (result is not none) == (variance_of(table, weights) < 0)
  claim if result is some(evidence) { refutes(evidence, table) }

  variance = table.variance(weights)
  if variance.units.compare(Integer.from_int(0)) < 0 {
    Evidence { weights, variance }
  } else {
    none
  }
}

// The weights can have thousands of digits, but a rough copy usually does as well. So this tries
// ever finer ones, and ends with the weights themselves.
pub fn simplest(table: Table, weights: [Integer]) -> Evidence {
  proved require are_against(weights, table)
  claim refutes(result, table)
  claim never panics except ["deep recursion"]
  claim terminates

  if check(table, in_lowest_terms(heaviest_signs(table, weights))) is some(evidence) {
    return evidence
  }

  var largest = Integer.from_int(0)
  for weight in weights {
    if weight.abs().compare(largest) > 0 { largest = weight.abs() }
  }

  var limit = Integer.from_int(1)
  while limit.compare(largest) < 0 {
    invariant limit.value() > 0
    decreases largest.value() - limit.value()

    rough = weights.map(weight => {
      weight.mul(limit).div_rounded(largest, :half_even) else panic("largest is above the limit")
    })

    if check(table, in_lowest_terms(rough)) is some(evidence) { return evidence }
    limit = next_limit(limit)
  }

  // Dividing out a common factor keeps the sign, but the library's `gcd` isn't proved to find one.
  check(table, in_lowest_terms(weights))
    else Evidence { weights, variance: table.variance(weights) }
}

// Keeps just the signs of the heaviest weights, and stops as soon as their variance is negative.
// Most tables that fail badly have such evidence, in a few variables.
fn heaviest_signs(table: Table, weights: [Integer]) -> List<Integer> {
  var order = List.filled_by(weights.size, i => i).filter(i => not weights[i].is_zero())
  order.sort_with((i, j) => weights[i].magnitude.compare(weights[j].magnitude) > 0)

  var signs = List.filled(weights.size, Integer.from_int(0)), variance = Integer.from_int(0)
  for i in order {
    sign = weights[i].sign()
    variance = variance.add(table.at(i, i)).add(table.covariance(signs, i).mul_int(2 * sign))
    signs[i] = Integer.from_int(sign)
    if variance.negative { break }
  }

  signs
}

// Counts to 10, and then adds digits ever faster, so that even very long weights take few tries.
fn next_limit(limit: Integer) -> Integer {
  proved require limit.value() > 0
  claim result.value() > limit.value()

  digits = limit.decimal().size
  proof decimals.is_below_power_of_ten(limit.value(), digits + digits / 4)
  if digits == 1 { limit.add_int(1) } else { decimals.power_of_ten(digits + digits / 4) }
}

// Divides out any common factor, and makes the first weight that isn't zero positive.
fn in_lowest_terms(weights: [Integer]) -> List<Integer> {
  var common = big.Nat.zero()
  for weight in weights { common = common.gcd(weight.magnitude) }
  if common.is_zero() { return copy weights }

  is_negative =
    weights.first_where(weight => not weight.is_zero()) is some(first) and first.negative
  divisor = Integer.from_sign_and_magnitude(is_negative, common)
  weights.map(weight => weight.div_rounded(divisor, :down) else panic("the divisor isn't zero"))
}
