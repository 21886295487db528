// Shows exactly that a rounded table is impossible, without making the table.
//
// Weights against one shrinkage's table are often against the next ones' too. The kept
// correlations' share of their variance never changes, so only the rest has to be added up again.
import big { Integer }
import ./correlations { Table }
import ./keeping { Kept }
import ./roundings { Rounding }

// Weights, the kept correlations' share of their variance, and how many other pairs they involve.
pub data Witness { weights: List<Integer>, kept_share: Integer, other_pairs: F64 }

pub fn Witness.new(table: Table, kept: Kept, weights: List<Integer>) -> Witness {
  var other_pairs = 0.0
  kept_share = variance_by(weights, (i, j) => {
    if kept.has(i, j) { return table.at(i, j) }
    other_pairs += 1.0
    none
  })

  Witness { weights, kept_share, other_pairs }
}

// Whether the weights have a negative variance once the table is shrunk and rounded.
pub fn Witness.refutes(self, table: Table, kept: Kept, rounding: Rounding) -> Bool {
  rest = variance_by(@weights, (i, j) => {
    if kept.has(i, j) { none } else { rounding.apply(table.at(i, j)) }
  })

  @kept_share.mul(rounding.new_unit).add(rest.mul(rounding.old_unit)).negative
}

// The weights' variance, where `entry` gives each covariance in the lower triangle that counts.
fn variance_by(weights: [Integer], entry: fn(Size, Size) -> Integer?) -> Integer {
  var total = Integer.from_int(0)
  for i, weight in weights {
    if weight.is_zero() { continue }
    var below = Integer.from_int(0)
    for j in 0..i {
      if not weights[j].is_zero() and entry(i, j) is some(units) {
        below = below.add(units.mul(weights[j]))
      }
    }

    var row = below.mul_int(2)
    if entry(i, i) is some(units) { row = row.add(units.mul(weight)) }
    total = total.add(weight.mul(row))
  }

  total
}

// Puts a witness first, and forgets the oldest ones once trying them all would cost more than the
// kept share that each one saves.
pub fn remember(edit recent: List<Witness>, take witness: Witness, kept_pairs: F64) {
  recent.insert(0, witness)
  while recent.size > 1 and recent.sum(each => each.other_pairs) > kept_pairs { _ = recent.pop() }
}
