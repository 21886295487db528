// Shows exactly that a rounded table is impossible, without making the table.
//
// Weights against one shrinkage's table are often against the next ones' too. The kept
// correlations' share of their variance never changes, so only the rest has to be added up again.
import big { Integer }
import ./correlations { Table, is_semidefinite, variance_of }
import ./keeping { Kept }
import ./roundings { Rounding, Rule }

part proofs/witnesses

// Weights, the kept correlations' share of their variance, and how many other pairs they involve.
pub data Witness { weights: List<Integer>, kept_share: Integer, other_pairs: F64 }

pub spec fn Witness.is_for(self, table: Table, kept: Kept) -> Bool {
  @weights.size == table.size() == kept.size()
    and @kept_share.value() == share_of(table, kept, :kept, @weights, @weights.size)
}

pub fn Witness.new(table: Table, kept: Kept, weights: List<Integer>) -> Witness {
  proved require weights.size == table.size(), kept.size() == table.size()
  claim result.is_for(table, kept)

  kept_share = share_of_kept(table, kept, weights)
  used = List.filled_by(weights.size, i => Size(i)).filter(i => not weights[i].is_zero())
  other_pairs = used.sum(i => F64(used.count(j => j < i and not kept.has(i, j))))
  Witness { weights, kept_share, other_pairs }
}

// Whether the weights have a negative variance once the table is shrunk and rounded.
pub fn Witness.refutes(self, table: Table, kept: Kept, rounding: Rounding) -> Bool {
  proved require @is_for(table, kept)
  claim if result { is_impossible(table, kept, rounding.rule()) }

  rest = share_of_rest(table, kept, rounding, @weights)
  variance = @kept_share.mul(rounding.new_unit).add(rest.mul(rounding.old_unit))
  is_negative = variance.compare(Integer.from_int(0)) < 0
  proof if is_negative {
    shares_refute(table, kept, rounding.rule(), @weights, @kept_share.value(), rest.value())
  }

  is_negative
}

// Whether the table is impossible once it's shrunk and rounded, at whatever places it's then held.
pub spec fn is_impossible(table: Table, kept: Kept, rule: Rule) -> Bool {
  opaque

  every other: Table {
    not (rule.gives(other, table, kept) and is_semidefinite(other))
  }
}

// The kept correlations' share of the weights' variance, in the table's units. The diagonal is
// kept.
fn share_of_kept(table: Table, kept: Kept, weights: [Integer]) -> Integer {
  proved require weights.size == table.size(), kept.size() == table.size()
  claim result.value() == share_of(table, kept, :kept, weights, weights.size)

  var total = Integer.from_int(0)
  for i, weight in weights {
    invariant total.value() == share_of(table, kept, :kept, weights, i)

    if weight.is_zero() { continue }
    var below = Integer.from_int(0)
    for j in 0..i {
      invariant below.value() == row_share(table, kept, :kept, weights, i, j)

      if not kept.has(i, j) or weights[j].is_zero() { continue }
      below = below.add(table.at(i, j).mul(weights[j]))
    }

    total = total.add(weight.mul(below.mul_int(2).add(table.at(i, i).mul(weight))))
  }

  total
}

// The other correlations' share, once they're shrunk and rounded, in the rounding's new units.
fn share_of_rest(table: Table, kept: Kept, rounding: Rounding, weights: [Integer]) -> Integer {
  spec rest = Pairs.rest(rounding.rule())
  proved require weights.size == table.size(), kept.size() == table.size()
  claim result.value() == share_of(table, kept, rest, weights, weights.size)

  var total = Integer.from_int(0)
  for i, weight in weights {
    // The total is the share of the variables before this one.
    invariant total.value() == share_of(table, kept, rest, weights, i)

    if weight.is_zero() { continue }
    var below = Integer.from_int(0)
    for j in 0..i {
      invariant below.value() == row_share(table, kept, rest, weights, i, j)

      if kept.has(i, j) or weights[j].is_zero() { continue }
      below = below.add(rounding.apply(table.at(i, j)).mul(weights[j]))
    }

    total = total.add(weight.mul(below.mul_int(2)))
  }

  total
}

// Puts a witness first, and forgets the oldest ones once trying them all would cost more than
// finding another, which takes a step for each pair of its variables.
pub fn remember(edit recent: List<Witness>, take witness: Witness) {
  claim every each in recent {
    identical(each, old witness) or any other in old recent { identical(each, other) }
  }

  used = F64(witness.weights.count(weight => not weight.is_zero()))
  recent.insert(0, witness)
  while recent.size > 1 and recent.sum(each => each.other_pairs) > used * used / 2.0 {
    decreases recent.size

    _ = recent.pop()
  }
}
