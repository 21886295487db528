import random
import ./samples { random_kept, random_table, rounded_table }

test "a witness refutes a rounded table just if its variance there is negative" (
  seed: Int,
  shrinkage: u8,
) {
  (table, kept) = (random_table(seed, 6, 250), random_kept(seed, 6))
  var rng = random.new(seed)
  weights = List.filled_by(6, _ => Integer.from_int(rng.between(-2, 2)))
  places = each(0, 1, 3)
  rounding = Rounding.new(2, Int(shrinkage) * 20, places)
  expect Witness.new(table, kept, weights).refutes(table, kept, rounding)
    == rounded_table(table, kept, rounding.shrinkage, places).variance(weights).units.negative
}

test "a variance of exactly 0 refutes nothing" {
  (table, kept) = (samples.table_of("1; -.5 1; -.625 -.625 1"), Kept { group_of: [0, 0, 1] })
  witness = Witness.new(table, kept, samples.integers([1, 1, 1]))
  expect witness.refutes(table, kept, Rounding.new(3, 1999, 7))
  expect not witness.refutes(table, kept, Rounding.new(3, 2000, 7))
}
