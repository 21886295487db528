import ./elimination
import ./samples { random_table, real_table, table_of }

test "a singular table looks possible" (seed: Int) {
  expect factor_of(real_table(seed, 30, 8)).is_complete()
}

test "an ordinary impossible table gets weights that work" (seed: Int, size: u8) {
  table = random_table(seed, 10 + size % 20, 90)
  if elimination.is_possible(table) { return }
  expect weights_against(table) is some(weights) and table.variance(weights).units.negative
}

test "numbers too large for a float look impossible, but get no weights" {
  table = table_of("1; 0 1; 1e400 -1e400 1")
  expect not factor_of(table).is_complete()
  expect weights_against(table) is none
}
