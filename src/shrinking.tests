import ./samples { has_no_negative_minor, random_kept, random_table, table_by, table_of }

fn least_for_all(table: Table) -> Shrinkage { least_needed(table, Kept.nothing(table.size())) }

test "shrinks each correlation exactly, and leaves the diagonal" {
  expect shrunk(table_of("1; .9 1; -.3 0 1"), Kept.nothing(3), 1111)
    == table_of("1; .80001 1; -.26667 0 1")
}

test "finds shrinkages that are known in closed form" {
  expect percent(least_for_all(table_of("1; .9 1; .9 -.9 1"))) == "44.45%"
  expect percent(least_for_all(table_of("1; 3 1"))) == "66.67%"
}

test "a shrinkage that lands exactly on a singular table is enough" {
  expect percent(least_for_all(table_of("1; -.625 1; -.625 -.625 1"))) == "20.00%"
  expect percent(least_for_all(table_by(21, 1, (_, _) => Integer.from_int(-1)))) == "50.00%"
}

test "the narrowest and the widest failures reach the ends of the range" {
  expect least_for_all(table_of("1; 1.000000000000000000000000001 1")) == 1
  expect least_for_all(table_of("1; 1e4 1")) == total - 1
  expect least_for_all(table_of(each("1; 10001 1", "1; -1e400 1; 1e400 1e400 1"))) == total
}

test "by determinants, the shrinkage is enough and one step less isn't" (seed: Int, size: u8) {
  table = random_table(seed, 3 + size % 3, 110)
  if has_no_negative_minor(table) { return }
  needed = least_for_all(table)
  expect has_no_negative_minor(shrunk(table, Kept.nothing(table.size()), needed))
  expect not has_no_negative_minor(shrunk(table, Kept.nothing(table.size()), needed - 1))
}

test "a failure too narrow for floats still takes one more step" {
  table = table_of("1; -.625 1; -.625 -.625000000000000000000000001 1")
  expect estimates.weights_against(shrunk(table, Kept.nothing(3), 2000)) is none
  expect guess_from(table, Axes.new(table, Kept.nothing(3), 31), 1, 31) == 2000
  expect least_for_all(table) == 2001
}

test "the search finds the boundary from any guess" (guess: Shrinkage, boundary: Shrinkage) {
  expect search(0, guess, shrinkage => shrinkage >= boundary) == max(boundary, 1)
}

test "shrinks only the correlations between groups" {
  expect shrunk(table_of("1; .9 1; -.3 .5 1"), Kept { group_of: [0, 1, 0] }, 1111)
    == table_of("1; .80001 1; -.3 .44445 1")
}

test "with correlations kept, finds shrinkages that are known in closed form" {
  kept = Kept { group_of: [0, 0, 1] }
  expect percent(least_needed(table_of("1; 0 1; 1.2 1.6 1"), kept)) == "50.00%"

  // Two variables that are the same can't differ at all in their correlations with a third.
  expect least_needed(table_of(each("1; 1 1; .5 .4 1", "1; 1 1; 0 1e-30 1")), kept) == total
}

test "with correlations kept, the shrinkage is enough and one step less isn't" (
  seed: Int,
  size: u8,
) {
  table = random_table(seed, 3 + size % 3, 110)
  kept = random_kept(seed, table.size())
  if has_no_negative_minor(table) or not has_no_negative_minor(shrunk(table, kept, total)) {
    return
  }

  needed = least_needed(table, kept)
  expect has_no_negative_minor(shrunk(table, kept, needed))
  expect not has_no_negative_minor(shrunk(table, kept, needed - 1))
}
