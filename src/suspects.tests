import ./elimination
import ./evidence
import ./samples { has_no_negative_minor, random_table, table_of }

fn suspects_in(table: Table) -> List<Suspect> {
  :impossible(weights) = elimination.decide(table) else panic("the table is possible")
  find(table, evidence.simplest(table, weights).weights)
}

fn listed(text: Str) -> List<(Size, Shrinkage)> {
  suspects_in(table_of(text)).map(suspect => (suspect.variable, suspect.needed))
}

test "either variable of a correlation beyond 1 is a suspect, and no other is" {
  expect listed("1; 2 1") == [(0, 5000), (1, 5000)]
  expect listed("1; 0 1; 0 -2 1") == [(1, 5000), (2, 5000)]
}

test "a variable whose correlations would all have to go is a suspect, and comes last" {
  expect listed("1; 0 1; .1 1 1") == [(2, 50), (1, 51), (0, 10_000)]
}

// Multiplies one variable's correlations by what the shrinkage leaves.
fn with_one_shrunk(table: Table, variable: Size, shrinkage: Shrinkage) -> Table {
  samples.table_by(table.size(), table.places + 4, (i, j) => {
    table.at(i, j).mul_int(if i == variable or j == variable { 10_000 - shrinkage } else { 10_000 })
  })
}

test "by determinants, the suspects and their shrinkages are right" (seed: Int, size: u8) {
  table = random_table(seed, 3 + size % 3, 90)
  if has_no_negative_minor(table) { return }
  found = suspects_in(table)
  expect found.map(suspect => (suspect.needed, suspect.variable)).is_sorted()
  for variable in 0..table.size() {
    expect found.count(suspect => suspect.variable == variable)
      == Int(has_no_negative_minor(with_one_shrunk(table, variable, 10_000)))
  }

  for suspect in found {
    expect has_no_negative_minor(with_one_shrunk(table, suspect.variable, suspect.needed))
    expect not has_no_negative_minor(with_one_shrunk(table, suspect.variable, suspect.needed - 1))
  }
}
