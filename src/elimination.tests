import ./samples { has_no_negative_minor, random_table, real_table, table_by, table_of }

fn expect_rejected(table: Table) {
  :impossible(weights) = decide(table) else panic("the table was accepted")
  expect table.variance(weights).units.negative
}

fn expect_model_agrees(table: Table) {
  if has_no_negative_minor(table) { expect is_possible(table) } else { expect_rejected(table) }
}

test "a zero pivot is accepted wherever it comes, and lowers the rank" {
  expect decide(table_of("1")) == :possible(1)
  expect decide(table_of("1; .5 1; .5 .5 1")) == :possible(3)
  expect decide(table_of("1; -.5 1; -.5 -.5 1")) == :possible(2)
  expect decide(table_of("1; .3 1; .2 .4 1; -.2 -.4 -1 1")) == :possible(3)
  expect decide(table_of("1; 1 1; -1 -1 1; 1 1 -1 1")) == :possible(1)
}

test "a zero pivot is rejected if the rest of its row isn't zero" {
  expect_rejected(table_of("1; .3 1; .2 1 1"))
  expect_rejected(table_of("1; 0 1; 1 1 1"))
}

test "a table is decided by its last digit" {
  nines = "9".repeat(60)
  zeros = "0".repeat(60)
  expect decide(table_of("1; -.4{nines} 1; -.5 -.5 1")) == :possible(3)
  expect_rejected(table_of("1; -.5{zeros}1 1; -.5 -.5 1"))
  expect_rejected(table_of("1; 1.{zeros}1 1"))
}

test "agrees with determinants on every table of four variables in halves" {
  for code in 0..Int(5).pow(6) {
    expect_model_agrees(table_by(4, 1, (i, j) => {
      Integer.from_int((code / Int(5).pow(i * (i - 1) / 2 + j) % 5 - 2) * 5)
    }))
  }
}

test "agrees with determinants on random tables" (seed: Int, size: u8, strength: u8) {
  expect_model_agrees(random_table(seed, 1 + size % 6, strength % 120))
}

test "agrees with determinants next to a singular table" (
  seed: Int,
  row: u8,
  column: u8,
  up: Bool,
) {
  var table = real_table(seed, 6, 4)
  i = 1 + row % 5
  table.rows[i][column % i] = table.at(i, column % i).add_int(if up { 1 } else { -1 })
  expect_model_agrees(table)
}

test "accepts the correlations of real vectors" (seed: Int, size: u8, extra_dimensions: u8) {
  dimensions = 4 + extra_dimensions % 20
  expect decide(real_table(seed, 1 + size % 40, dimensions)) is :possible(rank)
    and rank <= dimensions
}

test "a variable with more places than the rest leaves the rank and the verdict right" {
  // One variable is exactly a blend of two others, since .07584^2 + .99712^2 is 1.
  (blend, first, second) = each((0, 3, 5), (4, 7, 1), (7, 0, 6))
  nudge = each(-1, 0, 1)
  table = table_by(8, 5, (i, j) => {
    other = if i == blend { j } else if j == blend { i } else { blend }
    Integer.from_int(
      if other == first { 7584 } else if other == second { 99712 + nudge } else { 0 }
    )
  })

  expect scales.exponents_for(table)[blend] == 5
  if nudge > 0 { expect_rejected(table) } else { expect decide(table) == :possible(7 - nudge) }
}

test "n variables can all be correlated at -1 / (n - 1), and no lower" {
  expect decide(table_by(41, 3, (_, _) => Integer.from_int(-25))) == :possible(40)
  expect_rejected(table_by(41, 12, (_, _) => Integer.from_int(-25_000_000_001)))
}
