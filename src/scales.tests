import ./samples { table_by, table_of }

// Every correlation is 0.03, but for those that have 30 places.
fn with_long_entries(is_long: fn(Size, Size) -> Bool) -> Table {
  table_by(12, 30, (i, j) => power_of_ten(28).mul_int(3).add_int(Int(is_long(i, j))))
}

test "multiplying a variable takes places off its row and column" {
  expect multiplied(table_of("1; .5 1; .00025 -.125 1"), [0, 0, 4])
    == table_of("1; .5 1; 2.5 -1250 1e8")
}

test "nothing is multiplied if the entries have the same places" {
  are_long = each(false, true)
  expect exponents_for(with_long_entries((_, _) => are_long)) == List.filled(12, 0)
}

test "a long variable is the only one that's multiplied" {
  long = each(0..12)
  table = with_long_entries((i, j) => i == long or j == long)
  expect exponents_for(table) == List.filled_by(12, i => if i == long { 28 } else { 0 })
}

test "two long entries leave the others short, wherever they are" (cells: [(u8, u8); 2]) {
  table = with_long_entries((i, j) => cells.any(((row, column)) => {
    Int(row % 12) == i and Int(column % 12) == j
  }))

  expect multiplied(table, exponents_for(table)).places <= 2
}
