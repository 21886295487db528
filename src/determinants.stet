// As much about determinants as it takes to show that the elimination's divisions are exact.
// Nothing here is compiled.
import ./correlations { Table }

// The determinant of some rows and columns of the table, expanded along its first row. `signs` is 0
// for each column that's left out, and otherwise the sign that the column's term has.
pub spec fn minor(table: Table, rows: [Int], signs: [Int]) -> Int {
  opaque

  decreases rows.size

  if rows.size == 0 { return 1 }
  range_list(0, table.size()).sum(c => {
    table.entry(rows[0], c) * (item(signs, c) * minor(table, rows[1..], without(signs, c)))
  })
}

// What column c's entry would be multiplied by, if another row were put on top of these.
pub spec fn cofactor(table: Table, rows: [Int], signs: [Int], c: Int) -> Int {
  item(signs, c) * minor(table, rows, without(signs, c))
}

// Taking a column out flips the signs of those before it.
pub spec fn without(signs: [Int], column: Int) -> [Int] {
  range_list(0, signs.size).map(c => {
    if c < column { -item(signs, c) } else if c == column { 0 } else { item(signs, c) }
  })
}

pub spec fn item(numbers: [Int], i: Int) -> Int {
  if 0 <= i < numbers.size { numbers[i] } else { 0 }
}

pub proof fn expand(table: Table, row: Int, rows: [Int], signs: [Int]) {
  claim minor(table, [row] + rows, signs)
    == range_list(0, table.size()).sum(c => table.entry(row, c) * cofactor(table, rows, signs, c))
}

// A determinant that has the same row twice is 0.
pub proof fn repeated_row(table: Table, row: Int, rows: [Int], signs: [Int]) {
  require rows.has(row)
  decreases rows.size
  claim minor(table, [row] + rows, signs) == 0

  (next, rest) = (rows[0], rows[1..])
  swap_rows(table, row, next, rest, signs)
  if next != row {
    expand(table, next, [row] + rest, signs)
    prove every c in 0..table.size() { cofactor(table, [row] + rest, signs, c) == 0 } by {
      repeated_row(table, row, rest, without(signs, c))
    }

    sum_bounds(
      range_list(0, table.size()),
      c => table.entry(next, c) * cofactor(table, [row] + rest, signs, c),
      0,
      0,
    )
  }
}

// Swapping the first two rows negates a determinant.
proof fn swap_rows(table: Table, a: Int, b: Int, rows: [Int], signs: [Int]) {
  claim minor(table, [a] + ([b] + rows), signs) == -minor(table, [b] + ([a] + rows), signs)

  all = range_list(0, table.size())
  expand(table, a, [b] + rows, signs)
  expand(table, b, [a] + rows, signs)
  prove every c in all {
    table.entry(a, c) * cofactor(table, [b] + rows, signs, c)
      == all.sum(e => term(table, a, b, rows, signs, c, e))
  } by {
    expand_twice(table, a, b, rows, signs, c)
  }

  prove every e in all {
    -(table.entry(b, e) * cofactor(table, [a] + rows, signs, e))
      == all.sum(c => term(table, a, b, rows, signs, c, e))
  } by {
    expand_twice(table, b, a, rows, signs, e)
    prove every c in all {
      term(table, a, b, rows, signs, c, e) == -term(table, b, a, rows, signs, e, c)
    } by {
      swap_term(table, a, b, rows, signs, c, e)
    }

    sum_scaled(
      all,
      -1,
      c => term(table, b, a, rows, signs, e, c),
      c => term(table, a, b, rows, signs, c, e),
    )
  }

  sum_by_rows_or_columns(
    all,
    all,
    (c, e) => term(table, a, b, rows, signs, c, e),
    c => table.entry(a, c) * cofactor(table, [b] + rows, signs, c),
    e => -(table.entry(b, e) * cofactor(table, [a] + rows, signs, e)),
  )

  sum_scaled(
    all,
    -1,
    e => table.entry(b, e) * cofactor(table, [a] + rows, signs, e),
    e => -(table.entry(b, e) * cofactor(table, [a] + rows, signs, e)),
  )
}

// The part of a determinant in which row a takes column c, and then row b takes column e.
spec fn term(table: Table, a: Int, b: Int, rows: [Int], signs: [Int], c: Int, e: Int) -> Int {
  opaque

  table.entry(a, c) * item(signs, c)
    * (table.entry(b, e) * cofactor(table, rows, without(signs, c), e))
}

proof fn expand_twice(table: Table, a: Int, b: Int, rows: [Int], signs: [Int], c: Int) {
  claim table.entry(a, c) * cofactor(table, [b] + rows, signs, c)
    == range_list(0, table.size()).sum(e => term(table, a, b, rows, signs, c, e))

  expand(table, b, rows, without(signs, c))
  sum_scaled(
    range_list(0, table.size()),
    table.entry(a, c) * item(signs, c),
    e => table.entry(b, e) * cofactor(table, rows, without(signs, c), e),
    e => term(table, a, b, rows, signs, c, e),
  )
}

proof fn swap_term(table: Table, a: Int, b: Int, rows: [Int], signs: [Int], c: Int, e: Int) {
  claim term(table, a, b, rows, signs, c, e) == -term(table, b, a, rows, signs, e, c)

  unfold term(table, a, b, rows, signs, c, e)
  prove without(without(signs, c), e) == without(without(signs, e), c)
  prove item(signs, c) * item(without(signs, c), e) == -item(signs, e) * item(without(signs, e), c)
}
