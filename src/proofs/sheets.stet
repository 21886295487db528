// Why the table that's read is the one that the grid of cells describes.
part of sheets

spec fn as_bytes(cells: [Text]) -> [List<u8>] { cells.map(cell => cell.bytes) }

spec fn as_grid(rows: [Row]) -> Grid { Grid { rows: rows.map(row => as_bytes(row.cells)) } }

spec fn Layout.is_of(self, grid: Grid) -> Bool {
  grid.top() == Int(@has_header)
    and grid.has_corner() == @has_corner
    and grid.left() == Int(@has_labels)
}

spec fn widths(blanks: [Blank]) -> [Int] { blanks.map(blank => blank.width) }

proof fn one_more_row(
  rows: [Row],
  row: [Text],
  cells: [Text],
  unread: [u8],
  rest: [u8],
  separator: u8,
) {
  spec later = grids.tidy_rows(csv.table_of(rest, separator), separator)

  require separator != '"', separator != '\r', separator != '\n'
  require csv.is_next_row(row, unread, separator, false),
    rest == csv.after_records(unread, separator, false, 1)
  require as_bytes(cells) == grids.tidy_row(as_bytes(row), separator)

  claim grids.tidy_rows(csv.table_of(unread, separator), separator)
    == if cells.size == 0 { later } else { [as_bytes(cells)] + later }

  prove csv.table_of(unread, separator) == [as_bytes(row)] + csv.table_of(rest, separator)
}

// Whether these are the numbers in a row's cells, from `start` on.
spec fn are_read_from(numbers: [Number?], row: Row, start: Int, most: Int) -> Bool {
  start >= 0 and numbers.size == row.cells.size - start <= most and every j in 0..numbers.size {
    if numbers[j] is some(number) {
      row.cells[start + j] != ""
        and spells(row.cells[start + j], number.exact())
        and number.is_shortest()
    } else {
      row.cells[start + j] == ""
    }
  }
}

spec fn found_at(numbers: [List<Number?>], i: Int, j: Int) -> Number? {
  if 0 <= i < numbers.size and 0 <= j < numbers[i].size { numbers[i][j] } else { none }
}

// Whether the correlation of i and j is given on at least one side of the diagonal, and only as
// this.
spec fn is_given(number: Number, numbers: [List<Number?>], i: Int, j: Int) -> Bool {
  (below, above) = (found_at(numbers, i, j), found_at(numbers, j, i))
  (below is not none or above is not none)
    and (below is none or below == number)
    and (above is none or above == number)
}

spec fn is_lower_row(entries: [Number], numbers: [List<Number?>], i: Int) -> Bool {
  entries.size == i + 1 > 0
    and entries[i].exact() == decimals.Exact { units: 1, places: 0 }
    and every j in 0..=i { is_given(entries[j], numbers, i, j) }
}

proof fn table_is_read(
  rows: [Row],
  numbers: [List<Number?>],
  triangle: [List<Number>],
  table: Table,
) {
  spec grid = as_grid(rows)
  spec n = grid.size()

  require numbers.size == n, triangle.size == n, table.size() == n
  require every i in 0..n {
    are_read_from(numbers[i], rows[grid.top() + i], grid.left(), n)
  }

  require every i in 0..n { is_lower_row(triangle[i], numbers, i) }
  require every i in 0..n {
    every j in 0..=i { decimals.is_same(triangle[i][j].exact(), table.exact(i, j)) }
  }

  claim grid.holds(table) and table.has_unit_diagonal()

  prove every i in 0..n {
    every j in 0..n {
      if grid.number(i, j) == "" {
        grid.number(j, i) != ""
      } else {
        spells(grid.number(i, j), table.exact(i, j))
      }
    }
  } by {
    (high, low) = (max(i, j), min(i, j))
    entry = triangle[high][low]
    if found_at(numbers, i, j) is not none and written(grid.number(i, j)) is some(exact) {
      decimals.same_is_transitive(exact, entry.exact(), table.exact(i, j))
    }
  }
}

proof fn cell_is_read(rows: [Row], numbers: [List<Number?>], i: Int, j: Int) {
  spec grid = as_grid(rows)

  require 0 <= i < numbers.size == grid.size(), 0 <= j
  require are_read_from(numbers[i], rows[grid.top() + i], grid.left(), grid.size())

  claim if found_at(numbers, i, j) is some(number) {
    grid.number(i, j) != "" and spells(grid.number(i, j), number.exact()) and number.is_shortest()
  } else {
    grid.number(i, j) == ""
  }
}

// ## What's refused

spec fn has_only_numbers(row: Row, start: Int, most: Int) -> Bool {
  start >= 0
    and row.cells.size - start <= most
    and every j in start..row.cells.size { row.cells[j] == "" or written(row.cells[j]) is not none }
}

proof fn row_has_only_numbers(rows: [Row], i: Int) {
  spec grid = as_grid(rows)

  require 0 <= i < grid.size()

  claim has_only_numbers(rows[grid.top() + i], grid.left(), grid.size()) == grid.has_only_numbers(i)
}

spec fn has_lower_row(numbers: [List<Number?>], i: Int) -> Bool {
  found_at(numbers, i, i) == Number.one() and every j in 0..i { has_one_value(numbers, i, j) }
}

spec fn has_one_value(numbers: [List<Number?>], i: Int, j: Int) -> Bool {
  (below, above) = (found_at(numbers, i, j), found_at(numbers, j, i))
  if below is none or above is none {
    below is not none or above is not none
  } else {
    below == above
  }
}

proof fn row_has_correlations(rows: [Row], numbers: [List<Number?>], i: Int) {
  spec grid = as_grid(rows)

  require 0 <= i < numbers.size == grid.size()
  require every r in 0..numbers.size {
    are_read_from(numbers[r], rows[grid.top() + r], grid.left(), grid.size())
  }

  claim has_lower_row(numbers, i) == grid.has_correlations(i)

  prove written("") is none
  if found_at(numbers, i, i) is some(number) and written(grid.number(i, i)) is some(exact) {
    decimals.same_when_equal(exact, number, decimals.Exact { units: 1, places: 0 }, Number.one())
  }

  prove every j in 0..i {
    has_one_value(numbers, i, j)
      == grids.agree(written(grid.number(i, j)), written(grid.number(j, i)))
  } by {
    cell_is_read(rows, numbers, i, j)
    cell_is_read(rows, numbers, j, i)
  }
}
