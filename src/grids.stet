// What the text of a sheet says, cell by cell, for the claims in sheets.stet. Nothing here is
// compiled.
import csv
import system
import ./correlations { Table }
import ./decimals { Exact, is_same, spells, written }
import ./sheets

// The rows that aren't blank. Their cells are trimmed, and the last cell of each isn't blank.
pub spec data Grid { rows: List<List<List<u8>>> }

pub spec fn grid_of(text: [u8]) -> Grid {
  Grid { rows: tidy_rows(rows_of(text), separator_of(text)) }
}

// The rows as they were written. `csv.table_of` is the library's definition of CSV.
pub spec fn rows_of(text: [u8]) -> [List<List<u8>>] {
  csv.table_of(csv.without_bom(text, true), separator_of(text))
}

// The last comma, semicolon or tab in the last line that isn't inside quotes, or else a space.
pub spec fn separator_of(text: [u8]) -> u8 { last_separator(text.trim(), false) }

pub spec fn last_separator(text: [u8], is_quoted: Bool) -> u8 {
  claim result == ',' or result == ';' or result == '\t' or result == ' '

  byte = text.last() else return ' '
  if byte == '\n' { return ' ' }
  if not is_quoted and (byte == ',' or byte == ';' or byte == '\t') { return byte }
  last_separator(text[..text.size - 1], is_quoted != (byte == '"'))
}

pub spec fn tidy_rows(rows: [List<List<u8>>], separator: u8) -> [List<List<u8>>] {
  rows.map(row => tidy_row(row, separator)).filter(row => row.size > 0)
}

pub spec fn tidy_row(row: [List<u8>], separator: u8) -> [List<u8>] {
  cells = row.map(cell => cell.trim())
  if separator == ' ' { return cells.filter(cell => cell.size > 0) }
  cells[..(cells.find_last_where(cell => cell.size > 0) else -1) + 1]
}

// It's blank outside the grid.
pub spec fn Grid.cell(self, row: Int, column: Int) -> [u8] {
  if 0 <= row < @rows.size and 0 <= column < @rows[row].size { @rows[row][column] } else { [] }
}

// How many rows of names are above the numbers. A row that begins with a number, or with a name and
// a number, is never taken for one.
pub spec fn Grid.top(self) -> Int {
  is_header = @cell(0, 0) == ""
    or written(@cell(0, 0)) is none
      and (@rows[0].size == 1 or @cell(0, 1) != "" and written(@cell(0, 1)) is none)

  Int(is_header)
}

// The number of variables.
pub spec fn Grid.size(self) -> Int { @rows.size - @top() }

// Whether the header has one more cell than there are variables.
pub spec fn Grid.has_corner(self) -> Bool {
  @top() == 1 and @rows.size > 0 and @rows[0].size == @size() + 1
}

// How many columns of names are beside the numbers.
pub spec fn Grid.left(self) -> Int {
  Int(@has_corner() or @cell(@top(), 0) != "" and written(@cell(@top(), 0)) is none)
}

// The cell in variable i's row and variable j's column.
pub spec fn Grid.number(self, i: Int, j: Int) -> [u8] { @cell(@top() + i, @left() + j) }

pub spec fn Grid.name(self, i: Int) -> [u8] {
  if @top() == 1 {
    @cell(0, Int(@has_corner()) + i)
  } else if @left() == 1 {
    @cell(i, 0)
  } else {
    "x" + signed_decimal(i + 1)
  }
}

// Whether the table is exactly what the grid says. No number is changed, left out or made up.
pub spec fn Grid.holds(self, table: Table) -> Bool {
  table.size() == @size() and every i in 0..@size() {
    @rows[@top() + i].size <= @left() + @size() and every j in 0..@size() {
      if @number(i, j) == "" {
        @number(j, i) != ""
      } else {
        spells(@number(i, j), table.exact(i, j))
      }
    }
  }
}

// Whether these are the variables' names, and any down the side agree with those along the top.
pub spec fn Grid.has_names(self, names: [Text]) -> Bool {
  names.size == @size() and every i in 0..names.size {
    names[i] == @name(i) and (@left() == 0 or names[i] == @cell(@top() + i, 0))
  }
}

// Whether the grid has the printout's names along its top and side, and each of its numbers with
// exactly that number's places.
pub spec fn Grid.shows(self, printout: sheets.Printout) -> Bool {
  @top() == 1 and @left() == 1 and @has_names(printout.names) and every i in 0..@size() {
    every j in 0..@size() { written(@number(i, j)) == printout.exact(i, j) }
  }
}

// Whether the text is a table of correlations, as README.md and NOTES.md describe one.
pub spec fn is_readable(text: [u8]) -> Bool {
  csv.is_table(csv.without_bom(text, true), separator_of(text), system.no_limit)
    and grid_of(text).is_well_formed()
    and not could_hide_variable(text)
}

// Whether a blank row below the numbers has room for one more variable, and no names say otherwise.
// Between spaces there are no blank cells. But a lone number only seems to be between spaces, for
// want of any other separator, so the tabs below it count.
pub spec fn could_hide_variable(text: [u8]) -> Bool {
  grid = grid_of(text)
  grid.top() == 0
    and grid.left() == 0
    and (separator_of(text) != ' ' or grid.size() == 1)
    and any width in blank_widths(rows_of(text), separator_of(text)) { width > grid.size() }
}

// How many cells are in each of the blank rows at the end.
pub spec fn blank_widths(rows: [List<List<u8>>], separator: u8) -> [Int] {
  last = rows.last() else return []
  if tidy_row(last, separator).size > 0 { return [] }
  blank_widths(rows[..rows.size - 1], separator) + [width_of(last, separator)]
}

pub spec fn width_of(row: [List<u8>], separator: u8) -> Int {
  if separator == ' ' {
    row.flat_map(cell => cell).count(byte => byte == '\t') + 1
  } else {
    row.size
  }
}

pub spec fn Grid.is_well_formed(self) -> Bool {
  @size() > 0
    and @has_full_header()
    and are_usable(@names())
    and @has_matching_labels()
    and not @could_have_no_names()
    and (every i in 0..@size() { @has_only_numbers(i) })
    and every i in 0..@size() { @has_correlations(i) }
}

// A header has a name for each variable.
pub spec fn Grid.has_full_header(self) -> Bool {
  @top() == 0 or @has_corner() or @cell(0, 0) != "" and @rows[0].size == @size()
}

pub spec fn Grid.names(self) -> [List<u8>] { range_list(0, @size()).map(i => @name(i)) }

pub spec fn are_usable(names: [List<u8>]) -> Bool {
  every i in 0..names.size {
    names[i] != "" and is_printable(names[i]) and every j in 0..i { names[j] != names[i] }
  }
}

pub spec fn is_printable(name: [u8]) -> Bool {
  opaque

  name.size <= Size.max_items() and is_utf8(name) and not sheets.has_control_character(name)
}

pub spec fn Grid.has_matching_labels(self) -> Bool {
  @left() == 0 or every i in 0..@size() { @cell(@top() + i, 0) == @name(i) }
}

// Whether the names along the top and side could be one more variable's correlations, with words
// for some of them, as in "nan,nan" above "nan,1". A blank corner rules that out.
pub spec fn Grid.could_have_no_names(self) -> Bool {
  @top() == 1
    and @left() == 1
    and @cell(0, 0) != ""
    and (@size() == 1 or @has_corner() and any i in 0..@size() { written(@name(i)) is not none })
}

// Variable i's row is no wider than the table, and each cell is blank or a number.
pub spec fn Grid.has_only_numbers(self, i: Int) -> Bool {
  0 <= i < @size()
    and @rows[@top() + i].size <= @left() + @size()
    and every j in 0..@size() { @number(i, j) == "" or written(@number(i, j)) is not none }
}

// Variable i has a correlation of 1 with itself, and just one with each earlier variable.
pub spec fn Grid.has_correlations(self, i: Int) -> Bool {
  spells(@number(i, i), Exact { units: 1, places: 0 })
    and every j in 0..i { agree(written(@number(i, j)), written(@number(j, i))) }
}

pub spec fn agree(below: Exact?, above: Exact?) -> Bool {
  if below is some(here) and above is some(there) {
    is_same(here, there)
  } else {
    below is not none or above is not none
  }
}
