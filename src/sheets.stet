// Reads a table of correlations in the layouts that spreadsheets, R and pandas use, and writes one.
import csv
import system
import ./correlations { Table }
import ./decimals { Exact, Number, spells, written }
import ./grids { Grid, grid_of }

part proofs/sheets, proofs/writing

// A table and the names of its variables.
pub data Sheet { names: List<Text>, table: Table } where names.size == table.size()

// What's true of every sheet that's been read.
pub spec fn Sheet.is_valid(self) -> Bool { are_valid_names(@names) and @table.has_unit_diagonal() }

pub spec fn are_valid_names(names: [Text]) -> Bool {
  names.size > 0 and grids.are_usable(names) and every name in names { name.bytes.trim() == name }
}

// A sheet as it's to be written, in which each number of the lower triangle has its own places.
pub data Printout { names: List<Text>, triangle: List<List<Number>> }
  where names.size == triangle.size, every i, row in triangle { row.size == i + 1 }

pub spec fn Printout.exact(self, i: Int, j: Int) -> Exact {
  require 0 <= i < @names.size, 0 <= j < @names.size

  @triangle[max(i, j)][min(i, j)].exact()
}

pub spec fn Printout.is_valid(self) -> Bool {
  are_valid_names(@names) and every i in 0..@names.size {
    decimals.is_same(@exact(i, i), Exact { units: 1, places: 0 })
  }
}

// Why the text isn't a table of correlations.
pub data Unreadable { line: Size?, reason: Text }

pub Unreadable is Shown {
  fn text(self) -> Text {
    if @line is some(line) { "line {line}: {@reason}" } else { @reason }
  }
}

// A row of the text. Its cells are trimmed, and the last of them isn't blank.
data Row { line: Size, cells: List<Text> } where cells.size > 0

fn Row.error(self, reason: Text) -> Unreadable { Unreadable { line: @line, reason } }

// A row of only blank cells, and how many it has.
data Blank { line: Size, width: Int }

// The rows that aren't blank, the blank ones below the last of them, and the cells' separator.
data Split { rows: List<Row>, blanks: List<Blank>, separator: csv.Separator }

// Where the names are: in a header along the top, in labels down the side, or both. A header may
// begin with a corner, above the labels.
data Layout { has_header: Bool, has_corner: Bool, has_labels: Bool }

fn Layout.has_names(self) -> Bool { @has_header or @has_labels }

pub fn parse(text: Str) -> Sheet {
  // The numbers and names are exactly those that were written.
  claim if succeeds {
    grid_of(text).holds(result.table) and grid_of(text).has_names(result.names)
  }

  claim if succeeds { result.is_valid() }

  // Every table is read, and anything else is refused with a reason.
  claim succeeds == grids.is_readable(text)
  claim never panics except ["deep recursion"]
  claim terminates

  split = split_rows(text)
  layout = layout_of(split.rows)
  sheet = sheet_of(split.rows, layout)
  if not layout.has_names() { check_blanks(split, sheet.names.size) }
  prove every i in 0..sheet.names.size { sheet.names[i].bytes.trim() == sheet.names[i] } by {
    name_is_trimmed(text, i)
  }

  sheet
}

fn layout_of(rows: [Row]) -> Layout {
  claim succeeds == (as_grid(rows).size() > 0)
  claim if succeeds { result.is_of(as_grid(rows)) }

  has_header = rows.first() is some(first) and is_header(first)
  below = rows[Int(has_header)..]
  if below.is_empty() { fail Unreadable { line: none, reason: "there's no table" } }
  has_corner = has_header and rows[0].cells.size == below.size + 1
  Layout { has_header, has_corner, has_labels: has_corner or is_name(below[0].cells[0]) }
}

fn sheet_of(all_rows: [Row], layout: Layout) -> Sheet {
  spec grid = as_grid(all_rows)
  proved require grid.size() > 0, layout.is_of(grid)
  claim if succeeds { grid.holds(result.table) and grid.has_names(result.names) }
  claim if succeeds { result.table.has_unit_diagonal() }
  claim succeeds == grid.is_well_formed()

  Layout { has_header, has_corner, has_labels } = layout
  rows = all_rows[Int(has_header)..]
  prove grid.size() == rows.size
  names = if has_header {
    names_in_header(all_rows[0], has_corner, rows.size)
  } else if has_labels {
    rows.map(row => row.cells[0])
  } else {
    List.filled_by(rows.size, i => "x{i + 1}")
  }

  prove grid.has_full_header() and as_bytes(names) == grid.names()
  check_names(names)
  if has_labels { check_labels(rows, names) }
  if has_header and has_labels and not all_rows[0].cells[0].is_empty() {
    check_not_correlations(rows, names, has_corner)
  }

  prove not grid.could_have_no_names()
  prove grid.has_names(names)
  prove every i in 0..rows.size {
    has_only_numbers(rows[i], Int(has_labels), rows.size) == grid.has_only_numbers(i)
  } by {
    row_has_only_numbers(all_rows, i)
  }

  numbers = rows.map(row => numbers_in(row, Int(has_labels), rows.size))
  prove every i in 0..rows.size {
    are_read_from(numbers[i], rows[i], Int(has_labels), rows.size)
  }

  prove every i in 0..rows.size { has_lower_row(numbers, i) == grid.has_correlations(i) } by {
    row_has_correlations(all_rows, numbers, i)
  }

  triangle = lower_triangle(rows, numbers, names)
  table = Table.of(triangle)
  proof table_is_read(all_rows, numbers, triangle, table)
  Sheet { names, table }
}

// Writes the whole square, with the names along its top and its side.
pub fn to_csv(sheet: Printout) -> Text {
  proved require sheet.is_valid()

  // The text can be read, and has just the sheet's names and numbers.
  claim grids.is_readable(result) and grid_of(result).shows(sheet)

  var text = ""
  spec var lines: List<List<Text>> = [[""] + sheet.names]
  csv.add_exact_row(edit text, [""] + sheet.names, ',', line_ending: :lf)
  for i in 0..sheet.names.size {
    invariant text == joined(lines) and lines.size == i + 1 and lines[0] == [""] + sheet.names

    line = line_of(sheet, i)
    csv.add_exact_row(edit text, line, ',', line_ending: :lf)
    proof one_more_line(lines, line)
    spec lines = lines + [line]
  }

  proof sheet_reads_back(sheet, lines)
  text
}

fn line_of(sheet: Printout, i: Size) -> List<Text> {
  require i < sheet.names.size
  claim is_line_of(result, sheet, i)

  numbers = List.filled_by(sheet.names.size, j => sheet.triangle[max(i, j)][min(i, j)].text())

  [sheet.names[i]] + numbers
}

// Names may hold any separator, but the last row ends in numbers, so its last one is the real one.
// Between spaces, though, the only comma may be in a quoted name.
fn find_separator(text: Str) -> csv.Separator {
  claim result == grids.separator_of(text)

  bytes = text.trim().bytes
  var is_quoted = false
  for at, byte in reverse bytes {
    invariant grids.last_separator(bytes[..at], is_quoted) == grids.separator_of(text)

    if byte == '\n' { break }
    if byte == '"' { is_quoted = not is_quoted }
    if is_quoted { continue }
    if byte == ',' { return ',' }
    if byte == ';' { return ';' }
    if byte == '\t' { return '\t' }
  }

  ' '
}

fn split_rows(text: Str) -> Split {
  spec body = csv.without_bom(text, true)
  claim succeeds == csv.is_table(body, grids.separator_of(text), system.no_limit)
  claim if succeeds { as_grid(result.rows) == grid_of(text) }
  claim if succeeds { result.separator == grids.separator_of(text) }
  claim if succeeds {
    widths(result.blanks) == grids.blank_widths(grids.rows_of(text), grids.separator_of(text))
  }

  separator = find_separator(text)
  var reader = csv.reader(text, separator), rows = List<Row>(), blanks = List<Blank>()
  spec var done: List<List<List<u8>>> = []
  loop {
    invariant reader.names.size == 0
      and reader.max_cells == system.no_limit
      and not reader.has_failed()
    invariant csv.is_table(reader.remaining(), separator, system.no_limit)
      == csv.is_table(body, separator, system.no_limit)
    invariant as_grid(rows).rows
        + grids.tidy_rows(csv.table_of(reader.remaining(), separator), separator)
      == grid_of(text).rows
    invariant done + csv.table_of(reader.remaining(), separator) == grids.rows_of(text)
    invariant widths(blanks) == grids.blank_widths(done, separator)

    spec unread = reader.remaining()
    has_row = reader.next() catch e {
      fail Unreadable { line: e.line, reason: "{e.kind.message()}" }
    }

    if not has_row { return Split { rows, blanks, separator } }

    cells = tidy_cells(reader.row, separator)
    proof one_more_row(rows, reader.row, cells, unread, reader.remaining(), separator)
    spec done = done + [as_bytes(reader.row)]
    if not cells.is_empty() {
      rows.push(Row { line: reader.line, cells })
      blanks.clear()
    } else {
      blanks.push(Blank { line: reader.line, width: width_of(reader.row, separator) })
    }
  }
}

fn tidy_cells(row: [Text], separator: csv.Separator) -> List<Text> {
  claim as_bytes(result) == grids.tidy_row(as_bytes(row), separator)

  var cells: List<Text> = row.map(cell => "{cell.trim()}")
  prove as_bytes(cells) == as_bytes(row).map(cell => cell.trim())
  if separator == ' ' { return cells.filter(cell => not cell.is_empty()) }
  cells.truncate((cells.find_last_where(cell => not cell.is_empty()) else -1) + 1)
  cells
}

// How many cells a blank row has. Between spaces that only matters below a lone number, which may
// really be between tabs (see `check_blanks`), so there it's the tabs that are counted.
fn width_of(row: [Text], separator: csv.Separator) -> Int {
  claim result == grids.width_of(as_bytes(row), separator)

  if separator != ' ' { return row.size }
  row.flat_map(cell => copy cell.bytes).count(byte => byte == '\t') + 1
}

fn is_name(cell: Str) -> Bool {
  claim result == (cell != "" and written(cell) is none)

  not cell.is_empty() and decimals.parse(cell) is none
}

// The first row of numbers begins with its 1 on the diagonal, or with a name and then that 1.
fn is_header(row: Row) -> Bool {
  row.cells[0].is_empty()
    or is_name(row.cells[0]) and (row.cells.size == 1 or is_name(row.cells[1]))
}

fn names_in_header(header: Row, has_corner: Bool, row_count: Size) -> List<Text> {
  if has_corner { return copy header.cells[1..] }
  if header.cells.size != row_count or header.cells[0].is_empty() {
    fail header.error("expected {row_count.with_noun("name", "names")}, one for each row below")
  }

  header.cells
}

// Names are printed beside the weights, so each has to be safe to print and mean one variable.
fn check_names(names: [Text]) {
  claim succeeds == grids.are_usable(as_bytes(names))

  var seen = Set<Text>()
  for i, name in names {
    invariant grids.are_usable(as_bytes(names[..i]))
    invariant seen.keys() == names[..i]

    proof unfold grids.is_printable(name)
    problem = if name.is_empty() {
      "variable {i + 1} has no name"
    } else if has_control_character(name) {
      "the name of variable {i + 1} has a control character"
    } else if seen.has(name) {
      "two variables are named \"{name}\""
    } else {
      seen.add(name)
      continue
    }

    fail Unreadable { line: none, reason: problem }
  }
}

pub fn has_control_character(name: Str) -> Bool {
  name.chars.any(char => char.is_unsafe_to_print())
}

fn check_labels(rows: [Row], names: [Text]) {
  require names.size == rows.size
  claim succeeds == every i in 0..rows.size { rows[i].cells[0] == names[i] }

  for i, row in rows {
    if row.cells[0] != names[i] {
      fail row.error("expected the row for \"{names[i]}\", but found \"{row.cells[0]}\"")
    }
  }
}

// Without a blank corner, what look like names may be a first variable's row and column.
fn check_not_correlations(rows: [Row], names: [Text], has_corner: Bool) {
  require names.size == rows.size
  claim fails == (names.size == 1 or has_corner and any name in names { written(name) is not none })

  if names is [name] {
    fail rows[0].error("\"{name}\" could be a missing correlation, or a lone variable's name")
  }

  if has_corner and names.find_where(name => decimals.parse(name) is not none) is some(i) {
    fail rows[i].error("\"{names[i]}\" could be a correlation, or a name that needs a blank corner")
  }
}

// A constant variable is exported as a row and a column of blanks. If it comes last and there are
// no names, all that shows of it is a blank row that's wider than the rest of the table.
fn check_blanks(split: Split, size: Size) {
  claim fails
    == ((split.separator != ' ' or size == 1)
      and any width in widths(split.blanks) { width > size })

  // Between spaces there are no blank cells. But a lone number only seems to be between spaces,
  // because the text was trimmed of any tabs after it before its separator was looked for.
  if split.separator == ' ' and size != 1 { return }
  blank = split.blanks.first_where(blank => blank.width > size) else return
  variables = size.with_noun("variable", "variables")
  fail Unreadable {
    line: blank.line,
    reason: "the table has {variables}, but this row of {blank.width} blank cells could be another",
  }
}

// Returns a row's numbers from its cell `start` on, with none for each blank.
fn numbers_in(row: Row, start: Size, row_count: Size) -> List<Number?> {
  require start <= row.cells.size
  claim succeeds == has_only_numbers(row, start, row_count)
  claim if succeeds { are_read_from(result, row, start, row_count) }

  numbers = row.cells[start..].map(cell => {
    if is_name(cell) { fail row.error("\"{cell}\" can't be read as a number") }
    decimals.parse(cell)
  })

  if numbers.size > row_count {
    rows = row_count.with_noun("row", "rows")
    fail row.error("the row has {numbers.size} columns, but the table has {rows}")
  }

  numbers
}

// Each correlation may be below the diagonal, above it, or the same in both places.
fn lower_triangle(rows: [Row], numbers: [List<Number?>], names: [Text]) -> List<List<Number>> {
  proved require names.size == rows.size, numbers.size == rows.size
  claim succeeds == every i in 0..rows.size { has_lower_row(numbers, i) }
  claim if succeeds {
    result.size == rows.size and every i in 0..rows.size { is_lower_row(result[i], numbers, i) }
  }

  var triangle = List<List<Number>>()
  for i in 0..rows.size { triangle.push(lower_row(rows, numbers, names, i)) }
  triangle
}

fn lower_row(rows: [Row], numbers: [List<Number?>], names: [Text], i: Size) -> List<Number> {
  proved require i < rows.size, names.size == rows.size, numbers.size == rows.size
  claim succeeds == has_lower_row(numbers, i)
  claim if succeeds { is_lower_row(result, numbers, i) }

  row = rows[i]
  if number_at(numbers, i, i) != Number.one() {
    fail row.error("the correlation of {names[i]} with itself has to be exactly 1")
  }

  var entries = List<Number>()
  for j in 0..i {
    invariant entries.size == j and every done in 0..j { is_given(entries[done], numbers, i, done) }

    (below, above) = (number_at(numbers, i, j), number_at(numbers, j, i))
    if below is some(here) and above is some(there) and here != there {
      pair = "{names[i]} and {names[j]}"
      fail row.error("the correlation of {pair} is {here}, but line {rows[j].line} has {there}")
    }

    entry = (below else above)
      else fail row.error("the correlation of {names[i]} and {names[j]} is missing")

    entries.push(entry)
  }

  entries.push(Number.one())
  entries
}

// A row may stop short, and the rest of it is then blank.
fn number_at(numbers: [List<Number?>], row: Size, column: Size) -> Number? {
  proved require row < numbers.size
  claim result == found_at(numbers, row, column)

  if column < numbers[row].size { numbers[row][column] } else { none }
}
