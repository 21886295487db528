// Reads a table of correlations in the layouts that spreadsheets, R and pandas use, and writes one.
import csv
import ./correlations { Table }
import ./decimals { Number }

// A table and the names of its variables.
pub data Sheet { names: List<Text>, table: Table } where names.size == table.size()

// Why the text isn't a table of correlations.
pub data Unreadable { line: Size?, reason: Text }

pub Unreadable is Shown {
  fn text(self) -> Text {
    if @line is some(line) { "line {line}: {@reason}" } else { @reason }
  }
}

// A row of the text. Its cells are trimmed, and the last of them isn't blank.
data Row { line: Size, cells: List<Text> } where cells.size > 0

fn Row.error(self, reason: Text) -> Unreadable { Unreadable { line: @line, reason } }

pub fn parse(text: Str) -> Sheet {
  var rows = split_rows(text)
  header = if rows.first() is some(first) and is_header(first) {
    some(rows.remove(0))
  } else {
    none
  }

  if rows.is_empty() { fail Unreadable { line: none, reason: "there's no table" } }

  has_corner = header is some(top) and top.cells.size == rows.size + 1
  has_labels = has_corner or is_name(rows[0].cells[0])
  names = if header is some(top) {
    names_in_header(top, has_corner, rows.size)
  } else if has_labels {
    rows.map(row => row.cells[0])
  } else {
    List.filled_by(rows.size, i => "x{i + 1}")
  }

  check_names(names)
  if has_labels { check_labels(rows, names) }
  numbers = rows.map(row => numbers_in(row, if has_labels { 1 } else { 0 }, rows.size))
  Sheet { names, table: Table.of(lower_triangle(rows, numbers, names)) }
}

// Writes the whole square, with the names along its top and its side.
pub fn to_csv(sheet: Sheet) -> Text {
  var text = ""
  csv.add_exact_row(edit text, [""] + sheet.names, ',', line_ending: :lf)
  for i, name in sheet.names {
    numbers = List.filled_by(sheet.names.size, j => {
      Number { units: sheet.table.at(i, j), places: sheet.table.places }.text()
    })

    csv.add_exact_row(edit text, [name] + numbers, ',', line_ending: :lf)
  }

  text
}

// Names may hold any separator, but the last row ends in numbers, so its last one is the real one.
fn find_separator(text: Str) -> csv.Separator {
  (first_lines, last_line) = text.trim().cut_last('\n')
  for byte in reverse (last_line else first_lines).bytes {
    if byte == ',' { return ',' }
    if byte == ';' { return ';' }
    if byte == '\t' { return '\t' }
  }

  ' '
}

fn split_rows(text: Str) -> List<Row> {
  separator = find_separator(text)
  var reader = csv.reader(text, separator), rows = List<Row>()
  while reader.next() catch e {
    fail Unreadable { line: e.line, reason: "{e.kind.message()}" }
  } {
    var cells: List<Text> = reader.row.map(cell => "{cell.trim()}")
    if separator == ' ' { cells.retain(cell => not cell.is_empty()) }
    while cells.last() is some(last) and last.is_empty() { _ = cells.pop() }
    if not cells.is_empty() { rows.push(Row { line: reader.line, cells }) }
  }

  rows
}

fn is_name(cell: Str) -> Bool { not cell.is_empty() and decimals.parse(cell) is none }

// The first row of numbers begins with its 1 on the diagonal, or with a name and then that 1.
fn is_header(row: Row) -> Bool {
  row.cells[0].is_empty() or row.cells.first_items(2).all(cell => is_name(cell))
}

fn names_in_header(header: Row, has_corner: Bool, row_count: Size) -> List<Text> {
  if has_corner { return copy header.cells[1..] }
  if header.cells.size != row_count or header.cells[0].is_empty() {
    fail header.error("expected {row_count.with_noun("name", "names")}, one for each row below")
  }

  header.cells
}

// Names are printed beside the weights, so each has to be safe to print and mean one variable.
fn check_names(names: [Text]) {
  var seen = Set<Text>()
  for i, name in names {
    problem = if name.is_empty() {
      "variable {i + 1} has no name"
    } else if name.chars.any(char => char.is_unsafe_to_print()) {
      "the name of variable {i + 1} has a control character"
    } else if seen.has(name) {
      "two variables are named \"{name}\""
    } else {
      seen.add(name)
      continue
    }

    fail Unreadable { line: none, reason: problem }
  }
}

fn check_labels(rows: [Row], names: [Text]) {
  for i, row in rows {
    if row.cells[0] != names[i] {
      fail row.error("expected the row for \"{names[i]}\", but found \"{row.cells[0]}\"")
    }
  }
}

// Returns a row's numbers from its cell `start` on, with none for each blank.
fn numbers_in(row: Row, start: Size, row_count: Size) -> List<Number?> {
  numbers = row.cells[start..].map(cell => {
    if is_name(cell) { fail row.error("\"{cell}\" can't be read as a number") }
    decimals.parse(cell)
  })

  if numbers.size > row_count {
    rows = row_count.with_noun("row", "rows")
    fail row.error("the row has {numbers.size} columns, but the table has {rows}")
  }

  numbers
}

// Each correlation may be below the diagonal, above it, or the same in both places.
fn lower_triangle(rows: [Row], numbers: [List<Number?>], names: [Text]) -> List<List<Number>> {
  var triangle = List<List<Number>>()
  for i, row in rows {
    diagonal = number_at(numbers, i, i)
    if diagonal != Number.one() {
      fail row.error("the correlation of {names[i]} with itself has to be exactly 1")
    }

    var entries = List<Number>()
    for j in 0..i {
      (below, above) = (number_at(numbers, i, j), number_at(numbers, j, i))
      if below is some(here) and above is some(there) and here != there {
        pair = "{names[i]} and {names[j]}"
        fail row.error("the correlation of {pair} is {here}, but line {rows[j].line} has {there}")
      }

      entry = (below else above)
        else fail row.error("the correlation of {names[i]} and {names[j]} is missing")

      entries.push(entry)
    }

    entries.push(Number.one())
    triangle.push(entries)
  }

  triangle
}

// A row may stop short, and the rest of it is then blank.
fn number_at(numbers: [List<Number?>], row: Size, column: Size) -> Number? {
  if column < numbers[row].size { numbers[row][column] } else { none }
}
