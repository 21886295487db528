// Why what `to_csv` writes can be read back.
part of sheets

proof fn cell_is_trimmed(text: [u8], row: Int, column: Int) {
  claim grid_of(text).cell(row, column).trim() == grid_of(text).cell(row, column)

  separator = grids.separator_of(text)
  records = csv.table_of(csv.without_bom(text, true), separator)
  prove every record in records { are_trimmed(grids.tidy_row(record, separator)) }

  prove every cells in grid_of(text).rows { are_trimmed(cells) }
}

spec fn are_trimmed(cells: [List<u8>]) -> Bool {
  every cell in cells { cell.trim() == cell }
}

proof fn name_is_trimmed(text: [u8], i: Int) {
  require i >= 0
  claim grid_of(text).name(i).trim() == grid_of(text).name(i)

  cell_is_trimmed(text, 0, Int(grid_of(text).has_corner()) + i)
}

spec fn is_line_of(line: [Text], sheet: Printout, i: Int) -> Bool {
  0 <= i < sheet.names.size
    and line.size == sheet.names.size + 1
    and line[0] == sheet.names[i]
    and every j in 0..sheet.names.size {
      decimals.is_plain(line[j + 1]) and written(line[j + 1]) == sheet.exact(i, j)
    }
}

spec fn joined(lines: [List<Text>]) -> [u8] {
  if lines.size == 0 { return [] }
  csv.format_row(lines[0], lines[0].size, ',') + "\n" + joined(lines[1..])
}

proof fn one_more_line(lines: [List<Text>], line: List<Text>) {
  claim joined(lines + [line]) == joined(lines) + csv.format_row(line, line.size, ',') + "\n"

  if lines.size > 0 { one_more_line(lines[1..], line) }
}

proof fn lines_read_back(lines: [List<Text>]) {
  require every line in lines { 0 < line.size <= Size.max_items() }
  claim csv.is_table(joined(lines), ',', system.no_limit)
  claim csv.table_of(joined(lines), ',') == lines.map(line => as_bytes(line))

  if lines.size > 0 {
    lines_read_back(lines[1..])
    csv.row_round_trip(lines[0], ',', "\n", joined(lines[1..]), false)
    csv.table_splits_at_first_record(lines[0], joined(lines), ',')
  }
}

// The text begins with the comma after its blank corner.
proof fn header_begins_with_comma(header: [Text], count: Int) {
  require 2 <= count <= header.size, header[0] == ""
  claim csv.format_row(header, count, ',').size > 0 and csv.format_row(header, count, ',')[0] == ','

  if count > 2 { header_begins_with_comma(header, count - 1) }
}

proof fn separator_is_comma(front: [u8], number: [u8]) {
  spec text = front + "," + number + "\n"

  require decimals.is_plain(number), text[0] == ','

  claim grids.separator_of(text) == ','

  number_follows_comma(front, number)
}

proof fn number_follows_comma(front: [u8], number: [u8]) {
  require every c in number { '-' <= c <= '9' }
  decreases number.size
  claim grids.last_separator(front + "," + number, false) == ','

  if number.size > 0 {
    shorter = number[..number.size - 1]
    number_follows_comma(front, shorter)
  }
}

proof fn ends_with_number(lines: [List<Text>]) {
  spec last = lines[lines.size - 1]

  require lines.size > 0, last.size >= 2, decimals.is_plain(last[last.size - 1])
  require joined(lines).size > 0, joined(lines)[0] == ','

  claim grids.separator_of(joined(lines)) == ','

  earlier = lines[..lines.size - 1]
  number = last[last.size - 1]
  one_more_line(earlier, last)
  prove not csv.needs_quotes(number, false, ',')
  front = joined(earlier) + csv.format_row(last, last.size - 1, ',')
  separator_is_comma(front, number)
}

proof fn tidy_line_is_kept(cells: [List<u8>]) {
  require cells.size > 0, are_trimmed(cells), cells[cells.size - 1] != ""
  claim grids.tidy_row(cells, ',') == cells
}

proof fn tidy_lines_are_kept(rows: [List<List<u8>>]) {
  require every r in 0..rows.size { rows[r].size > 0 and grids.tidy_row(rows[r], ',') == rows[r] }
  claim grids.tidy_rows(rows, ',') == rows
}

spec fn are_lines_of(lines: [List<Text>], sheet: Printout) -> Bool {
  lines.size == sheet.names.size + 1
    and lines[0] == [""] + sheet.names
    and every i in 0..sheet.names.size { is_line_of(lines[i + 1], sheet, i) }
}

proof fn line_is_tidy(sheet: Printout, lines: [List<Text>], r: Int) {
  require sheet.is_valid(), are_lines_of(lines, sheet), 0 <= r < lines.size
  claim lines[r].size == lines.size
    and grids.tidy_row(as_bytes(lines[r]), ',') == as_bytes(lines[r])

  tidy_line_is_kept(as_bytes(lines[r]))
}

proof fn sheet_reads_back(sheet: Printout, lines: [List<Text>]) {
  spec text = joined(lines)

  require sheet.is_valid(), are_lines_of(lines, sheet), lines[0].size <= Size.max_items()

  claim grids.is_readable(text) and grid_of(text).shows(sheet)

  n = sheet.names.size
  cells = lines.map(line => as_bytes(line))
  prove every r in 0..lines.size {
    lines[r].size == n + 1 and grids.tidy_row(cells[r], ',') == cells[r]
  } by {
    line_is_tidy(sheet, lines, r)
  }

  lines_read_back(lines)
  header_begins_with_comma(lines[0], n + 1)
  ends_with_number(lines)
  tidy_lines_are_kept(cells)
  grid_shows_sheet(sheet, lines, grid_of(text))
}

proof fn grid_shows_sheet(sheet: Printout, lines: [List<Text>], grid: Grid) {
  require sheet.is_valid(),
    are_lines_of(lines, sheet),
    grid.rows == lines.map(line => as_bytes(line))
  claim grid.is_well_formed() and grid.shows(sheet)

  n = sheet.names.size

  prove every i in 0..n {
    every j in 0..n { written(grid.number(i, j)) == sheet.exact(i, j) }
  }
}
