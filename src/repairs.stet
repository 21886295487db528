// Suggests a possible table to replace an impossible one. Rounding can make a shrunken table
// impossible again, so a repair is judged by its printed text, and by nothing else.
import big { Integer }
import ./correlations { Table, is_semidefinite }
import ./decimals { Exact, written }
import ./elimination
import ./estimates
import ./grids { grid_of }
import ./sheets { Sheet }
import ./shrinking { Shrinkage, total }
import ./triangles

part proofs/repairs

// With fewer places than this, rounding would often move a correlation more than shrinking does.
const least_default_places = 4

pub data Repair { shrinkage: Shrinkage, places: Size, csv: Text }

pub fn default_places(table: Table) -> Size { max(table.places, least_default_places) }

// Whether the repair passes if it's fed back, is what it says it is, and strengthens nothing.
pub spec fn Repair.is_right_for(self, sheet: Sheet, needed: Shrinkage, places: Size) -> Bool {
  opaque

  (sheets.parse(@csv) catch _ { none }) is some(read_back)
    and is_semidefinite(read_back.table)
    and @shrinkage >= needed
    and @places == places
    and @is_made_from(sheet)
    and @only_weakens(sheet.table)
}

// Whether the repair's text has the sheet's names, and each of its correlations shrunk and rounded
// just as the repair says.
pub spec fn Repair.is_made_from(self, sheet: Sheet) -> Bool {
  grid = grid_of(@csv)
  grid.has_names(sheet.names) and every i in 0..sheet.names.size {
    every j in 0..sheet.names.size {
      written(grid.number(i, j)) is some(printed)
        and printed.places == @places
        and is_shrunk_and_rounded(
          printed,
          sheet.table.exact(i, j),
          if i == j { 0 } else { @shrinkage },
        )
    }
  }
}

pub spec fn is_shrunk_and_rounded(printed: Exact, given: Exact, shrinkage: Int) -> Bool {
  big.is_rounded_quotient(
    printed.units,
    given.units * big.power(10, printed.places) * (10_000 - shrinkage),
    big.power(10, given.places) * 10_000,
    :down,
  )
}

// Whether every number in the repair's text lies between 0 and the table's.
pub spec fn Repair.only_weakens(self, table: Table) -> Bool {
  every i in 0..table.size() {
    every j in 0..table.size() {
      written(grid_of(@csv).number(i, j)) is some(printed) and is_weaker(printed, table.exact(i, j))
    }
  }
}

pub spec fn is_weaker(printed: Exact, given: Exact) -> Bool {
  is_between_zero_and(
    printed.units * big.power(10, given.places),
    given.units * big.power(10, printed.places),
  )
}

// Starts from the shrinkage that's needed without rounding, and adds more until the text passes.
pub fn suggest(sheet: Sheet, needed: Shrinkage, places: Size) -> Repair {
  require needed > 0
  proved require sheet.is_valid()
  claim result.is_right_for(sheet, needed, places)

  // There's always a repair, if only the table with no correlations.
  claim never panics except [triangles.numbers_are_too_long, "deep recursion"]
  claim terminates

  var shrinkage = needed, stride = 1
  loop {
    invariant shrinkage >= needed and 1 <= stride <= 2 * total
    invariant shrinkage == total or stride <= shrinkage
    decreases total - shrinkage

    shrinkage = next_worth_trying(sheet.table, shrinkage, places)
    repair = shrink_and_print(sheet, shrinkage, places)
    if passes_as_printed(repair.csv) { return repair }
    proof if shrinkage == total {
      full_shrinkage_passes(repair, sheet, sheets.parse(repair.csv).table)
    }

    if shrinkage == total { panic("a table with no correlations was rejected") }
    shrinkage = min(shrinkage + stride, total)
    stride *= 2
  }
}

fn shrink_and_print(sheet: Sheet, shrinkage: Shrinkage, places: Size) -> Repair {
  proved require sheet.is_valid()
  claim result.shrinkage == shrinkage and result.places == places and grids.is_readable(result.csv)
  claim result.is_made_from(sheet) and result.only_weakens(sheet.table)

  table = rounded(sheet.table, shrinkage, places)
  spec printed = table
  csv = sheets.to_csv(Sheet { names: copy sheet.names, table })
  repair = Repair { shrinkage, places, csv }
  proof text_has_rounded_table(repair, sheet, printed)
  repair
}

// Skips the repairs that plainly fail, since each exact check takes a whole elimination.
fn next_worth_trying(table: Table, from: Shrinkage, places: Size) -> Shrinkage {
  require from > 0
  claim result >= from

  shrinking.search(from - 1, from, shrinkage => {
    estimates.looks_possible(rounded(table, shrinkage, places))
  })
}

// Treats the text just as the command would if it were given it.
pub fn passes_as_printed(csv: Str) -> Bool {
  proved require grids.is_readable(csv)
  claim result == is_semidefinite(sheets.parse(csv).table)

  sheet = sheets.parse(csv) catch _ { panic("a repair couldn't be read back") }
  elimination.is_possible(sheet.table)
}

fn rounded(table: Table, shrinkage: Shrinkage, places: Size) -> Table {
  claim result.size() == table.size() and result.places == places and result.has_unit_diagonal()
  claim every i in 0..table.size() {
    every j in 0..i {
      is_shrunk_and_rounded(result.exact(i, j), table.exact(i, j), shrinkage)
        and is_weaker(result.exact(i, j), table.exact(i, j))
    }
  }

  old_unit = decimals.power_of_ten(table.places)
  new_unit = decimals.power_of_ten(places)
  rows = List.filled_by(table.size(), i => List.filled_by(i + 1, j => {
    if i == j { new_unit } else { weakened(table.at(i, j), old_unit, shrinkage, new_unit) }
  }))

  Table { places, rows }
}

// Shrinks the correlation `units / old_unit`, and rounds it toward 0 to a count of `1 / new_unit`.
fn weakened(units: Integer, old_unit: Integer, shrinkage: Shrinkage, new_unit: Integer) -> Integer {
  require old_unit.sign() > 0, new_unit.sign() > 0

  claim big.is_rounded_quotient(
    result.value(),
    units.value() * new_unit.value() * (10_000 - shrinkage),
    old_unit.value() * 10_000,
    :down,
  )

  // The new correlation lies between 0 and the old one.
  claim is_between_zero_and(result.value() * old_unit.value(), units.value() * new_unit.value())

  exact = units.mul(new_unit).mul_int(total - shrinkage)
  exact.div_rounded(old_unit.mul_int(total), :down) else panic("a unit isn't zero")
}

pub spec fn is_between_zero_and(x: Int, end: Int) -> Bool { 0 <= x <= end or end <= x <= 0 }
