// Suggests a possible table to replace an impossible one. Rounding can make a shrunken table
// impossible again, so a repair is judged by its printed text, and by nothing else.
import big { Integer }
import ./correlations { Table }
import ./decimals
import ./elimination
import ./estimates
import ./sheets { Sheet }
import ./shrinking { Shrinkage, total }

// With fewer places than this, rounding would often move a correlation more than shrinking does.
const least_default_places = 4

pub data Repair { shrinkage: Shrinkage, places: Size, csv: Text }

pub fn default_places(table: Table) -> Size { max(table.places, least_default_places) }

// Starts from the shrinkage that's needed without rounding, and adds more until the text passes.
pub fn suggest(sheet: Sheet, needed: Shrinkage, places: Size) -> Repair {
  require needed > 0
  proved require sheet.is_valid()
  claim passes_as_printed(result.csv)

  var shrinkage = needed, stride = 1
  loop {
    shrinkage = next_worth_trying(sheet.table, shrinkage, places)
    table = rounded(sheet.table, shrinkage, places)
    csv = sheets.to_csv(Sheet { names: copy sheet.names, table })
    if passes_as_printed(csv) { return Repair { shrinkage, places, csv } }
    if shrinkage == total { panic("a table with no correlations was rejected") }
    shrinkage = min(shrinkage + stride, total)
    stride *= 2
  }
}

// Skips the repairs that plainly fail, since each exact check takes a whole elimination.
fn next_worth_trying(table: Table, from: Shrinkage, places: Size) -> Shrinkage {
  require from > 0

  shrinking.search(from - 1, from, shrinkage => {
    estimates.looks_possible(rounded(table, shrinkage, places))
  })
}

// Treats the text just as the command would if it were given it.
pub fn passes_as_printed(csv: Str) -> Bool {
  sheet = sheets.parse(csv) catch _ { panic("a repair couldn't be read back") }
  elimination.is_possible(sheet.table)
}

fn rounded(table: Table, shrinkage: Shrinkage, places: Size) -> Table {
  claim result.size() == table.size() and result.places == places and result.has_unit_diagonal()

  old_unit = decimals.power_of_ten(table.places)
  new_unit = decimals.power_of_ten(places)
  rows = List.filled_by(table.size(), i => List.filled_by(i + 1, j => {
    if i == j { new_unit } else { weakened(table.at(i, j), old_unit, shrinkage, new_unit) }
  }))

  Table { places, rows }
}

// Shrinks the correlation `units / old_unit`, and rounds it toward 0 to a count of `1 / new_unit`.
fn weakened(units: Integer, old_unit: Integer, shrinkage: Shrinkage, new_unit: Integer) -> Integer {
  require old_unit.sign() > 0, new_unit.sign() > 0

  claim big.is_rounded_quotient(
    result.value(),
    units.value() * new_unit.value() * (10_000 - shrinkage),
    old_unit.value() * 10_000,
    :down,
  )

  // The new correlation lies between 0 and the old one.
  claim is_between_zero_and(result.value() * old_unit.value(), units.value() * new_unit.value())

  exact = units.mul(new_unit).mul_int(total - shrinkage)
  exact.div_rounded(old_unit.mul_int(total), :down) else panic("a unit isn't zero")
}

spec fn is_between_zero_and(x: Int, end: Int) -> Bool { 0 <= x <= end or end <= x <= 0 }
