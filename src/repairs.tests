import ./keeping { Kept }
import ./samples { has_no_negative_minor, random_table, table_of }

fn repair_of(table: Table, places: Size) -> Repair {
  sheet = Sheet { names: List.filled_by(table.size(), i => "v{i}"), table }
  suggest(sheet, shrinking.least_needed(table, Kept.nothing(table.size())), places)
}

test "a repair may be singular" {
  expect repair_of(table_of("1; -.625 1; -.625 -.625 1"), 1).csv
    == ",v0,v1,v2\nv0,1.0,-0.5,-0.5\nv1,-0.5,1.0,-0.5\nv2,-0.5,-0.5,1.0\n"
}

test "shrinks further when rounding would undo the repair" {
  // The first correlation is too small for the others, and rounding makes it smaller still.
  table = table_of("1; .69 1; .93 .93 1")
  needed = shrinking.least_needed(table, Kept.nothing(table.size()))
  expect not has_no_negative_minor(rounded(table, needed, 1))
  repair = repair_of(table, 1)
  expect repair.shrinkage > needed
  expect sheets.parse(repair.csv).table == table_of("1; .6 1; .8 .8 1")
}

test "a hopeless table is repaired by dropping every correlation" {
  expect repair_of(table_of("1; 1e400 1"), 0).csv == ",v0,v1\nv0,1,0\nv1,0,1\n"
}

test "a printed repair is possible by determinants, and no correlation grows or flips" (
  seed: Int,
  size: u8,
  places: u8,
) {
  table = random_table(seed, 3 + size % 3, 110)
  if has_no_negative_minor(table) { return }
  printed = sheets.parse(repair_of(table, places % 6).csv).table
  expect has_no_negative_minor(printed)
  for i in 0..table.size() {
    for j in 0..i {
      before = table.at(i, j).mul(decimals.power_of_ten(printed.places))
      after = printed.at(i, j).mul(decimals.power_of_ten(table.places))
      expect after.is_zero() or after.sign() == before.sign()
      expect after.magnitude.compare(before.magnitude) <= 0
    }
  }
}

test "a repair that only floats would pass isn't suggested" {
  table = table_of("1; -.625 1; -.625 -.625000000000000000000000001 1")
  expect estimates.looks_possible(rounded(table, 2000, 30))
  expect suggest(Sheet { names: ["a", "b", "c"], table }, 2000, 30).shrinkage == 2001
}
