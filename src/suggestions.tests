import big { Integer }
import ./axes { Axes }
import ./correlations { Table }
import ./decimals
import ./drafts { rounded }
import ./elimination
import ./samples { has_no_negative_minor, random_kept, random_table, real_table, table_of }

fn sheet_of(table: Table) -> Sheet {
  Sheet { names: List.filled_by(table.size(), i => "v{i}"), table }
}

fn repair_keeping(table: Table, kept: Kept, places: Size) -> Repair {
  suggest(sheet_of(table), kept, shrinking.least_needed(table, kept), places)
}

fn repair_of(table: Table, places: Size) -> Repair {
  repair_keeping(table, Kept.nothing(table.size()), places)
}

// One correlation as it was given and as it's printed, in the same units.
data Change { before: Integer, after: Integer, is_kept: Bool }

fn changes(table: Table, printed: Table, kept: Kept) -> List<Change> {
  var all = List<Change>()
  for i in 0..table.size() {
    for j in 0..i {
      all.push(Change {
        before: table.at(i, j).mul(decimals.power_of_ten(printed.places)),
        after: printed.at(i, j).mul(decimals.power_of_ten(table.places)),
        is_kept: kept.has(i, j),
      })
    }
  }

  all
}

test "a repair may be singular" {
  expect repair_of(table_of("1; -.625 1; -.625 -.625 1"), 1).csv
    == ",v0,v1,v2\nv0,1.0,-0.5,-0.5\nv1,-0.5,1.0,-0.5\nv2,-0.5,-0.5,1.0\n"
}

test "shrinks further when rounding would undo the repair" {
  // The first correlation is too small for the others, and rounding makes it smaller still.
  table = table_of("1; .69 1; .93 .93 1")
  needed = shrinking.least_needed(table, Kept.nothing(table.size()))
  expect not has_no_negative_minor(Table.of(rounded(table, Kept.nothing(3), needed, 1)))
  repair = repair_of(table, 1)
  expect repair.shrinkage > needed
  expect sheets.parse(repair.csv).table == table_of("1; .6 1; .8 .8 1")
}

test "a hopeless table is repaired by dropping every correlation" {
  expect repair_of(table_of("1; 1e400 1"), 0).csv == ",v0,v1\nv0,1,0\nv1,0,1\n"
}

test "a printed repair is possible by determinants, and no correlation grows or flips" (
  seed: Int,
  size: u8,
  places: u8,
) {
  table = random_table(seed, 3 + size % 3, 110)
  if has_no_negative_minor(table) { return }
  printed = sheets.parse(repair_of(table, places % 6).csv).table
  expect has_no_negative_minor(printed)
  for change in changes(table, printed, Kept.nothing(table.size())) {
    expect change.after.is_zero() or change.after.sign() == change.before.sign()
    expect change.after.magnitude.compare(change.before.magnitude) <= 0
  }
}

test "a repair that only floats would pass isn't suggested" {
  table = table_of("1; -.625 1; -.625 -.625000000000000000000000001 1")
  expect shrinking.guess_from(table, Axes.new(table, Kept.nothing(3), 30), 2000, 30) == 2000
  expect suggest(Sheet { names: ["a", "b", "c"], table }, Kept.nothing(3), 2000, 30).shrinkage
    == 2001
}

test "a kept correlation has the repair's places, or as many more as it needs" {
  table = table_of("1; .875 1; .5 .5 1; 0 0 0 1; 0 0 0 2.00001 1")
  lines =
    repair_keeping(table, Kept { group_of: [0, 0, 0, 0, 1] }, 2).csv.lines().map(line => "{line}")
  expect lines[1] == "v0,1.00,0.875,0.50,0.00,0.00"
  expect lines[4] == "v3,0.00,0.00,0.00,1.00,0.99"
}

test "a kept correlation that's too small for a float costs no more shrinkage" {
  repair = repair_keeping(table_of("1; 1e-400 1; 2 0 1"), Kept { group_of: [0, 0, 1] }, 4)
  expect repair.shrinkage == 5001
}

test "a repair keeps what it's told to, passes, and shrinks further only for rounding" (
  seed: Int,
  size: u8,
  places: u8,
) {
  table = random_table(seed, 3 + size % 3, 110)
  kept = random_kept(seed, table.size())
  if has_no_negative_minor(table) { return }
  if not has_no_negative_minor(shrinking.shrunk(table, kept, total)) { return }

  repair = repair_keeping(table, kept, places % 6)
  printed = sheets.parse(repair.csv).table
  expect has_no_negative_minor(printed)
  for change in changes(table, printed, kept) {
    expect not change.is_kept or change.after == change.before
  }

  needed = shrinking.least_needed(table, kept)
  expect (repair.shrinkage == needed)
    == has_no_negative_minor(Table.of(rounded(table, kept, needed, places % 6)))
}

test "beside a singular group, the repair is the first that survives rounding" {
  // The third variable is an exact combination of the first two, and the fourth agrees with that.
  table = table_of(each("1; 0 1; .6 .8 1; .93 .71 1.126 1", "1; 0 1; .28 .96 1; .93 .71 .942 1"))
  (kept, places) = (Kept { group_of: [0, 0, 0, 1] }, each(4, 6))
  repair = repair_keeping(table, kept, places)
  expect repair.shrinkage <= 1500
  for less in shrinking.least_needed(table, kept)..repair.shrinkage {
    expect not has_no_negative_minor(Table.of(rounded(table, kept, less, places)))
  }
}

// The first shrinkage from `start` whose rounded table is possible by determinants.
fn first_to_survive(table: Table, kept: Kept, start: Shrinkage, places: Size) -> Shrinkage {
  var failed: Table? = none
  for shrinkage in start..total {
    candidate = Table.of(rounded(table, kept, shrinkage, places))
    if failed != candidate and has_no_negative_minor(candidate) { return shrinkage }
    failed = candidate
  }

  total
}

test "beside a kept total, the repair is the first that survives rounding, however far off" {
  table = samples.table_with_total(each(0..20), 5, 4)
  (kept, places) = (Kept { group_of: [0, 0, 0, each(0, 1), 2] }, each(1, 2))
  if not has_no_negative_minor(shrinking.shrunk(table, kept, total)) { return }
  (start, repair) = if has_no_negative_minor(table) {
    (0, suggest(sheet_of(table), kept, 0, places))
  } else {
    (shrinking.least_needed(table, kept), repair_keeping(table, kept, places))
  }

  expect repair.shrinkage == first_to_survive(table, kept, start, places)
}

test "with no places given, shares of a whole cost less than a point of shrinkage" {
  table = samples.table_with_shares(each(0..10), each(6, 12), each(2, 3, 4, 6))
  if elimination.is_possible(table) { return }
  kept = Kept { group_of: List.filled_by(table.size(), i => max(i, 2)) }
  needed = shrinking.least_needed(table, kept)
  (repair, usual) = (suggest(sheet_of(table), kept, needed, none), max(table.places, 4))
  expect repair.shrinkage < needed + 100

  first = List
    .filled_by(100, step => min(needed + step, total))
    .first_where(
      shrinkage => elimination.is_possible(Table.of(rounded(table, kept, shrinkage, usual)))
    )
  expect (repair.shrinkage, repair.places)
    == if first is some(shrinkage) { (shrinkage, usual) } else { (needed, table.places + 4) }
}

test "a possible table is only rounded, toward 0" {
  expect suggest(sheet_of(table_of("1; .456 1; -.004 -.319 1")), Kept.nothing(3), 0, 2) == Repair {
    shrinkage: 0,
    places: 2,
    csv: ",v0,v1,v2\nv0,1.00,0.45,0.00\nv1,0.45,1.00,-0.31\nv2,0.00,-0.31,1.00\n",
  }
}

test "a possible table is shrunk if rounding would make it impossible" {
  expect not has_no_negative_minor(table_of("1; .6 1; .9 .9 1"))
  repair = suggest(sheet_of(table_of("1; .69 1; .91 .91 1")), Kept.nothing(3), 0, 1)
  expect repair.shrinkage == 110
  expect sheets.parse(repair.csv).table == table_of("1; .6 1; .8 .8 1")
}

test "a possible table's repair passes, keeps what it's told to, and shrinks only for rounding" (
  seed: Int,
  size: u8,
) {
  table = real_table(seed, 1 + size % 5, 4)
  kept = each(Kept.nothing(table.size()), random_kept(seed, table.size()))
  places = each(0..4)
  repair = suggest(sheet_of(table), kept, 0, places)
  printed = sheets.parse(repair.csv).table
  expect has_no_negative_minor(printed)
  expect (repair.shrinkage == 0) == has_no_negative_minor(Table.of(rounded(table, kept, 0, places)))
  for change in changes(table, printed, kept) {
    expect change.after == change.before or not change.is_kept and places < table.places
  }
}
