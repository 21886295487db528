// Writes out a repair with a given shrinkage and places, and tries it. Rounding can make any table
// impossible, so a repair is judged by its printed text, and by nothing else.
import ./correlations { Table, is_semidefinite }
import ./decimals { Number }
import ./elimination
import ./grids { grid_of }
import ./keeping { Kept }
import ./repairs { Repair, is_repaired, is_weaker }
import ./roundings { Rounding }
import ./sheets { Printout, Sheet }
import ./shrinking { Shrinkage }

pub fn shrink_and_print(sheet: Sheet, kept: Kept, shrinkage: Shrinkage, places: Size) -> Repair {
  proved require sheet.is_valid(), kept.size() == sheet.table.size()
  claim result.shrinkage == shrinkage and result.places == places and grids.is_readable(result.csv)
  claim result.is_made_from(sheet, kept) and result.only_weakens(sheet.table)

  printout = Printout {
    names: sheet.names,
    triangle: rounded(sheet.table, kept, shrinkage, places),
  }

  repair = Repair { shrinkage, places, csv: sheets.to_csv(printout) }
  proof repairs.text_has_rounded_table(repair, sheet, kept, printout)
  repair
}

pub fn passes_as_printed(csv: Str) -> Bool {
  proved require grids.is_readable(csv)
  claim result == is_semidefinite(sheets.parse(csv).table)

  verdict_on(csv) is :possible(_)
}

// Treats the text just as the command would if it were given it.
pub fn verdict_on(csv: Str) -> elimination.Verdict {
  proved require grids.is_readable(csv)
  claim (result is :possible(_)) == is_semidefinite(sheets.parse(csv).table)
  claim if result is :impossible(weights) { weights.size == grid_of(csv).size() }

  sheet = sheets.parse(csv) catch _ { panic("a repair couldn't be read back") }
  elimination.decide(sheet.table)
}

// The repair's lower triangle.
pub fn rounded(table: Table, kept: Kept, shrinkage: Shrinkage, places: Size) -> List<List<Number>> {
  proved require kept.size() == table.size(), table.has_unit_diagonal()
  claim result.size == table.size() and every i, row in result { row.size == i + 1 }
  claim every i in 0..table.size() {
    every j in 0..=i {
      is_repaired(result[i][j].exact(), table.exact(i, j), kept.has(i, j), shrinkage, places)
        and is_weaker(result[i][j].exact(), table.exact(i, j))
    }
  }

  rounding = Rounding.new(table.places, shrinkage, places)
  List.filled_by(table.size(), i => List.filled_by(i + 1, j => {
    printed = if i == j {
      Number { units: rounding.new_unit, places }
    } else if kept.has(i, j) {
      Number { units: table.at(i, j), places: table.places }.with_at_least(places)
    } else {
      Number { units: rounding.apply(table.at(i, j)), places }
    }

    proof decimals.compare_at(table.exact(i, j), printed.exact(), table.places + printed.places)
    prove is_repaired(printed.exact(), table.exact(i, j), kept.has(i, j), shrinkage, places)
    prove is_weaker(printed.exact(), table.exact(i, j))
    printed
  }))
}
