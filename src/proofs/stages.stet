// Why the triangle always holds the entries that bareiss.stet describes.
part of elimination

// The remaining rows are at stage k, and each other row is as it was when its turn came.
spec fn is_at_stage(triangle: Triangle, table: Table, k: Int) -> Bool {
  triangle.size() == table.size() and 0 <= k <= table.size() and every i in 0..table.size() {
    every j in 0..=i { triangle.at(i, j) == entry_at(table, max(k, i + 1), i, j) }
  }
}

// Variable k has a positive pivot, or else its whole row is zero.
spec fn passes(table: Table, k: Int) -> Bool {
  pivot_of(table, k) > 0 or every j in 0..=k { entry_at(table, k + 1, k, j) == 0 }
}

spec fn passes_down_to(table: Table, k: Int) -> Bool {
  every later in k..table.size() { passes(table, later) }
}

proof fn start(table: Table, triangle: Triangle) {
  require triangle.size() == table.size()
  require every i in 0..table.size() {
    every j in 0..=i { triangle.at(i, j) == table.rows[i][j].value() }
  }

  claim is_at_stage(triangle, table, table.size()) and divisor_at(table, table.size()) == 1

  prove every i in 0..table.size() {
    every j in 0..=i { triangle.at(i, j) == entry_at(table, table.size(), i, j) }
  } by {
    bareiss.first_stage(table, i, j)
  }
}

proof fn remaining_rows(triangle: Triangle, table: Table, k: Int) {
  require is_at_stage(triangle, table, k)
  claim every i in 0..k {
    every j in 0..=i { triangle.at(i, j) == entry_at(table, k, i, j) }
  }
}

proof fn finished_row(triangle: Triangle, table: Table, stage: Int, k: Int) {
  require is_at_stage(triangle, table, stage), stage <= k < table.size()
  claim every j in 0..=k { triangle.at(k, j) == entry_at(table, k + 1, k, j) }
}

proof fn pass_variable(triangle: Triangle, table: Table, k: Int) {
  require 0 <= k < table.size(), is_at_stage(triangle, table, k + 1)
  claim triangle.at(k, k) == pivot_of(table, k)
  claim if pivot_of(table, k) == 0 {
    is_at_stage(triangle, table, k) and divisor_at(table, k) == divisor_at(table, k + 1)
  }
}

proof fn step_reaches_next_stage(before: Triangle, triangle: Triangle, table: Table, k: Int) {
  spec divisor = divisor_at(table, k + 1)

  require 0 <= k < table.size(), is_at_stage(before, table, k + 1), pivot_of(table, k) != 0
  require triangle.size() == before.size()
  require every i in 0..k {
    every j in 0..=i {
      triangles.is_exact_quotient(triangle.at(i, j), before.numerator(k, i, j), divisor)
    }
  }

  require every i in k..triangle.size() {
    every j in 0..=i { triangle.at(i, j) == before.at(i, j) }
  }

  claim is_at_stage(triangle, table, k) and divisor_at(table, k) == pivot_of(table, k)

  bareiss.next_stage(table, k)
  remaining_rows(before, table, k + 1)
  prove every i in 0..k {
    every j in 0..=i { triangle.at(i, j) == entry_at(table, k, i, j) }
  } by {
    bareiss.step_is_exact(table, k, i, j)
    quotient_is_unique(
      triangle.at(i, j),
      entry_at(table, k, i, j),
      before.numerator(k, i, j),
      divisor,
    )
  }
}

proof fn quotient_is_unique(found: Int, quotient: Int, dividend: Int, divisor: Int) {
  require triangles.is_exact_quotient(found, dividend, divisor), quotient * divisor == dividend
  claim found == quotient
}
