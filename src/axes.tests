import ./elimination
import ./samples { rounded_table, table_of, table_with_shares, table_with_total }
import ./shrinking
import ./witnesses { Witness }

// Expects a guess just where the rounded table is impossible, and that every guess checks out.
fn expect_right_guesses(table: Table, kept: Kept, places: Size) {
  if kept.first_conflict(table) is not none { return }
  axes = Axes.new(table, kept, places)
  start = if elimination.is_possible(table) { 1 } else { shrinking.least_needed(table, kept) }
  for shrinkage in start..shrinking.total by 251 {
    rounding = Rounding.new(table.places, shrinkage, places)
    if axes.weights_against(table, rounding) is some(weights) {
      expect Witness.new(table, kept, weights).refutes(table, kept, rounding)
    } else {
      expect elimination.is_possible(rounded_table(table, kept, shrinkage, places))
    }
  }
}

test "beside a kept total, the guesses are right at any places" {
  kept = Kept { group_of: each([0, 0, 0, 0, 0, 1], [1, 1, 1, 0, 2, 3], [0, 0, 0, 1, 1, 1]) }
  expect_right_guesses(table_with_total(each(0..6), 6, each(4, 14)), kept, each(2, 6, 7, 8))
}

test "beside shares of a whole, the guesses are right at more places than a float has" {
  table = table_with_shares(each(0..4), 6, 18)
  expect_right_guesses(table, Kept { group_of: [0, 0, 0, 1, 2, 3] }, each(0, 4, 17, 20))
}

test "the guesses are right beside a second singular group" {
  table = table_of(
    "1; 0 1; 0 0 1; 0 0 0 1; .123456789 .3 0 0 1; .2 -.345678912 0 0 -.5 1;"
      + "-.323456789 .045678912 0 0 -.5 -.5 1"
  )

  expect_right_guesses(table, Kept { group_of: [0, 0, 0, 0, 1, 1, 1] }, each(3, 8, 12))
}
