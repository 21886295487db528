import ./samples { has_no_negative_minor, random_kept, random_table, table_of }
import ./shrinking

test "a group's own table has only the places that it needs" {
  table = table_of("1; .12345 1; 1.5 .3 1")
  conflict = Kept { group_of: [0, 1, 0] }.first_conflict(table) else panic("there's no conflict")
  expect conflict.members == [0, 2]
  expect conflict.table == table_of("1; 1.5 1")
}

test "of two impossible groups, the one with the lower number is found" {
  table = table_of("1; 2 1; 0 0 1; 0 0 2 1")
  expect Kept { group_of: [0, 0, 1, 1] }.first_conflict(table)?.members == [0, 1]
  expect Kept { group_of: [5, 5, 3, 3] }.first_conflict(table)?.members == [2, 3]
}

test "a singular group is no conflict, and nor is a correlation between groups" {
  expect Kept { group_of: [0, 0, 1] }.first_conflict(table_of("1; -1 1; 5 5 1")) is none
}

test "by determinants, there's a conflict just if no shrinkage is enough" (seed: Int, size: u8) {
  table = random_table(seed, 2 + size % 5, 120)
  kept = random_kept(seed, table.size())
  expect (kept.first_conflict(table) is none)
    == has_no_negative_minor(shrinking.shrunk(table, kept, shrinking.total))
}
