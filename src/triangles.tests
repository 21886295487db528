import random

// The plain version of `Triangle.eliminate`.
fn eliminate_plainly(edit rows: List<List<Integer>>, k: Size, divisor: Integer) {
  pivot_row = copy rows[k]
  for i in 0..k {
    for j, edit entry in rows[i] {
      grown = pivot_row[k].mul(entry).sub(pivot_row[i].mul(pivot_row[j]))
      division = grown.div_rem_truncated(divisor) else panic("the divisor is positive")
      expect division.remainder.is_zero()
      entry = division.quotient
    }
  }
}

// Eliminates every variable whose pivot isn't zero, and compares every entry after each step.
fn expect_same_as_plain(take rows: List<List<Integer>>) {
  var triangle = Triangle.new(rows), divisor = Integer.from_int(1)
  for k in reverse 0..rows.size {
    if rows[k][k].is_zero() { continue }
    triangle.eliminate(k, divisor)
    eliminate_plainly(edit rows, k, divisor)
    divisor = rows[k][k].abs()
    expect triangle == Triangle.new(rows)
    expect triangle.row(k) == rows[k]
    for i in 0..k {
      expect triangle.is_diagonal_negative(i) == rows[i][i].negative
    }
  }
}

// Entries of very different lengths, many of them zero, and all with `twos` factors of two.
fn ragged_rows(seed: Int, size: Size, max_bytes: Size, twos: Size) -> List<List<Integer>> {
  var rng = random.new(seed)
  List.filled_by(size, i => List.filled_by(i + 1, _ => {
    magnitude = big.Nat.from_bytes(rng.bytes(rng.below(max_bytes + 1))).shl(twos)
    Integer.from_sign_and_magnitude(rng.chance(0.5), magnitude)
  }))
}

test "matches the plain version" (seed: Int, size: u8, max_bytes: u8, twos: u8) {
  expect_same_as_plain(ragged_rows(seed, size % 20, max_bytes % 10, twos % 60))
}

test "matches the plain version over several blocks" {
  expect_same_as_plain(ragged_rows(1, each(16, 17, 32, 33, 50), 3, each(0, 5)))
}

test "matches the plain version on entries of thousands of digits" {
  expect_same_as_plain(ragged_rows(1, 6, 1500, each(0, 999)))
}

test "has room for the largest quotient that entries of each length can give" {
  for bits in 1..150 {
    largest = Integer.from_int(1).shl(bits).sub_int(1)
    expect_same_as_plain([[largest.neg()], [largest, largest.neg()], [largest, largest, largest]])
  }
}
