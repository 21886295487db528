// The lower triangle of a symmetric matrix of long integers, and one step of its elimination.
import big { Integer }
import ./balanced { are_lowest, is_below, place, upper, value_of }
import ./blocks { Block, Operand, digit_bits, lanes, widened }

part proofs/triangles

// Row i has the columns 0 to i, in blocks. The lanes past its diagonal are zero.
pub type Triangle { rows: List<List<Block>> }
  claim every i, row in @rows { row.size == i / lanes + 1 }

pub spec fn Triangle.size(self) -> Int { @rows.size }

pub spec fn Triangle.at(self, i: Int, j: Int) -> Int {
  require 0 <= j <= i < @size()

  in_row(@rows[i], j)
}

spec fn in_row(row: [Block], j: Int) -> Int {
  if 0 <= j < row.size * lanes { row[j / lanes].value(j % lanes) } else { 0 }
}

pub fn Triangle.new(rows: [List<Integer>]) -> Triangle {
  require every i, row in rows { row.size == i + 1 }
  claim result.size() == rows.size
  claim every i in 0..rows.size {
    every j in 0..=i { result.at(i, j) == rows[i][j].value() }
  }

  Triangle { rows: rows.map(row => in_blocks(row)) }
}

fn in_blocks(numbers: [Integer]) -> List<Block> {
  claim result.size == numbers.size.ceil_div(lanes)
  claim every j in 0..numbers.size { in_row(result, j) == numbers[j].value() }

  List.filled_by(numbers.size.ceil_div(lanes), at => {
    Block.of(numbers[at * lanes..min((at + 1) * lanes, numbers.size)])
  })
}

pub fn Triangle.row(self, i: Size) -> List<Integer> {
  require i < @rows.size
  claim result.size == i + 1 and every j in 0..=i { result[j].value() == @at(i, j) }

  List.filled_by(i + 1, j => @rows[i][j / lanes].get(j % lanes))
}

pub fn Triangle.is_diagonal_negative(self, i: Size) -> Bool {
  require i < @rows.size
  claim result == (@at(i, i) < 0)

  @rows[i][i / lanes].is_negative(i % lanes)
}

pub spec fn Triangle.numerator(self, k: Int, i: Int, j: Int) -> Int {
  require 0 <= j <= i < k < @size()

  @at(k, k) * @at(i, j) - @at(k, i) * @at(k, j)
}

// Whether `quotient` is `dividend / divisor`, provided that the division leaves no remainder.
pub spec fn is_exact_quotient(quotient: Int, dividend: Int, divisor: Int) -> Bool {
  divisor > 0 and (dividend % divisor != 0 or quotient * divisor == dividend)
}

// Eliminates variable k from the rows above it, and leaves its own row as it is. Each entry becomes
//
//   (pivot * entry[i][j] - entry[k][i] * entry[k][j]) / divisor
//
// where the pivot is entry[k][k]. The divisor has to be positive, and divide each of those exactly.
//
// A division with no remainder is a multiplication by an inverse, modulo any power of two that the
// quotient fits in. That inverse is folded into the two factors that a whole row shares, so each
// entry costs just the low halves of two products, and no division.
pub fn Triangle.eliminate(edit self, k: Size, divisor: Integer) {
  require divisor.sign() > 0
  require k < @rows.size
  claim @size() == (old self).size()
  claim every i in 0..k {
    every j in 0..=i {
      is_exact_quotient(@at(i, j), (old self).numerator(k, i, j), divisor.value())
    }
  }

  claim every i in k..@size() {
    every j in 0..=i { @at(i, j) == (old self).at(i, j) }
  }

  pivot_row = @row(k)
  step = Step.new(@rows[k], pivot_row[k], divisor, @numerator_bits(k, pivot_row[k]))
  step.apply_to_all(edit @rows[..k], pivot_row)
}

// What all the rows of one step share.
type Step {
  reciprocal: Reciprocal,
  pivot_factor: List<i32>,
  pivot_operands: List<Operand>,
  pivot: ProofOnly<Integer>,
  pivot_row: ProofOnly<List<Block>>,
}
  claim @reciprocal.gives(@pivot_factor, @pivot.value())
  claim @pivot_operands.size == @pivot_row.size
  claim every at, operand in @pivot_operands {
    operand.is_low_part_of(@pivot_row[at], @reciprocal.size)
  }

fn Step.new(pivot_row: [Block], pivot: Integer, divisor: Integer, numerator_bits: Int) -> Step {
  require divisor.sign() > 0
  proved require 0 <= numerator_bits <= 1 << 58
  claim result.pivot == pivot and result.pivot_row == pivot_row
  claim result.reciprocal.divisor == divisor and result.reciprocal.numerator_bits == numerator_bits

  reciprocal = Reciprocal.new(divisor, numerator_bits)
  Step {
    pivot_factor: reciprocal.times(pivot),
    pivot_operands: pivot_row.map(block => Operand.of(block, reciprocal.size)),
    reciprocal,
    pivot: proof_only(pivot),
    pivot_row: proof_only(pivot_row),
  }
}

// Whether the step turns `before`, which is row i, into `row`. `in_pivot_row` is entry[k][i].
spec fn Step.gives(self, row: [Block], before: [Block], i: Int, in_pivot_row: Int) -> Bool {
  row.size == before.size and every j in 0..=i {
    @reciprocal.divides(
      in_row(row, j),
      @pivot.value() * in_row(before, j) - in_pivot_row * in_row(@pivot_row, j),
    )
  }
}

fn Step.apply_to_all(self, edit rows: [List<Block>], pivot_row: [Integer]) {
  proved require rows.size < pivot_row.size, rows.size / lanes < @pivot_row.size
  proved require every i, row in rows { row.size == i / lanes + 1 }
  claim every i in 0..rows.size { @gives(rows[i], (old rows)[i], i, pivot_row[i].value()) }

  rows.parallel_each((i, edit row) => @apply(edit row, i, pivot_row[i]))
}

fn Step.apply(self, edit row: [Block], i: Size, in_pivot_row: Integer) {
  proved require row.size == i / lanes + 1, row.size <= @pivot_row.size
  claim @gives(row, old row, i, in_pivot_row.value())

  row_factor = @reciprocal.times(in_pivot_row.neg())
  var entries = Operand.new(@reciprocal.size)
  for at in 0..row.size {
    invariant every done in 0..at {
      @gives_block(row[done], (old row)[done], done, in_pivot_row.value())
    }

    entries.load(row[at])
    row[at].set_to_products(
      @pivot_factor,
      entries,
      row_factor,
      @pivot_operands[at],
      @reciprocal.dropped,
    )
    proof block_is_divided(
      self,
      row[at],
      (old row)[at],
      at,
      in_pivot_row.value(),
      entries,
      row_factor,
    )
  }

  row[i / lanes].clear_after(i % lanes)
}

// Every numerator in the step that eliminates k has a magnitude below 2 to this power.
fn Triangle.numerator_bits(self, k: Size, pivot: Integer) -> Int {
  proved require k < @size(), pivot.value() == @at(k, k)
  claim 0 <= result <= 1 << 58
  claim every i in 0..k {
    every j in 0..=i { is_below(@numerator(k, i, j), result) }
  }

  var entry_bits: Size = 0
  for i in 0..k { entry_bits = max(entry_bits, bit_bound(@rows[i])) }

  (pivot_bits, row_bits) = (pivot.magnitude.bit_length(), bit_bound(@rows[k]))
  bits = max(pivot_bits + entry_bits, 2 * row_bits) + 1
  prove every i in 0..k {
    every j in 0..=i { is_below(@numerator(k, i, j), bits) }
  } by {
    product_is_below(@at(k, k), pivot_bits, @at(i, j), bit_bound(@rows[i]), bits - 1)
    product_is_below(@at(k, i), row_bits, @at(k, j), row_bits, bits - 1)
  }

  bits
}

fn bit_bound(row: [Block]) -> Size {
  claim every j in 0..row.size * lanes { is_below(in_row(row, j), result) }

  var bits: Size = 0
  for block in row { bits = max(bits, block.bit_bound()) }

  prove every j in 0..row.size * lanes { is_below(in_row(row, j), bits) } by {
    big.power_of_two_is_monotonic(row[j / lanes].bit_bound(), bits)
  }

  bits
}

// Multiplying a multiple of the divisor by `factor` gives `size` digits that are right: `dropped`
// zeros, and then the quotient. Only an odd number has an inverse, so the divisor's twos are made
// up to whole digits and dropped instead.
type Reciprocal {
  factor: Integer,
  size: Size,
  dropped: Size,
  divisor: ProofOnly<Integer>,
  numerator_bits: ProofOnly<Int>,
}
  claim @divisor.value() > 0
  claim big.is_congruent(@divisor.value() * @factor.value(), place(@dropped), place(@size))
  claim @dropped <= @size <= blocks.max_product_digits
  claim @numerator_bits - (big.bit_size(@divisor.value()) - 1) + 2
    <= (@size - @dropped) * digit_bits

fn Reciprocal.new(divisor: Integer, numerator_bits: Int) -> Reciprocal {
  require divisor.sign() > 0
  proved require 0 <= numerator_bits <= 1 << 58
  claim result.divisor == divisor and result.numerator_bits == numerator_bits

  quotient_bits = numerator_bits - (divisor.magnitude.bit_length() - 1)
  twos = count_twos(divisor.magnitude)
  dropped = twos.ceil_div(digit_bits)
  size = dropped + blocks.digits_for(quotient_bits)
  if size > blocks.max_product_digits { numbers_are_too_long() }
  odd = divisor.magnitude.shr(twos).to_integer()
  inverse = inverse_of_odd(odd, size * digit_bits)
  proof inverse_leaves_zeros(divisor.value(), twos, odd.value(), inverse.value(), dropped, size)
  Reciprocal {
    factor: inverse.shl(dropped * digit_bits - twos),
    size,
    dropped,
    divisor: proof_only(divisor),
    numerator_bits: proof_only(numerator_bits),
  }
}

pub fn numbers_are_too_long() -> never { panic("the elimination's numbers are too long") }

// Whether `quotient` is right, provided that the numerator is one that this was made for.
spec fn Reciprocal.divides(self, quotient: Int, numerator: Int) -> Bool {
  opaque

  not is_below(numerator, @numerator_bits)
    or is_exact_quotient(quotient, numerator, @divisor.value())
}

spec fn Reciprocal.gives(self, digits: [i32], number: Int) -> Bool {
  digits.size == @size and are_lowest(widened(digits), number * @factor.value())
}

fn Reciprocal.times(self, number: Integer) -> List<i32> {
  claim @gives(result, number.value())

  blocks.low_digits(number.mul(@factor), @size)
}

// This and `low_bits` stand in for `trailing_zeros` and `bit_and`, whose results aren't proved.
fn count_twos(number: big.Nat) -> Size {
  proved require number.value() > 0
  claim result < number.bit_length()
  claim number.value() % big.power(2, result) == 0
    and number.value() / big.power(2, result) % 2 == 1

  var twos: Size = 0
  while not number.has_bit(twos) {
    invariant number.value() % big.power(2, twos) == 0 and twos < number.bit_length()
    decreases number.bit_length() - twos

    twos += 1
  }

  twos
}

fn low_bits(number: Integer, count: Size) -> Integer {
  claim big.is_congruent(result.value(), number.value(), big.power(2, count))

  Integer.from_sign_and_magnitude(number.negative, number.magnitude.low_bits(count))
}

// The inverse modulo 2^bits, by Newton's method. Each round doubles how many bits are right.
fn inverse_of_odd(odd: Integer, bits: Size) -> Integer {
  proved require odd.value() % 2 == 1
  claim big.is_congruent(odd.value() * result.value(), 1, big.power(2, bits))

  var inverse = Integer.from_int(1), right_bits: Size = 1
  while right_bits < bits {
    // It's already the inverse modulo 2^right_bits.
    invariant big.is_congruent(odd.value() * inverse.value(), 1, big.power(2, right_bits))

    next_bits = min(2 * right_bits, bits)
    short = low_bits(odd, next_bits)
    next = low_bits(inverse.mul(short.mul(inverse).neg().add_int(2)), next_bits)
    proof newton_step(
      odd.value(),
      short.value(),
      inverse.value(),
      next.value(),
      right_bits,
      next_bits,
    )
    (inverse, right_bits) = (next, next_bits)
  }

  inverse
}
