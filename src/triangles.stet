// The lower triangle of a symmetric matrix of long integers, and one step of its elimination.
import big { Integer }
import ./blocks { Block, Operand, digit_bits, lanes }

// Row i has the columns 0 to i, in blocks. The lanes past its diagonal are zero.
pub type Triangle { rows: List<List<Block>> }

pub fn Triangle.new(rows: [List<Integer>]) -> Triangle {
  Triangle { rows: rows.map(row => row.chunks(lanes).map(numbers => Block.of(numbers))) }
}

pub fn Triangle.row(self, i: Size) -> List<Integer> {
  List.filled_by(i + 1, j => @rows[i][j / lanes].get(j % lanes))
}

pub fn Triangle.is_diagonal_negative(self, i: Size) -> Bool {
  @rows[i][i / lanes].is_negative(i % lanes)
}

// Eliminates variable k from the rows above it, and leaves its own row as it is. Each entry becomes
//
//   (pivot * entry[i][j] - entry[k][i] * entry[k][j]) / divisor
//
// where the pivot is entry[k][k]. The divisor has to be positive, and divide each of those exactly.
//
// A division with no remainder is a multiplication by an inverse, modulo any power of two that the
// quotient fits in. That inverse is folded into the two factors that a whole row shares, so each
// entry costs just the low halves of two products, and no division.
pub fn Triangle.eliminate(edit self, k: Size, divisor: Integer) {
  require divisor.sign() > 0

  pivot_row = @row(k)
  quotient_bits = @numerator_bits(k, pivot_row[k]) - (divisor.magnitude.bit_length() - 1)
  reciprocal = Reciprocal.new(divisor, blocks.digits_for(quotient_bits))
  pivot_factor = reciprocal.times(pivot_row[k])
  pivot_operands = @rows[k].map(block => {
    var operand = Operand.new(reciprocal.size)
    operand.load(block)
    operand
  })

  @rows[..k].parallel_each((i, edit row) => {
    row_factor = reciprocal.times(pivot_row[i].neg())
    var entries = Operand.new(reciprocal.size)
    for at, edit block in row {
      entries.load(block)
      block.set_to_products(
        pivot_factor,
        entries,
        row_factor,
        pivot_operands[at],
        reciprocal.dropped,
      )
    }

    row[i / lanes].clear_after(i % lanes)
  })
}

// Every numerator in the step that eliminates k has a magnitude below 2 to this power.
fn Triangle.numerator_bits(self, k: Size, pivot: Integer) -> Int {
  var entry_bits = 0
  for row in @rows[..k] { entry_bits = max(entry_bits, bit_bound(row)) }
  max(pivot.magnitude.bit_length() + entry_bits, 2 * bit_bound(@rows[k])) + 1
}

fn bit_bound(row: [Block]) -> Size {
  var bits: Size = 0
  for block in row { bits = max(bits, block.bit_bound()) }
  bits
}

// Multiplying a multiple of the divisor by `factor` gives `size` digits that are right: `dropped`
// zeros, and then the quotient. Only an odd number has an inverse, so the divisor's twos are made
// up to whole digits and dropped instead.
data Reciprocal { factor: Integer, size: Size, dropped: Size }

fn Reciprocal.new(divisor: Integer, quotient_digits: Size) -> Reciprocal {
  twos = divisor.magnitude.trailing_zeros() else panic("the divisor isn't zero")
  dropped = twos.ceil_div(digit_bits)
  size = dropped + quotient_digits
  inverse = inverse_of_odd(divisor.shr(twos), size * digit_bits)
  Reciprocal { factor: inverse.shl(dropped * digit_bits - twos), size, dropped }
}

fn Reciprocal.times(self, number: Integer) -> List<i32> {
  blocks.low_digits(number.mul(@factor), @size)
}

// The inverse modulo 2^bits, by Newton's method. Each round doubles how many bits are right.
fn inverse_of_odd(odd: Integer, bits: Size) -> Integer {
  var inverse = Integer.from_int(1), right_bits = 1
  while right_bits < bits {
    right_bits = min(2 * right_bits, bits)
    mask = Integer.from_int(1).shl(right_bits).sub_int(1)
    inverse = inverse.mul(odd.bit_and(mask).mul(inverse).neg().add_int(2)).bit_and(mask)
  }

  inverse
}
