// The lower triangle of a symmetric matrix of long integers, and one step of its elimination.
import big { Integer }

pub type Triangle { rows: List<List<Integer>> }

// Row i has the columns 0 to i.
pub fn Triangle.new(rows: [List<Integer>]) -> Triangle { Triangle { rows: copy rows } }

pub fn Triangle.row(self, i: Size) -> List<Integer> { @rows[i] }

pub fn Triangle.is_diagonal_negative(self, i: Size) -> Bool { @rows[i][i].negative }

// Eliminates variable k from the rows above it, and leaves its own row as it is. Each entry becomes
//
//   (pivot * entry[i][j] - entry[k][i] * entry[k][j]) / divisor
//
// where the pivot is entry[k][k]. The divisor has to be positive, and divide each of those exactly.
pub fn Triangle.eliminate(edit self, k: Size, divisor: Integer) {
  pivot_row = @row(k)
  for i in 0..k {
    for j, edit entry in @rows[i] {
      grown = pivot_row[k].mul(entry).sub(pivot_row[i].mul(pivot_row[j]))
      entry = grown.div_rounded(divisor, :down) else panic("the divisor is positive")
    }
  }
}
