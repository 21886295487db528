// A table of correlations, held as whole numbers that share a count of decimal places.
import big { Integer }
import ./decimals { Exact, Number }

// The table is symmetric, so row i holds only its columns 0 to i.
pub data Table { places: Size, rows: List<List<Integer>> }
  where every i, row in rows { row.size == i + 1 }

// Makes a table from rows 0 to n - 1 of its lower triangle, each of which ends on the diagonal.
pub fn Table.of(triangle: [List<Number>]) -> Table {
  require every i, row in triangle { row.size == i + 1 }

  claim result.size() == triangle.size
  claim every i in 0..triangle.size {
    every j in 0..=i { decimals.is_same(triangle[i][j].exact(), result.exact(i, j)) }
  }

  var places: Size = 0
  for i, row in triangle {
    invariant every done in 0..i {
      every number in triangle[done] { number.places <= places }
    }

    places = max(places, row.map(number => number.places).max() else 0)
  }

  rows = triangle.map(row => row.map(number => {
    number.units.mul(decimals.power_of_ten(places - number.places))
  }))

  Table { places, rows }
}

// The number of variables.
pub fn Table.size(self) -> Size { @rows.size }

// The correlation of two variables, times 10^places.
pub fn Table.at(self, i: Size, j: Size) -> read Integer {
  require i < @size(), j < @size()

  if j <= i { @rows[i][j] } else { @rows[j][i] }
}

// The same, for claims. It's 0 outside the table.
pub spec fn Table.entry(self, i: Int, j: Int) -> Int {
  if min(i, j) >= 0 and max(i, j) < @size() { @rows[max(i, j)][min(i, j)].value() } else { 0 }
}

// The correlation of two variables.
pub spec fn Table.exact(self, i: Int, j: Int) -> Exact {
  Exact { units: @entry(i, j), places: @places }
}

pub spec fn Table.has_unit_diagonal(self) -> Bool {
  every i in 0..@size() { @entry(i, i) == big.power(10, @places) }
}

// The table that just these variables would be read as, which may need fewer places.
pub fn Table.part(self, members: [Size]) -> Table {
  require every member in members { member < @size() }
  claim is_part(result, self, members)

  triangle = List.filled_by(members.size, i => List.filled_by(i + 1, j => {
    Number { units: @at(members[i], members[j]), places: @places }.shortest()
  }))

  own = Table.of(triangle)
  prove every i in 0..members.size {
    every j in 0..members.size {
      decimals.is_same(@exact(members[i], members[j]), own.exact(i, j))
    }
  } by {
    (high, low) = (max(i, j), min(i, j))
    decimals.same_is_transitive(
      @exact(members[high], members[low]),
      triangle[high][low].exact(),
      own.exact(high, low),
    )
  }

  own
}

// Whether `own` has just the correlations among these variables of the table.
pub spec fn is_part(own: Table, table: Table, members: [Size]) -> Bool {
  own.size() == members.size and every i in 0..members.size {
    members[i] < table.size() and every j in 0..members.size {
      decimals.is_same(table.exact(members[i], members[j]), own.exact(i, j))
    }
  }
}

// The variance of a weighted sum of standardized variables, times 10^places, by its definition.
pub spec fn variance_of(table: Table, weights: [Integer]) -> Int {
  require weights.size == table.size()

  range_list(0, weights.size).sum(i => weights[i].value() * covariance_of(table, weights, i))
}

// What it means for a table to be possible: no weighted sum has a negative variance. Any fractions
// can be scaled up to whole numbers, so whole weights are all that need trying.
pub spec fn is_semidefinite(table: Table) -> Bool {
  opaque

  every weights: List<Integer> {
    weights.size != table.size() or variance_of(table, weights) >= 0
  }
}

// Whether the weights have a negative variance.
pub spec fn are_against(weights: [Integer], table: Table) -> Bool {
  weights.size == table.size() and variance_of(table, weights) < 0
}

// The covariance of variable i with the weighted sum, times 10^places.
pub spec fn covariance_of(table: Table, weights: [Integer], i: Int) -> Int {
  require weights.size == table.size(), 0 <= i < table.size()

  range_list(0, weights.size).sum(j => {
    table.rows[max(i, j)][min(i, j)].value() * weights[j].value()
  })
}

// The variance that the table implies for a weighted sum of its standardized variables.
pub fn Table.variance(self, weights: [Integer]) -> Number {
  require weights.size == @size()
  claim result.places == @places and result.units.value() == variance_of(self, weights)

  var total = Integer.from_int(0)
  for i, weight in weights {
    if not weight.is_zero() { total = total.add(weight.mul(@covariance(weights, i))) }
  }

  Number { units: total, places: @places }
}

// The covariance of variable i with a weighted sum, times 10^places.
pub fn Table.covariance(self, weights: [Integer], i: Size) -> Integer {
  require weights.size == @size(), i < @size()
  claim result.value() == covariance_of(self, weights, i)

  var total = Integer.from_int(0)
  for j, weight in weights {
    if not weight.is_zero() { total = total.add(@at(i, j).mul(weight)) }
  }

  total
}
