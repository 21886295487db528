// Keeps a few long numbers from making a whole table long.
//
// A table's entries share a count of places, and each step of the elimination adds that many
// digits. Multiplying a variable by a power of ten takes places off its row and column, and doesn't
// change whether the table is possible. Its extra digits are then paid for once, and not at every
// step.
import big { Integer }
import ./correlations { Table }
import ./decimals { Number, power_of_ten }

// If more than one variable in this many were multiplied, it could cost more than it saves.
const variables_per_multiplied = 6

// The power of ten to multiply each variable by. A poor choice only costs time.
pub fn exponents_for(table: Table) -> List<Size> {
  claim result.size == table.size()

  needed = places_by_variable(table)
  usual = needed.sorted().reversed().get(needed.size / variables_per_multiplied) else return []
  needed.map(places => max(places - usual, 0))
}

// Charges each entry's places to just one of its two variables, the one with more in its whole row,
// and returns the most that each variable is charged.
fn places_by_variable(table: Table) -> List<Size> {
  claim result.size == table.size()

  size = table.size()
  places = List.filled_by(size, i => places_in_row(table, i))
  totals = places.map(row => row.sum(count => F64(count)))  // Floats can't overflow.
  List.filled_by(size, i => {
    var most: Size = 0
    for j in 0..size {
      if totals[i] > totals[j] or totals[i] == totals[j] and i < j {
        most = max(most, places[i][j])
      }
    }

    most
  })
}

fn places_in_row(table: Table, i: Size) -> List<Size> {
  proved require i < table.size()
  claim result.size == table.size()

  List.filled_by(table.size(), j => {
    Number { units: table.at(i, j), places: table.places }.shortest().places
  })
}

// Whether each entry of `after` is the table's, times both of its variables' powers of ten.
pub spec fn is_multiplied(after: Table, table: Table, exponents: [Size]) -> Bool {
  after.size() == table.size() == exponents.size and every i in 0..table.size() {
    every j in 0..table.size() {
      after.entry(i, j) * big.power(10, table.places)
        == table.entry(i, j) * big.power(10, exponents[i]) * big.power(10, exponents[j])
          * big.power(10, after.places)
    }
  }
}

// The covariances of the multiplied variables, with the fewest places that hold them.
pub fn multiplied(table: Table, exponents: [Size]) -> Table {
  require exponents.size == table.size()
  claim is_multiplied(result, table, exponents)

  factors = exponents.map(exponent => power_of_ten(exponent))
  triangle = List.filled_by(table.size(), i => List.filled_by(i + 1, j => {
    units = table.at(i, j).mul(factors[i]).mul(factors[j])
    Number { units, places: table.places }.shortest()
  }))

  after = Table.of(triangle)
  prove every i in 0..table.size() {
    every j in 0..=i {
      after.entry(i, j) * big.power(10, table.places)
        == table.entry(i, j) * factors[i].value() * factors[j].value() * big.power(10, after.places)
    }
  } by {
    exact = decimals.Exact {
      units: table.entry(i, j) * factors[i].value() * factors[j].value(),
      places: table.places,
    }

    decimals.same_is_transitive(exact, triangle[i][j].exact(), after.exact(i, j))
    decimals.compare_at(exact, after.exact(i, j), table.places + after.places)
  }

  after
}

// Turns weights for the multiplied variables into weights for the table's own, with the same sum.
pub fn original_weights(weights: [Integer], exponents: [Size]) -> List<Integer> {
  require exponents.size == weights.size
  claim result.size == weights.size and every i in 0..weights.size {
    result[i].value() == weights[i].value() * big.power(10, exponents[i])
  }

  List.filled_by(weights.size, i => weights[i].mul(power_of_ten(exponents[i])))
}
