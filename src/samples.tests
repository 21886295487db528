// Tables for the other tests to use.
import big { Integer }
import math
import random
import ./correlations { Table }
import ./decimals
import ./keeping { Kept }
import ./roundings { Rounding }
import ./shrinking { Shrinkage }

pub type BadSample = not_a_number | not_a_triangle

// Reads a lower triangle such as "1; 0.5 1".
pub fn table_of(text: Str) -> Table {
  triangle = text.split(';')
    .map(row => row.words().map(word => { decimals.parse(word) else fail BadSample.not_a_number }))

  for i, row in triangle {
    if row.size != i + 1 { fail BadSample.not_a_triangle }
  }

  Table.of(triangle)
}

pub fn integers(numbers: [Int]) -> List<Integer> { numbers.map(n => Integer.from_int(n)) }

// Makes a table with these entries below its diagonal, in units of its last place.
pub fn table_by(size: Size, places: Size, below: fn(Size, Size) -> Integer) -> Table {
  rows = List.filled_by(size, i => List.filled_by(i + 1, j => {
    if j == i { decimals.power_of_ten(places) } else { below(i, j) }
  }))

  Table { places, rows }
}

// Entries from -1 to 1. With `strength` near 100 percent, most large tables are impossible.
pub fn random_table(seed: Int, size: Size, strength: Int) -> Table {
  var rng = random.new(seed)
  table_by(size, 2, (_, _) => Integer.from_int(rng.between(-strength, strength)))
}

// Puts each variable in one of three groups.
pub fn random_kept(seed: Int, size: Size) -> Kept {
  var rng = random.new(~seed)
  Kept { group_of: List.filled_by(size, _ => rng.below(3)) }
}

// The correlations of unit vectors with `dimensions` coordinates, which are possible by
// construction. Their rank is at most `dimensions`, which has to be at least 4.
pub fn real_table(seed: Int, size: Size, dimensions: Size) -> Table {
  shapes = [[10, 0, 0, 0], [6, 8, 0, 0], [5, 5, 5, 5], [7, 7, 1, 1], [9, 3, 3, 1]]
  var rng = random.new(seed)
  vectors = List.filled_by(size, _ => {
    var vector = shapes[rng.below(shapes.size)].map(x => if rng.chance(0.5) { x } else { -x })
    vector.grow_to(dimensions, 0)
    rng.shuffle(edit vector)
    vector
  })

  table_by(size, 2, (i, j) => {
    var dot = 0
    for d, x in vectors[i] { dot += x * vectors[j][d] }
    Integer.from_int(dot)
  })
}

// The correlations of a few observations, at these places, in which the third variable is the total
// of the first two. Rounding leaves those three nearly singular, and sometimes impossible.
pub fn table_with_total(seed: Int, size: Size, places: Size) -> Table {
  var rng = random.new(seed)
  var columns = List.filled_by(size, _ => List.filled_by(size + 1, _ => rng.float() - 0.4))
  columns[2] = List.filled_by(size + 1, k => columns[0][k] + columns[1][k])
  lengths = columns.map(column => math.dot(column, column).sqrt())
  table_by(size, places, (i, j) => {
    correlation = math.dot(columns[i], columns[j]) / (lengths[i] * lengths[j])
    Integer.from_float((correlation * F64(10.pow(places))).round()) else panic("a column is all 0")
  })
}

// Random correlations, but the first three variables are shares of a whole, whose sum is constant.
pub fn table_with_shares(seed: Int, size: Size, places: Size) -> Table {
  var rng = random.new(seed)
  half = 10.pow(places) / 2
  rows = List.filled_by(size, i => {
    if i < 3 { return List.filled(i, -half) }
    var row = List.filled_by(i, _ => rng.between(-half, half))
    row[2] = -row[0] - row[1]
    row
  })

  table_by(size, places, (i, j) => Integer.from_int(rows[i][j]))
}

// The table once it's shrunk and rounded at `places`. It's held at those places plus its own, so
// that the kept correlations fit too.
pub fn rounded_table(table: Table, kept: Kept, shrinkage: Shrinkage, places: Size) -> Table {
  rounding = Rounding.new(table.places, shrinkage, places)
  table_by(table.size(), table.places + places, (i, j) => {
    if kept.has(i, j) {
      table.at(i, j).mul(decimals.power_of_ten(places))
    } else {
      rounding.apply(table.at(i, j)).mul(decimals.power_of_ten(table.places))
    }
  })
}

// A model of what's possible, for small tables: no set of variables has a negative determinant.
pub fn has_no_negative_minor(table: Table) -> Bool {
  for members in 0..1 << table.size() {
    var chosen = List<Size>()
    for i in 0..table.size() {
      if ((members >> i) & 1) == 1 { chosen.push(i) }
    }

    if determinant(table, chosen, chosen).negative { return false }
  }

  true
}

fn determinant(table: Table, rows: [Size], columns: [Size]) -> Integer {
  top = rows.first() else return Integer.from_int(1)
  var total = Integer.from_int(0)
  for at, column in columns {
    minor = determinant(table, rows[1..], columns.filter(other => other != column))
    term = table.at(top, column).mul(minor)
    total = if at % 2 == 0 { total.add(term) } else { total.sub(term) }
  }

  total
}
