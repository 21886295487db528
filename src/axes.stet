// Guesses whether a table is possible once it's shrunk and rounded, and weights against it if not.
// Every search guesses this way, since it needn't make the table, and it works even if a kept group
// is singular or nearly so. As in estimates.stet, nothing here decides anything.
//
// If a variable is almost a combination of the earlier ones in its group, then what's left over can
// have a variance of 1e-16 or less, which floating point loses. So that remainder is worked out
// once, in long numbers, and scaled up to take the variable's place. Floating point can judge the
// result.
import big { Integer }
import ./correlations { Table }
import ./decimals { power_of_ten }
import ./estimates { Factor, as_float }
import ./keeping { Kept }
import ./roundings { Rounding }

// A variable is replaced if the earlier ones leave less than 1 part in this many of its variance.
const small_share = 1000

// A group with this much variance to spare, in every direction, needs no long numbers.
const margin = 1e-7

// An axis's weights count units of one over this.
const scale = 1_000_000_000_000

// The long factor adds 2^this of its units to the diagonal, so that rounding can't take a pivot of
// 0 below that. Rounding costs about one unit for each variable, so this covers millions of them.
const cushion_bits = 24

// The bits after a float's point.
const float_bits = 52

data Term { variable: Size, weight: Integer }

// A weighted sum of one group's variables, with a variance of about 1. It's either one variable, or
// a remainder, which is uncorrelated with the group's earlier axes.
data Axis { group: Size, terms: List<Term> }

// An axis for each variable. The largest group comes first, and its factor never changes.
pub type Axes { all: List<Axis>, first_group: Factor }
  claim @first_group.size() <= @all.size

pub spec fn Axes.are_for(self, table: Table) -> Bool {
  every axis in @all { axis.is_in(table) }
}

fn Axis.is_in(self, table: Table) -> Bool { @terms.all(term => term.variable < table.size()) }

// `places` are the repair's, whose rounding errors the remainders have to be fine enough to show.
pub fn Axes.new(table: Table, kept: Kept, places: Size) -> Axes {
  proved require kept.size() == table.size()
  claim result.are_for(table)

  groups = List
    .filled_by((kept.group_of.max() else 0) + 1, group => kept.members(group))
    .sorted_by(members => -members.size)

  all = groups.flat_map(members => axes_of(table, kept, members, places))
  unchanged = Rounding.new(table.places, 0, table.places)
  first_group = Factor.empty().extended(
    all.count(axis => axis.group == all[0].group),
    (i, j) => correlation(all[i], all[j], table, unchanged),
  )
  Axes { all, first_group }
}

pub fn Axes.look_possible(self, table: Table, rounding: Rounding) -> Bool {
  proved require @are_for(table)

  @factor(table, rounding).is_complete()
}

// Weights whose variance is probably negative, if the rounded table looks impossible.
pub fn Axes.weights_against(self, table: Table, rounding: Rounding) -> List<Integer>? {
  proved require @are_for(table)
  claim if result is some(weights) { weights.size == table.size() }

  var weights = List.filled(table.size(), Integer.from_int(0))
  for i, amount in try @factor(table, rounding).weights_against() {
    for term in @all[i].terms {
      weights[term.variable] = weights[term.variable].add(term.weight.mul(amount))
    }
  }

  weights
}

fn Axes.factor(self, table: Table, rounding: Rounding) -> Factor {
  proved require @are_for(table)
  claim result.size() <= @all.size

  @first_group.extended(@all.size, (i, j) => correlation(@all[i], @all[j], table, rounding))
}

fn correlation(axis: Axis, earlier: Axis, table: Table, rounding: Rounding) -> F64 {
  require axis.is_in(table), earlier.is_in(table)

  is_kept = axis.group == earlier.group
  if is_kept and axis.terms.size > 1 { return 0.0 }
  unit = if is_kept { rounding.old_unit } else { rounding.new_unit }
  if axis.terms is [a] and earlier.terms is [b] {
    return as_float(entry(a, b, is_kept, table, rounding), unit)
  }

  // A remainder's terms nearly cancel, so they're added up exactly.
  var sum = Integer.from_int(0)
  for a in axis.terms {
    for b in earlier.terms {
      sum = sum.add(entry(a, b, is_kept, table, rounding).mul(a.weight).mul(b.weight))
    }
  }

  as_float(sum, unit) / (F64(scale) * F64(scale))
}

fn entry(a: Term, b: Term, is_kept: Bool, table: Table, rounding: Rounding) -> Integer {
  units = table.at(a.variable, b.variable)
  if is_kept { units } else { rounding.apply(units) }
}

fn axes_of(table: Table, kept: Kept, members: [Size], places: Size) -> List<Axis> {
  proved require kept.size() == table.size(), every member in members { member < table.size() }
  claim result.size == members.size and every axis in result { axis.is_in(table) }

  var axes = members.map(variable => Axis {
    group: kept.group_of[variable],
    terms: [Term { variable, weight: Integer.from_int(scale) }],
  })

  if estimates.has_margin(table, members, margin) { return axes }

  // The cushion is a variance, so it has twice the digits of the errors that it's compared with.
  // This unit makes it as small, beside an error in the last place, as a float's own rounding.
  unit = power_of_ten(min(places, table.places)).pow(2).shl(2 * float_bits + cushion_bits)
  rows = long_factor(table, members, unit) else return axes
  for i, row in rows {
    if row[i].pow(2).mul_int(small_share).compare(unit.pow(2)) < 0
        and remainder(rows[..i + 1], unit) is some(weights) {
      axes[i].terms =
        List.filled_by(weights.size, j => Term { variable: members[j], weight: weights[j] })
    }
  }

  axes
}

// The rows of the members' Cholesky factor, in counts of `1 / unit`.
fn long_factor(table: Table, members: [Size], unit: Integer) -> List<List<Integer>>? {
  proved require every member in members { member < table.size() }
  claim if result is some(rows) {
    rows.size == members.size and every i, row in rows { row.size == i + 1 }
  }

  (square, table_unit) = (unit.pow(2), power_of_ten(table.places))
  var rows = List<List<Integer>>()
  for member in members {
    var row = List<Integer>()
    for j, above in rows {
      covariance = try table.at(member, members[j]).mul(square).div_rounded(table_unit, :down)
      row.push(try covariance.sub(dot(row, above[..j])).div_rounded(above[j], :down))
    }

    pivot = square.add(unit.shl(cushion_bits)).sub(dot(row, row))
    if pivot.negative { return none }
    row.push(pivot.magnitude.sqrt().to_integer())
    rows.push(row)
  }

  rows
}

// The weights of the last row's variable, less all that the earlier ones explain of it.
fn remainder(rows: [List<Integer>], unit: Integer) -> List<Integer>? {
  proved require rows.size > 0, every i, row in rows { row.size == i + 1 }
  claim if result is some(weights) { weights.size == rows.size }

  var sums = List.filled(rows.size, Integer.from_int(0))
  sums[rows.size - 1] = unit.pow(2)
  for i, row in reverse rows {
    weight = try sums[i].div_rounded(row[i], :down)
    for j in 0..i { sums[j] = sums[j].sub(weight.mul(row[j])) }
    sums[i] = try weight.mul_int(scale).div_rounded(unit, :down)
  }

  sums
}

fn dot(a: [Integer], b: [Integer]) -> Integer {
  proved require a.size == b.size

  var sum = Integer.from_int(0)
  for i, x in a { sum = sum.add(x.mul(b[i])) }
  sum
}
