// Why the verdict on the multiplied variables is the verdict on the table.
part of elimination

// Whether `ours`, for the multiplied variables, give `ratio` times the sum that `theirs` give for
// the table's own.
spec fn give_same_sum(ours: [Int], theirs: [Int], exponents: [Size], ratio: Int) -> Bool {
  every i in 0..exponents.size {
    item(ours, i) * big.power(10, exponents[i]) == ratio * item(theirs, i)
  }
}

proof fn variances_have_one_sign(
  after: Table,
  table: Table,
  exponents: [Size],
  ours: [Int],
  theirs: [Int],
  ratio: Int,
) {
  spec n = table.size()

  require scales.is_multiplied(after, table, exponents)
  require give_same_sum(ours, theirs, exponents, ratio), ratio > 0

  claim (variance_at(after, n, ours, n) < 0) == (variance_at(table, n, theirs, n) < 0)

  (our_unit, their_unit) = (big.power(10, after.places), big.power(10, table.places))
  prove every i in 0..n {
    every j in 0..n {
      their_unit * (item(ours, i) * after.entry(i, j) * item(ours, j))
        == ratio * ratio * our_unit * (item(theirs, i) * table.entry(i, j) * item(theirs, j))
    }
  } by {
    terms_match(
      after.entry(i, j),
      their_unit,
      table.entry(i, j),
      our_unit,
      big.power(10, exponents[i]),
      big.power(10, exponents[j]),
      item(ours, i),
      item(ours, j),
      item(theirs, i),
      item(theirs, j),
      ratio,
    )
  }

  squares_match(after, table, ours, theirs, their_unit, ratio * ratio * our_unit, n)

  // Each variance is the sum of its square of terms.
  variance_of_square(after, ours, n)
  variance_of_square(table, theirs, n)
}

// The algebra for one term. The entries are a and t, the powers of ten f and g, our weights u and
// v, and theirs w and z.
proof fn terms_match(
  a: Int,
  x: Int,
  t: Int,
  y: Int,
  f: Int,
  g: Int,
  u: Int,
  v: Int,
  w: Int,
  z: Int,
  r: Int,
) {
  require a * x == t * f * g * y, u * f == r * w, v * g == r * z
  claim x * (u * a * v) == r * r * y * (w * t * z)
}

// If x times each term of one variance is y times the other's, the same goes for their sums.
proof fn squares_match(a: Table, b: Table, u: [Int], w: [Int], x: Int, y: Int, rows: Int) {
  spec n = b.size()

  require 0 <= rows <= n
  require every i in 0..n {
    every j in 0..n {
      x * (item(u, i) * a.entry(i, j) * item(u, j)) == y * (item(w, i) * b.entry(i, j) * item(w, j))
    }
  }

  claim x * range_list(0, rows).sum(i => item(u, i) * plain_covariance(a, u, i, n))
    == y * range_list(0, rows).sum(i => item(w, i) * plain_covariance(b, w, i, n))

  if rows > 0 {
    squares_match(a, b, u, w, x, y, rows - 1)
    rows_match(a, b, u, w, x, y, rows - 1, n)
  }
}

proof fn rows_match(a: Table, b: Table, u: [Int], w: [Int], x: Int, y: Int, i: Int, count: Int) {
  require count >= 0
  require every j in 0..count {
    x * (item(u, i) * a.entry(i, j) * item(u, j)) == y * (item(w, i) * b.entry(i, j) * item(w, j))
  }

  claim x * (item(u, i) * plain_covariance(a, u, i, count))
    == y * (item(w, i) * plain_covariance(b, w, i, count))

  if count > 0 {
    rows_match(a, b, u, w, x, y, i, count - 1)

    // Each side gains one term.
    one_more_term(a, u, i, count - 1)
    one_more_term(b, w, i, count - 1)
  }
}

// Any weights for the table, times the largest power of ten, are whole weights for the multiplied
// variables.
proof fn passing_is_semidefinite(after: Table, table: Table, exponents: [Size]) {
  spec n = table.size()

  require scales.is_multiplied(after, table, exponents), passes_down_to(after, 0)

  claim is_semidefinite(table)

  most = exponents.max() else 0
  prove every weights: List<Integer> { weights.size != n or variance_of(table, weights) >= 0 } by {
    if weights.size == n {
      ours = range_list(0, n).map(i => weights[i].value() * big.power(10, most - exponents[i]))
      prove every i in 0..n {
        item(ours, i) * big.power(10, exponents[i])
          == big.power(10, most) * item(values(weights), i)
      } by {
        big.exponents_add(10, most - exponents[i], exponents[i])
      }

      no_variance_is_negative(after, n, ours)
      variances_have_one_sign(after, table, exponents, ours, values(weights), big.power(10, most))
      variance_at_first_stage(table, weights)
    }
  }
}

proof fn original_is_against(
  after: Table,
  table: Table,
  exponents: [Size],
  weights: [Integer],
  original: [Integer],
) {
  require scales.is_multiplied(after, table, exponents), are_against(weights, after)
  require original.size == weights.size,
    every i in 0..weights.size {
      original[i].value() == weights[i].value() * big.power(10, exponents[i])
    }

  claim are_against(original, table)

  variances_have_one_sign(after, table, exponents, values(weights), values(original), 1)

  // Each first stage's variance is its table's.
  variance_at_first_stage(after, weights)
  variance_at_first_stage(table, original)
}
