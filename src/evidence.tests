import ./elimination
import ./samples { integers, random_table, table_by, table_of }

fn evidence_against(table: Table) -> Evidence {
  :impossible(weights) = elimination.decide(table) else panic("the table was accepted")
  simplest(table, weights)
}

test "a variance of zero isn't evidence" {
  expect check(table_of("1; 1 1"), integers([1, -1])) is none
  expect check(table_of("1; 2 1"), integers([0, 0])) is none
}

test "long weights become short ones" {
  evidence = evidence_against(table_of("1; .912345 1; .887654 -.901234 1"))
  expect evidence.weights == integers([1, -1, -1])
  expect evidence.variance.text() == "-2.402466"
}

test "weights stay long when no short ones will do" {
  // The third variable would be 0.6 x + 0.8 y, but for a last digit.
  expect evidence_against(table_of("1; 0 1; .6 .80000001 1")).weights == integers([3, 4, -5])

  // The last correlation is a little more than the square root of 1/2, which no fraction equals.
  root = "0.70710678118654752440084436210485"
  expect evidence_against(table_of("1; 0 1; {root} {root} 1")).weights[0].decimal().size > 6
}

test "three bad variables are picked out of forty" (seed: Int) {
  noise = random_table(seed, 40, 2)
  table = table_by(40, 2, (i, j) => {
    if [7, 20, 33].has(i) and [7, 20, 33].has(j) { Integer.from_int(-80) } else { noise.at(i, j) }
  })

  expect evidence_against(table).weights
    == integers(List.filled_by(40, i => Int([7, 20, 33].has(i))))
}

test "every rejection has evidence" (seed: Int, size: u8, strength: u8) {
  table = random_table(seed, 1 + size % 24, strength)
  if not elimination.is_possible(table) { expect evidence_against(table).variance.units.negative }
}
