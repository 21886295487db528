import ./samples { integers, table_of }

test "every entry gets as many places as the longest" {
  expect table_of("1; -0.5 1; 0.125 0 1") == Table {
    places: 3,
    rows: [integers([1000]), integers([-500, 1000]), integers([125, 0, 1000])],
  }
}

test "a variance counts each pair twice and each variable once" {
  table = table_of("1; 0.9 1; 0.8 -0.7 1")
  expect table.variance(integers([0, 0, 0])).text() == "0.0"
  expect table.variance(integers([0, 3, 0])).text() == "9.0"
  expect table.variance(integers([1, 0, 2])).text() == "8.2"
  expect table.variance(integers([1, -1, -1])).text() == "-1.8"
}
