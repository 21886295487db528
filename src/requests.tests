const names: List<Text> = ["a", "b c", "d,e", "\"f\"", "g"]

fn kept_pairs(kept: Kept) -> Text {
  var pairs = List<Text>()
  for i in 0..kept.size() {
    for j in i + 1..kept.size() {
      if kept.has(i, j) { pairs.push("{i}{j}") }
    }
  }

  pairs.join(" ")
}

fn refusal_to_keep(lists: [Text]) -> Text {
  _ = keep(lists, names) catch e { return e.reason }
  "not refused"
}

fn refusal_to_doubt(lists: [Text]) -> Text {
  _ = doubt(lists, names) catch e { return e.reason }
  "not refused"
}

test "keeps the pairs within each group, and none between groups" {
  expect kept_pairs(keep(["g,a,b c"], names)) == "01 04 14"
  expect kept_pairs(keep(["g,a", "\"d,e\",b c"], names)) == "04 12"
}

test "doubt keeps the pairs that involve no name in any of its lists" {
  expect kept_pairs(doubt(["b c"], names)) == "02 03 04 23 24 34"
  expect kept_pairs(doubt(["g", "a"], names)) == "12 13 23"
  expect kept_pairs(doubt(["g,a"], names)) == "12 13 23"
  expect kept_pairs(doubt(["a,b c,\"d,e\",g"], names)) == ""
}

test "quotes and spaces are treated as in a table" {
  expect kept_pairs(keep([each(" a ,\tb c ", "\" a\",\"b c \"", "a,b c\r\n")], names)) == "01"
  expect kept_pairs(keep(["\"\"\"f\"\"\",a"], names)) == "03"
  expect refusal_to_keep([each("\"a\", \"g\"", "\"a\" ,g", "a,\"g")]).contains("can't be read")
}

test "only a comma separates names" {
  list = each("a;g", "a g", "a\tg")
  expect refusal_to_doubt([list]) == "no variable is named \"{list}\""
}

test "a blank name is refused, and so is a list that isn't one row" {
  expect refusal_to_doubt([each(" ", "\"\"", ",a", "a,,g", "a,g,")]).ends_with("has a blank name")
  expect refusal_to_doubt([each("", "a\ng")]).ends_with("has to be one row of names")
}

test "a refusal gives each name that's at fault" {
  expect refusal_to_keep(["a,g", "b c"]) == "--keep needs another name beside \"b c\""
  expect refusal_to_keep(["a, a"]) == "\"a\" is given more than once"
  expect refusal_to_keep(["a,g", "g,b c"]) == "\"g\" is given more than once"
  expect refusal_to_doubt(["a,A", "x1,a"])
    == "no variable is named \"A\"; no variable is named \"x1\"; \"a\" is given more than once"
}

test "any lists are either used or refused" (lists: List<Text>) {
  _ = refusal_to_keep(lists)
  _ = refusal_to_doubt(lists)
}
