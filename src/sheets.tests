import ./samples { table_of }

fn sample(names: List<Text>) -> Sheet { Sheet { names, table: table_of("1; 0.5 1; -0.25 0 1") } }

fn problem_with(text: Str) -> Text {
  _ = parse(text) catch e { return "{e}" }
  "nothing"
}

test "reads a square or either triangle, with any separator" {
  text = each(
    "1,.5,-.25\n.5,1,0\n-.25,0,1\n",
    "1\n.5,1\n-.25,0,1",
    "1,,\n.5,1,\n-.25,0,1\n,,\n",
    "1,.5,-.25\n,1,0\n,,1\n",
    "1,.5\n,1\n-.25,0,1\n",
    "1; .50 ;-.25\n5e-1;1.0;0\n-.25;-0;1\n",
    "1\t.5\t-.25\n\t1\t0\n\t\t1\n",
    "\n  1\n  .5   1\n\n -.25  0   1  \n \n",
    "\u{feff}1\r\n.5,1\r\n-.25,0,1\r\n",
  )

  expect parse(text) == sample(["x1", "x2", "x3"])
}

test "reads names from the top, the side or both" {
  text = each(
    "a,b,c\n1\n.5,1\n-.25,0,1\n",
    "a,1\nb,.5,1\nc,-.25,0,1\n",
    ",a,b,c\na,1\nb,.5,1\nc,-.25,0,1\n",
    "name,a,b,c\na,1,.5,-.25\nb,,1,0\nc,,,1\n",
    "\"a\" \"b\" \"c\"\n\"a\" 1\n\"b\" .5 1\n\"c\" -.25 0 1\n",
  )

  expect parse(text) == sample(["a", "b", "c"])
}

test "names may be numbers under a blank corner, and may hold separators" {
  expect parse(",0,1,2\n0,1\n1,.5,1\n2,-.25,0,1\n") == sample(["0", "1", "2"])
  expect parse("a, b\t1\nc;d\t.5\t1\né,f\t-.25\t0\t1\n") == sample(["a, b", "c;d", "é,f"])
}

test "a separator inside quotes isn't taken for the table's" {
  name = each("GDP, real", "a;b")
  text = "\"a\" \"b\" \"{name}\"\n\"a\" 1\n\"b\" .5 1\n\"{name}\" -.25 0 1\n"
  expect parse(text) == sample(["a", "b", name])
  expect parse("\"1\"\n\".5\";\"1\"\n\"-.25\";\"0\";\"1\"\n") == sample(["x1", "x2", "x3"])
}

test "one variable is a table" {
  expect parse(each("1", "x1\n1", "x1,1", ",x1\nx1,1"))
    == Sheet { names: ["x1"], table: table_of("1") }
}

test "says what's wrong with the numbers" {
  expect problem_with(each("", " \n", ",,\n", "a,b\n")) == "there's no table"
  expect problem_with("1\n\nNaN,1") == "line 3: \"NaN\" can't be read as a number"
  expect problem_with("1\n0,5;1") == "line 2: \"0,5\" can't be read as a number"
  expect problem_with("1,0,0\n0,1,0") == "line 1: the row has 3 columns, but the table has 2 rows"
  expect problem_with("1\n,1") == "line 2: the correlation of x2 and x1 is missing"
  expect problem_with("1,0.5\n0.50001,1")
    == "line 2: the correlation of x2 and x1 is 0.50001, but line 1 has 0.5"
  expect problem_with(each("1\n0", "1\n0,0.99999999999999999999", "1\n0,10", "1\n0,0.1"))
    == "line 2: the correlation of x2 with itself has to be exactly 1"
  expect problem_with("1\n\"0,1") == "line 2: a quote isn't closed"
}

test "says which blank row could be a variable" {
  expect problem_with("1\n,,,\n.5,1\n\n,\n , ,\"\"\n,,,\n")
    == "line 6: the table has 2 variables, but this row of 3 blank cells could be another"
}

test "any other blank row is skipped" {
  text = each(
    ",,,,\n1,,,,\n,,,,\n.5,1,,,\n-.25,0,1,,\n",
    "1\n.5,1\n-.25,0,1\n\t\t\t\t\n      \n",
    "1\n.5 1\n-.25 0 1\t\n\t\t\t\t\n      \n",
    "x1,x2,x3\n1\n.5,1\n-.25,0,1\n,,,,,\n",
    "x1,1\nx2,.5,1\nx3,-.25,0,1\n,,,,,\n",
  )

  expect parse(text) == sample(["x1", "x2", "x3"])
  expect parse(each("1\t\n", "1\n  \n", "\t1\t", "x1\n1\t\n\t\n", "x1 1\t\n\t\n")).names == ["x1"]
}

test "says what's wrong with the names" {
  expect problem_with(",a,b\nb,1\na,0,1") == "line 2: expected the row for \"a\", but found \"b\""
  expect problem_with(each("a,b,c,d\n1\n0,1", "a\n1\n0,1", ",a\na,1\nb,0,1"))
    == "line 1: expected 2 names, one for each row below"
  expect problem_with("a,a\n1\n0,1") == "two variables are named \"a\""
  expect problem_with("x 1\na,b 0 1") == "line 2: expected the row for \"x 1\", but found \"a\""
  expect problem_with("-,n/a,.5\nn/a,1,0\n.5,0,1")
    == "line 3: \".5\" could be a correlation, or a name that needs a blank corner"
  expect problem_with("a,1\n,0,1") == "variable 2 has no name"
  expect problem_with("a,\"b\nc\"\n1\n0,1") == "the name of variable 2 has a control character"
}

// The rows of a table in which `word` stands for some of the numbers. Bit k of `spoiled` says
// whether it stands for the kth.
fn spoiled_rows(size: Size, shape: Shape, word: Str, spoiled: Int) -> List<List<Text>> {
  var remaining = spoiled
  List.filled_by(size, i => List.filled_by(if shape is :lower { i + 1 } else { size }, j => {
    if shape is :upper and j < i { return "" }
    is_spoiled = remaining % 2 == 1
    remaining /= 2
    if is_spoiled { "{word}" } else if i == j { "1" } else { ".5" }
  }))
}

type Shape = square | lower | upper

test "a word in place of any of the numbers gets the table refused, in every layout" {
  (size, shape) = (each(2, 3), each(Shape.all))
  (has_top, has_side) = (each(false, true), each(false, true))
  names: List<Text> = List.filled_by(size, i => "v{i}")
  word = each("nan", "#DIV/0!")
  count = if shape is :square { size * size } else { size * (size + 1) / 2 }
  var accepted = List<Text>()
  for spoiled in 0..1 << count {
    var rows = spoiled_rows(size, shape, word, spoiled)
    if has_side { rows = List.filled_by(size, i => [names[i]] + rows[i]) }
    if has_top {
      rows.insert(0, if has_side { [""] + names } else { names })
    }

    text = rows.map(row => row.join(",")).join("\n")
    if problem_with(text) == "nothing" { accepted.push(text) }
  }

  // Only the table with no word in it is read.
  expect accepted.filter(text => text.contains(word)) == []
  expect accepted.size == 1
}

test "an export is read whole or refused, whichever of its variables are constant" {
  (size, separator) = (each(2..5), each(",", ";", "\t"))
  (blank, ending) = (each("", "\"\""), each("", "\n", "\r\n\n"))
  for constants in 0..1 << size {
    is_constant = List.filled_by(size, i => ((constants >> i) & 1) == 1)
    rows: List<List<Text>> = List.filled_by(size, i => List.filled_by(size, j => {
      if is_constant[i] or is_constant[j] { "{blank}" } else if i == j { "1" } else { ".5" }
    }))

    text = rows.map(row => row.join(separator)).join("\n") + ending

    // This is an indented 1 with no blank row below it, which is a table of one variable.
    is_lone = text.trim() == "1" and not is_constant[size - 1]
    expect (text, problem_with(text) == "nothing") == (text, constants == 0 or is_lone)
  }
}

test "damaged text is read or refused, without a panic" (changes: List<(u8, Ascii?)>) {
  var bytes = copy ",a,\"b\",c\na,1,.5,\nb,5e-1,1,0\nc,-.25,0,1\n".bytes
  for (position, byte) in changes.first_items(4) {
    at = Int(position) % bytes.size
    if byte is some(new_byte) { bytes[at] = new_byte } else { _ = bytes.remove(at) }
  }

  _ = problem_with(bytes.utf8_lossy())
}

fn printout_of(sheet: Sheet) -> Printout {
  places = sheet.table.places
  triangle = sheet.table.rows.map(row => row.map(units => Number { units, places }))
  Printout { names: sheet.names, triangle }
}

test "what's written reads back the same, whatever the names" {
  name = each("a", "1", "-0.5", "a,b", "a;b", "a b", "\"a\"", "é")
  sheet = sample(if each(true, false) { [name, "y", "z"] } else { ["y", "z", name] })
  expect parse(to_csv(printout_of(sheet))) == sheet
  alone = Sheet { names: [name], table: table_of("1") }
  expect parse(to_csv(printout_of(alone))) == alone
}
