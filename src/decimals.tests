fn number(units: Int, places: Size) -> Number { Number { units: Integer.from_int(units), places } }

test "reads each way of writing a number" {
  expect parse(each("0.25", ".25", "+0.250", "25e-2", "2.5E-01", "0.0025e+2")) == number(25, 2)
  expect parse(each("1", "1.", "01.000", "10e-1", "1.000000000000000000e+00")) == number(1, 0)
  expect parse(each("0", "-0", "-.00", "0e-9999")) == number(0, 0)
  expect parse("-1.2e3") == number(-1200, 0)
  expect parse("1e-9999") == number(1, 9999)
}

test "refuses anything else" {
  expect parse(each("", "-", "+", ".", "-.", "--1", "-+1", "+-1", "1.2.0", "0.-5", "0,5")) is none
  expect parse(each("e0", "1e", "1e0.5", "1e1e1", "1e1E1", "1e10000", "1e-10000")) is none
  expect parse(each("NaN", "inf", "50%", "0x10", "1_0", "1 0", "é0", "0.5*")) is none
}

test "keeps every digit of a long number" {
  text = "-0.{"123456789".repeat(700)}"
  expect parse(text)?.text() == text
}

test "writes every place" {
  expect number(-5, 3).text() == "-0.005"
  expect number(1500, 3).text() == "1.500"
  expect number(0, 2).text() == "0.00"
  expect number(-12, 0).text() == "-12"
}

test "a number reads back with the value that was written" (units: Int, places: u8) {
  written = number(units, places)
  some(read_back) = parse(written.text()) else panic("it's a number")
  expect read_back.units.mul(power_of_ten(places - read_back.places)) == written.units
}

test "text reads as about the same number as it does as a float" (
  units: i32,
  places: u8,
  exponent: i8,
) {
  text = "{number(units, places % 12)}e{exponent}"
  some(exact) = parse(text) else panic("it's a number")
  expect exact.units.divide_to_float(power_of_ten(exact.places)) == text.to_float()
}
