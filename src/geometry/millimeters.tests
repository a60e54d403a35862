expect parse("12") == 12_000_000
expect parse("-0.05") == -50_000
expect parse("+.5") == 500_000
expect parse("7.") == 7_000_000
expect parse("1e-05") == 10
expect parse("2.5E+2") == 250_000_000

test "extra places are rounded to the nearest nanometer" {
  expect parse("0.30000000000000004") == 300_000
  expect parse("0.0000005") == 1 and parse("-0.0000005") == -1
  expect parse("0.00000049999999999999999999999999") == 0
  expect parse("999999.99999949999999999999999") == 999_999_999_999
  expect parse("6.123233995736766e-17") == 0
}

test "very long numbers keep their value" {
  zeros = "0".repeat(40)
  expect parse("{zeros}1.{zeros}") == 1_000_000
  expect parse("1{zeros}e-40") == 1_000_000
  expect parse("0.{zeros}1e41") == 1_000_000
  expect parse("1e-9{zeros}") == 0 and parse("0e9{zeros}") == 0
}

test "the range ends at a kilometer" {
  expect parse("-1000000") == -1_000_000_000_000
  expect parse(
    each("1000000.000001", "-1e7", "1e13", "9e99999999999999999999999")
  ) fails :out_of_range
}

test "other text is refused" {
  expect parse(
    each("", "-", ".", "1e", "e1", "--1", "1.2.3", "nan", "inf", "0x10", "1mm")
  ) fails :malformed
}

expect text(0) == "0"
expect text(10_000_000) == "10"
expect text(-50_000) == "-0.05"
expect text(1_000_001) == "1.000001"

test "what's written reads back the same" (length: Coordinate) {
  expect parse(text(length)) == length
}
