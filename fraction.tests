type Denominator = i16 where it != 0

fn reprinted(text: Str) -> Text? { "{try Fraction.parse(text)}" }

test reprinted {
  "7"     => "7"
  "-4/6"  => "-2/3"
  "0/5"   => "0"
  "0.125" => "1/8"
  "-0.5"  => "-1/2"
  "-.5"   => "-1/2"
  "1/0"   => none
  "1/-2"  => none
  "1/2/3" => none
  ".-5"   => none
  "1e3"   => none
  "."     => none
  ""      => none
}

expect Fraction(3, -6) == Fraction(-1, 2)
expect Fraction(1, 2).add(Fraction(1, 3)) == Fraction(5, 6)
expect Fraction(1, 2).sub(Fraction(1, 3)) == Fraction(1, 6)
expect Fraction(2, 3).mul(Fraction(-3, 4)) == Fraction(-1, 2)
expect Fraction(2, 3).div(Fraction(-4)) == Fraction(-1, 6)
expect Fraction(1).div(Fraction(0)) is none
expect Fraction(-1, 8).to_float() == -0.125
expect "{Fraction(Int.min_value(), -1)}" == "9223372036854775808"

test "a fraction reads back from its text" (numerator: Int, denominator: Denominator) {
  fraction = Fraction(numerator, denominator)
  expect Fraction.parse("{fraction}") == fraction
}

test "fractions are compared by their values" (a: i16, b: Denominator, c: i16, d: Denominator) {
  expected = ((Int(a) * d - Int(c) * b) * b.sign() * d.sign()).sign()
  expect Fraction(a, b).compare(Fraction(c, d)) == expected
  expect (Fraction(a, b) == Fraction(c, d)) == (expected == 0)
}

test "the limit on digits applies to each number" {
  expect Fraction.parse(each("12345", "12345/1", "1/12345", "12.345"), max_digits: 4) is none
  expect Fraction.parse(each("-1234", "1234/5678", "12.34"), max_digits: 4) is not none
}

test "a fraction has a float even if its two numbers are too large for one" {
  huge = Integer.from_int(1).shl(5000)
  expect Fraction.of(huge.mul_int(3).add_int(1), huge)?.to_float() == 3.0
  expect Fraction.of(Integer.from_int(1), huge)?.to_float() == 0.0
  expect Fraction.of(huge, Integer.from_int(3))?.to_float() is none
}
