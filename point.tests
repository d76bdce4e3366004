type Denominator = i8 where it != 0

expect "{Point(3, -4, over: 6)}" == "(1/2, -2/3)"
expect Point(2, 4, over: -2) == Point(-1, -2)
expect Point(0, 0, over: 7) == Point(0, 0)
expect Point(255, -3).bits() == 8
expect Point.of(Fraction(1, 15), Fraction(1, 14)).bits() == 8

test "a point keeps its coordinates" (a: Int, b: Denominator, c: Int, d: Denominator) {
  point = Point.of(Fraction(a, b), Fraction(c, d))
  expect point.x() == Fraction(a, b) and point.y() == Fraction(c, d)
}
