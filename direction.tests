import math { pi }

expect Direction(2, -4) == Direction(1, -2)
expect Direction(1, 2) != Direction(-1, -2)
expect "{Direction(0, -9)}" == "(0, -1)"
expect Direction(0, 0) fails NoDirection {}
expect Direction.between(Point(1, 1, over: 2), Point(3, 1, over: 3)) == Direction(3, -1)
expect Direction.between(Point(1, 1), Point(2, 2, over: 2)) fails NoDirection {}
expect Direction(-1, 0).angle() == pi

test "a direction too large for floats still has an angle" {
  huge = Integer.from_int(1).shl(5000)
  direction = Direction.of(huge, huge.add_int(1))
  expect direction.bits() == 5001
  expect direction.angle() == pi / 4.0
}

test "a direction's angle is that of its two numbers, in every quadrant" {
  x = each(-3..=3)
  y = each(-3..=3)
  if x == 0 and y == 0 { return }
  expect (Direction(x, y).angle() - F64(y).atan2(F64(x))).abs() < 1e-15
}
