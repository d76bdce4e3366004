import ./tests/shapes { wall }

const slope = wall(0, 0, 12, 6)

test "the simplest point has the share with the smallest denominator, and is never an end" {
  expect simplest_point(slope.from, slope.to, slope) == Point(6, 3)
  expect simplest_point(slope.from, Point(6, 3), slope) == Point(4, 2)
  expect simplest_point(Point(4, 2), Point(6, 3), slope) == Point(24, 12, over: 5)
}

test "a share is measured from a wall's first end" {
  expect point_at(Vector(2, 1), slope) == Point(4, 2)
  expect point_at(Vector(2, 1), slope.reversed()) == Point(8, 4)
}
