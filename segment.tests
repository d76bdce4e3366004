fn is_on_diagonal(x: Int, y: Int) -> Bool {
  Segment { from: Point(0, 0), to: Point(2, 1) }.has(Point(x, y, over: 3))
}

test is_on_diagonal {
  0, 0   => true
  2, 1   => true
  6, 3   => true
  8, 4   => false
  -2, -1 => false
  2, 2   => false
}

expect "{Segment { from: Point(0, 0), to: Point(2, 1) }}" == "(0, 0) to (2, 1)"
