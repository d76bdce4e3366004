import ./tests/shapes { wall }

fn eastward(walls: [Segment]) -> Touch? {
  Ray { origin: Point(0, 0), direction: Direction(1, 0) }.first_touch(walls)
}

test "the nearest wall ahead is touched, wherever it is in the list" {
  walls = [wall(5, -1, 5, 1), wall(-1, -1, -1, 1), wall(1, -1, 2, 2), wall(3, 1, 3, -1)]
  expect eastward(walls) == Touch { wall: 2, point: Point(4, 0, over: 3) }
}

test "a wall to one side is missed, but its very end is touched" {
  expect eastward([wall(1, 1, 1, 2), wall(0, 1, 9, 1)]) is none
  expect eastward([wall(1, 0, 1, 2)])?.point == Point(1, 0)
}

test "a ball leaves the wall that it's on" {
  expect eastward([wall(0, -1, 0, 1), wall(0, 0, 1, 1), wall(-1, 0, 0, 0)]) is none
}

test "a ball that runs along a wall touches the next of its ends" {
  expect eastward([wall(2, 0, 5, 0)])?.point == Point(2, 0)
  expect eastward([wall(5, 0, 2, 0)])?.point == Point(2, 0)
  expect eastward([wall(-2, 0, 5, 0)])?.point == Point(5, 0)
  expect eastward([wall(5, 0, 0, 0)])?.point == Point(5, 0)
  expect eastward([wall(-5, 0, -2, 0)]) is none
}
