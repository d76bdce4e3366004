import bounces { Ending, Limits, Point, Room }
import ./shapes { box, polygon, shot, square, wall }

test "a ball bounces around a square" {
  orbit = Room(square(4)).trace(shot(Point(1, 1), 3, 2), Limits { bounces: 3 })
  expect orbit.walls() == [1, 2, 3]
  expect orbit.hits.map(hit => hit.point)
    == [Point(4, 3), Point(5, 8, over: 2), Point(0, 7, over: 3)]
  expect orbit.last_ray() == shot(Point(0, 7, over: 3), 3, -2)
  expect orbit.ending == :bounce_limit
}

test "a ball that starts in one corner ends in another" {
  orbit = Room(square(1)).trace(shot(Point(0, 0), 3, 2))
  expect orbit.walls() == [1, 2, 3]
  expect orbit.ending == :corner(Point(1, 0))
  expect orbit.legs().last()?.to == Point(1, 0)
}

test "a ball that misses a corner by a hair goes on" {
  hair = 1_000_000_000_000_000_000
  orbit = Room(square(2)).trace(shot(Point(1, 1), hair + 1, hair), Limits { bounces: 2 })
  expect orbit.walls() == [1, 2]
}

test "a tip, a crossing and a straight joint are corners" {
  walls = each(
    [wall(2, 0, 2, 5), wall(9, 9, 9, 8)],
    [wall(1, -1, 3, 1), wall(1, 1, 3, -1)],
    [wall(2, -1, 2, 0), wall(2, 0, 2, 1)],
  )

  orbit = Room(walls).trace(shot(Point(0, 0), 1, 0))
  expect orbit.hits.is_empty() and orbit.ending == :corner(Point(2, 0))
}

test "a ball that runs along a wall ends at the next corner" {
  expect Room(square(4)).trace(shot(Point(1, 0), 1, 0)).ending == :corner(Point(4, 0))
}

test "a ball bounces off the outside of a wall, and escapes" {
  orbit = Room(polygon([(0, 0), (4, 0), (0, 4)])).trace(shot(Point(5, 1), -1, 0))
  expect orbit.walls() == [1]
  expect orbit.last_ray() == shot(Point(3, 1), 0, 1)
  expect orbit.ending == :escaped
}

test "a ball that starts on a wall flies off on the side that it's aimed at" {
  downward = Room(box).trace(shot(Point(2, 0), 1, -1))
  expect downward.hits.is_empty() and downward.ending == :escaped

  upward = Room(box).trace(shot(Point(2, 0), 1, 1))
  expect upward.hits[0].wall == 1 and upward.hits[0].point == Point(4, 2)
}

test "the bounce limit only ends a path that has another hit" {
  limits = Limits { bounces: 0 }
  expect Room(square(2)).trace(shot(Point(1, 1), 1, 0), limits).ending == :bounce_limit
  expect Room(square(2)).trace(shot(Point(1, 1), 1, 1), limits).ending == :corner(Point(2, 2))
  expect Room([]).trace(shot(Point(1, 1), 1, 1), limits).ending == :escaped
}

test "an ending and a ray can be printed" {
  orbit = Room(square(2)).trace(shot(Point(1, 1), 1, 1))
  expect "{orbit.start} {orbit.ending}" == "(1, 1) heading (1, 1) ended at the corner (2, 2)"
}

expect "{Ending.closed}" == "closed"
expect "{Ending.escaped}" == "escaped"
expect "{Ending.bounce_limit}" == "reached the limit on bounces"
expect "{Ending.fraction_limit}" == "outgrew the limit on bits"

test "a ball that only starts at a corner hasn't hit it" {
  expect Room(square(2)).trace(shot(Point(0, 0), -1, -1)).ending == :escaped
  expect Room(square(2)).trace(shot(Point(0, 0), 2, 1), Limits { bounces: 0 }).ending
    == :bounce_limit
}
