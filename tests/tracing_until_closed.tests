// When `trace` calls an orbit closed.

import bounces { Limits, Point, Portal, Room }
import ./shapes { polygon, shot, square, wall }

test "an orbit that starts on a wall closes as it leaves that wall again" {
  orbit = Room(square(2)).trace(shot(Point(1, 0), 1, 1))
  expect orbit.ending == :closed and orbit.walls() == [1, 2, 3, 0]
  expect orbit.legs() == polygon([(1, 0), (2, 1), (1, 2), (0, 1)])
}

test "passing the start the other way doesn't close an orbit" {
  orbit = Room(square(4)).trace(shot(Point(1, 1), 1, 0))
  expect orbit.ending == :closed and orbit.walls() == [1, 3]
  expect orbit.legs() == [wall(1, 1, 4, 1), wall(4, 1, 0, 1), wall(0, 1, 1, 1)]
}

test "reaching the back of the mirror that the ball started on doesn't close an orbit" {
  // The tube brings the ball round to its start, in its starting direction, and then it turns.
  room = Room(square(4) + [wall(2, 1, 2, 3)], [Portal { first: 1, second: 3 }])
  orbit = room.trace(shot(Point(2, 2), 1, 0))
  expect orbit.ending == :closed and orbit.walls() == [1, 4, 3, 4]
}

test "the same direction in another place doesn't close an orbit" {
  // The direction is back after 4 hits, with the ball a millionth away from its first line.
  start = shot(Point(1, 0), 1_000_000, 1_000_001)
  expect Room(square(2)).trace(start, Limits { bounces: 40 }).ending == :bounce_limit
}

test "an orbit may close on its last allowed bounce" {
  start = shot(Point(1, 1), 1, 0)
  expect Room(square(4)).trace(start, Limits { bounces: 2 }).ending == :closed
  expect Room(square(4)).trace(start, Limits { bounces: 1 }).ending == :bounce_limit
}

test "a ball that comes back to the corner that it started from has hit a corner" {
  orbit = Room(polygon([(0, 0), (2, 0), (0, 2)])).trace(shot(Point(0, 0), 1, 1))
  expect orbit.walls() == [1] and orbit.ending == :corner(Point(0, 0))
}

test "the feet of an acute triangle's altitudes make a closed orbit, as Fagnano showed" {
  orbit = Room(polygon([(0, 0), (4, 0), (1, 3)])).trace(shot(Point(1, 0), 1, 2))
  expect orbit.ending == :closed
  expect orbit.hits.map(hit => hit.point) == [Point(2, 2), Point(2, 6, over: 5), Point(1, 0)]
}

test "in a square, a slope of p/q closes after 2(p + q) hits" {
  p = each(1..8)
  q = each(1..8)
  orbit = Room(square(1)).trace(shot(Point(1, 10, over: 101), q, p))
  expect orbit.ending == :closed and orbit.hits.size == 2 * (p + q) / p.gcd(q)
}
