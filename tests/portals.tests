import bounces { Hit, Limits, Point, Portal, Room }
import ./shapes { shot, square, wall }

fn pair(first: Int, second: Int) -> Portal { Portal { first, second } }

expect Room(square(1), [pair(0, 4)]) fails :no_such_wall(4)
expect Room(square(1), [pair(-1, 0)]) fails :no_such_wall(-1)
expect Room(square(1), [pair(2, 2)]) fails :paired_twice(2)
expect Room(square(1), [pair(0, 1), pair(2, 1)]) fails :paired_twice(1)

test "a square with its opposite sides paired wraps around" {
  torus = Room(square(4), [pair(0, 2), pair(1, 3)])
  orbit = torus.trace(shot(Point(2, 2), 2, 1))
  expect orbit.ending == :closed and orbit.walls() == [1, 2, 1]
  expect orbit.legs() == [wall(2, 2, 4, 3), wall(0, 3, 2, 4), wall(2, 0, 4, 1), wall(0, 1, 2, 2)]
}

test "a flipped portal turns the ball over" {
  strip = Room(square(4), [Portal { first: 1, second: 3, is_flipped: true }])
  expect strip.trace(shot(Point(2, 2), 2, 1)).hits[0].leaving == shot(Point(0, 1), 2, -1)
  expect strip.trace(shot(Point(2, 1), 1, 0)).walls() == [1, 1]
}

test "a portal keeps the ball's angle and its share of the wall, from either side and either end" {
  room = Room([wall(0, 0, 4, 0), wall(10, 0, 10, 8)], [pair(0, 1)])
  expect room.trace(shot(Point(-1, 1), 2, -1)).hits
    == [Hit { wall: 0, point: Point(1, 0), leaving: shot(Point(10, 6), -1, -2) }]
  expect room.trace(shot(Point(-1, -1), 2, 1)).last_ray() == shot(Point(10, 6), 1, -2)
  expect room.trace(shot(Point(9, 4), 1, 2)).last_ray() == shot(Point(1, 0), -2, 1)
}

test "a ball that comes out of a portal at a corner ends there" {
  room = Room(square(4) + [wall(0, 1, 1, 2)], [pair(1, 3)])
  orbit = room.trace(shot(Point(3, 1), 1, 0))
  expect orbit.walls() == [1] and orbit.ending == :corner(Point(0, 1))
  expect orbit.legs() == [wall(3, 1, 4, 1)]
}

test "a path that only creeps toward a cycle is never called closed" {
  // Each pass halves the ball's distance from the x axis. Hit n is at (2^(n + 1), 1) over
  // 2^(n - 1), which takes n + 2 bits.
  funnel = Room([wall(4, -2, 4, 2), wall(0, 1, 0, -1)], [pair(0, 1)])
  orbit = funnel.trace(shot(Point(1, 1), 1, 0), Limits { bits: 300 })
  expect orbit.ending == :fraction_limit and orbit.hits.size == 298
  expect funnel.trace(shot(Point(1, 0), 1, 0)).ending == :closed
}
