import bounces { AimRange, Direction, Point, Portal, Room }
import ./shapes { jointed_box, polygon, square, tube, wall }

fn between(x1: Int, y1: Int, x2: Int, y2: Int) -> AimRange {
  AimRange { from: Direction(x1, y1), to: Direction(x2, y2) }
}

expect Room(square(2)).aims(Point(1, 1), []) fails :empty_sequence
expect Room(square(2)).aims(Point(1, 1), [1, 1, 7]) fails :no_such_wall(7)

test "each wall of a bank shot narrows the range" {
  room = Room(square(2))
  expect room.aims(Point(1, 1), [1]) == [between(1, -1, 1, 1)]
  expect room.aims(Point(1, 1), [1, 2]) == [between(3, 1, 1, 1)]
  expect room.aims(Point(1, 1), [1, 2, 3]) == [between(3, 1, 1, 1)]
  expect room.aims(Point(1, 1), [1, 2, 3, 0]) == [between(5, 3, 1, 1)]
}

test "a sequence that no shot can make has no range" {
  expect Room(square(2)).aims(Point(1, 1), [1, 1]).is_empty()
  expect Room(square(2)).aims(Point(1, 1), [1, 2, 1]).is_empty()
  expect Room(square(2)).aims(Point(2, 1), [1]).is_empty()
}

test "a wall in the way splits the range, and one behind the target doesn't" {
  room = Room([wall(4, -4, 4, 4), wall(2, 0, 2, 1), wall(5, -9, 5, 9)])
  expect room.aims(Point(0, 0), [0]) == [between(1, -1, 1, 0), between(2, 1, 1, 1)]
}

test "a wall that's seen edge on takes just one direction out" {
  other = each(wall(1, 0, 2, 0), wall(-1, 0, 1, 0), wall(4, 0, 5, 0))
  expect Room([wall(4, -4, 4, 4), other]).aims(Point(0, 0), [0])
    == [between(1, -1, 1, 0), between(1, 0, 1, 1)]
}

test "a wall around a bend is partly hidden" {
  bent = Room(polygon([(0, 0), (4, 0), (4, 2), (2, 2), (2, 4), (0, 4)]))
  expect bent.aims(Point(3, 1), [5]) == [between(-1, 1, -3, -1)]
  expect bent.aims(Point(3, 1), [4]).is_empty()
}

test "a joint in a straight wall is the edge of a range" {
  expect Room(jointed_box).aims(Point(1, 1), [0, 3]) == [between(-1, -4, 3, -4)]
  expect Room(jointed_box).aims(Point(1, 1), [1, 3]).is_empty()
}

test "a shot can go through the same portal twice" {
  room = Room(square(2), [Portal { first: 1, second: 3 }])
  expect room.aims(Point(1, 1), [1, 1]) == [between(3, -1, 3, 1)]
}

test "a shot that a portal puts out at a corner has hit that portal, and nothing after it" {
  room = tube([wall(0, 1, 1, 2)])
  expect room.aims(Point(2, 1), [1]) == [between(2, -1, 1, 1)]
  expect room.aims(Point(2, 1), [1, 1]) == [between(6, -1, 1, 0)]
  expect room.aims(Point(2, 1), [1, 4]) == [between(1, 0, 3, 1)]

  level = Direction(1, 0)
  expect room.aims(Point(2, 1), [1])[0].has(level)
  expect not room.aims(Point(2, 1), [1, each(1, 4)])[0].has(level)
}

test "aiming fails if it needs a copy that outgrows the limit, and not before" {
  room = Room(square(4))
  expect room.aims(Point(2, 2), [1, 3, 1], bits: 4) == [between(5, -1, 5, 1)]
  expect room.aims(Point(2, 2), [1, 3, 1, 3], bits: 4) fails :fraction_limit(3)
  expect room.aims(Point(2, 2), [1, 1, 3, 1, 3], bits: 4).is_empty()
}

expect "{between(3, 1, 1, 1)}" == "between (3, 1) and (1, 1)"

expect "{bounces.UnfoldError.fraction_limit(3)}"
  == "the fractions outgrow the limit `bits` after 3 walls"

test "a fence of many posts leaves a range between each two" {
  posts = List.filled_by(300, i => wall(9, 2 * i, 9, 2 * i + 1))
  room = Room([wall(18, 0, 18, 1200)] + posts)
  expect room.aims(Point(0, 0), [0])
    == List.filled_by(300, i => between(9, 2 * i + 1, 9, 2 * i + 2))
  expect room.unfold([0])[1][1..] == List.filled_by(300, i => wall(27, 2 * i, 27, 2 * i + 1))
}
