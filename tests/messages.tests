// What each error says when it's printed.

import bounces { Direction, Point, Portal, Room }
import ./shapes { box, wall }

test "a room's error names the wall at fault" {
  expect Room(box + [wall(1, 1, 1, 1)]) fails problem and "{problem}" == "wall 4 has no length"
  expect Room(box, [Portal { first: 0, second: 4 }]) fails problem
    and "{problem}" == "a portal names wall 4, which the room doesn't have"
  expect Room(box, [Portal { first: 0, second: 1 }, Portal { first: 2, second: 1 }]) fails problem
    and "{problem}" == "wall 1 is named twice in the portals"
}

test "a search's error says what's wrong with its walls" {
  room = Room(box)
  expect room.closed_orbits([2, 7]) fails problem and "{problem}" == "the room has no wall 7"
  expect room.closed_orbits([]) fails problem and "{problem}" == "there are no walls to aim at"
  expect room.aims(Point(1, 1), []) fails problem and "{problem}" == "there are no walls to aim at"
}

expect Direction.between(Point(1, 1), Point(1, 1)) fails problem
  and "{problem}" == "a step of (0, 0) has no direction"
