import bounces { Limits, Point, Room, Segment }
import ./shapes { box, polygon, shot, tube, wall }

fn up_to(count: Size) -> Limits { Limits { bounces: count } }

test "an orbit that's carried on has its start, its old hits and then the new ones" {
  start = shot(Point(1, 1), 5, 7)
  short = Room(box).trace(start, up_to(2))
  expect short.walls() == [2, 1]

  orbit = Room(box).carry_on(short, up_to(3))
  expect orbit.start == start and orbit.hits[..2] == short.hits
  expect orbit.walls() == [2, 1, 0, 2, 3] and orbit.legs().size == 5
  expect orbit.last_ray() == shot(Point(0, 6, over: 5), 5, -7)
  expect orbit.ending == :bounce_limit
  expect Room(box).carry_on(orbit, up_to(0)) == orbit
}

test "an orbit with no hits goes on from its start" {
  orbit = Room(box).carry_on(Room(box).trace(shot(Point(1, 1), 5, 7), up_to(0)), up_to(2))
  expect orbit.walls() == [2, 1] and orbit.ending == :bounce_limit
}

test "an orbit is carried on to a corner, and no further" {
  orbit = Room(box).carry_on(Room(box).trace(shot(Point(0, 0), 1, 1), up_to(2)), up_to(3))
  expect orbit.walls() == [2, 1, 0, 3, 2] and orbit.legs().size == 6
  expect orbit.ending == :corner(Point(4, 0))
  expect Room(box).carry_on(orbit, up_to(10)) == orbit
}

test "an orbit is carried on until it escapes, and no further" {
  room = Room([wall(0, 0, 6, 0), wall(0, 2, 6, 2)])
  orbit = room.carry_on(room.trace(shot(Point(0, 1), 1, 1), up_to(1)), up_to(10))
  expect orbit.walls() == [1, 0, 1] and orbit.ending == :escaped
  expect room.carry_on(orbit) == orbit
}

test "an orbit whose last hit is on a portal goes on from the exit" {
  orbit = tube().carry_on(tube().trace(shot(Point(1, 1), 5, 1), up_to(1)), up_to(2))
  expect orbit.walls() == [1, 1, 2]
  expect orbit.legs()[1] == Segment { from: Point(0, 8, over: 5), to: Point(20, 12, over: 5) }
  expect orbit.last_ray() == shot(Point(3, 3), 5, -1)
}

test "the limit on bits is for the new hits alone" {
  room = Room(polygon([(0, 0), (14, 0), (5, 12)]))
  short = room.trace(shot(Point(4, 0), 5, 6), Limits { bits: 16 })
  expect short.walls() == [1, 2, 0] and short.ending == :fraction_limit
  expect room.carry_on(short, Limits { bits: 8 }) == short

  longer = room.carry_on(short, Limits { bits: 32 })
  expect longer.hits.size == 29 and longer.ending == :fraction_limit

  longest = room.carry_on(longer, up_to(2))
  expect longest.hits.size == 31 and longest.walls()[29..] == [2, 1]
  expect longest.ending == :bounce_limit
}

test "the ending is the limit that stopped the new stretch, even if it has no hits" {
  start = shot(Point(1, 1), 5, 7)
  room = Room(box)
  expect room.carry_on(room.trace(start, Limits { bits: 1 }), up_to(0)).ending == :bounce_limit
  expect room.carry_on(room.trace(start, up_to(2)), Limits { bits: 1 }).ending == :fraction_limit
}

test "the default limits allow 10,000 more hits" {
  var orbit = Room(box).trace(shot(Point(11, 7, over: 77), 1_000_003, 1_700_021), up_to(3))
  expect Room(box).carry_on(orbit).hits.size == 10_003
  Room(box).advance(edit orbit)
  expect orbit.hits.size == 10_003
}

test "an orbit closes at its own start, and not where it was taken up" {
  start = each(shot(Point(1, 1), 2, 3), shot(Point(1, 0), 2, 3))
  whole = Room(box).trace(start)
  expect whole.ending == :closed and whole.hits.size == 6

  done = each(0..6)
  more = each(6 - done, 6, Size.largest())
  expect Room(box).carry_on(Room(box).trace(start, up_to(done)), up_to(more)) == whole
  expect Room(box).carry_on(whole) == whole
}

test "an orbit that a portal put out at a corner doesn't go on" {
  room = tube([wall(0, 1, 1, 2)])
  orbit = room.carry_on(room.trace(shot(Point(2, 1), 1, 0), up_to(0)))
  expect orbit.walls() == [1] and orbit.ending == :corner(Point(0, 1))
  expect room.carry_on(orbit) == orbit
}
