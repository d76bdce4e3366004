import bounces { Band, Family, Limits, Point, Portal, Room, Segment }
import ./shapes { box, jointed_box, polygon, shot, square, wall }

fn bands(room: Room, cycle: [Int]) -> List<Band> {
  room.closed_orbits(cycle).map(family => {
    :band(band) = family else panic("this cycle has only bands")
    band
  })
}

fn ends(bands: [Band]) -> List<Segment> {
  bands.map(band => Segment { from: band.from, to: band.to })
}

expect Room(box).closed_orbits([]) fails :empty_sequence
expect Room(box).closed_orbits([2, 7]) fails :no_such_wall(7)
expect Room(box).closed_orbits([-1]) fails :no_such_wall(-1)

test "a band has a start at each point between its ends, and at no other" {
  found = bands(Room(box), [1, 2, 3, 0])
  expect ends(found) == [wall(0, 0, 4, 0)]
  expect found[0].simplest() == shot(Point(2, 0), 4, 3)
  expect found[0].start_at(Point(1, 0)) == shot(Point(1, 0), 4, 3)
  expect found[0].start_at(each(Point(0, 0), Point(4, 0), Point(5, 0), Point(1, 1))) is none
}

test "a band's ends are in its wall's order" {
  found = bands(Room(box), [0, 2])
  expect ends(found) == [wall(4, 3, 0, 3)]
  expect found[0].simplest() == shot(Point(2, 3), 0, -1)
}

test "a cycle that no orbit plays has no starts" {
  expect Room(box).closed_orbits([1, 2, 0]).is_empty()
  expect Room(box).closed_orbits([0]).is_empty()
  expect Room(box).closed_orbits([0, 0]).is_empty()
  expect Room(box).closed_orbits([1, 0]).is_empty()
  expect Room(box).closed_orbits([1, 0, 1, 0]).is_empty()
}

test "an odd number of mirrors has a lone orbit" {
  found = Room(polygon([(0, 0), (4, 0), (1, 3)])).closed_orbits([1, 2, 0])
  expect found == [Family.lone(shot(Point(1, 0), 1, 2))]
  expect found[0].simplest() == shot(Point(1, 0), 1, 2)
  expect "{found[0]}" == "a lone orbit from (1, 0) heading (1, 2)"
}

test "a lone orbit is lost if it touches another wall" {
  room = Room(polygon([(0, 0), (4, 0), (1, 3)]) + [wall(2, 1, 2, 2)])
  expect room.closed_orbits([1, 2, 0]).is_empty()
}

test "a lone orbit is lost at a mirror's very tip, but not beside it" {
  triangle = polygon([(0, 0), (4, 0), (1, 3)])
  touched = Room(triangle + [Segment { from: Point(3, 2, over: 2), to: Point(5, 2, over: 2) }])
  expect touched.closed_orbits([1, 2, 0]).is_empty()
  expect touched.cycles(3) == [[0, 3]]

  missed = Room(triangle + [Segment { from: Point(8, 5, over: 5), to: Point(5, 2, over: 2) }])
  expect missed.closed_orbits([1, 2, 0]) == [Family.lone(shot(Point(1, 0), 1, 2))]
  expect missed.cycles(3) == [[0, 3], [0, 1, 2], [0, 2, 1]]
}

test "a band may include a start that closes sooner" {
  room = Room(polygon([(0, 0), (4, 0), (1, 3)]))
  found = bands(room, [1, 2, 0, 1, 2, 0])
  expect ends(found) == [wall(0, 0, 2, 0)]
  expect found[0].simplest() == shot(Point(4, 0, over: 3), 1, 2)
  expect room.trace(found[0].simplest()).hits.size == 6
  expect found[0].start_at(Point(1, 0)) == shot(Point(1, 0), 1, 2)
  expect room.trace(shot(Point(1, 0), 1, 2)).hits.size == 3
}

test "a loose mirror splits a band, and has one of its own on each side" {
  room = Room(box + [wall(1, 1, 2, 1)])
  split = bands(room, [2, 0])
  expect ends(split) == [wall(0, 0, 1, 0), wall(2, 0, 4, 0)]
  expect split.map(band => band.simplest())
    == [shot(Point(4, 0, over: 5), 0, 1), shot(Point(8, 0, over: 3), 0, 1)]

  expect ends(bands(room, [0, 4])) == [wall(1, 1, 2, 1)]
  expect bands(room, [0, 4])[0].simplest() == shot(Point(3, 2, over: 2), 0, -1)
  expect bands(room, [2, 4])[0].simplest() == shot(Point(3, 2, over: 2), 0, 1)
}

test "a mirror that's seen edge on takes one start out of a band" {
  expect ends(bands(Room(box + [wall(1, 1, 1, 2)]), [2, 0])) == [wall(0, 0, 1, 0), wall(1, 0, 4, 0)]
}

test "each side of a joint in a straight wall has its own cycle and its own band" {
  room = Room(jointed_box)
  expect room.cycles(2) == [[0, 3], [1, 3], [2, 4]]
  expect ends(bands(room, [3, 0])) == [wall(0, 0, 2, 0)]
  expect ends(bands(room, [3, 1])) == [wall(2, 0, 4, 0)]
}

test "a cycle that ends at a portal starts on its partner" {
  room = Room(box, [Portal { first: 1, second: 3, is_flipped: true }])
  expect room.closed_orbits([1]) == [Family.lone(shot(Point(0, 3, over: 2), 1, 0))]
  expect ends(bands(room, [1, 1])) == [wall(0, 3, 0, 0)]
}

test "a band fans out between portals of unequal length" {
  room = Room(polygon([(0, 0), (4, 0), (3, 2), (1, 2)]), [Portal { first: 0, second: 2 }])
  found = bands(room, [2])
  expect ends(found) == [wall(0, 0, 4, 0)]
  expect found[0].simplest() == shot(Point(2, 0), 0, 1)
  expect found[0].start_at(Point(1, 0)) == shot(Point(1, 0), 1, 4)
  expect bands(room, [0])[0].start_at(Point(3, 4, over: 2)) == shot(Point(3, 4, over: 2), -1, -4)
}

test "a loose mirror splits a band that fans out, whichever way the ball goes" {
  loose = Segment { from: Point(2, 1), to: Point(5, 2, over: 2) }
  walls = polygon([(0, 0), (4, 0), (3, 2), (1, 2)]) + [loose]
  room = Room(walls, [Portal { first: 0, second: 2 }])

  upward = bands(room, [2])
  expect ends(upward) == [wall(0, 0, 2, 0), Segment { from: Point(8, 0, over: 3), to: Point(4, 0) }]
  expect upward.map(band => band.simplest())
    == [shot(Point(4, 0, over: 3), 1, 6), shot(Point(3, 0), -1, 4)]

  downward = bands(room, [0])
  expect ends(downward)
    == [Segment { from: Point(3, 2), to: Point(7, 6, over: 3) }, wall(2, 2, 1, 2)]
  expect downward.map(band => band.simplest())
    == [shot(Point(5, 4, over: 2), 1, -4), shot(Point(5, 6, over: 3), -1, -6)]
}

test "an orbit whose start isn't in fractions is left out, but the band around it isn't" {
  walls = polygon([(0, 0), (4, 0), (0, 4)])
  room = Room(walls, [Portal { first: 0, second: 1, is_flipped: true }])
  expect room.closed_orbits([1]).is_empty()
  expect room.trace(bands(room, [1, 1])[0].simplest()).walls() == [1, 1]
}

test "a lone orbit between portals of unequal length is found if it's in fractions" {
  walls = polygon([(0, 0), (4, 0), (0, 3)])
  room = Room(walls, [Portal { first: 0, second: 1, is_flipped: true }])
  expect room.closed_orbits([1]) == [Family.lone(shot(Point(16, 0, over: 9), 1, 3))]
}

test "the copy behind each wall but the last has to be within the limit" {
  room = Room(square(4))
  expect room.closed_orbits([1, 3], bits: 4).size == 1
  expect room.closed_orbits([1, 3], bits: 3) fails :fraction_limit(1)
  expect room.closed_orbits([1, 3], bits: 2) fails :fraction_limit(0)
  expect room.closed_orbits([1, 3, 1, 3], bits: 4) fails :fraction_limit(3)
}

test "a start may need more bits than it was found with, and closes when it's carried on" {
  walls = polygon([(0, 0), (4, 0), (1, 4)])
  room = Room(walls, [Portal { first: 0, second: 1, is_flipped: true }])
  start = shot(Point(16, 0, over: 9), 1, 2)
  expect room.closed_orbits([1], bits: 3) == [Family.lone(start)]

  var orbit = room.trace(start, Limits { bits: 3 })
  expect orbit.hits.is_empty() and orbit.ending == :fraction_limit
  room.advance(edit orbit)
  expect orbit.walls() == [1] and orbit.ending == :closed
}

expect "{Room(box).closed_orbits([0, 2])[0]}" == "a band between (4, 3) and (0, 3)"
