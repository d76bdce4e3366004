import bounces { Portal, Room }
import ./shapes { box, polygon, square, wall }

expect Room(box).cycles(0).is_empty()
expect Room([]).cycles(5).is_empty()

test "each cycle is listed in its first rotation, and backward if that's another" {
  expect Room(box).cycles(4) == [[0, 2], [1, 3], [0, 1, 2, 3], [0, 3, 2, 1]]
}

test "a doubled cycle is listed if some orbit needs both rounds" {
  expect Room(polygon([(0, 0), (4, 0), (1, 3)])).cycles(6)
    == [[0, 1, 2], [0, 2, 1], [0, 1, 2, 0, 1, 2], [0, 2, 1, 0, 2, 1]]
}

test "it's listed even if its band's simplest start closes after one round" {
  room = Room(box, [Portal { first: 1, second: 3, is_flipped: true }])
  expect room.trace(room.closed_orbits([1, 1])[0].simplest()).walls() == [1]
  expect room.cycles(1) == [[1], [3]]
  expect room.cycles(2) == [[1], [3], [0, 1], [0, 2], [0, 3], [1, 1], [1, 2], [2, 3], [3, 3]]
}

test "a cycle is left out if its only orbit isn't in fractions" {
  walls = polygon([(0, 0), (4, 0), (0, 4)])
  cycles = Room(walls, [Portal { first: 0, second: 1, is_flipped: true }]).cycles(2)
  expect not cycles.has([1]) and cycles.has([1, 1])
}

test "orbits on either side of a wall count" {
  expect Room(box + [wall(1, 1, 2, 1)]).cycles(2) == [[0, 2], [0, 4], [1, 3], [2, 4]]
  expect Room(box + [wall(0, 5, 4, 5)]).cycles(2) == [[0, 2], [1, 3], [2, 4]]
}

test "the search ends when no shot can go on, whatever the number of hits" {
  expect Room([wall(0, 0, 4, 0), wall(0, 0, 4, 1)]).cycles(1_000_000_000_000).is_empty()
}

test "an irregular triangle plays seven cycles of up to 30 hits" {
  set_time_limit(120s)
  cycles = Room(polygon([(0, 0), (14, 0), (5, 12)])).cycles(30)
  expect cycles.map(cycle => cycle.size) == [3, 3, 6, 6, 24, 30, 30]
}

test "a bent room plays 50 cycles of up to 12 hits" {
  set_time_limit(120s)
  cycles = Room(polygon([(0, 0), (12, 0), (12, 6), (6, 6), (6, 12), (0, 12)])).cycles(12)
  expect cycles.size == 50 and cycles[..4] == [[0, 2], [0, 4], [1, 5], [3, 5]]
}

test "listing fails if it needs a copy that outgrows the limit, and not before" {
  room = Room(square(4))
  expect room.cycles(0, bits: 2).is_empty()
  expect room.cycles(1, bits: 2) fails :fraction_limit(0)
  expect room.cycles(1, bits: 3).is_empty()
  expect room.cycles(2, bits: 3) fails :fraction_limit(1)
  expect room.cycles(3, bits: 4) == [[0, 2], [1, 3]]
  expect room.cycles(4, bits: 4) fails :fraction_limit(3)
}
