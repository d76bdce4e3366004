import bounces { Point, Portal, Room }
import ./shapes { polygon, shot }

const box = polygon([(0, 0), (4, 0), (4, 3), (0, 3)])

test "a cycle and its double have equal bands" {
  (cycle, text) = each(
    ([0, 2].list(), "a band between (4, 3) and (0, 3)"),
    ([1, 2, 3, 0].list(), "a band between (0, 0) and (4, 0)"),
  )

  once = Room(box).closed_orbits(cycle)
  twice = Room(box).closed_orbits(cycle + cycle)
  expect once.size == 1 and "{once[0]}" == text
  expect once == twice
  expect Set.of(once + twice).size == 1
}

test "bands with the same ends are unequal if they head different ways" {
  forward = Room(box).closed_orbits([1, 2, 3, 0])
  backward = Room(box).closed_orbits([3, 2, 1, 0])
  expect "{forward}" == "[a band between (0, 0) and (4, 0)]" and "{backward}" == "{forward}"
  expect forward[0].simplest() == shot(Point(2, 0), 4, 3)
  expect backward[0].simplest() == shot(Point(2, 0), -4, 3)
  expect forward != backward
}

test "a band that fans out equals its double, but not a parallel band with its simplest start" {
  portals = [Portal { first: 0, second: 2 }]
  narrowing = Room(polygon([(0, 0), (4, 0), (3, 2), (1, 2)]), portals)
  fanned = narrowing.closed_orbits([2])
  parallel = Room(box, portals).closed_orbits([2])
  expect "{fanned}" == "[a band between (0, 0) and (4, 0)]" and "{parallel}" == "{fanned}"
  expect fanned[0].simplest() == shot(Point(2, 0), 0, 1)
  expect parallel[0].simplest() == shot(Point(2, 0), 0, 1)
  expect fanned[0] is :band(band) and band.start_at(Point(1, 0)) == shot(Point(1, 0), 1, 4)
  expect parallel[0] is :band(band) and band.start_at(Point(1, 0)) == shot(Point(1, 0), 0, 1)
  expect fanned != parallel
  expect fanned == narrowing.closed_orbits([2, 2])
}
