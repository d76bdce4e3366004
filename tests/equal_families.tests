import bounces { Family, Fraction, Point, Portal, Ray, Room, Segment }
import random
import ./model { point_along }
import ./scenes { any_scene }
import ./shapes { box, polygon, shot, wall }

test "a cycle and its double have equal bands" {
  (cycle, text) = each(
    ([0, 2].list(), "a band between (4, 3) and (0, 3)"),
    ([1, 2, 3, 0].list(), "a band between (0, 0) and (4, 0)"),
  )

  once = Room(box).closed_orbits(cycle)
  twice = Room(box).closed_orbits(cycle + cycle)
  expect once.size == 1 and "{once[0]}" == text
  expect once == twice
  expect Set.of(once + twice).size == 1
}

test "bands with the same ends are unequal if they head different ways" {
  forward = Room(box).closed_orbits([1, 2, 3, 0])
  backward = Room(box).closed_orbits([3, 2, 1, 0])
  expect "{forward}" == "[a band between (0, 0) and (4, 0)]" and "{backward}" == "{forward}"
  expect forward[0].simplest() == shot(Point(2, 0), 4, 3)
  expect backward[0].simplest() == shot(Point(2, 0), -4, 3)
  expect forward != backward
}

test "a band that fans out equals its double, but not a parallel band with its simplest start" {
  portals = [Portal { first: 0, second: 2 }]
  narrowing = Room(polygon([(0, 0), (4, 0), (3, 2), (1, 2)]), portals)
  fanned = narrowing.closed_orbits([2])
  parallel = Room(box, portals).closed_orbits([2])
  expect "{fanned}" == "[a band between (0, 0) and (4, 0)]" and "{parallel}" == "{fanned}"
  expect fanned[0].simplest() == shot(Point(2, 0), 0, 1)
  expect parallel[0].simplest() == shot(Point(2, 0), 0, 1)
  expect fanned[0] is :band(band) and band.start_at(Point(1, 0)) == shot(Point(1, 0), 1, 4)
  expect parallel[0] is :band(band) and band.start_at(Point(1, 0)) == shot(Point(1, 0), 0, 1)
  expect fanned != parallel
  expect fanned == narrowing.closed_orbits([2, 2])
}

test "bands with the same starts from different rooms are equal if their walls have the same ends" {
  boxed = Room(box).closed_orbits([2, 0])
  expect boxed == Room(polygon([(0, 0), (4, 0), (4, 5), (0, 5)])).closed_orbits([2, 0])
  expect boxed[0].simplest() == shot(Point(2, 0), 0, 1)

  longer = Room([wall(0, 0, 8, 0), wall(4, 3, 0, 3)]).closed_orbits([1, 0])
  expect "{longer}" == "[a band between (0, 0) and (4, 0)]" and "{boxed}" == "{longer}"
  expect longer[0].simplest() == shot(Point(8, 0, over: 3), 0, 1)
  expect longer != boxed
}

// Returns starts that settle what all of a family's are. A band's are spaced between its ends.
fn spaced_starts(family: Family) -> Set<Ray> {
  :band(band) = family else return Set.of([family.simplest()])
  stretch = Segment { from: band.from, to: band.to }
  Set.of([1, 2, 3, 4].map(fifths => {
    band.start_at(point_along(stretch, Fraction(fifths, 5))) else panic("it's between the ends")
  }))
}

// Returns the families of each short cycle, from each of its walls, played up to three times.
fn families_of(room: Room) -> List<Family> {
  var families = List<Family>()
  for cycle in room.cycles(4) {
    for shift in 0..cycle.size {
      round = cycle[shift..] + cycle[..shift]
      for rounds in [round, round + round, round + round + round] {
        families.append(room.closed_orbits(rounds))
      }
    }
  }

  families
}

test "a room's families are equal just when they hold the same starts" (seed: u64) {
  var rng = random.new(seed)
  families = families_of(any_scene(edit rng).room)
  starts = families.map(spaced_starts)
  for i, family in families {
    for j in 0..i { expect (family == families[j]) == (starts[i] == starts[j]) }
  }
}

test "families with different starts are unequal, in a fixed run of rooms that share walls" {
  set_time_limit(120s)
  var rng = random.new(6), seen = Map<Family, Set<Ray>>(), repeats = 0
  for _ in 0..150 {
    for family in Set.of(families_of(any_scene(edit rng).room)) {
      if seen.put(family, spaced_starts(family)) is some(starts) {
        expect starts == spaced_starts(family)
        repeats += 1
      }
    }
  }

  expect seen.size >= 500 and repeats >= 50
}
