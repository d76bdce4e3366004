// The search for cycles skips nearly every sequence of walls. These tests skip none.

import bounces { Limits, Ray }
import random
import ./closed_orbits_against_tracing { checked_orbits, model_starts }
import ./model { model_exit }
import ./scenes { Scene, any_scene, random_direction }

fn first_rotation(cycle: [Int]) -> List<Int> {
  List.filled_by(cycle.size, i => cycle[i..] + cycle[..i]).sorted()[0]
}

fn is_reported(scene: Scene, cycle: [Int]) -> Bool {
  model_starts(scene, cycle).any(start => {
    orbit = scene.room.trace(start)
    orbit.ending is :closed and orbit.walls() == cycle
  })
}

// Tries every sequence, up to the greatest length that has no more than `most` of them.
fn check_cycles(scene: Scene, most: Size) -> List<List<Int>> {
  count = scene.room.walls.size
  var expected = List<List<Int>>(), sequences: List<List<Int>> = [[]], hits = 0
  while hits < 6 and sequences.size * count <= most {
    hits += 1
    sequences = sequences.flat_map(walls => List.filled_by(count, wall => walls + [wall]))
    expected.append(sequences.filter(walls => {
      walls == first_rotation(walls) and is_reported(scene, walls)
    }))
  }

  expect scene.room.cycles(hits) == expected
  expected
}

fn is_doubled(cycle: [Int]) -> Bool { cycle[..cycle.size / 2] == cycle[cycle.size / 2..] }

test "a room's list has just the short cycles that tracing reports" (seed: u64) {
  var rng = random.new(seed)
  _ = check_cycles(any_scene(edit rng), 130)
}

test "that holds for longer ones on a fixed run of rooms, some of which are doubled" {
  set_time_limit(120s)
  var rng = random.new(5), cycles = List<List<Int>>()
  for _ in 0..40 { cycles.append(check_cycles(any_scene(edit rng), 750)) }
  expect cycles.size >= 80 and cycles.count(cycle => is_doubled(cycle)) >= 10
}

test "the cycle of any shot that closes is listed, and a listed cycle has its starts" (seed: u64) {
  var rng = random.new(seed)
  scene = any_scene(edit rng)
  cycles = scene.room.cycles(10)
  for _ in 0..30 {
    start = Ray { origin: scene.start.origin, direction: random_direction(edit rng, 3) }
    orbit = scene.room.trace(start, Limits { bounces: 10 })
    if orbit.ending is :closed { expect cycles.has(first_rotation(orbit.walls())) }
  }

  if rng.choice(cycles) is some(cycle) {
    expect cycle == first_rotation(cycle) and is_reported(scene, cycle)
    expect cycles.count(other => other == cycle) == 1
    expect not checked_orbits(scene, cycle).is_empty()

    // A path can be run backward, and then it goes into each portal's partner.
    backward = cycle.reversed().map(wall => model_exit(scene.portals, wall).wall)
    expect cycles.has(first_rotation(backward))
  }
}
