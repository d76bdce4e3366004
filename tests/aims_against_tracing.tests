// Aiming and tracing find their answers in different ways, so each can check the other.

import big { Integer }
import bounces { AimRange, Direction, Limits, Point, Ray, Room }
import random
import ./scenes { random_direction, random_scene }

// A closed orbit goes on by repeating its walls.
fn first_walls(room: Room, shot: Ray, most: Size) -> List<Int> {
  orbit = room.trace(shot, Limits { bounces: most })
  walls = orbit.walls()
  if orbit.ending is not :closed { return walls }
  List.filled_by(most, step => walls[step % walls.size])
}

fn hits_in_order(room: Room, shot: Ray, sequence: [Int]) -> Bool {
  first_walls(room, shot, sequence.size) == sequence
}

// Turns a direction by about 2^-200 radians, counterclockwise for a `way` of 1 and back for -1.
fn nudged(direction: Direction, way: Int) -> Direction {
  Direction.of(
    direction.x().shl(200).sub(direction.y().mul_int(way)),
    direction.y().shl(200).add(direction.x().mul_int(way)),
  )
}

// Takes the walls of a real shot, and sometimes changes one, which mostly makes it impossible.
fn random_sequence(edit rng: random.Rng, room: Room, shot: Ray, size: Size) -> List<Int> {
  var sequence = first_walls(room, shot, size)
  if sequence.size > 0 and rng.below(4) == 0 {
    sequence[rng.below(sequence.size)] = rng.below(room.walls.size)
  }

  sequence
}

data Checked { walls: Int, ranges: Int }

// Aims at up to `most_walls` walls, in a random room.
fn check_aims(edit rng: random.Rng, most_walls: Size) -> Checked {
  scene = random_scene(edit rng)
  origin = scene.start.origin
  sequence = random_sequence(edit rng, scene.room, scene.start, 1 + rng.below(most_walls))
  if sequence.is_empty() { return Checked { walls: 0, ranges: 0 } }
  ranges = scene.room.aims(origin, sequence)

  var directions: List<Direction> = [scene.start.direction]
  for most in 1..=12 { directions.push(random_direction(edit rng, most)) }
  for range in ranges {
    expect hits_in_order(scene.room, Ray { origin, direction: range.simplest() }, sequence)
    for edge in [range.from, range.to] {
      expect scene.room.trace(Ray { origin, direction: edge }).ending is :corner(_)
      directions.append([edge, nudged(edge, 1), nudged(edge, -1)])
    }
  }

  // A shot is likeliest to be misjudged if it's aimed at a corner of one of the copies.
  for walls in scene.room.unfold(sequence) {
    for end in walls.flat_map(wall => [wall.from, wall.to]) {
      if end != origin { directions.push(Direction.between(origin, end)) }
    }
  }

  for direction in Set.of(directions) {
    works = hits_in_order(scene.room, Ray { origin, direction }, sequence)
    expect ranges.count(range => range.has(direction)) == if works { 1 } else { 0 }
  }

  for i in 1..ranges.size { expect not ranges[i].from.is_before(ranges[i - 1].to) }
  Checked { walls: sequence.size, ranges: ranges.size }
}

test "a direction is in a range exactly if its shot hits the walls" (seed: u64) {
  var rng = random.new(seed)
  _ = check_aims(edit rng, each(6, 40))
}

test "that holds on a fixed run of rooms, in many of which the range is split" {
  set_time_limit(120s)
  var rng = random.new(2), counts = List<Int>()
  for _ in 0..1500 { counts.push(check_aims(edit rng, 6).ranges) }
  expect counts.count(count => count == 1) >= 300
  expect counts.count(count => count > 1) >= 30
}

test "it holds for long sequences too, including some whose range is split" {
  set_time_limit(120s)
  var rng = random.new(3), long = List<Checked>()
  for _ in 0..400 { long.push(check_aims(edit rng, 40)) }
  long.retain(checked => checked.walls >= 15)
  expect long.count(checked => checked.ranges == 0) >= 10
  expect long.count(checked => checked.ranges == 1) >= 40
  expect long.count(checked => checked.ranges > 1) >= 1
}

// A range that's left out altogether has no edges to try. But its own edges point at corners.
test "a shot that just misses a corner is in a range for its own walls" (seed: u64) {
  var rng = random.new(seed)
  scene = random_scene(edit rng)
  origin = scene.start.origin
  sequence = first_walls(scene.room, scene.start, rng.below(12))
  for wall in scene.room.unfold(sequence)[sequence.size] {
    for end in [wall.from, wall.to].filter(end => end != origin) {
      direction = nudged(Direction.between(origin, end), 2 * rng.below(2) - 1)
      walls = first_walls(scene.room, Ray { origin, direction }, sequence.size + 2)
      if walls.is_empty() { continue }
      expect scene.room.aims(origin, walls).count(range => range.has(direction)) == 1
    }
  }
}
