// Aiming and tracing find their answers in different ways, so each can check the other.

import big { Integer }
import bounces { AimRange, Direction, Limits, Point, Ray, Room }
import random
import ./scenes { random_direction, random_scene }

// A closed orbit goes on by repeating its walls.
fn hits_in_order(room: Room, shot: Ray, sequence: [Int]) -> Bool {
  orbit = room.trace(shot, Limits { bounces: sequence.size })
  walls = orbit.walls()
  if orbit.ending is not :closed { return walls == sequence }
  List.filled_by(sequence.size, step => walls[step % walls.size]) == sequence
}

// Turns a direction by about 2^-200 radians, counterclockwise for a `way` of 1 and back for -1.
fn nudged(direction: Direction, way: Int) -> Direction {
  Direction.of(
    direction.x().shl(200).sub(direction.y().mul_int(way)),
    direction.y().shl(200).add(direction.x().mul_int(way)),
  )
}

// Takes the walls of a real shot, and sometimes changes one, which mostly makes it impossible.
fn random_sequence(edit rng: random.Rng, room: Room, shot: Ray) -> List<Int> {
  var sequence = room.trace(shot, Limits { bounces: 1 + rng.below(6) }).walls()
  if sequence.size > 0 and rng.below(4) == 0 {
    sequence[rng.below(sequence.size)] = rng.below(room.walls.size)
  }

  sequence
}

// Returns the number of ranges that it checked.
fn check_aims(edit rng: random.Rng) -> Int {
  scene = random_scene(edit rng)
  origin = scene.start.origin
  sequence = random_sequence(edit rng, scene.room, scene.start)
  if sequence.is_empty() { return 0 }
  ranges = scene.room.aims(origin, sequence)

  var directions: List<Direction> = [scene.start.direction]
  for most in 1..=12 { directions.push(random_direction(edit rng, most)) }
  for range in ranges {
    expect hits_in_order(scene.room, Ray { origin, direction: range.simplest() }, sequence)
    for edge in [range.from, range.to] {
      expect scene.room.trace(Ray { origin, direction: edge }).ending is :corner(_)
      directions.append([edge, nudged(edge, 1), nudged(edge, -1)])
    }
  }

  // A shot is likeliest to be misjudged if it's aimed at a corner of one of the copies.
  for walls in scene.room.unfold(sequence) {
    for end in walls.flat_map(wall => [wall.from, wall.to]) {
      if end != origin { directions.push(Direction.between(origin, end)) }
    }
  }

  for direction in Set.of(directions) {
    works = hits_in_order(scene.room, Ray { origin, direction }, sequence)
    expect ranges.count(range => range.has(direction)) == if works { 1 } else { 0 }
  }

  for i in 1..ranges.size { expect not ranges[i].from.is_before(ranges[i - 1].to) }
  ranges.size
}

test "a direction is in a range exactly if its shot hits the walls" (seed: u64) {
  var rng = random.new(seed)
  _ = check_aims(edit rng)
}

test "that holds on a fixed run of rooms, in many of which the range is split" {
  set_time_limit(120s)
  var rng = random.new(2), counts = List<Int>()
  for _ in 0..1500 { counts.push(check_aims(edit rng)) }
  expect counts.count(count => count == 1) >= 300
  expect counts.count(count => count > 1) >= 30
}
