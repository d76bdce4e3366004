// The model says where along a wall a cycle's starts could begin or end, and tracing says which of
// its shots play the cycle.

import bounces { Band, Family, Fraction, Limits, Point, Ray, Room }
import random
import ./model { ModelLap, model_lap }
import ./scenes { Scene, any_scene, random_direction }

// A start plays a cycle if its first hits are those walls, and it leaves the last of them just as
// it started. This goes one hit at a time, so it doesn't rely on noticing a closed orbit.
fn plays(room: Room, start: Ray, cycle: [Int]) -> Bool {
  var ball = start
  for wall in cycle {
    hit = room.trace(ball, Limits { bounces: 1 }).hits.first() else return false
    if hit.wall != wall or room.is_corner(hit.leaving.origin) { return false }
    ball = hit.leaving
  }

  ball == start
}

// Returns each cut, and two shares between it and the next.
fn samples(lap: ModelLap) -> List<Fraction> {
  cuts = lap.cuts()
  var shares: List<Fraction> = [cuts[0]]
  for i in 1..cuts.size {
    third = cuts[i].sub(cuts[i - 1]).mul(Fraction(1, 3))
    shares.append([cuts[i - 1].add(third), cuts[i].sub(third), cuts[i]])
  }

  shares
}

// Returns starts that play the cycle, among which is a lone one, or at least two of each band.
pub fn model_starts(scene: Scene, cycle: [Int]) -> List<Ray> {
  lap = model_lap(scene.room.walls, scene.portals, cycle)
  samples(lap).filter_map(share => lap.shot(share)).filter(shot => plays(scene.room, shot, cycle))
}

fn has(family: Family, start: Ray) -> Bool {
  match family {
    :lone(only) => only == start
    :band(band) => band.start_at(start.origin) == start
  }
}

// Returns the cycle's families, once they've been found to be just the runs of samples that play.
pub fn checked_orbits(scene: Scene, cycle: [Int]) -> List<Family> {
  found = scene.room.closed_orbits(cycle)
  lap = model_lap(scene.room.walls, scene.portals, cycle)
  shares = samples(lap)

  var count = 0, run = List<Ray>()
  for i, share in shares {
    if lap.shot(share) is some(shot) and plays(scene.room, shot, cycle) {
      run.push(shot)
    } else if not run.is_empty() {
      expect count < found.size and run.all(start => has(found[count], start))
      if found[count] is :band(band) {
        expect band.from == lap.point(shares[i - run.size - 1]) and band.to == lap.point(share)
        check_simplest(band, lap)
      }

      expect (found[count] is :lone(_)) == (run.size == 1)
      count += 1
      run.clear()
    }
  }

  expect found.size == count
  found
}

// A very thin band is only searched as far as a denominator of 40.
fn check_simplest(band: Band, lap: ModelLap) {
  for below in 1..=40 {
    for above in 0..=below {
      start = band.start_at(lap.point(Fraction(above, below))) else continue
      expect band.simplest() == start
      return
    }
  }
}

// Tries each beginning of a real shot's walls as a cycle, once round and twice.
fn check_scene(edit rng: random.Rng) -> List<List<Family>> {
  scene = any_scene(edit rng)
  walls = scene.room.trace(scene.start, Limits { bounces: 6 }).walls()
  var answers = List<List<Family>>()
  for size in 1..=walls.size {
    answers.push(checked_orbits(scene, walls[..size]))
    if size <= 3 {
      answers.push(checked_orbits(scene, walls[..size] + walls[..size]))
    }
  }

  // In a square these have wide bands, which loose walls often split.
  if scene.room.walls.size > 4 {
    answers.append([checked_orbits(scene, [0, 2]), checked_orbits(scene, [1, 2, 3, 0])])
  }

  answers
}

fn fans_out(family: Family) -> Bool {
  :band(band) = family else return false
  middle = Point.of(
    band.from.x().add(band.simplest().origin.x()).mul(Fraction(1, 2)),
    band.from.y().add(band.simplest().origin.y()).mul(Fraction(1, 2)),
  )
  band.start_at(middle)?.direction != band.simplest().direction
}

test "a start is in a family exactly if it plays the cycle" (seed: u64) {
  var rng = random.new(seed)
  _ = check_scene(edit rng)
}

test "that holds on a fixed run of rooms, with lone orbits, split bands and bands that fan out" {
  set_time_limit(120s)
  var rng = random.new(4), answers = List<List<Family>>()
  for _ in 0..600 { answers.append(check_scene(edit rng)) }
  expect answers.count(found => found is [:lone(_)]) >= 20
  expect answers.count(found => found.size > 1) >= 20
  expect answers.count(found => found.any(fans_out)) >= 20
}

test "a start that's found under a tight limit closes once that limit is lifted" (seed: u64) {
  var rng = random.new(seed)
  room = any_scene(edit rng).room
  bits = 3 + rng.below(6)
  for cycle in room.cycles(4) {
    families = room.closed_orbits(cycle, bits) catch :fraction_limit(_) { continue }
    for family in families {
      var orbit = room.trace(family.simplest(), Limits { bits })
      expect orbit.ending is :closed | :fraction_limit
      room.advance(edit orbit, Limits { bounces: cycle.size, bits: Size.largest() })
      expect orbit.ending == :closed
    }
  }
}

test "a shot that closes is found from each of its hits, however often it goes round" (seed: u64) {
  var rng = random.new(seed)
  scene = any_scene(edit rng)
  for _ in 0..8 {
    start = Ray { origin: scene.start.origin, direction: random_direction(edit rng, 3) }
    orbit = scene.room.trace(start, Limits { bounces: 24 })
    if orbit.ending is not :closed { continue }

    walls = orbit.walls()
    last = rng.below(walls.size)
    round = walls[last + 1..] + walls[..last + 1]
    for rounds in 1..=3 {
      found = scene.room.closed_orbits(List.filled(rounds, round).flat_map(each => each))
      expect found.count(family => has(family, orbit.hits[last].leaving)) == 1
    }
  }
}
