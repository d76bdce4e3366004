import bounces { Ending, Limits, Orbit }
import random
import ./model { model_orbit }
import ./scenes { Scene, random_scene, slanted_scene }

// The model has no limit on bits, and traces the whole path again from its start.
fn model_carried_on(scene: Scene, orbit: Orbit, limits: Limits) -> Orbit {
  if orbit.ending is :closed | :corner(_) | :escaped { return orbit }
  done = orbit.hits.size
  whole = model_orbit(scene.room.walls, scene.portals, scene.start, done + limits.bounces)
  kept = whole.hits[done..].find_where(hit => hit.bits() > limits.bits) else return whole
  Orbit { start: scene.start, hits: whole.hits[..done + kept], ending: :fraction_limit }
}

fn random_limits(edit rng: random.Rng) -> Limits {
  Limits { bounces: rng.below(5), bits: if rng.below(3) == 0 { rng.below(12) } else { 4096 } }
}

// Returns the ending of each stretch that went on from some old hits.
fn checked_endings(edit rng: random.Rng) -> List<Ending> {
  scene = if rng.below(4) == 0 { slanted_scene(edit rng) } else { random_scene(edit rng) }
  var orbit = scene.room.trace(scene.start, random_limits(edit rng)), endings = List<Ending>()
  for _ in 0..4 {
    limits = random_limits(edit rng)
    next = scene.room.carry_on(orbit, limits)
    expect next == model_carried_on(scene, orbit, limits)
    if orbit.hits.size > 0 and next != orbit { endings.push(next.ending) }
    scene.room.advance(edit orbit, limits)
    expect orbit == next
  }

  endings
}

test "carrying on agrees with the model, whatever limits each stretch has" (seed: u64) {
  var rng = random.new(seed)
  _ = checked_endings(edit rng)
}

test "it agrees on a fixed run of rooms, in which stretches end in each way many times" {
  set_time_limit(120s)
  var rng = random.new(1), endings = List<Ending>()
  for _ in 0..2500 { endings.append(checked_endings(edit rng)) }
  expect endings.count(ending => ending is :closed) >= 30
  expect endings.count(ending => ending is :corner(_)) >= 30
  expect endings.count(ending => ending is :escaped) >= 30
  expect endings.count(ending => ending is :bounce_limit) >= 30
  expect endings.count(ending => ending is :fraction_limit) >= 30
}

test "until the orbit closes, its new stretch is what tracing from its last ray gives" (seed: u64) {
  var rng = random.new(seed)
  Scene { room, start, .. } = random_scene(edit rng)
  short = room.trace(start, random_limits(edit rng))
  if short.ending is :bounce_limit | :fraction_limit {
    limits = random_limits(edit rng)
    stretch = room.trace(short.last_ray(), limits)
    joined = Orbit { start, hits: short.hits + stretch.hits, ending: stretch.ending }
    whole = room.trace(start, Limits { bounces: joined.hits.size })
    expect room.carry_on(short, limits) == if whole.ending is :closed { whole } else { joined }
  }
}
