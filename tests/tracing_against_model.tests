import bounces { Limits, Orbit }
import random
import ./model { model_orbit }
import ./scenes { random_scene }

fn checked_orbit(edit rng: random.Rng) -> Orbit {
  scene = random_scene(edit rng)
  orbit = scene.room.trace(scene.start, Limits { bounces: 16 })
  expect orbit == model_orbit(scene.room.walls, scene.portals, scene.start, 16)

  // The tracer only watches for the start to recur, so no later state may recur unnoticed.
  expect Set.of(orbit.hits.map(hit => hit.leaving)).size == orbit.hits.size
  orbit
}

test "the tracer agrees with the model" (seed: u64) {
  var rng = random.new(seed)
  _ = checked_orbit(edit rng)
}

test "it agrees on a fixed run of rooms, which has each ending many times" {
  set_time_limit(120s)
  var rng = random.new(1), endings = List<bounces.Ending>()
  for _ in 0..1000 { endings.push(checked_orbit(edit rng).ending) }
  expect endings.count(ending => ending is :closed) >= 50
  expect endings.count(ending => ending is :corner(_)) >= 50
  expect endings.count(ending => ending is :escaped) >= 50
  expect endings.count(ending => ending is :bounce_limit) >= 50
}
