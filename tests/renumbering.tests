import bounces { Limits, Portal, Room }
import random
import ./scenes { any_scene }

test "numbering the walls differently changes no closed orbit" (seed: u64) {
  var rng = random.new(seed)
  scene = any_scene(edit rng)
  var numbers = List.filled_by(scene.room.walls.size, wall => wall), walls = copy scene.room.walls
  rng.shuffle(edit numbers)
  for wall, number in numbers { walls[number] = scene.room.walls[wall] }
  portals = scene.portals.map(portal => Portal {
    ..portal,
    first: numbers[portal.first],
    second: numbers[portal.second],
  })

  renumbered = Room(walls, portals)
  cycles = scene.room.cycles(4)
  expect renumbered.cycles(4).size == cycles.size

  // A shot's first walls are seldom a cycle, so these mostly have no orbits.
  hit = scene.room.trace(scene.start, Limits { bounces: 4 }).walls()
  for cycle in cycles + List.filled_by(hit.size, i => copy hit[..i + 1]) {
    for rounds in [cycle, cycle + cycle] {
      expect renumbered.closed_orbits(rounds.map(wall => numbers[wall]))
        == scene.room.closed_orbits(rounds)
    }
  }
}
