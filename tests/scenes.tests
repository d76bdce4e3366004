// Random rooms on a small grid, where walls often touch, cross and line up, and shots often hit
// corners or close.

import bounces { Direction, Point, Portal, Ray, Room, Segment, outline }
import random
import ./shapes { square }

pub data Scene { room: Room, portals: List<Portal>, start: Ray }

pub fn any_scene(edit rng: random.Rng) -> Scene {
  if rng.below(2) == 0 { random_scene(edit rng) } else { slanted_scene(edit rng) }
}

pub fn random_scene(edit rng: random.Rng) -> Scene {
  walls = if rng.below(5) == 0 { List<Segment>() } else { square(4) }
  furnished(edit rng, walls)
}

// Its outer walls slant, and may cross each other.
pub fn slanted_scene(edit rng: random.Rng) -> Scene {
  loop {
    var corners = List<Point>()
    for _ in 0..3 + rng.below(2) { corners.push(random_point(edit rng, 1)) }
    if is_room(outline(corners)) { return furnished(edit rng, outline(corners)) }
  }
}

// Adds loose walls, portals and a start.
fn furnished(edit rng: random.Rng, take walls: List<Segment>) -> Scene {
  for _ in 0..rng.below(5) { add_loose_wall(edit rng, edit walls) }

  var order = List.filled_by(walls.size, wall => wall), portals = List<Portal>()
  rng.shuffle(edit order)
  for i in 0..min(rng.below(3), walls.size / 2) {
    portals.push(Portal {
      first: order[2 * i],
      second: order[2 * i + 1],
      is_flipped: rng.below(2) == 0,
    })
  }

  origin = random_point(edit rng, 1 + rng.below(3))
  Scene {
    room: Room(walls, portals),
    portals,
    start: Ray { origin, direction: random_direction(edit rng, 3) },
  }
}

// Adds a random wall, unless a room would refuse it.
pub fn add_loose_wall(edit rng: random.Rng, edit walls: List<Segment>) {
  over = 1 + rng.below(4) / 3
  wall = Segment { from: random_point(edit rng, over), to: random_point(edit rng, over) }
  if is_room(walls + [wall]) { walls.push(wall) }
}

pub fn random_direction(edit rng: random.Rng, most: Int) -> Direction {
  loop {
    return Direction(rng.below(2 * most + 1) - most, rng.below(2 * most + 1) - most) catch _ {
      continue
    }
  }
}

fn random_point(edit rng: random.Rng, over: Int) -> Point {
  Point(rng.below(4 * over + 1), rng.below(4 * over + 1), over)
}

fn is_room(walls: [Segment]) -> Bool {
  _ = Room(walls) catch _ { return false }
  true
}
