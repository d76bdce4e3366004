// Follows a ball from wall to wall.

part of room

pub data Limits {
  // The most hits that a path may have.
  bounces: Size = 10_000,
}

// The ball arrived at `point` on a wall, and went on as `leaving`.
pub data Hit { wall: Size, point: Point, leaving: Ray }

pub type Ending =
  | corner(Point)
  // No wall is ahead.
  | escaped
  // Another hit would be more than Limits.bounces.
  | bounce_limit

// A ball's path, and why it ends.
pub data Orbit { start: Ray, hits: List<Hit>, ending: Ending }

// Follows a ball until its path ends. It may start on a wall or at a corner, which isn't a hit.
pub fn Room.trace(self, start: Ray, limits: Limits = Limits {}) -> Orbit {
  var hits = List<Hit>(), ray = start
  loop {
    touch = ray.first_touch(@walls) else return Orbit { start, hits, ending: :escaped }
    if @is_corner(touch.point) { return Orbit { start, hits, ending: :corner(touch.point) } }
    if hits.size == limits.bounces { return Orbit { start, hits, ending: :bounce_limit } }
    ray = @bounce(touch.wall, touch.point, ray.direction)
    hits.push(Hit { wall: touch.wall, point: touch.point, leaving: ray })
  }
}

// Returns the walls that were hit, in order.
pub fn Orbit.walls(self) -> List<Int> { @hits.map(hit => hit.wall) }

// Returns the ball as it left its last hit. If a limit ended the path, tracing from here goes on.
pub fn Orbit.last_ray(self) -> Ray { @hits.last()?.leaving else @start }
