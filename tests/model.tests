// A slow, plain model of tracing, unfolding and closed orbits, written from the rules with textbook
// formulas. It uses the package's Fraction and its public records, and none of its geometry.

import bounces { Direction, Ending, Fraction, Hit, Orbit, Point, Portal, Ray, Segment }
import ./shapes { whole }

// A point or a velocity, which is also used as a complex number.
data Pair { x: Fraction, y: Fraction }

fn pair(point: Point) -> Pair { Pair { x: point.x(), y: point.y() } }

fn Pair.point(self) -> Point { Point.of(@x, @y) }

fn Pair.direction(self) -> Direction {
  Direction.of(@x.numerator.mul(@y.denominator), @y.numerator.mul(@x.denominator))
}

fn Pair.add(self, other: Pair) -> Pair { Pair { x: @x.add(other.x), y: @y.add(other.y) } }

fn Pair.sub(self, other: Pair) -> Pair { Pair { x: @x.sub(other.x), y: @y.sub(other.y) } }

fn Pair.scaled(self, by: Fraction) -> Pair { Pair { x: @x.mul(by), y: @y.mul(by) } }

fn Pair.dot(self, other: Pair) -> Fraction { @x.mul(other.x).add(@y.mul(other.y)) }

fn Pair.cross(self, other: Pair) -> Fraction { @x.mul(other.y).sub(@y.mul(other.x)) }

fn Pair.conjugate(self) -> Pair { Pair { x: @x, y: Fraction(0).sub(@y) } }

fn Pair.mul(self, other: Pair) -> Pair {
  Pair { x: @conjugate().dot(other), y: @conjugate().cross(other) }
}

fn Pair.div(self, other: Pair) -> Pair {
  @mul(other.conjugate()).scaled(Fraction(1).div(other.dot(other)) else panic("divided by zero"))
}

fn extent(wall: Segment) -> Pair { pair(wall.to).sub(pair(wall.from)) }

fn is_positive(number: Fraction) -> Bool { number.compare(Fraction(0)) > 0 }

fn is_share(number: Fraction) -> Bool {
  number.compare(Fraction(0)) >= 0 and number.compare(Fraction(1)) <= 0
}

// Returns the t for which `target` is from + t * step, if there is one.
fn time_to(target: Pair, from: Pair, step: Pair) -> Fraction? {
  ratio = target.sub(from).div(step)
  if ratio.y == Fraction(0) { ratio.x } else { none }
}

fn walls_at(walls: [Segment], at: Pair) -> List<Int> {
  var found = List<Int>()
  for index, wall in walls {
    if time_to(at, pair(wall.from), extent(wall)) is some(t) and is_share(t) { found.push(index) }
  }

  found
}

fn is_corner(walls: [Segment], at: Pair) -> Bool {
  walls_at(walls, at).size > 1 or walls.any(wall => pair(wall.from) == at or pair(wall.to) == at)
}

// Returns the first time after 0 at which the ball crosses a wall or is at the end of one.
fn time_of_flight(walls: [Segment], at: Pair, velocity: Pair) -> Fraction? {
  var times = List<Fraction>()
  for wall in walls {
    times.append([wall.from, wall.to].filter_map(end => time_to(pair(end), at, velocity)))
    gap = pair(wall.from).sub(at)
    determinant = velocity.cross(extent(wall))
    time = gap.cross(extent(wall)).div(determinant) else continue
    share = gap.cross(velocity).div(determinant) else continue
    if is_share(share) { times.push(time) }
  }

  times.retain(is_positive)
  times.sort_with((a, b) => a.compare(b) < 0)
  times.first()
}

pub data ModelExit { wall: Int, is_flipped: Bool }

// Returns the wall that a ball comes out of, after it meets this one. A mirror is its own exit.
pub fn model_exit(portals: [Portal], wall: Int) -> ModelExit {
  portal = portals.first_where(each => each.first == wall or each.second == wall)
    else return ModelExit { wall, is_flipped: true }
  ModelExit { wall: portal.first + portal.second - wall, is_flipped: portal.is_flipped }
}

// Returns the ball's position and velocity after it meets a wall.
fn cross_wall(
  walls: [Segment],
  portals: [Portal],
  wall: Int,
  at: Pair,
  velocity: Pair,
) -> (Pair, Pair) {
  along = extent(walls[wall])
  ModelExit { wall: partner, is_flipped } = model_exit(portals, wall)
  if partner == wall {
    normal = along.mul(Pair { x: Fraction(0), y: Fraction(1) })
    inward = velocity.dot(normal).div(normal.dot(normal)) else panic("a wall has length")
    return (at, velocity.sub(normal.scaled(inward.mul(Fraction(2)))))
  }

  exit = walls[partner]
  share = at.sub(pair(walls[wall].from)).div(along)
  if is_flipped {
    (
      pair(exit.from).add(extent(exit).mul(share)),
      velocity.div(along).conjugate().mul(extent(exit)),
    )
  } else {
    (pair(exit.to).sub(extent(exit).mul(share)), velocity.div(along).mul(extent(exit.reversed())))
  }
}

pub fn model_orbit(walls: [Segment], portals: [Portal], start: Ray, bounces: Size) -> Orbit {
  var hits = List<Hit>()
  ending = fly(walls, portals, start, bounces, edit hits)
  Orbit { start, hits, ending }
}

fn fly(
  walls: [Segment],
  portals: [Portal],
  start: Ray,
  bounces: Size,
  edit hits: List<Hit>,
) -> Ending {
  var at = pair(start.origin)
  var velocity = Pair { x: whole(start.direction.x()), y: whole(start.direction.y()) }
  loop {
    time = time_of_flight(walls, at, velocity) else return :escaped
    if not hits.is_empty() and velocity.direction() == start.direction {
      if time_to(pair(start.origin), at, velocity) is some(back) and back.compare(time) < 0 {
        if back.compare(Fraction(0)) >= 0 { return :closed }
      }
    }

    arrival = at.add(velocity.scaled(time))
    if is_corner(walls, arrival) { return :corner(arrival.point()) }
    if hits.size == bounces { return :bounce_limit }

    wall = walls_at(walls, arrival)[0]
    (at, velocity) = cross_wall(walls, portals, wall, arrival, velocity)
    leaving = Ray { origin: at.point(), direction: velocity.direction() }
    hits.push(Hit { wall, point: arrival.point(), leaving })
    if is_corner(walls, at) { return :corner(at.point()) }
  }
}

// Returns the copy of a room that lies behind one of its walls. Unlike the package, this works from
// the copy before, and not from the room itself.
pub fn model_copy(walls: [Segment], portals: [Portal], wall: Int) -> List<Segment> {
  exit = model_exit(portals, wall)
  walls.map(other => Segment {
    from: laid_behind(walls[wall], walls[exit.wall], exit.is_flipped, other.from),
    to: laid_behind(walls[wall], walls[exit.wall], exit.is_flipped, other.to),
  })
}

fn laid_behind(entrance: Segment, exit: Segment, is_flipped: Bool, point: Point) -> Point {
  share = pair(point).sub(pair(exit.from)).div(extent(exit))
  if is_flipped {
    pair(entrance.from).add(extent(entrance).mul(share.conjugate())).point()
  } else {
    pair(entrance.to).sub(extent(entrance).mul(share)).point()
  }
}

// Two walls overlap if they share more than one point. Then two of their ends are among those.
pub fn model_overlap(a: Segment, b: Segment) -> Bool {
  shared_ends = [a.from, a.to, b.from, b.to].filter(end => walls_at([a, b], pair(end)).size == 2)
  Set.of(shared_ends).size > 1
}

// A wall that a cycle starts on, and its copy behind the whole cycle.
pub type ModelLap { wall: Segment, image: Segment, is_mirrored: Bool, copies: List<List<Segment>> }

pub fn model_lap(walls: [Segment], portals: [Portal], cycle: [Int]) -> ModelLap {
  var copies: List<List<Segment>> = [copy walls], is_mirrored = false
  for done, wall in cycle {
    copies.push(model_copy(copies[done], portals, wall))
    is_mirrored = is_mirrored != model_exit(portals, wall).is_flipped
  }

  exit = model_exit(portals, cycle[cycle.size - 1]).wall
  ModelLap { wall: walls[exit], image: copies[cycle.size][exit], is_mirrored, copies }
}

fn along(wall: Segment, share: Fraction) -> Pair { pair(wall.from).add(extent(wall).scaled(share)) }

pub fn point_along(wall: Segment, share: Fraction) -> Point { along(wall, share).point() }

pub fn ModelLap.point(self, share: Fraction) -> Point { point_along(@wall, share) }

fn ModelLap.velocity(self, share: Fraction) -> Pair {
  along(@image, share).sub(along(@wall, share))
}

// To come back to a point, a shot has to be aimed at that point's copy.
pub fn ModelLap.shot(self, share: Fraction) -> Ray? {
  direction = @velocity(share).direction() catch _ { return none }
  Ray { origin: @point(share), direction }
}

// Returns the shares of the wall, from 0 to 1, between which all the shots fare alike. At those, a
// shot is in line with a corner, or is the only one around to come back at the right angle.
pub fn ModelLap.cuts(self) -> List<Fraction> {
  var cuts: List<Fraction> = [Fraction(0), Fraction(1)]
  if roots(share => @change_of_angle(share)) is some(shares) {
    cuts.extend(shares)
  } else {
    for corner in Set.of(@copies.flat_map(corners_of)) {
      cuts.append(roots(share => @velocity(share).cross(corner.sub(along(@wall, share)))) else [])
    }
  }

  cuts.retain(is_share)
  cuts.sort_with((a, b) => a.compare(b) < 0)
  cuts.dedup()
  cuts
}

fn ModelLap.change_of_angle(self, share: Fraction) -> Fraction {
  arriving = @velocity(share).div(extent(@image))
  leaving = if @is_mirrored { arriving.conjugate() } else { arriving }
  leaving.cross(@velocity(share).div(extent(@wall)))
}

fn corners_of(walls: List<Segment>) -> List<Pair> {
  var corners = walls.flat_map(wall => [pair(wall.from), pair(wall.to)])
  for i, a in walls {
    for b in walls[..i] {
      gap = pair(b.from).sub(pair(a.from))
      share = gap.cross(extent(b)).div(extent(a).cross(extent(b))) else continue
      if is_share(share) { corners.push(along(a, share)) }
    }
  }

  corners
}

// Returns the fractions at which a quadratic is zero, or none if it's zero everywhere.
fn roots(quadratic: fn(Fraction) -> Fraction) -> List<Fraction>? {
  c = quadratic(Fraction(0))
  at_one = quadratic(Fraction(1))
  b = at_one.sub(quadratic(Fraction(-1))).mul(Fraction(1, 2))
  a = at_one.sub(b).sub(c)
  if a == Fraction(0) {
    if Fraction(0).sub(c).div(b) is some(root) { return [root] }
    return if c == Fraction(0) { none } else { [] }
  }

  square = b.mul(b).sub(a.mul(c).mul(Fraction(4)))
  above = square.numerator.magnitude.sqrt().to_integer()
  root = Fraction.of(above, square.denominator.magnitude.sqrt().to_integer()) else panic("not zero")
  if root.mul(root) != square { return [] }
  [root, Fraction(0).sub(root)].filter_map(each => each.sub(b).div(a.add(a)))
}
