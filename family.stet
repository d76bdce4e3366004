// The starts that play one cycle of walls.
//
// Unfolding the room once round a cycle lays a copy of the starting wall on the last wall that's
// hit. The map from the one to the other is called a lap here. A start plays the cycle just if its
// straight shot gets through the walls, and the lap takes the shot's line to itself.

import ./bundle { Bundle, Cell }
import ./direction { Direction }
import ./fan { Fan }
import ./line { Line }
import ./meaning { is_end_or_inside, is_inside, spot }
import ./point { Point }
import ./ray { Ray }
import ./segment { Segment }
import ./share { point_at, simplest_point }
import ./sheaf { Sheaf }
import ./transform { Transform }
import ./vector { Vector }

pub type Family = lone(Ray) | band(Band)

pub Family is Shown {
  fn text(self) -> Text {
    match self {
      :lone(start) => "a lone orbit from {start}"
      :band(band) => "a band {band}"
    }
  }
}

// A stretch of a wall with a start at every point. Its ends are in the wall's order, and are left
// out, since a shot from either of them meets a corner.
//
// `==` compares every field, so each has to follow from the room and the starts, and not from the
// cycle. No two walls share a stretch, and the fan's edges are the shots from the wall's two ends.
pub type Band { pub readonly from: Point, pub readonly to: Point, wall: Segment, fan: Fan }

Band is Equal

pub Band is Shown {
  fn text(self) -> Text { "between {@from} and {@to}" }
}

// Returns a lone orbit's start, or a band's simplest one.
pub fn Family.simplest(self) -> Ray {
  match self {
    :lone(start) => start
    :band(band) => band.simplest()
  }
}

// Returns a lone orbit's start, or two of a band's. Unless all of a band's starts close before the
// cycle's end, at most one does, so one of these has the family's longest period.
internal fn Family.samples(self) -> List<Ray> {
  start = @simplest()
  :band(band) = self else return [start]
  [start, band.simplest_before(start.origin)]
}

// Returns the start at a point, or none unless the point is strictly between the band's ends.
pub fn Band.start_at(self, point: Point) -> Ray? {
  claim (result is not none) == is_inside(spot(point), Segment { from: @from, to: @to })
  claim if result is some(start) { start.origin == point }

  stretch = Segment { from: @from, to: @to }
  proof is_end_or_inside(spot(point), stretch)
  if stretch.place_of(point) is not :inside { return none }
  @fan.shot_from(point)
}

// Returns the start at the point whose share of the wall's length has the smallest denominator.
pub fn Band.simplest(self) -> Ray { @simplest_before(@to) }

// Returns the simplest of the starts that come before `end`, which is `to` or a point of the band.
fn Band.simplest_before(self, end: Point) -> Ray {
  @start_at(simplest_point(@from, end, @wall)) else panic("the point is between the ends")
}

// The shots from a lap's wall that will close, if they get through the rest of the walls.
internal type ClosingShots = axial(Ray, Bundle) | fanned(Sheaf)

internal fn ClosingShots.of(lap: Transform) -> ClosingShots? {
  wall = lap.source
  starts: List<Ray> = if lap.is_mirrored { [try axial_shot(lap)] } else { try edge_shots(lap) }

  // Shots that would run along the wall never leave it.
  side = wall.step().cross(starts[0].direction.step).sign()
  if side == 0 { return none }
  if starts is [from, to] { return :fanned(Sheaf(Fan.between(from, to), wall)) }
  gate = (if side > 0 { wall } else { wall.reversed() }).line()
  axis = Line(starts[0].origin, starts[0].direction.step)
  :axial(starts[0], Bundle { gate, cells: [Cell { extremes: [axis] }] })
}

// Returns the shots whose next hit is walls[target], or none if there aren't any.
internal fn ClosingShots.through(take self, walls: [Segment], target: Size) -> ClosingShots? {
  match take self {
    // One shot can hit only one side of a wall.
    :axial(start, bundle) => :axial(start, try bundle.through(walls, target).first())
    :fanned(sheaf) => :fanned(try sheaf.through(walls, target))
  }
}

// Returns the families of the shots that got through every wall, in order along the lap's wall.
internal fn ClosingShots.families(self, wall: Segment) -> List<Family> {
  match self {
    :axial(start, _) => [Family.lone(start)]
    :fanned(sheaf) => sheaf.stretches(wall).map(stretch => {
      Family.band(Band { from: stretch.from, to: stretch.to, wall, fan: sheaf.fan })
    })
  }
}

// A lap that turns the plane keeps no direction. One that only shifts it, or stretches it from a
// center, keeps the line from any point to its image. This returns those of the wall's two ends.
fn edge_shots(lap: Transform) -> List<Ray>? {
  along = Direction.reduced(lap.source.step())
  if not along.is_same_way(Direction.reduced(lap.target.step())) { return none }
  [try shot_from(lap.source.from, lap), try shot_from(lap.source.to, lap)]
}

// A lap that turns the plane over keeps just one line and its direction, which is the lap's axis.
// Returns the shot along that, if it crosses the wall and can be written in fractions.
fn axial_shot(lap: Transform) -> Ray? {
  Transform { source: wall, target: image, .. } = lap
  axis = try bisector(wall.step(), image.step())

  // A point and its image are on opposite sides of the axis, so how far the lap moves a point
  // sideways is in proportion to the point's distance from the axis.
  from_drift = axis.cross(wall.from.toward(image.from))
  to_drift = axis.cross(wall.to.toward(image.to))
  if from_drift.sign() * to_drift.sign() >= 0 { return none }
  share = Vector {
    x: to_drift.abs().mul(wall.from.denominator).mul(image.from.denominator),
    y: from_drift.abs().mul(wall.to.denominator).mul(image.to.denominator),
  }

  shot_from(point_at(share, wall), lap)
}

// Returns a step along the line that reflects one direction to the other, or none if that line has
// no whole step, which is when the ratio of the two lengths isn't a fraction.
fn bisector(a: Vector, b: Vector) -> Vector? {
  square = a.dot(a).mul(b.dot(b))
  lengths = square.magnitude.sqrt().to_integer()
  if lengths.mul(lengths) != square { return none }
  sum = a.times(lengths).add(b.times(a.dot(a)))
  if sum.is_zero() { a.left() } else { sum }
}

// Returns the shot at a point's own image, or none if the lap leaves the point where it is.
fn shot_from(origin: Point, lap: Transform) -> Ray? {
  direction = Direction.between(origin, lap.point(origin)) catch _ { return none }
  Ray { origin, direction }
}
