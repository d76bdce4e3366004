// Finds the shots that close after one round of a cycle.
//
// Unfolding the room once round a cycle lays a copy of the starting wall on the last wall that's
// hit. The map from the one to the other is called a lap here. A start plays the cycle just if its
// straight shot gets through the walls, and the lap takes the shot's line to itself.

import ./direction { Direction }
import ./family { Band, Family }
import ./fan { Fan }
import ./fan_shots { FanShots }
import ./point { Point }
import ./ray { Ray }
import ./segment { Segment }
import ./share { point_at }
import ./transform { Transform }
import ./vector { Vector }
import ./wall_shots { WallShots }

// The shots from a lap's wall that will close, if they get through the rest of the walls.
internal type ClosingShots = axial(Ray, WallShots) | fanned(FanShots)

internal fn ClosingShots.of(lap: Transform) -> ClosingShots? {
  if lap.is_mirrored {
    start = try axial_shot(lap)
    :axial(start, WallShots.only(start, lap.source))
  } else {
    :fanned(FanShots(try kept_fan(lap), lap.source))
  }
}

// Returns the shots whose next hit is walls[target], or none if there aren't any.
internal fn ClosingShots.through(take self, walls: [Segment], target: Size) -> ClosingShots? {
  match take self {
    // One shot can hit only one side of a wall.
    :axial(start, shots) => :axial(start, try shots.through(walls, target).first())
    :fanned(shots) => :fanned(try shots.through(walls, target))
  }
}

// Returns the families of the shots that got through every wall, in order along the lap's wall.
internal fn ClosingShots.families(self, wall: Segment) -> List<Family> {
  match self {
    :axial(start, _) => [Family.lone(start)]
    :fanned(shots) =>
      shots.stretches(wall).map(stretch => Family.band(Band(stretch, wall, shots.fan)))
  }
}

// A lap that turns the plane keeps no direction. One that only shifts it, or stretches it from a
// center, keeps the line from any point to its image. This returns the fan of those from the wall.
fn kept_fan(lap: Transform) -> Fan? {
  along = Direction.reduced(lap.source.step())
  if not along.is_same_way(Direction.reduced(lap.target.step())) { return none }
  Fan.between(try shot_at_image(lap.source.from, lap), try shot_at_image(lap.source.to, lap))
}

// A lap that turns the plane over keeps just one line and its direction, which is the lap's axis.
// Returns the shot along that, if it crosses the wall and can be written in fractions.
fn axial_shot(lap: Transform) -> Ray? {
  Transform { source: wall, target: image, .. } = lap
  axis = try bisector(wall.step(), image.step())

  // A point and its image are on opposite sides of the axis, so how far the lap moves a point
  // sideways is in proportion to the point's distance from the axis.
  from_drift = axis.cross(wall.from.toward(image.from))
  to_drift = axis.cross(wall.to.toward(image.to))
  if from_drift.sign() * to_drift.sign() >= 0 { return none }
  share = Vector {
    x: to_drift.abs().mul(wall.from.denominator).mul(image.from.denominator),
    y: from_drift.abs().mul(wall.to.denominator).mul(image.to.denominator),
  }

  shot_at_image(point_at(share, wall), lap)
}

// Returns a step along the line that reflects one direction to the other, or none if that line has
// no whole step, which is when the ratio of the two lengths isn't a fraction.
fn bisector(a: Vector, b: Vector) -> Vector? {
  square = a.dot(a).mul(b.dot(b))
  lengths = square.magnitude.sqrt().to_integer()
  if lengths.mul(lengths) != square { return none }
  sum = a.times(lengths).add(b.times(a.dot(a)))
  if sum.is_zero() { a.left() } else { sum }
}

// Returns the shot from a point of the lap's wall to that point's image, or none if the image is in
// line with the wall, since such a shot never leaves it.
fn shot_at_image(origin: Point, lap: Transform) -> Ray? {
  step = origin.toward(lap.point(origin))
  if lap.source.step().cross(step).is_zero() { return none }
  Ray { origin, direction: Direction.reduced(step) }
}
