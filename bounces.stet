// Traces a point bouncing among straight mirrors, in exact fractions.

pub module

import ./aim_range
import ./direction
import ./family
import ./fraction
import ./point
import ./ray
import ./room
import ./segment

pub type Fraction = fraction.Fraction
pub type Point = point.Point
pub type Direction = direction.Direction
pub type NoDirection = direction.NoDirection
pub type Segment = segment.Segment
pub type Ray = ray.Ray
pub type Room = room.Room
pub type Portal = room.Portal
pub type RoomError = room.RoomError
pub type Limits = room.Limits
pub type Hit = room.Hit
pub type Ending = room.Ending
pub type Orbit = room.Orbit
pub type UnfoldError = room.UnfoldError
pub type AimRange = aim_range.AimRange
pub type Family = family.Family
pub type Band = family.Band

// Returns the sides of a polygon. Side i starts at corner i, and the last side closes the shape.
pub fn outline(corners: [Point]) -> List<Segment> {
  claim result.size == corners.size
  claim every i, side in result {
    side.from == corners[i] and side.to == corners[if i + 1 < corners.size { i + 1 } else { 0 }]
  }

  List.filled_by(corners.size, i => Segment {
    from: corners[i],
    to: corners[(i + 1) % corners.size],
  })
}
