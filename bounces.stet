// Traces a point bouncing among straight mirrors, in exact fractions.

pub module

import ./direction
import ./fraction
import ./point
import ./ray
import ./segment

pub type Fraction = fraction.Fraction
pub type Point = point.Point
pub type Direction = direction.Direction
pub type NoDirection = direction.NoDirection
pub type Segment = segment.Segment
pub type Ray = ray.Ray
