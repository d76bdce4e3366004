// The starts that play one cycle of walls.

import ./fan { Fan }
import ./meaning { is_end_or_inside, is_inside, spot }
import ./point { Point }
import ./ray { Ray }
import ./segment { Segment }
import ./share { simplest_point }

pub type Family = lone(Ray) | band(Band)

pub Family is Shown {
  fn text(self) -> Text {
    match self {
      :lone(start) => "a lone orbit from {start}"
      :band(band) => "a band {band}"
    }
  }
}

// A stretch of a wall with a start at every point. Its ends are in the wall's order, and are left
// out, since a shot from either of them meets a corner.
//
// `==` compares every field, so each has to follow from the room and the starts, and not from the
// cycle. No two walls share a stretch, and the fan's edges are the shots from the wall's two ends.
pub type Band { pub readonly from: Point, pub readonly to: Point, wall: Segment, fan: Fan }

Band is Equal

pub Band is Shown {
  fn text(self) -> Text { "between {@from} and {@to}" }
}

// The stretch is a part of the wall, and the fan's edges are the shots from the wall's ends.
internal fn Band.new(stretch: Segment, wall: Segment, fan: Fan) -> Band {
  Band { from: stretch.from, to: stretch.to, wall, fan }
}

// Returns a lone orbit's start, or a band's simplest one.
pub fn Family.simplest(self) -> Ray {
  match self {
    :lone(start) => start
    :band(band) => band.simplest()
  }
}

// Returns a lone orbit's start, or two of a band's. Unless all of a band's starts close before the
// cycle's end, at most one does, so one of these has the family's longest period.
internal fn Family.samples(self) -> List<Ray> {
  start = @simplest()
  :band(band) = self else return [start]
  [start, band.simplest_before(start.origin)]
}

// Returns the start at a point, or none unless the point is strictly between the band's ends.
pub fn Band.start_at(self, point: Point) -> Ray? {
  claim (result is not none) == is_inside(spot(point), Segment { from: @from, to: @to })
  claim if result is some(start) { start.origin == point }

  stretch = Segment { from: @from, to: @to }
  proof is_end_or_inside(spot(point), stretch)
  if stretch.place_of(point) is not :inside { return none }
  @fan.shot_from(point)
}

// Returns the start at the point whose share of the wall's length has the smallest denominator.
pub fn Band.simplest(self) -> Ray { @simplest_before(@to) }

// Returns the simplest of the starts that come before `end`, which is `to` or a point of the band.
fn Band.simplest_before(self, end: Point) -> Ray {
  @start_at(simplest_point(@from, end, @wall)) else panic("the point is between the ends")
}
