// Finds walls that lie on top of each other.

import ./point { Point }
import ./segment { Segment }
import ./vector { Vector }

// Returns two walls that overlap, the lower number first. Every wall has to have some length.
internal fn find_overlap(walls: [Segment]) -> (Size, Size)? {
  // If any walls overlap, then so do two that are next to each other in this order.
  var spans = List.filled_by(walls.size, wall => Span(wall, walls[wall]))
  spans.sort_with((a, b) => a.starts_before(b))
  for i in 1..spans.size {
    earlier = spans[i - 1]
    later = spans[i]
    if earlier.ends_before(later) { continue }
    if later.starts_before(earlier) { panic("the spans have been sorted") }
    return (min(earlier.wall, later.wall), max(earlier.wall, later.wall))
  }

  none
}

// A wall, headed to the right or straight up, so that parallel ones go the same way.
type Span { wall: Size, segment: Segment, step: Vector }

fn Span.new(wall: Size, either_way: Segment) -> Span {
  step = either_way.step()
  is_forward = step.x.sign() > 0 or (step.x.is_zero() and step.y.sign() > 0)
  segment = if is_forward { either_way } else { either_way.reversed() }
  Span { wall, segment, step: segment.step() }
}

fn Span.starts_before(self, other: Span) -> Bool { @order(@segment.from, other) > 0 }

// The other may start just where this one ends.
fn Span.ends_before(self, other: Span) -> Bool { @order(@segment.to, other) >= 0 }

// Returns 1, 0 or -1, as the other's start is after, at or before a point of this span. Lines are
// ordered by slope and then from right to left, and a line's own points in the way that it runs.
fn Span.order(self, point: Point, other: Span) -> Int {
  turn = @step.cross(other.step).sign()
  if turn != 0 { return turn }
  way = point.toward(other.segment.from)
  side = @step.cross(way).sign()
  if side != 0 { side } else { @step.dot(way).sign() }
}
