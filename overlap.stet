// Finds walls that lie on top of each other.

part proofs/overlap

import ./meaning {
  Arrow, Spot, adds_up, arrow, cross, dot, gap, gap_reverses, gaps_add, has_length,
  is_in_line_either_way, is_in_line_with, is_in_order, is_inside, is_inside_either_way, lies_on,
  products_scale, same_way, same_way_signs, scaled, spot, step_of, sum, weight, weighted_sum,
}
import ./point { Point }
import ./segment { Segment }
import ./vector { Vector }

// `other` is in line with the wall, and has a point between the wall's ends.
internal spec fn lies_over(other: Segment, wall: Segment) -> Bool {
  is_in_line_with(spot(other.from), wall)
    and is_in_line_with(spot(other.to), wall)
    and any point: Spot { is_inside(point, wall) and lies_on(point, other) }
}

internal spec fn are_apart(walls: [Segment]) -> Bool {
  every i, wall in walls {
    every j, other in walls { i == j or not lies_over(other, wall) }
  }
}

internal spec fn do_overlap(walls: [Segment], first: Int, second: Int) -> Bool {
  0 <= first < second < walls.size
    and (lies_over(walls[first], walls[second]) or lies_over(walls[second], walls[first]))
}

// Returns two walls that overlap, the lower number first.
internal fn find_overlap(walls: [Segment]) -> (Size, Size)? {
  proved require every wall in walls { has_length(wall) }
  claim if result is some((first, second)) {
    do_overlap(walls, first, second)
  } else {
    are_apart(walls)
  }

  // If any walls overlap, then so do two that are next to each other in this order.
  var spans = List.filled_by(walls.size, wall => Span(wall, walls[wall]))
  spec unsorted = spans
  spans.sort_with((a, b) => a.starts_before(b))
  for i in 1..spans.size {
    invariant every k in 1..i { spans[k - 1].is_before(spans[k]) }

    earlier = spans[i - 1]
    later = spans[i]
    if earlier.ends_before(later) { continue }
    if later.starts_before(earlier) { panic("the spans have been sorted") }
    proof neighbors_overlap(walls, unsorted, spans, i)
    return (min(earlier.wall, later.wall), max(earlier.wall, later.wall))
  }

  proof all_are_apart(walls, unsorted, spans)
  none
}

// A wall, headed to the right or straight up, so that parallel ones go the same way.
type Span { wall: Size, segment: Segment, step: Vector }
  claim arrow(@step) == step_of(@segment) and is_forward(arrow(@step))

fn Span.new(wall: Size, either_way: Segment) -> Span {
  proved require has_length(either_way)
  claim result.wall == wall and result.is_of(either_way)

  step = either_way.step()
  goes_forward = step.x.sign() > 0 or (step.x.is_zero() and step.y.sign() > 0)
  segment = if goes_forward { either_way } else { either_way.reversed() }
  Span { wall, segment, step: segment.step() }
}

fn Span.starts_before(self, other: Span) -> Bool { @order(@segment.from, other) > 0 }

// The other may start just where this one ends.
fn Span.ends_before(self, other: Span) -> Bool { @order(@segment.to, other) >= 0 }

// Returns 1, 0 or -1, as the other's start is after, at or before a point of this span. Lines are
// ordered by slope and then from right to left, and a line's own points in the way that it runs.
fn Span.order(self, point: Point, other: Span) -> Int {
  claim result == @order_of(point, other)

  turn = @step.cross(other.step).sign()
  if turn != 0 { return turn }
  way = point.toward(other.segment.from)
  side = @step.cross(way).sign()
  if side != 0 { side } else { @step.dot(way).sign() }
}
