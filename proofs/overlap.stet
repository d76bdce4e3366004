// Why it's enough to compare the walls that are next to each other after the sort.

part of overlap

spec fn is_forward(u: Arrow) -> Bool { u.x > 0 or (u.x == 0 and u.y > 0) }

spec fn Span.is_of(self, wall: Segment) -> Bool {
  @segment == wall or @segment == Segment { from: wall.to, to: wall.from }
}

spec fn Span.order_of(self, point: Point, other: Span) -> Int {
  turn = cross(step_of(@segment), step_of(other.segment))
  way = gap(spot(point), spot(other.segment.from))
  side = cross(step_of(@segment), way)
  if turn != 0 {
    turn.sign()
  } else if side != 0 {
    side.sign()
  } else {
    dot(step_of(@segment), way).sign()
  }
}

spec fn Span.is_before(self, other: Span) -> Bool { @order_of(@segment.to, other) >= 0 }

proof fn forward_turns_add(a: Arrow, b: Arrow, c: Arrow) {
  require is_forward(a), is_forward(b), is_forward(c)
  claim adds_up(cross(a, c), cross(a, b), cross(b, c))

  if a.x > 0 and b.x > 0 and c.x > 0 {
    weighted_sum(cross(a, c), b.x, cross(a, b), c.x, cross(b, c), a.x)
  }
}

proof fn forward_parallels_agree(a: Arrow, b: Arrow) {
  require is_forward(a), is_forward(b), cross(a, b) == 0
  claim same_way(a, b)
}

proof fn Span.stays_before(self, next: Span, last: Span) {
  require @is_before(next), next.is_before(last)
  claim @is_before(last)

  spec u = step_of(@segment)
  spec v = step_of(next.segment)
  forward_turns_add(u, v, step_of(last.segment))
  if cross(u, v) == 0 {
    forward_parallels_agree(u, v)
    same_way_signs(gap(spot(next.segment.to), spot(last.segment.from)), u, v)
    gaps_add(u, spot(@segment.to), spot(next.segment.from), spot(next.segment.to))
    gaps_add(u, spot(@segment.to), spot(next.segment.to), spot(last.segment.from))
  }
}

proof fn first_are_before(spans: [Span], last: Int) {
  require 0 <= last < spans.size, every k in 1..spans.size { spans[k - 1].is_before(spans[k]) }
  claim every i in 0..last { spans[i].is_before(spans[last]) }

  if last > 0 {
    first_are_before(spans, last - 1)
    prove every i in 0..last - 1 { spans[i].is_before(spans[last]) } by {
      spans[i].stays_before(spans[last - 1], spans[last])
    }
  }
}

// Walls that overlap are parallel and level, and each starts before the other ends.
proof fn shared_point_is_between(n: Arrow, wall: Segment, other: Segment, point: Spot) {
  require same_way(n, step_of(wall)), same_way(n, step_of(other))
  require is_inside(point, wall), lies_on(point, other)
  claim cross(n, gap(spot(wall.to), spot(other.from))) == 0
  claim dot(n, gap(spot(wall.to), spot(other.from))) < 0
  claim cross(n, gap(spot(other.to), spot(wall.from))) == 0
  claim dot(n, gap(spot(other.to), spot(wall.from))) < 0

  is_in_order(n, point, wall)
  is_in_order(n, point, other)
  gaps_add(n, spot(wall.from), point, spot(wall.to))
  gaps_add(n, spot(other.from), point, spot(other.to))
  gaps_add(n, spot(other.from), point, spot(wall.to))
  gaps_add(n, spot(wall.from), point, spot(other.to))
  gap_reverses(n, spot(other.from), spot(wall.to))
  gap_reverses(n, spot(wall.from), spot(other.to))
}

proof fn Span.is_apart_from(self, other: Span) {
  require @is_before(other) or other.is_before(self)
  claim not lies_over(other.segment, @segment)

  spec u = step_of(@segment)
  spec v = step_of(other.segment)
  gaps_add(u, spot(@segment.from), spot(other.segment.from), spot(other.segment.to))
  if cross(u, v) == 0 {
    forward_parallels_agree(u, u)
    same_way_signs(gap(spot(other.segment.to), spot(@segment.from)), u, v)
    prove every point: Spot {
      not (is_inside(point, @segment) and lies_on(point, other.segment))
    } by {
      if is_inside(point, @segment) and lies_on(point, other.segment) {
        shared_point_is_between(u, @segment, other.segment, point)
      }
    }
  }
}

proof fn Span.has_same_points(self, wall: Segment) {
  require @is_of(wall)
  claim every point: Spot {
    is_inside(point, @segment) == is_inside(point, wall)
      and lies_on(point, @segment) == lies_on(point, wall)
      and is_in_line_with(point, @segment) == is_in_line_with(point, wall)
  } by {
    is_inside_either_way(point, wall)
    is_in_line_either_way(wall)
  }
}

proof fn Span.overlaps_alike(self, wall: Segment, other: Span, other_wall: Segment) {
  require @is_of(wall), other.is_of(other_wall)
  claim lies_over(other.segment, @segment) == lies_over(other_wall, wall)

  @has_same_points(wall)
  other.has_same_points(other_wall)
}

proof fn all_are_apart(walls: [Segment], unsorted: [Span], spans: [Span]) {
  require unsorted.size == walls.size, is_permutation(spans, unsorted)
  require every i, span in unsorted { span.wall == i and span.is_of(walls[i]) }
  require every k in 1..spans.size { spans[k - 1].is_before(spans[k]) }
  claim are_apart(walls)

  prove every j in 0..spans.size {
    every i in 0..j { spans[i].is_before(spans[j]) }
  } by {
    first_are_before(spans, j)
  }

  prove every i, wall in walls {
    every j, other in walls { i == j or not lies_over(other, wall) }
  } by {
    if i != j {
      unsorted[i].is_apart_from(unsorted[j])
      unsorted[i].overlaps_alike(wall, unsorted[j], other)
    }
  }
}

spec fn middle_of(wall: Segment) -> Spot {
  from = spot(wall.from)
  to = spot(wall.to)
  Spot {
    numerators: sum(scaled(from.numerators, to.weight), scaled(to.numerators, from.weight)),
    weight: 2 * from.weight * to.weight,
  }
}

proof fn middle_is_inside(wall: Segment) {
  require has_length(wall)
  claim is_inside(middle_of(wall), wall)

  prove gap(spot(wall.from), middle_of(wall)) == scaled(step_of(wall), weight(wall.from))
  prove gap(middle_of(wall), spot(wall.to)) == scaled(step_of(wall), weight(wall.to))

  products_scale(step_of(wall), weight(wall.from), step_of(wall), weight(wall.to))
}

// The later span starts on this one. Either this one ends inside it, or its middle is on this one.
proof fn Span.overlaps_next(self, later: Span) {
  require not @is_before(later), later.order_of(later.segment.from, self) <= 0
  claim lies_over(later.segment, @segment) or lies_over(@segment, later.segment)

  spec u = step_of(@segment)
  spec v = step_of(later.segment)
  spec (a, b) = (spot(@segment.from), spot(@segment.to))
  spec (c, d) = (spot(later.segment.from), spot(later.segment.to))
  spec middle = middle_of(later.segment)
  prove cross(u, v) == 0 and cross(v, u) == 0
  forward_parallels_agree(u, u)
  same_way_signs(gap(c, a), u, v)
  same_way_signs(gap(c, b), u, v)
  gap_reverses(u, a, c)
  gap_reverses(u, b, c)
  gaps_add(u, a, b, c)
  prove cross(u, gap(a, c)) == 0 and cross(u, gap(b, c)) == 0
  prove dot(u, gap(a, c)) >= 0 and dot(u, gap(c, b)) > 0
  gaps_add(u, a, c, d)
  if dot(u, gap(b, d)) > 0 {
    is_in_order(u, b, later.segment)

    // This span ends inside the later one.
    prove is_inside(b, later.segment) and lies_on(b, @segment)
  } else {
    middle_is_inside(later.segment)
    is_in_order(u, middle, later.segment)
    is_in_order(u, middle, @segment)
    gap_reverses(u, b, d)
    gaps_add(u, a, c, middle)
    gaps_add(u, c, middle, d)
    gaps_add(u, middle, d, b)
    prove is_inside(middle, @segment) and lies_on(middle, later.segment)
    prove lies_over(later.segment, @segment)
  }
}

proof fn neighbors_overlap(walls: [Segment], unsorted: [Span], spans: [Span], at: Int) {
  require unsorted.size == walls.size, is_permutation(spans, unsorted), 0 < at < spans.size
  require every i, span in unsorted { span.wall == i and span.is_of(walls[i]) }

  spec earlier = spans[at - 1]
  spec later = spans[at]

  require not earlier.is_before(later), later.order_of(later.segment.from, earlier) <= 0

  claim do_overlap(walls, min(earlier.wall, later.wall), max(earlier.wall, later.wall))

  permutation_distinct(spans, unsorted, span => span.wall)
  earlier.overlaps_next(later)
  earlier.overlaps_alike(walls[earlier.wall], later, walls[later.wall])
}
