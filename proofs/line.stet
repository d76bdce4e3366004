// Facts about the heights of points above a line.

part of line

proof fn blend_is_on_line(line: Line, point: Spot, a: Spot, a_weight: Int, b: Spot, b_weight: Int) {
  require is_blend(point, a, a_weight, b, b_weight)
  require line.height_of(a) * a_weight + line.height_of(b) * b_weight == 0
  claim line.height_of(point) == 0

  prove line.height_of(point) * (a.weight * a_weight + b.weight * b_weight)
    == (line.height_of(a) * a_weight + line.height_of(b) * b_weight) * point.weight
}

internal proof fn Line.climbs(self, a: Spot, b: Spot) {
  claim adds_up(@height_of(b), @height_of(a), dot(arrow(@normal), gap(a, b)))
  claim adds_up(dot(arrow(@normal), gap(a, b)), @height_of(b), -@height_of(a))

  weighted_sum(@height_of(b), a.weight, @height_of(a), b.weight, dot(arrow(@normal), gap(a, b)), 1)
}

// A point of a segment is no higher than both ends, and no lower.
internal proof fn Line.is_between_heights(self, point: Spot, segment: Segment) {
  spec from = @height_of(spot(segment.from))
  spec to = @height_of(spot(segment.to))
  claim if is_inside(point, segment) { adds_up(@height_of(point), from, to) }
  claim if lies_on(point, segment) and not is_inside(point, segment) {
    @height_of(point).sign() == from.sign() or @height_of(point).sign() == to.sign()
  }

  @climbs(spot(segment.from), point)
  @climbs(point, spot(segment.to))
  is_end_or_inside(point, segment)
  if is_inside(point, segment) {
    same_way_signs(arrow(@normal), gap(spot(segment.from), point), gap(point, spot(segment.to)))
  }
}

// `part` is all of the segment that's on the line or to its left.
internal spec fn Line.keeps(self, segment: Segment, part: Segment?, point: Spot) -> Bool {
  is_on_part = part is some(kept) and lies_on(point, kept)
  is_inside_part = part is some(kept) and is_inside(point, kept)
  is_on_part == (lies_on(point, segment) and @height_of(point) >= 0)
    and is_inside_part == (is_inside(point, segment) and (@height_of(point) > 0 or @holds(segment)))
}

internal proof fn Line.cuts(self, segment: Segment, crossing: Point, point: Spot) {
  spec a = spot(segment.from)
  spec b = spot(segment.to)
  spec c = spot(crossing)

  require lies_on(c, segment), @height_of(c) == 0, (@height_of(a) < 0) != (@height_of(b) < 0)

  spec part = if @height_of(b) < 0 {
    Segment { from: segment.from, to: crossing }
  } else {
    Segment { from: crossing, to: segment.to }
  }

  claim @keeps(segment, part, point)

  spec n = step_of(segment)
  @climbs(a, b)
  is_in_order(n, c, segment)
  gaps_add(n, a, c, b)
  gaps_add(n, a, c, point)
  gaps_add(n, point, c, b)
  gap_reverses(n, c, point)
  is_in_order(n, point, segment)
  is_in_order(n, point, part)
  @climbs(c, point)
  prove dot(n, n) > 0
  if cross(n, gap(c, point)) == 0 { parallel_signs(arrow(@normal), n, gap(c, point)) }
}

// A ray that meets the line is on its origin's side until then, and on the other side after.
internal proof fn Line.divides(self, ray: Ray, meeting: Spot, point: Spot) {
  require is_ahead(meeting, ray), @height_of(meeting) == 0, is_in_line(point, ray)

  spec d = heading(ray.direction)
  claim @height_of(point).sign()
    == @height_of(spot(ray.origin)).sign() * dot(d, gap(point, meeting)).sign()

  @climbs(spot(ray.origin), meeting)
  @climbs(point, meeting)
  gaps_add(d, spot(ray.origin), point, meeting)
  parallel_signs(arrow(@normal), d, sight(ray, meeting))
  parallel_signs(arrow(@normal), d, gap(point, meeting))
}
