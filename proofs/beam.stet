// Why a beam keeps just the shots that get through.

part of beam

// Arrows can stand in for others that point the same way.
proof fn looks_the_same(from: Arrow, to: Arrow, a: Arrow, b: Arrow, u: Arrow) {
  require same_way(from, a), same_way(to, b)
  claim points_between(u, from, to) == points_between(u, a, b)
  claim cross(from, to).sign() == cross(a, b).sign()

  same_way_signs(u, from, a)
  same_way_signs(u, to, b)
  same_way_signs(to, from, a)
  same_way_signs(a, to, b)
}

proof fn Beam.crosses_within_shadow(self, shadow: Shadow?, segment: Segment, aim: Direction) {
  require @casts(segment, shadow)
  claim (shadow is some(ends)
      and turns_left(ends.from, ends.to)
      and turns_left(ends.from, aim)
      and turns_left(aim, ends.to))
    == any point: Spot { crosses(point, segment, @shot(aim)) }

  spec a = @way_to(segment.from)
  spec b = @way_to(segment.to)
  spec d = heading(aim)
  crosses_between_ends(segment, @shot(aim))
  cross_reverses(a, b)
  cross_reverses(a, a)
  cross_reverses(b, b)
  if shadow is some(ends) {
    spec from = heading(ends.from)
    spec to = heading(ends.to)
    cross_reverses(from, to)
    if same_way(from, a) and same_way(to, b) { looks_the_same(from, to, a, b, d) }
    if same_way(from, b) and same_way(to, a) { looks_the_same(from, to, b, a, d) }
    if same_way(from, a) and same_way(to, a) { looks_the_same(from, to, a, a, d) }
    if same_way(from, b) and same_way(to, b) { looks_the_same(from, to, b, b, d) }
    prove points_between(d, from, to) == (points_between(d, a, b) or points_between(d, b, a))
  }
}
