// Facts about the order of directions, which the proofs of the claims on ranges use.

part of aim_range

// Directions go round in a circle, but those of one range are in a line.
internal proof fn AimRange.orders(self, a: Direction, b: Direction, c: Direction) {
  claim if @spans(a) and @spans(b) and @spans(c) {
    (not turns_left(a, c) or turns_left(a, b) or turns_left(b, c))
      and (not turns_left(c, a) or turns_left(c, b) or turns_left(b, a))
      and (not turns_left(a, b) or turns_left(a, c) or turns_left(c, b))
      and (not turns_left(b, c) or turns_left(b, a) or turns_left(a, c))
  }

  if @spans(a) and @spans(b) and @spans(c) {
    turns_add(heading(@from), heading(@to), heading(a), heading(b), heading(c))
  }
}

spec fn is_in_wedge(u: Arrow, from: Arrow, to: Arrow) -> Bool {
  cross(from, u) >= 0 and cross(u, to) >= 0 and (u.x != 0 or u.y != 0)
}

// Only the zero arrow is in line with both edges.
internal proof fn AimRange.has_width(self, u: Arrow) {
  claim if cross(heading(@from), u) == 0 and cross(u, heading(@to)) == 0 { u.x == 0 and u.y == 0 }

  if is_in_wedge(u, heading(@from), heading(@to)) {
    prove depth(u, heading(@from), heading(@to)) > 0
  }
}

proof fn turns_add(from: Arrow, to: Arrow, a: Arrow, b: Arrow, c: Arrow) {
  require cross(from, to) > 0,
    is_in_wedge(a, from, to),
    is_in_wedge(b, from, to),
    is_in_wedge(c, from, to)
  claim adds_up(cross(a, c), cross(a, b), cross(b, c))

  weighted_sum(
    cross(a, c),
    depth(b, from, to),
    cross(a, b),
    depth(c, from, to),
    cross(b, c),
    depth(a, from, to),
  )
}

// How far an arrow reaches into a wedge.
spec fn depth(u: Arrow, from: Arrow, to: Arrow) -> Int {
  claim if cross(from, to) > 0 and is_in_wedge(u, from, to) { result > 0 } by {
    prove u.x * cross(from, to) == from.x * cross(u, to) + to.x * cross(from, u)
    prove u.y * cross(from, to) == from.y * cross(u, to) + to.y * cross(from, u)
  }

  cross(from, u) + cross(u, to)
}

internal proof fn AimRange.has_no_hole(self, a: Direction, b: Direction, c: Direction) {
  claim if @spans(a)
      and @spans(c)
      and turns_left(a, b)
      and turns_left(b, c)
      and not turns_left(c, a) {
    @includes(b)
  }

  if @spans(a) and @spans(c) and turns_left(a, b) and turns_left(b, c) and not turns_left(c, a) {
    stays_in_wedge(heading(@from), heading(@to), heading(a), heading(b), heading(c))
  }
}

proof fn stays_in_wedge(from: Arrow, to: Arrow, a: Arrow, b: Arrow, c: Arrow) {
  require cross(from, to) > 0, is_in_wedge(a, from, to), is_in_wedge(c, from, to)
  require cross(a, b) > 0, cross(b, c) > 0, cross(a, c) >= 0
  claim cross(from, b) > 0 and cross(b, to) > 0

  prove cross(a, c) * depth(b, from, to)
    == cross(a, b) * depth(c, from, to) + cross(b, c) * depth(a, from, to)
  prove cross(a, c) > 0

  splits(from, a, b, c)
  splits(a, from, c, to)
  prove cross(from, c) > 0 and cross(a, to) > 0
}

// Measured across any arrow, one that's between two others is a weighted sum of them.
proof fn splits(n: Arrow, a: Arrow, b: Arrow, c: Arrow) {
  claim cross(n, b) * cross(a, c) == cross(n, a) * cross(b, c) + cross(n, c) * cross(a, b)
}

spec fn is_between(from: Direction, aim: Direction, to: Direction) -> Bool {
  turns_left(from, to) and turns_left(from, aim) and turns_left(aim, to)
}

// `longer` is `ranges`, and then the range between `from` and `to` if there is one.
spec fn is_extended(
  ranges: [AimRange],
  from: Direction,
  to: Direction,
  longer: [AimRange],
) -> Bool {
  if not turns_left(from, to) { return longer == ranges }
  longer.size == ranges.size + 1
    and longer[..ranges.size] == ranges
    and longer[ranges.size].from == from
    and longer[ranges.size].to == to
}

proof fn AimRange.extend(
  self,
  ranges: [AimRange],
  from: Direction,
  to: Direction,
  longer: [AimRange],
) {
  require is_extended(ranges, from, to, longer), @spans_in_order(ranges), @spans(from), @spans(to)
  require every part in ranges { not turns_left(from, part.to) }
  claim @spans_in_order(longer)
  claim every aim: Direction {
    is_among(aim, longer) == (is_among(aim, ranges) or is_between(from, aim, to))
  }

  claim every part in longer { part.to == to or not turns_left(from, part.to) }
}

spec fn are_sorted(shadows: [Shadow]) -> Bool {
  every i in 1..shadows.size { not turns_left(shadows[i].from, shadows[i - 1].from) }
}

// The first `done` shadows leave `lit`, and all of the range that's after `from`.
spec fn AimRange.is_swept(
  self,
  shadows: [Shadow],
  done: Int,
  lit: [AimRange],
  from: Direction,
) -> Bool {
  0 <= done <= shadows.size
    and @spans(from)
    and @spans_in_order(lit)
    and (every part in lit { not turns_left(from, part.to) })
    and (every part in lit {
      done == shadows.size or not turns_left(shadows[done].from, part.to)
    })
    and every aim: Direction {
      (is_among(aim, lit) or is_between(from, aim, @to))
        == (@includes(aim) and not is_shaded(aim, shadows[..done]))
    }
}

proof fn AimRange.sweep_step(
  self,
  shadows: [Shadow],
  done: Int,
  lit: [AimRange],
  from: Direction,
  next_lit: [AimRange],
  next_from: Direction,
) {
  require 0 <= done < shadows.size, are_sorted(shadows), @is_swept(shadows, done, lit, from)
  require every shadow in shadows { @spans_shadow(shadow) }

  spec shadow = shadows[done]

  require is_extended(lit, from, shadow.from, next_lit), next_from == later(from, shadow.to)

  claim @is_swept(shadows, done + 1, next_lit, next_from)

  @extend(lit, from, shadow.from, next_lit)
  prove every part in next_lit { not turns_left(next_from, part.to) } by {
    @orders(next_from, shadow.from, part.to)
    @orders(next_from, shadow.to, shadow.from)
  }

  if done + 1 < shadows.size {
    prove every part in next_lit { not turns_left(shadows[done + 1].from, part.to) } by {
      @orders(shadows[done + 1].from, shadow.from, part.to)
    }
  }

  prove every aim: Direction {
    (is_among(aim, next_lit) or is_between(next_from, aim, @to))
      == (@includes(aim) and not is_shaded(aim, shadows[..done + 1]))
  } by {
    @ends_before(lit, aim, shadow.from)
    @cuts_in_two(from, shadow, aim)
  }
}

proof fn AimRange.ends_before(self, ranges: [AimRange], aim: Direction, end: Direction) {
  require @spans_in_order(ranges),
    @spans(end),
    every part in ranges { not turns_left(end, part.to) }
  claim if is_among(aim, ranges) { turns_left(aim, end) }

  prove every part in ranges {
    if part.includes(aim) { turns_left(aim, end) }
  } by {
    @has_no_hole(part.from, aim, part.to)
    @orders(aim, end, part.to)
  }
}

// A shadow leaves what's before it, and what's after it.
proof fn AimRange.cuts_in_two(self, from: Direction, shadow: Shadow, aim: Direction) {
  require @spans(from), @spans_shadow(shadow)
  claim (is_between(from, aim, @to) and not shadow.shades(aim))
    == (is_between(from, aim, shadow.from) or is_between(later(from, shadow.to), aim, @to))

  @has_no_hole(from, aim, shadow.from)
  @has_no_hole(from, aim, @to)
  @has_no_hole(shadow.to, aim, @to)
  @orders(from, aim, shadow.from)
  @orders(from, aim, shadow.to)
  @orders(from, aim, @to)
  @orders(shadow.to, aim, @to)
}

spec fn later(a: Direction, b: Direction) -> Direction {
  if turns_left(a, b) { b } else { a }
}

spec fn sooner(a: Direction, b: Direction) -> Direction {
  if turns_left(a, b) { a } else { b }
}

// Two ranges share what's after both of their starts, and before both of their ends.
proof fn AimRange.overlap(self, a: AimRange, b: AimRange, aim: Direction) {
  require @spans(a.from), @spans(a.to), @spans(b.from), @spans(b.to)
  claim (a.includes(aim) and b.includes(aim))
    == is_between(later(a.from, b.from), aim, sooner(a.to, b.to))

  @has_no_hole(a.from, aim, a.to)
  @has_no_hole(later(a.from, b.from), aim, sooner(a.to, b.to))
  @orders(later(a.from, b.from), aim, sooner(a.to, b.to))
  @orders(a.from, b.from, aim)
  @orders(aim, a.to, b.to)
}

// What comes after a range that outlasts `end` is all past `end`.
proof fn AimRange.rest_is_past(self, ranges: [AimRange], at: Int, end: Direction, aim: Direction) {
  require @spans_in_order(ranges),
    0 <= at < ranges.size,
    @spans(end),
    not turns_left(ranges[at].to, end)
  claim if is_among(aim, ranges[at + 1..]) { not turns_left(aim, end) }

  prove every k in at + 1..ranges.size {
    if ranges[k].includes(aim) { not turns_left(aim, end) }
  } by {
    @has_no_hole(ranges[k].from, aim, ranges[k].to)
    @orders(ranges[k].from, end, ranges[at].to)
    @orders(ranges[k].from, aim, end)
  }
}

// `common` has all that the lists share, except for what their remainders do, and comes before
// that.
spec fn AimRange.is_merged(
  self,
  first: [AimRange],
  second: [AimRange],
  i: Int,
  j: Int,
  common: [AimRange],
) -> Bool {
  if not (@spans_in_order(first) and @spans_in_order(second)) { return true }
  0 <= i <= first.size
    and 0 <= j <= second.size
    and @spans_in_order(common)
    and (i == first.size or j == second.size or every part in common {
      not turns_left(later(first[i].from, second[j].from), part.to)
    })
    and every aim: Direction {
      (is_among(aim, first) and is_among(aim, second))
        == (is_among(aim, common) or (is_among(aim, first[i..]) and is_among(aim, second[j..])))
    }
}

proof fn AimRange.merge_step(
  self,
  first: [AimRange],
  second: [AimRange],
  i: Int,
  j: Int,
  earlier: [AimRange],
  common: [AimRange],
) {
  require @spans_in_order(first), @spans_in_order(second), 0 <= i < first.size, 0 <= j < second.size
  require @is_merged(first, second, i, j, earlier)

  spec from = later(first[i].from, second[j].from)
  spec to = sooner(first[i].to, second[j].to)
  spec next_i = i + Int(turns_left(first[i].to, second[j].to))
  spec next_j = j + Int(not turns_left(first[i].to, second[j].to))

  require is_extended(earlier, from, to, common)

  claim @is_merged(first, second, next_i, next_j, common)

  @extend(earlier, from, to, common)
  if next_i < first.size and next_j < second.size {
    spec next_from = later(first[next_i].from, second[next_j].from)
    prove not turns_left(first[next_i].from, first[i].from) by {
      @orders(first[next_i].from, first[i].from, first[i].to)
    }

    prove not turns_left(second[next_j].from, second[j].from) by {
      @orders(second[next_j].from, second[j].from, second[j].to)
    }

    prove not turns_left(next_from, from) and not turns_left(next_from, to) by {
      @orders(next_from, first[next_i].from, first[i].from)
      @orders(next_from, second[next_j].from, second[j].from)
      @orders(next_from, first[next_i].from, to)
      @orders(next_from, second[next_j].from, to)
    }

    prove every part in common { not turns_left(next_from, part.to) } by {
      @orders(next_from, from, part.to)
    }
  }

  prove every aim: Direction {
    (is_among(aim, first[i..]) and is_among(aim, second[j..]))
      == (is_between(from, aim, to)
        or (is_among(aim, first[next_i..]) and is_among(aim, second[next_j..])))
  } by {
    @overlap(first[i], second[j], aim)
    @rest_is_past(first, i, to, aim)
    @rest_is_past(second, j, to, aim)
  }
}

internal proof fn AimRange.includes_its_parts(self, parts: [AimRange], aim: Direction) {
  require @spans_in_order(parts)
  claim if is_among(aim, parts) { @includes(aim) }

  prove every part in parts {
    if part.includes(aim) { @includes(aim) }
  } by {
    @has_no_hole(part.from, aim, part.to)
  }
}

// What's in order in a part of this range is in order in the whole of it.
internal proof fn AimRange.spans_all_in(self, part: AimRange, ranges: [AimRange]) {
  require @spans(part.from), @spans(part.to), part.spans_in_order(ranges)
  claim @spans_in_order(ranges)

  prove every range in ranges { @spans(range.from) and @spans(range.to) } by {
    @spans_as_part_does(part, range.from)
  }
}

proof fn AimRange.spans_as_part_does(self, part: AimRange, aim: Direction) {
  require @spans(part.from), @spans(part.to), part.spans(aim)
  claim @spans(aim)

  spec (a, b, c) = (heading(part.from), heading(aim), heading(part.to))
  prove cross(a, c) > 0 and cross(a, b) >= 0 and cross(b, c) >= 0
  splits(heading(@from), a, b, c)
  splits(heading(@to), a, b, c)
}

// Ranges that are in order lie between the start of the first and the end of the last.
internal proof fn AimRange.is_hull_of(self, ranges: [AimRange]) {
  require are_in_order(ranges),
    ranges.size > 0,
    @from == ranges[0].from,
    @to == ranges[ranges.size - 1].to
  claim @spans_in_order(ranges)

  prove every whole: AimRange {
    if whole.spans_in_order(ranges) { @spans_in_order(ranges) }
  } by {
    prove every range in ranges { @spans(range.from) and @spans(range.to) } by {
      prove not turns_left(range.from, @from) by { whole.orders(range.from, ranges[0].to, @from) }
      prove not turns_left(@to, range.to) by {
        whole.orders(@to, ranges[ranges.size - 1].from, range.to)
      }

      whole.orders(range.to, range.from, @from)
      whole.orders(@to, range.to, range.from)
    }
  }
}
