// The terms that the claims on ranges use.

part of aim_range

internal spec fn AimRange.includes(self, aim: Direction) -> Bool {
  turns_left(@from, aim) and turns_left(aim, @to)
}

// The aim is in the range, or is one of its edges.
internal spec fn AimRange.spans(self, aim: Direction) -> Bool {
  not turns_left(aim, @from) and not turns_left(@to, aim)
}

internal spec fn AimRange.spans_shadow(self, shadow: Shadow) -> Bool {
  @spans(shadow.from) and @spans(shadow.to) and not turns_left(shadow.to, shadow.from)
}

// The parts are inside this range, in counterclockwise order, and no two overlap.
internal spec fn AimRange.spans_in_order(self, parts: [AimRange]) -> Bool {
  (every part in parts { @spans(part.from) and @spans(part.to) }) and every j in 0..parts.size {
    every i in 0..j { not turns_left(parts[j].from, parts[i].to) }
  }
}

// The ranges are in counterclockwise order within less than a half turn, and no two overlap.
internal spec fn are_in_order(ranges: [AimRange]) -> Bool {
  any whole: AimRange { whole.spans_in_order(ranges) }
}

internal spec fn is_among(aim: Direction, ranges: [AimRange]) -> Bool {
  any range in ranges { range.includes(aim) }
}

internal spec fn Shadow.shades(self, aim: Direction) -> Bool {
  not turns_left(aim, @from) and not turns_left(@to, aim)
}

internal spec fn is_shaded(aim: Direction, shadows: [Shadow]) -> Bool {
  any shadow in shadows { shadow.shades(aim) }
}

// Without their signs, the larger of u's numbers is no larger than v's, and nor is their sum.
spec fn is_no_larger(u: Arrow, v: Arrow) -> Bool {
  max(u.x.abs(), u.y.abs()) <= max(v.x.abs(), v.y.abs())
    and u.x.abs() + u.y.abs() <= v.x.abs() + v.y.abs()
}
