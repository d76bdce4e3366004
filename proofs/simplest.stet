// Why the descent in `simplest` ends, and ends at the simplest aim.

part of aim_range

spec fn is_axis(u: Arrow) -> Bool { u.x.abs() + u.y.abs() == 1 }

// Numbers the quadrants counterclockwise. Each has its first axis.
spec fn quadrant(u: Arrow) -> Int {
  if u.x > 0 and u.y >= 0 { 0 } else if u.y > 0 { 1 } else if u.x < 0 { 2 } else { 3 }
}

spec fn quarter_turns(from: Arrow, to: Arrow) -> Int { (quadrant(to) - quadrant(from) + 4) % 4 }

proof fn turn_gets_closer(axis: Arrow, u: Arrow) {
  require is_axis(axis), u.x != 0 or u.y != 0, cross(axis, u) < 0 or dot(axis, u) <= 0
  claim 0 <= quarter_turns(Arrow { x: -axis.y, y: axis.x }, u) < quarter_turns(axis, u)
}

spec fn is_quotient(quotient: Int, dividend: Int, divisor: Int) -> Bool {
  divisor <= 0 or 0 <= dividend - quotient * divisor < divisor
}

// The range is between two arrows of one quadrant, and every whole arrow between those is a sum of
// whole multiples of them.
spec fn AimRange.is_bounded_by(self, low: Arrow, high: Arrow) -> Bool {
  cross(low, high) == 1
    and (min(low.x, high.x) >= 0 or max(low.x, high.x) <= 0)
    and (min(low.y, high.y) >= 0 or max(low.y, high.y) <= 0)
    and cross(low, heading(@from)) >= 0
    and cross(heading(@from), high) > 0
    and cross(low, heading(@to)) > 0
    and cross(heading(@to), high) >= 0
}

spec fn Mix.makes(self, edge: Arrow, low: Arrow, high: Arrow) -> Bool {
  @lows.value() == cross(edge, high) and @highs.value() == cross(low, edge)
}

// How far the bounds are from the range's edges.
spec fn AimRange.slack(self, low: Arrow, high: Arrow) -> Int {
  cross(low, heading(@from)) + cross(heading(@to), high)
}

proof fn AimRange.raise_low(self, low: Arrow, high: Arrow, times: Int) {
  spec from = heading(@from)
  spec raised = sum(low, scaled(high, times))

  require @is_bounded_by(low, high), cross(from, sum(low, high)) <= 0
  require is_quotient(times, cross(low, from), cross(from, high))

  claim @is_bounded_by(raised, high) and 0 <= @slack(raised, high) < @slack(low, high)

  splits(heading(@to), raised, from, high)
  prove cross(raised, heading(@to)) > 0
}

proof fn AimRange.lower_high(self, low: Arrow, high: Arrow, times: Int) {
  spec to = heading(@to)
  spec lowered = sum(high, scaled(low, times))

  require @is_bounded_by(low, high), cross(sum(low, high), to) <= 0
  require is_quotient(times, cross(to, high), cross(low, to))

  claim @is_bounded_by(low, lowered) and 0 <= @slack(low, lowered) < @slack(low, high)

  prove cross(to, lowered) == cross(to, high) - times * cross(low, to)
  prove cross(low, lowered) == 1
  prove cross(heading(@from), to) > 0
  splits(heading(@from), low, to, lowered)
  prove cross(heading(@from), lowered) > 0
}

// The arrow is in the range, and no larger than any aim there.
spec fn AimRange.has_simplest(self, best: Arrow) -> Bool {
  cross(heading(@from), best) > 0 and cross(best, heading(@to)) > 0 and every aim: Direction {
    if @includes(aim) { is_no_larger(best, heading(aim)) }
  }
}

proof fn AimRange.middle_is_simplest(self, low: Arrow, high: Arrow) {
  require @is_bounded_by(low, high)
  claim cross(heading(@from), sum(low, high))
    == cross(heading(@from), high) - cross(low, heading(@from))
  claim cross(sum(low, high), heading(@to)) == cross(low, heading(@to)) - cross(heading(@to), high)
  claim every aim: Direction {
    if @includes(aim) { is_no_larger(sum(low, high), heading(aim)) }
  } by {
    stays_in_wedge(low, high, heading(@from), heading(aim), heading(@to))
    is_past_middle(low, high, heading(aim))
  }
}

proof fn is_past_middle(low: Arrow, high: Arrow, u: Arrow) {
  require cross(low, high) == 1, cross(low, u) > 0, cross(u, high) > 0
  require min(low.x, high.x) >= 0 or max(low.x, high.x) <= 0
  require min(low.y, high.y) >= 0 or max(low.y, high.y) <= 0
  claim (low.x + high.x).abs() <= u.x.abs() and (low.y + high.y).abs() <= u.y.abs()

  // Each of u's numbers is a sum of positive multiples of the bounds' numbers.
  prove u.x * cross(low, high) == low.x * cross(u, high) + high.x * cross(low, u)

  // So x grows.
  multiples_grow(u.x, low.x, cross(u, high), high.x, cross(low, u))

  // And y is the same kind of sum.
  prove u.y * cross(low, high) == low.y * cross(u, high) + high.y * cross(low, u)

  // So y grows just as x does.
  multiples_grow(u.y, low.y, cross(u, high), high.y, cross(low, u))
}

proof fn multiples_grow(total: Int, a: Int, m: Int, b: Int, n: Int) {
  require total == a * m + b * n, m > 0, n > 0, min(a, b) >= 0 or max(a, b) <= 0
  claim (a + b).abs() <= total.abs()
}

proof fn AimRange.stays_simplest(self, best: Arrow, reduced: Direction, factor: Int) {
  require @has_simplest(best), factor > 0, scaled(heading(reduced), factor) == best
  claim @includes(reduced)
  claim every aim: Direction {
    if @includes(aim) { is_no_larger(heading(reduced), heading(aim)) }
  }

  prove cross(heading(@from), best) == cross(heading(@from), heading(reduced)) * factor
  prove cross(best, heading(@to)) == cross(heading(reduced), heading(@to)) * factor
}
