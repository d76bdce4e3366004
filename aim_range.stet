// Ranges of directions, each of which is less than a half turn wide.

part aim_range_rules, proofs/aim_range, proofs/simplest

import big { Integer }
import ./direction { Direction }
import ./meaning {
  Arrow, adds_up, arrow, cross, dot, scaled, sum, heading, turns_left, weighted_sum,
}
import ./vector { Vector }

// The directions that are counterclockwise of `from` and clockwise of `to`. Those two are left out,
// since a shot along either of them hits a corner.
pub data AimRange { from: Direction, to: Direction } where from.is_before(to)

pub AimRange is Shown {
  fn text(self) -> Text { "between {@from} and {@to}" }
}

// The directions that a wall blocks, which include `from` and `to`. The two may be the same.
internal data Shadow { from: Direction, to: Direction }

pub fn AimRange.has(self, direction: Direction) -> Bool {
  claim result == @includes(direction)

  @from.is_before(direction) and direction.is_before(@to)
}

// Returns the direction in the range that has the smallest numbers, which is a good one to trace.
pub fn AimRange.simplest(self) -> Direction {
  claim terminates
  claim @includes(result)
  claim every aim: Direction {
    if @includes(aim) { is_no_larger(heading(result), heading(aim)) }
  }

  step = @simplest_step()
  best = Direction.reduced(step)
  proof @stays_simplest(arrow(step), best, step.common_factor().value())
  best
}

fn AimRange.simplest_step(self) -> Vector {
  claim terminates
  claim @has_simplest(arrow(result))

  // Start with the quadrant that `from` is in, counting its first axis as part of it.
  var low = Vector(1, 0)
  while low.cross(@from.step).sign() < 0 or low.dot(@from.step).sign() <= 0 {
    decreases quarter_turns(arrow(low), heading(@from))
    invariant is_axis(arrow(low))

    proof turn_gets_closer(arrow(low), heading(@from))
    low = low.left()
  }

  var high = low.left()
  if high.cross(@to.step).sign() > 0 { return high }

  // The simplest direction between two such bounds is their sum. If that's outside the range, it
  // replaces one of them, as many times over as it can. This is a descent of the Stern-Brocot tree.
  var from = Mix(@from.step, low, high), to = Mix(@to.step, low, high)
  loop {
    decreases @slack(arrow(low), arrow(high))

    // The range stays between the bounds.
    invariant @is_bounded_by(arrow(low), arrow(high))
    invariant from.makes(heading(@from), arrow(low), arrow(high))
    invariant to.makes(heading(@to), arrow(low), arrow(high))

    if from.highs.compare(from.lows) >= 0 {
      times = quotient(from.highs, from.lows)
      proof @raise_low(arrow(low), arrow(high), times.value())
      low = low.add(high.times(times))
      from.highs = from.highs.sub(from.lows.mul(times))
      to.highs = to.highs.sub(to.lows.mul(times))
    } else if to.lows.compare(to.highs) >= 0 {
      times = quotient(to.lows, to.highs)
      proof @lower_high(arrow(low), arrow(high), times.value())
      high = high.add(low.times(times))
      from.lows = from.lows.sub(from.highs.mul(times))
      to.lows = to.lows.sub(to.highs.mul(times))
    } else {
      proof @middle_is_simplest(arrow(low), arrow(high))
      return low.add(high)
    }
  }
}

// How many of each bound add up to an edge of the range. The descent keeps these up to date, since
// working them out at each step would multiply two long numbers.
data Mix { lows: Integer, highs: Integer }

fn Mix.new(edge: Vector, low: Vector, high: Vector) -> Mix {
  Mix { lows: edge.cross(high), highs: low.cross(edge) }
}

fn quotient(dividend: Integer, divisor: Integer) -> Integer {
  claim is_quotient(result.value(), dividend.value(), divisor.value())

  division = dividend.div_rem_floor(divisor) else panic("the range lies between the bounds")
  division.quotient
}

// Returns the parts of the range that no shadow falls on, in order. No shadow may reach past the
// range's edges.
internal fn AimRange.without(self, take shadows: List<Shadow>) -> List<AimRange> {
  spec are_inside = every shadow in old shadows { @spans_shadow(shadow) }
  claim if are_inside { @spans_in_order(result) }
  claim if are_inside {
    every aim: Direction {
      is_among(aim, result) == (@includes(aim) and not is_shaded(aim, old shadows))
    }
  }

  sort_by_start(edit shadows)
  var lit = List<AimRange>(), from = @from
  for done, shadow in shadows {
    invariant if are_inside { @is_swept(shadows, done, lit, from) }

    spec before = (lit, from)
    if from.is_before(shadow.from) { lit.push(AimRange { from, to: shadow.from }) }
    if from.is_before(shadow.to) { from = shadow.to }
    proof if are_inside { @sweep_step(shadows, done, before.0, before.1, lit, from) }
  }

  spec swept = (lit, from)
  if from.is_before(@to) { lit.push(AimRange { from, to: @to }) }
  proof if are_inside { @extend(swept.0, swept.1, @to, lit) }
  lit
}

// A proof can't follow a sort that compares big numbers, so this checks the order afterward.
fn sort_by_start(edit shadows: List<Shadow>) {
  claim is_permutation(shadows, old shadows) and are_sorted(shadows)

  shadows.sort_with((a, b) => a.from.is_before(b.from))
  for i in 1..shadows.size {
    if shadows[i].from.is_before(shadows[i - 1].from) {
      panic("the shadows are in one range, so they have an order")
    }
  }
}

// Returns the narrowest range that has all of these, which have to be in order.
internal fn hull_of(ranges: [AimRange]) -> AimRange {
  require not ranges.is_empty()
  claim if are_in_order(ranges) { result.spans_in_order(ranges) }

  hull = AimRange { from: ranges[0].from, to: ranges[ranges.size - 1].to }
  proof if are_in_order(ranges) { hull.is_hull_of(ranges) }
  hull
}

// Returns what two lists of ranges have in common. Each has to be in order, and together they have
// to span less than a half turn.
internal fn intersection(first: [AimRange], second: [AimRange]) -> List<AimRange> {
  claim every whole: AimRange {
    if whole.spans_in_order(first) and whole.spans_in_order(second) {
      whole.spans_in_order(result) and every aim: Direction {
        is_among(aim, result) == (is_among(aim, first) and is_among(aim, second))
      }
    }
  }

  var common = List<AimRange>(), i = 0, j = 0
  while i < first.size and j < second.size {
    // All that the lists share is in `common`, or in what's left of both.
    invariant every whole: AimRange { whole.is_merged(first, second, i, j, common) }

    spec before = (i, j, common)
    from = if first[i].from.is_before(second[j].from) { second[j].from } else { first[i].from }
    first_ends_sooner = first[i].to.is_before(second[j].to)
    to = if first_ends_sooner { first[i].to } else { second[j].to }
    if from.is_before(to) { common.push(AimRange { from, to }) }
    if first_ends_sooner { i += 1 } else { j += 1 }
    prove every whole: AimRange { whole.is_merged(first, second, i, j, common) } by {
      whole.merge_step(first, second, before.0, before.1, before.2, common)
    }
  }

  common
}
