// Ranges of directions, each of which is less than a half turn wide.

import big { Integer }
import ./direction { Direction }
import ./vector { Vector }

// The directions that are counterclockwise of `from` and clockwise of `to`. Those two are left out,
// since a shot along either of them hits a corner.
pub data AimRange { from: Direction, to: Direction } where from.is_before(to)

pub AimRange is Shown {
  fn text(self) -> Text { "between {@from} and {@to}" }
}

// The directions that a wall blocks, which include `from` and `to`. The two may be the same.
internal data Shadow { from: Direction, to: Direction }

pub fn AimRange.has(self, direction: Direction) -> Bool {
  @from.is_before(direction) and direction.is_before(@to)
}

// Returns the direction in the range that has the smallest numbers, which is a good one to trace.
pub fn AimRange.simplest(self) -> Direction {
  // Start with the quadrant that `from` is in, counting its first axis as part of it.
  var low = Vector(1, 0)
  while low.cross(@from.step).sign() < 0 or low.dot(@from.step).sign() <= 0 { low = low.left() }
  var high = low.left()
  if high.cross(@to.step).sign() > 0 { return Direction.reduced(high) }

  // The simplest direction between two such bounds is their sum. If that's outside the range, it
  // replaces one of them, as many times over as it can. This is a descent of the Stern-Brocot tree.
  loop {
    middle = low.add(high)
    if @from.step.cross(middle).sign() <= 0 {
      low = low.add(high.times(quotient(low.cross(@from.step), @from.step.cross(high))))
    } else if middle.cross(@to.step).sign() <= 0 {
      high = high.add(low.times(quotient(@to.step.cross(high), low.cross(@to.step))))
    } else {
      return Direction.reduced(middle)
    }
  }
}

fn quotient(dividend: Integer, divisor: Integer) -> Integer {
  division = dividend.div_rem_floor(divisor) else panic("the range lies between the bounds")
  division.quotient
}

// Returns the parts of the range that no shadow falls on, in order. No shadow may reach past the
// range's edges.
internal fn AimRange.without(self, take shadows: List<Shadow>) -> List<AimRange> {
  shadows.sort_with((a, b) => a.from.is_before(b.from))

  var lit = List<AimRange>(), from = @from
  for shadow in shadows {
    if from.is_before(shadow.from) { lit.push(AimRange { from, to: shadow.from }) }
    if from.is_before(shadow.to) { from = shadow.to }
  }

  if from.is_before(@to) { lit.push(AimRange { from, to: @to }) }
  lit
}

// Returns what two lists of ranges have in common. Each has to be in order, and together they have
// to span less than a half turn.
internal fn intersection(first: [AimRange], second: [AimRange]) -> List<AimRange> {
  var common = List<AimRange>(), i = 0, j = 0
  while i < first.size and j < second.size {
    from = if first[i].from.is_before(second[j].from) { second[j].from } else { first[i].from }
    first_ends_sooner = first[i].to.is_before(second[j].to)
    to = if first_ends_sooner { first[i].to } else { second[j].to }
    if from.is_before(to) { common.push(AimRange { from, to }) }
    if first_ends_sooner { i += 1 } else { j += 1 }
  }

  common
}
