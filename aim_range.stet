// Ranges of directions, each of which is less than a half turn wide.

import ./direction { Direction }

// The directions that are counterclockwise of `from` and clockwise of `to`. Those two are left out,
// since a shot along either of them hits a corner.
pub data AimRange { from: Direction, to: Direction } where from.is_before(to)

pub AimRange is Shown {
  fn text(self) -> Text { "between {@from} and {@to}" }
}

// The directions that a wall blocks, which include `from` and `to`. The two may be the same.
internal data Shadow { from: Direction, to: Direction }

pub fn AimRange.has(self, direction: Direction) -> Bool {
  @from.is_before(direction) and direction.is_before(@to)
}

// Returns the parts of the range that no shadow falls on, in order. No shadow may reach past the
// range's edges.
internal fn AimRange.without(self, take shadows: List<Shadow>) -> List<AimRange> {
  shadows.sort_with((a, b) => a.from.is_before(b.from))

  var lit = List<AimRange>(), from = @from
  for shadow in shadows {
    if from.is_before(shadow.from) { lit.push(AimRange { from, to: shadow.from }) }
    if from.is_before(shadow.to) { from = shadow.to }
  }

  if from.is_before(@to) { lit.push(AimRange { from, to: @to }) }
  lit
}

// Returns what two lists of ranges have in common. Each has to be in order, and together they have
// to span less than a half turn.
internal fn intersection(first: [AimRange], second: [AimRange]) -> List<AimRange> {
  var common = List<AimRange>(), i = 0, j = 0
  while i < first.size and j < second.size {
    from = if first[i].from.is_before(second[j].from) { second[j].from } else { first[i].from }
    first_ends_sooner = first[i].to.is_before(second[j].to)
    to = if first_ends_sooner { first[i].to } else { second[j].to }
    if from.is_before(to) { common.push(AimRange { from, to }) }
    if first_ends_sooner { i += 1 } else { j += 1 }
  }

  common
}
