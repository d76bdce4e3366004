type Slope = Int where -4 <= it <= 4

fn slope(rise: Int, run: Int = 1) -> Direction { Direction(run, rise) }

fn range(from: Int, to: Int) -> AimRange { AimRange { from: slope(from), to: slope(to) } }

fn lit_between(shadows: [(Slope, Slope)]) -> List<AimRange> {
  range(-4, 4)
    .without(shadows.map(((a, b)) => Shadow { from: slope(min(a, b)), to: slope(max(a, b)) }))
}

fn is_lit(shadows: [(Slope, Slope)], halves: Int) -> Bool {
  -8 < halves < 8 and not shadows.any(((a, b)) => 2 * min(a, b) <= halves <= 2 * max(a, b))
}

test "a range leaves out its edges, and the directions opposite to it" {
  expect range(0, 2).has(slope(1))
  expect not range(0, 2).has(each(slope(0), slope(2), slope(3), slope(-1, -1)))
}

expect lit_between([]) == [range(-4, 4)]
expect lit_between([(1, 1)]) == [range(-4, 1), range(1, 4)]
expect lit_between([(2, 4), (-3, 0), (-2, -1)]) == [range(-4, -3), range(0, 2)]
expect lit_between([(0, 4), (-4, 0)]).is_empty()

test "a direction is in one range if neither list shades it, and otherwise in none" (
  first: List<(Slope, Slope)>,
  second: List<(Slope, Slope)>,
) {
  common = intersection(lit_between(first), lit_between(second))
  for halves in -9..=9 {
    expected = if is_lit(first, halves) and is_lit(second, halves) { 1 } else { 0 }
    expect common.count(part => part.has(slope(halves, 2))) == expected
  }
}

expect range(-1, 1).simplest() == Direction(1, 0)
expect range(0, 1).simplest() == Direction(2, 1)

expect AimRange { from: slope(314_159, 100_000), to: slope(314_160, 100_000) }.simplest()
  == Direction(113, 355)

test "the simplest aim of a very thin range is found in a few steps" {
  huge = Integer.from_int(1).shl(4000)
  one = Integer.from_int(1)
  thin = AimRange { from: Direction(1, 0), to: Direction.of(huge, one) }
  expect thin.simplest() == Direction.of(huge.add_int(1), one)
}

test "no aim in a range has smaller numbers than its simplest" {
  var directions = Set<Direction>()
  for x in -6..=6 {
    for y in -6..=6 {
      if (x, y) != (0, 0) { directions.add(Direction(x, y)) }
    }
  }

  edges = directions.filter(direction => size_of(direction) <= 4)
  for from in edges {
    for to in edges.filter(edge => from.is_before(edge)) {
      aims = AimRange { from, to }
      best = aims.simplest()
      expect aims.has(best)
      expect not directions.any(other => aims.has(other) and size_of(other) < size_of(best))
    }
  }
}

fn size_of(direction: Direction) -> Int {
  direction.x().abs().add(direction.y().abs()).to_int() else panic("the test's numbers are small")
}

// Neighboring Fibonacci numbers make the longest descent for their size.
test "the simplest aim is found quickly even if each step of the descent gains little" {
  var a = Integer.from_int(1), b = Integer.from_int(1)
  for _ in 0..100_000 { (a, b) = (b, a.add(b)) }
  c = a.add(b)
  thin = AimRange { from: Direction.of(a, b), to: Direction.of(b, c) }
  expect thin.simplest() == Direction.of(c, b.add(c))
}
