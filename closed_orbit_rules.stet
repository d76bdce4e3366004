// The terms that the claims on `closed_orbits` and `cycles` use.

part of room

// These hits are one whole period, by the rules that `trace` is proved to follow.
spec fn Room.is_period(self, start: Ray, hits: [Hit]) -> Bool {
  hits.size > 0
    and @is_path(start, hits)
    and @is_under_way(start, hits, hits.size)
    and @comes_back(ray_before(start, hits, hits.size), start)
    and @is_first_round(start, hits)
}

// The cycle is some whole number of the start's periods, each of which ends just as it began.
spec fn Room.plays(self, start: Ray, cycle: [Int]) -> Bool {
  any hits: List<Hit> {
    @is_period(start, hits)
      and hits[hits.size - 1].leaving == start
      and cycle.size % hits.size == 0
      and every i, wall in cycle { hits[i % hits.size].wall == wall }
  }
}

// Some orbit has just these walls as its period.
spec fn Room.can_close_after(self, cycle: [Int]) -> Bool {
  any start: Ray {
    any hits: List<Hit> {
      @is_period(start, hits) and hits.size == cycle.size and begins_with(hits, cycle, cycle.size)
    }
  }
}

// The first is shorter, or is as long and has the lower wall at the first place where they differ.
spec fn is_listed_before(a: [Int], b: [Int]) -> Bool {
  if a.size != b.size { return a.size < b.size }
  any place in 0..a.size {
    a[place] < b[place] and every i in 0..place { a[i] == b[i] }
  }
}

spec fn are_listed_in_order(cycles: [List<Int>]) -> Bool {
  every j in 0..cycles.size {
    every i in 0..j { is_listed_before(cycles[i], cycles[j]) }
  }
}

spec fn is_first_rotation(cycle: [Int]) -> Bool {
  every shift in 0..cycle.size { not is_listed_before(rotated(cycle, shift), cycle) }
}

spec fn rotated(cycle: [Int], shift: Int) -> [Int] {
  if 0 <= shift <= cycle.size { cycle[shift..] + cycle[..shift] } else { cycle }
}
