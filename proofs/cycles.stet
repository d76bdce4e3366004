// Why the search lists cycles in order, each in its first rotation.

part of room

// The routes all have that many walls, and are in order.
spec fn Room.are_routes(self, routes: [Route], size: Int) -> Bool {
  (every route in routes { @is_route(route, size) }) and every j in 0..routes.size {
    every i in 0..j { is_listed_before(routes[i].walls, routes[j].walls) }
  }
}

spec fn Room.is_route(self, route: Route, size: Int) -> Bool {
  route.walls.size == size
    and @has_walls(route.walls)
    and has_beat(route.walls, route.beat)
    and route.unfolding.placement.map().is_proper()
}

spec fn extends(longer: [Int], walls: [Int]) -> Bool {
  longer.size == walls.size + 1 and every i, wall in walls { longer[i] == wall }
}

proof fn extending_keeps_order(a: [Int], b: [Int], longer_a: [Int], longer_b: [Int]) {
  require a.size == b.size, is_listed_before(a, b), extends(longer_a, a), extends(longer_b, b)
  claim is_listed_before(longer_a, longer_b)
}

// The walls repeat with that beat, and would come later if they began anywhere else within it.
spec fn has_beat(walls: [Int], beat: Int) -> Bool {
  (if walls.size == 0 { beat == 0 } else { 1 <= beat <= walls.size })
    and (every i in beat..walls.size { walls[i] == walls[i - beat] })
    and every shift in 1..beat { rises_from(walls, shift) }
}

spec fn rises_from(walls: [Int], shift: Int) -> Bool {
  any place in 0..walls.size { rises_at(walls, shift, place) }
}

// Read from `shift` on, the walls first differ from their beginning at that place, and are higher.
spec fn rises_at(walls: [Int], shift: Int, place: Int) -> Bool {
  0 <= shift
    and 0 <= place < walls.size - shift
    and walls[place] < walls[shift + place]
    and every i in 0..place { walls[i] == walls[shift + i] }
}

proof fn finds_next_beat(walls: [Int], beat: Int, longer: [Int]) {
  require walls.size > 0, has_beat(walls, beat), extends(longer, walls)
  require longer[walls.size] >= walls[walls.size - beat]
  claim has_beat(
    longer,
    if longer[walls.size] == walls[walls.size - beat] { beat } else { longer.size },
  )

  if longer[walls.size] > walls[walls.size - beat] {
    prove every shift in 1..longer.size { rises_from(longer, shift) } by {
      rises_off_beat(walls, beat, longer, shift)
    }
  }
}

proof fn rises_off_beat(walls: [Int], beat: Int, longer: [Int], shift: Int) {
  require walls.size > 0, has_beat(walls, beat), extends(longer, walls), 1 <= shift <= walls.size
  require longer[walls.size] > walls[walls.size - beat]
  claim rises_from(longer, shift)
  decreases shift

  // It rises where it does from a beat earlier, or else at the new wall.
  if shift > beat { rises_off_beat(walls, beat, longer, shift - beat) }
}

proof fn whole_beats_come_first(walls: [Int], beat: Int) {
  require has_beat(walls, beat), walls.size == beat or walls.size == 2 * beat
  claim is_first_rotation(walls)

  prove every shift in 0..walls.size { not is_listed_before(rotated(walls, shift), walls) } by {
    // A rotation from the second beat is the same as one from the first.
    if shift >= beat {
      rising_comes_later(walls, shift - beat, rotated(walls, shift))
    }
  }
}

proof fn rising_comes_later(walls: [Int], shift: Int, rotation: [Int]) {
  require 0 <= shift <= walls.size,
    shift == 0 or rises_from(walls, shift),
    rotation.size == walls.size
  require every i in 0..walls.size - shift { rotation[i] == walls[shift + i] }
  claim not is_listed_before(rotation, walls)
}
