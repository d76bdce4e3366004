// Facts of plane geometry that the claims' proofs use.

part of meaning

// Scaling two arrows scales their products.
internal proof fn products_scale(u: Arrow, m: Int, v: Arrow, n: Int) {
  claim dot(scaled(u, m), scaled(v, n)) == dot(u, v) * (m * n)
  claim cross(scaled(u, m), scaled(v, n)) == cross(u, v) * (m * n)
}

// The point is the average of a and b, with those weights on their numerators and denominators.
internal spec fn is_blend(point: Spot, a: Spot, a_weight: Int, b: Spot, b_weight: Int) -> Bool {
  total = a.weight * a_weight + b.weight * b_weight
  x = a.numerators.x * a_weight + b.numerators.x * b_weight
  y = a.numerators.y * a_weight + b.numerators.y * b_weight
  total > 0 and scaled(point.numerators, total) == scaled(Arrow { x, y }, point.weight)
}

internal proof fn blend_lies_between(
  point: Spot,
  a: Point,
  a_weight: Int,
  b: Point,
  b_weight: Int,
) {
  require a_weight >= 0, b_weight >= 0, is_blend(point, spot(a), a_weight, spot(b), b_weight)
  claim lies_on(point, Segment { from: a, to: b })

  spec total = weight(a) * a_weight + weight(b) * b_weight
  spec whole = gap(spot(a), spot(b))
  spec before = b_weight * point.weight
  spec after = a_weight * point.weight
  prove scaled(gap(spot(a), point), total) == scaled(whole, before)
  prove scaled(gap(point, spot(b)), total) == scaled(whole, after)
  multiples_agree(gap(spot(a), point), gap(point, spot(b)), total, whole, before, after)
}

proof fn multiples_agree(u: Arrow, v: Arrow, total: Int, whole: Arrow, m: Int, n: Int) {
  require total > 0, m >= 0, n >= 0
  require scaled(u, total) == scaled(whole, m), scaled(v, total) == scaled(whole, n)
  claim cross(u, v) == 0 and dot(u, v) >= 0

  products_scale(u, total, v, total)
  products_scale(whole, m, whole, n)
}

// What the signs of two parts say about the sign of their sum, whatever positive weights they have.
internal spec fn adds_up(sum: Int, a: Int, b: Int) -> Bool {
  a.sign() * b.sign() < 0 or sum.sign() == (a.sign() + b.sign()).sign()
}

internal proof fn weighted_sum(sum: Int, w: Int, a: Int, m: Int, b: Int, n: Int) {
  require w > 0, m > 0, n > 0, sum * w == a * m + b * n
  claim adds_up(sum, a, b)
}

// Measured along or across any arrow, the way from a to c is that from a to b and then from b to c.
internal proof fn gaps_add(n: Arrow, a: Spot, b: Spot, c: Spot) {
  claim adds_up(dot(n, gap(a, c)), dot(n, gap(a, b)), dot(n, gap(b, c)))
  claim adds_up(cross(n, gap(a, c)), cross(n, gap(a, b)), cross(n, gap(b, c)))

  weighted_sum(
    dot(n, gap(a, c)),
    b.weight,
    dot(n, gap(a, b)),
    c.weight,
    dot(n, gap(b, c)),
    a.weight,
  )
  weighted_sum(
    cross(n, gap(a, c)),
    b.weight,
    cross(n, gap(a, b)),
    c.weight,
    cross(n, gap(b, c)),
    a.weight,
  )
}

internal proof fn gap_reverses(n: Arrow, a: Spot, b: Spot) {
  claim dot(n, gap(a, b)) == -dot(n, gap(b, a))
  claim cross(n, gap(a, b)) == -cross(n, gap(b, a))
}

proof fn sign_of_product(a: Int, m: Int, b: Int, c: Int) {
  require m > 0, a * m == b * c
  claim a.sign() == b.sign() * c.sign()
}

// v is a multiple of u, which is positive if their dot product is.
internal proof fn parallel_signs(n: Arrow, u: Arrow, v: Arrow) {
  require cross(u, v) == 0, u.x != 0 or u.y != 0
  claim cross(n, v).sign() == cross(n, u).sign() * dot(u, v).sign()
  claim dot(n, v).sign() == dot(n, u).sign() * dot(u, v).sign()

  // This identity holds for any three arrows, and here its last term is zero.
  prove cross(n, v) * dot(u, u) == cross(n, u) * dot(u, v) + dot(n, u) * cross(u, v)

  // So the signs agree, since dot(u, u) is positive.
  sign_of_product(cross(n, v), dot(u, u), cross(n, u), dot(u, v))

  // The same goes for the dot product.
  sign_of_product(dot(n, v), dot(u, u), dot(n, u), dot(u, v))
}

// Measured along or across any arrow, a point of a segment is between its ends.
internal proof fn lies_between(n: Arrow, point: Spot, segment: Segment) {
  require lies_on(point, segment)

  spec before = gap(spot(segment.from), point)
  spec after = gap(point, spot(segment.to))
  claim cross(n, before).sign() * cross(n, after).sign() >= 0
  claim dot(n, before).sign() * dot(n, after).sign() >= 0

  if before.x != 0 or before.y != 0 { parallel_signs(n, before, after) }
}

internal proof fn is_end_or_inside(point: Spot, segment: Segment) {
  claim lies_on(point, segment) == (is_end(point, segment) or is_inside(point, segment))
  claim not (is_end(point, segment) and is_inside(point, segment))
}

internal proof fn is_inside_either_way(point: Spot, segment: Segment) {
  claim is_inside(point, segment)
    == is_inside(point, Segment { from: segment.to, to: segment.from })
}

internal proof fn is_in_line_either_way(segment: Segment) {
  spec reversed = Segment { from: segment.to, to: segment.from }
  claim every point: Spot {
    is_in_line_with(point, segment) == is_in_line_with(point, reversed)
  } by {
    gaps_add(step_of(segment), spot(segment.from), spot(segment.to), point)
  }
}

internal proof fn has_cross_or_dot(u: Arrow, v: Arrow) {
  claim (cross(u, v) == 0 and dot(u, v) == 0)
    == (u == Arrow { x: 0, y: 0 } or v == Arrow { x: 0, y: 0 })
}

// A segment along `n` has the points of its line that are between its ends, in the order of `n`.
internal proof fn is_in_order(n: Arrow, point: Spot, segment: Segment) {
  require n.x != 0 or n.y != 0, cross(n, step_of(segment)) == 0

  spec before = gap(spot(segment.from), point)
  spec after = gap(point, spot(segment.to))
  spec order = dot(n, before).sign() * dot(n, after).sign()
  claim lies_on(point, segment) == (cross(n, before) == 0 and order >= 0)
  claim is_inside(point, segment) == (cross(n, before) == 0 and order > 0)

  gaps_add(n, spot(segment.from), point, spot(segment.to))
  if lies_on(point, segment) { lies_between(n, point, segment) }
  if cross(n, before) == 0 { parallel_signs(before, n, after) }
}

internal proof fn is_on_its_line(point: Spot, segment: Segment) {
  require lies_on(point, segment)
  claim cross(step_of(segment), gap(spot(segment.from), point)) == 0

  prove cross(step_of(segment), gap(spot(segment.from), point)) * point.weight
    == -cross(gap(spot(segment.from), point), gap(point, spot(segment.to))) * weight(segment.from)
}

// If a ray's line cuts a wall, the wall's ends are on different sides of it, and the cut is ahead
// exactly if the ray is heading toward the wall's line.
internal proof fn cut_is_found(point: Spot, wall: Segment, ray: Ray) {
  require lies_on(point, wall), is_in_line(point, ray), not runs_along(ray, wall)

  spec d = heading(ray.direction)
  spec along = step_of(wall)
  claim cross(d, gap(spot(ray.origin), spot(wall.from))).sign()
    != cross(d, gap(spot(ray.origin), spot(wall.to))).sign()
  claim cross(along, d) != 0
  claim is_ahead(point, ray)
    == (cross(along, gap(spot(wall.from), spot(ray.origin))).sign() * cross(along, d).sign() < 0)

  lies_between(d, point, wall)
  gaps_add(d, spot(ray.origin), spot(wall.from), point)
  gaps_add(d, spot(ray.origin), point, spot(wall.to))
  gaps_add(d, spot(wall.from), point, spot(wall.to))
  is_on_its_line(point, wall)
  gaps_add(along, spot(wall.from), spot(ray.origin), point)
  parallel_signs(along, d, gap(spot(ray.origin), point))
  prove cross(along, d) == -cross(d, along)
}

internal proof fn cut_is_unique(a: Spot, b: Spot, wall: Segment, ray: Ray) {
  require lies_on(a, wall), is_in_line(a, ray), lies_on(b, wall), is_in_line(b, ray)
  require not runs_along(ray, wall)
  claim not comes_before(a, b, ray)

  spec along = step_of(wall)
  cut_is_found(a, wall, ray)
  is_on_its_line(a, wall)
  is_on_its_line(b, wall)
  gaps_add(along, spot(wall.from), a, b)
  gaps_add(heading(ray.direction), spot(ray.origin), a, b)
  parallel_signs(along, heading(ray.direction), gap(a, b))
}

// A ball that runs along a wall only has that wall's ends in its way.
internal proof fn meets_only_ends(ray: Ray, wall: Segment) {
  require runs_along(ray, wall)

  spec from = spot(wall.from)
  spec to = spot(wall.to)
  claim if not is_ahead(from, ray) and not is_ahead(to, ray) { is_reached_first(none, wall, ray) }
  claim if not (is_ahead(to, ray) and comes_before(to, from, ray)) {
    is_reached_first(wall.from, wall, ray)
  }

  claim if not (is_ahead(from, ray) and comes_before(from, to, ray)) {
    is_reached_first(wall.to, wall, ray)
  }

  prove every place: Spot {
    if is_in_the_way(place, wall, ray) {
      is_level(place, from, wall, ray) or is_level(place, to, wall, ray)
    }
  } by {
    // It's level with whichever end it's at.
    if coincide(from, place) {
      stays_level(place, from, wall, ray)
    } else {
      stays_level(place, to, wall, ray)
    }
  }
}

// The two are on the same side of the ray's origin, and of each end of the wall.
spec fn is_level(a: Spot, b: Spot, wall: Segment, ray: Ray) -> Bool {
  comes_before(spot(ray.origin), a, ray) == comes_before(spot(ray.origin), b, ray)
    and comes_before(a, spot(wall.from), ray) == comes_before(b, spot(wall.from), ray)
    and comes_before(a, spot(wall.to), ray) == comes_before(b, spot(wall.to), ray)
}

proof fn stays_level(a: Spot, b: Spot, wall: Segment, ray: Ray) {
  require dot(heading(ray.direction), gap(a, b)) == 0
  claim is_level(a, b, wall, ray)

  gaps_add(heading(ray.direction), spot(ray.origin), a, b)
  gaps_add(heading(ray.direction), a, b, spot(wall.from))
  gaps_add(heading(ray.direction), a, b, spot(wall.to))
}

internal proof fn nearer_is_reached_first(near: Point, far: Point, wall: Segment, ray: Ray) {
  require is_reached_first(far, wall, ray), not comes_before(spot(far), spot(near), ray)
  claim is_reached_first(near, wall, ray)

  prove every place: Spot {
    if is_in_the_way(place, wall, ray) { not comes_before(place, spot(near), ray) }
  } by {
    gaps_add(heading(ray.direction), place, spot(far), spot(near))
  }
}

internal proof fn earlier_is_clear(near: Point, far: Point, wall: Segment, ray: Ray) {
  require is_reached_first(far, wall, ray), comes_before(spot(near), spot(far), ray)
  claim is_clear_of(near, wall, ray)

  prove every place: Spot {
    if is_in_the_way(place, wall, ray) { comes_before(spot(near), place, ray) }
  } by {
    gap_reverses(heading(ray.direction), place, spot(far))
    gaps_add(heading(ray.direction), spot(near), spot(far), place)
  }
}

// What's in a ball's way is also in the way of one that's following it.
internal proof fn stays_in_the_way(point: Spot, wall: Segment, leader: Ray, follower: Ray) {
  require same_way(heading(follower.direction), heading(leader.direction))
  require is_on_course(spot(leader.origin), follower), is_in_the_way(point, wall, leader)
  claim is_in_the_way(point, wall, follower)

  same_course(point, leader, follower)
  same_course(spot(wall.from), leader, follower)
  same_course(spot(wall.to), leader, follower)
}

proof fn same_course(point: Spot, leader: Ray, follower: Ray) {
  spec d = heading(follower.direction)

  require same_way(d, heading(leader.direction)), is_on_course(spot(leader.origin), follower)

  claim is_in_line(point, follower) == is_in_line(point, leader)
  claim if is_ahead(point, leader) { is_ahead(point, follower) }

  same_way_signs(gap(spot(leader.origin), point), d, heading(leader.direction))
  gaps_add(d, spot(follower.origin), spot(leader.origin), point)
  gap_reverses(d, spot(follower.origin), spot(leader.origin))
}

// Arrows that point the same way have any other on the same side.
internal proof fn same_way_signs(n: Arrow, u: Arrow, v: Arrow) {
  require same_way(u, v)
  claim cross(u, n).sign() == cross(v, n).sign() and cross(n, u).sign() == cross(n, v).sign()
  claim dot(u, n).sign() == dot(v, n).sign()

  parallel_signs(n, u, v)
}

internal proof fn parts_give_angle(v: Arrow, parts: Arrow, built: Arrow, factor: Int) {
  require factor > 0, built.x != 0 or built.y != 0, scaled(built, factor) == assembled(v, parts)

  spec seen = Arrow { x: dot(v, built), y: cross(v, built) }
  claim cross(parts, seen) == 0 and dot(parts, seen) > 0
}

internal proof fn larger_has_more_bits(a: Int, b: Int) {
  claim big.bit_size(max(a, b)) == max(big.bit_size(a), big.bit_size(b))
}

internal proof fn turns_one_way(a: Direction, b: Direction) {
  about turns_left(a, b)
  claim not (turns_left(a, b) and turns_left(b, a))
}
