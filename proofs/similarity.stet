// What a similarity keeps.

part of meaning

// a * m == b * n, for both of the arrows' numbers.
spec fn balance(a: Arrow, m: Int, b: Arrow, n: Int) -> Bool { scaled(a, m) == scaled(b, n) }

proof fn gap_through(o: Spot, a: Spot, b: Spot) {
  claim scaled(gap(a, b), o.weight)
    == sum(scaled(gap(o, b), a.weight), scaled(gap(o, a), -b.weight))
}

proof fn Similarity.is_linear(self, u: Arrow, m: Int, v: Arrow, n: Int) {
  claim @turned(sum(scaled(u, m), scaled(v, n)))
    == sum(scaled(@turned(u), m), scaled(@turned(v), n))

  cases @is_mirrored
}

proof fn Similarity.scales(self, u: Arrow, m: Int) {
  claim @turned(scaled(u, m)) == scaled(@turned(u), m)

  cases @is_mirrored
}

// The way between two images is the turned way between the points.
proof fn Similarity.turns_gap_exactly(self, a: Spot, a_image: Spot, b: Spot, b_image: Spot) {
  require @maps(a, a_image), @maps(b, b_image)
  claim balance(
    gap(a_image, b_image),
    @scale * @to.weight * a.weight * b.weight,
    @turned(gap(a, b)),
    @from.weight * a_image.weight * b_image.weight,
  )

  unfold @maps(a, a_image)
  unfold @maps(b, b_image)
  gap_through(@to, a_image, b_image)
  gap_through(@from, a, b)
  @scales(gap(a, b), @from.weight)
  @is_linear(gap(@from, b), a.weight, gap(@from, a), -b.weight)
  spec (p, q, r) = (gap(@to, a_image), gap(@to, b_image), gap(a_image, b_image))
  spec (u, v, w) = (@turned(gap(@from, a)), @turned(gap(@from, b)), @turned(gap(a, b)))
  differences_balance(self, a, a_image, b, b_image, p.x, q.x, r.x, u.x, v.x, w.x)
  differences_balance(self, a, a_image, b, b_image, p.y, q.y, r.y, u.y, v.y, w.y)
}

proof fn differences_balance(
  map: Similarity,
  a: Spot,
  a_image: Spot,
  b: Spot,
  b_image: Spot,
  p: Int,
  q: Int,
  r: Int,
  u: Int,
  v: Int,
  w: Int,
) {
  require p * (map.scale * a.weight) == u * a_image.weight,
    q * (map.scale * b.weight) == v * b_image.weight
  require r * map.to.weight == q * a_image.weight - p * b_image.weight
  require w * map.from.weight == v * a.weight - u * b.weight
  claim r * (map.scale * map.to.weight * a.weight * b.weight)
    == w * (map.from.weight * a_image.weight * b_image.weight)
}

internal proof fn laying_fits(source: Segment, target: Segment, is_mirrored: Bool) {
  spec map = laying(source, target, is_mirrored)
  claim map.maps_wall(source, target)

  laying_turns(source, target, is_mirrored, step_of(source))
  prove map.turned(step_of(source))
    == scaled(step_of(target), dot(step_of(source), step_of(source)) * weight(source.to))
  unfold map.maps(spot(source.from), spot(target.from))
  unfold map.maps(spot(source.to), spot(target.to))
}

// An arrow's parts along and across u, times u's length.
internal spec fn parts_of(arrow: Arrow, u: Arrow) -> Arrow {
  Arrow { x: dot(u, arrow), y: cross(u, arrow) }
}

internal proof fn laying_turns(source: Segment, target: Segment, is_mirrored: Bool, u: Arrow) {
  claim laying(source, target, is_mirrored).turned(u) == scaled(
    assembled(step_of(target), flipped(parts_of(u, step_of(source)), is_mirrored)),
    weight(source.to),
  )

  turns_regroup(step_of(source), step_of(target), weight(source.to), is_mirrored, u)
}

proof fn turns_regroup(source: Arrow, target: Arrow, factor: Int, is_mirrored: Bool, u: Arrow) {
  claim assembled(
    scaled(assembled(target, flipped(source, not is_mirrored)), factor),
    flipped(u, is_mirrored),
  ) == scaled(assembled(target, flipped(parts_of(u, source), is_mirrored)), factor)

  cases is_mirrored
}

internal proof fn divides_at_its_share(point: Point, segment: Segment) {
  spec u = step_of(segment)

  require lies_on(spot(point), segment), dot(u, u) > 0

  claim divides(spot(point), segment, share(point, segment).x, share(point, segment).y)

  is_on_its_line(spot(point), segment)
  projects(u, gap(spot(segment.from), spot(point)), weight(point), weight(segment.to))
}

proof fn projects(u: Arrow, v: Arrow, m: Int, n: Int) {
  require cross(u, v) == 0
  claim balance(v, dot(u, u) * m * n, u, dot(u, v) * n * m)

  prove v.x * dot(u, u) == u.x * dot(u, v) - u.y * cross(u, v)
  prove v.y * dot(u, u) == u.y * dot(u, v) + u.x * cross(u, v)
}

internal proof fn Similarity.keeps_share(
  self,
  wall: Segment,
  wall_image: Segment,
  point: Spot,
  image: Spot,
  m: Int,
  n: Int,
) {
  require @scale > 0, @maps_wall(wall, wall_image), @maps(point, image), divides(point, wall, m, n)
  claim divides(image, wall_image, m, n)

  spec (from, to) = (spot(wall.from), spot(wall.to))
  spec (from_image, to_image) = (spot(wall_image.from), spot(wall_image.to))
  @turns_gap_exactly(from, from_image, point, image)
  @turns_gap_exactly(from, from_image, to, to_image)
  @scales(gap(from, point), n * to.weight)
  @scales(gap(from, to), m * point.weight)
  spec (p, q) = (gap(from_image, image), gap(from_image, to_image))
  spec (u, v) = (@turned(gap(from, point)), @turned(gap(from, to)))
  spec (k, l) = (@scale * @to.weight * from.weight, @from.weight * from_image.weight)
  shares_balance(point, image, to, to_image, k, l, m, n, p.x, q.x, u.x, v.x)
  shares_balance(point, image, to, to_image, k, l, m, n, p.y, q.y, u.y, v.y)
}

proof fn shares_balance(
  a: Spot,
  a_image: Spot,
  b: Spot,
  b_image: Spot,
  k: Int,
  l: Int,
  m: Int,
  n: Int,
  p: Int,
  q: Int,
  u: Int,
  v: Int,
) {
  require k > 0,
    p * (k * a.weight) == u * (l * a_image.weight),
    q * (k * b.weight) == v * (l * b_image.weight)
  require u * (n * b.weight) == v * (m * a.weight)
  claim p * (n * b_image.weight) == q * (m * a_image.weight)

  prove p * (n * b_image.weight) * (k * a.weight * b.weight)
    == u * (n * b.weight) * (l * a_image.weight * b_image.weight)
  prove q * (m * a_image.weight) * (k * a.weight * b.weight)
    == v * (m * a.weight) * (l * a_image.weight * b_image.weight)

  cancel(p * (n * b_image.weight), q * (m * a_image.weight), k * a.weight * b.weight)
}

internal proof fn cancel(a: Int, b: Int, factor: Int) {
  require factor > 0, a * factor == b * factor
  claim a == b
}

// The point is `base` + offset / (divisor * base.weight).
internal proof fn is_offset(point: Spot, base: Spot, offset: Arrow, divisor: Int) {
  require balance(
    point.numerators,
    base.weight * divisor,
    sum(scaled(base.numerators, divisor), offset),
    point.weight,
  )
  claim balance(gap(base, point), divisor, offset, point.weight)
}

// The two point the same way, or are both zero.
internal spec fn is_multiple(u: Arrow, v: Arrow) -> Bool {
  same_way(u, v) or (u == Arrow { x: 0, y: 0 } and v == Arrow { x: 0, y: 0 })
}

proof fn balanced_is_multiple(u: Arrow, m: Int, v: Arrow, n: Int) {
  require m > 0, n > 0, balance(u, m, v, n)
  claim is_multiple(v, u)

  products_scale(v, 1, u, m)
  products_scale(v, 1, v, n)
  if v != Arrow { x: 0, y: 0 } { has_square(v) }
}

internal proof fn has_square(u: Arrow) {
  claim (dot(u, u) > 0) == (u != Arrow { x: 0, y: 0 }) and dot(u, u) >= 0
}

// The map takes the way that u points to the way that `image` does.
internal spec fn Similarity.turns(self, u: Arrow, image: Arrow) -> Bool {
  is_multiple(@turned(u), image)
}

internal proof fn Similarity.turns_gap(self, a: Spot, a_image: Spot, b: Spot, b_image: Spot) {
  require @is_proper(), @maps(a, a_image), @maps(b, b_image)
  claim @turns(gap(a, b), gap(a_image, b_image))
  claim coincide(a, b) == coincide(a_image, b_image)

  @turns_gap_exactly(a, a_image, b, b_image)
  balanced_is_multiple(
    gap(a_image, b_image),
    @scale * @to.weight * a.weight * b.weight,
    @turned(gap(a, b)),
    @from.weight * a_image.weight * b_image.weight,
  )
  @keeps_signs(gap(a, b), gap(a_image, b_image), gap(a, b), gap(a_image, b_image))
  has_square(gap(a, b))
  has_square(gap(a_image, b_image))
}

proof fn Similarity.scales_products(self, u: Arrow, v: Arrow) {
  claim parts_of(@turned(v), @turned(u))
    == scaled(flipped(parts_of(v, u), @is_mirrored), dot(@rotor, @rotor))

  cases @is_mirrored
}

proof fn multiples_keep_signs(a: Arrow, u: Arrow, b: Arrow, v: Arrow) {
  require is_multiple(a, u), is_multiple(b, v)
  claim dot(a, b).sign() == dot(u, v).sign() and cross(a, b).sign() == cross(u, v).sign()

  if same_way(a, u) and same_way(b, v) {
    same_way_signs(b, a, u)
    same_way_signs(u, b, v)
  }
}

// Arrows that are parallel stay so, and an acute, right or obtuse angle stays that.
internal proof fn Similarity.keeps_signs(self, u: Arrow, u_image: Arrow, v: Arrow, v_image: Arrow) {
  require @is_proper(), @turns(u, u_image), @turns(v, v_image)
  claim dot(u, v).sign() == dot(u_image, v_image).sign()
  claim (cross(u, v) == 0) == (cross(u_image, v_image) == 0)

  has_square(@rotor)
  @scales_products(u, v)
  multiples_keep_signs(@turned(u), u_image, @turned(v), v_image)
}

internal proof fn laying_is_proper(source: Segment, target: Segment, is_mirrored: Bool) {
  require has_length(source), has_length(target)
  claim laying(source, target, is_mirrored).is_proper()

  spec u = flipped(step_of(source), not is_mirrored)
  has_square(step_of(source))
  product_is_not_zero(step_of(target), u)
}

proof fn product_is_not_zero(u: Arrow, v: Arrow) {
  require u != Arrow { x: 0, y: 0 }, v != Arrow { x: 0, y: 0 }
  claim assembled(u, v) != Arrow { x: 0, y: 0 }

  has_cross_or_dot(flipped(u, true), v)
}

internal proof fn Similarity.image_is_unique(self, point: Spot, a: Spot, b: Spot) {
  require @is_proper(), @maps(point, a), @maps(point, b)
  claim coincide(a, b)

  @turns_gap(point, a, point, b)
}

internal proof fn laying_is_identity(segment: Segment) {
  require has_length(segment)
  claim laying(segment, segment, false).is_identity()

  has_square(step_of(segment))
}

internal proof fn Similarity.leaves_alone(self, point: Spot, u: Arrow) {
  require @is_identity()
  claim @maps(point, point) and @turns(u, u)

  unfold @maps(point, point)
  balanced_is_multiple(u, @scale, @turned(u), 1)
}

// It doesn't matter what numbers an image is written in.
internal proof fn Similarity.maps_alike(self, point: Spot, a: Spot, b: Spot) {
  require @maps(point, a), coincide(a, b)
  claim @maps(point, b)

  unfold @maps(point, a)
  unfold @maps(point, b)
  gap_through(@to, a, b)
  spec (u, k) = (@turned(gap(@from, point)), @scale * point.weight)
  rescale(gap(@to, a).x, a.weight, gap(@to, b).x, b.weight, u.x, k)
  rescale(gap(@to, a).y, a.weight, gap(@to, b).y, b.weight, u.y, k)
}

proof fn rescale(a: Int, m: Int, b: Int, n: Int, u: Int, k: Int) {
  require m > 0, b * m == a * n, a * k == u * m
  claim b * k == u * n

  cancel(b * k, u * n, m)
}
