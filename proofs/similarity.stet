// What a similarity keeps.

part of meaning

// a * m == b * n, for both of the arrows' numbers.
spec fn balance(a: Arrow, m: Int, b: Arrow, n: Int) -> Bool { scaled(a, m) == scaled(b, n) }

proof fn gap_through(o: Spot, a: Spot, b: Spot) {
  claim scaled(gap(a, b), o.weight)
    == sum(scaled(gap(o, b), a.weight), scaled(gap(o, a), -b.weight))
}

proof fn Similarity.is_linear(self, u: Arrow, m: Int, v: Arrow, n: Int) {
  claim @turned(sum(scaled(u, m), scaled(v, n)))
    == sum(scaled(@turned(u), m), scaled(@turned(v), n))
}

proof fn Similarity.scales(self, u: Arrow, m: Int) {
  claim @turned(scaled(u, m)) == scaled(@turned(u), m)
}

// The way between two images is the turned way between the points.
proof fn Similarity.turns_gap_exactly(self, a: Spot, a_image: Spot, b: Spot, b_image: Spot) {
  require @maps(a, a_image), @maps(b, b_image)
  claim balance(
    gap(a_image, b_image),
    @scale * @to.weight * a.weight * b.weight,
    @turned(gap(a, b)),
    @from.weight * a_image.weight * b_image.weight,
  )

  gap_through(@from, a, b)
  @scales(gap(a, b), @from.weight)
  @is_linear(gap(@from, b), a.weight, gap(@from, a), -b.weight)
  spec (p, q, r) = (gap(@to, a_image), gap(@to, b_image), gap(a_image, b_image))
  spec (u, v, w) = (@turned(gap(@from, a)), @turned(gap(@from, b)), @turned(gap(a, b)))
  differences_balance(self, a, a_image, b, b_image, p.x, q.x, r.x, u.x, v.x, w.x)
  differences_balance(self, a, a_image, b, b_image, p.y, q.y, r.y, u.y, v.y, w.y)
}

proof fn differences_balance(
  map: Similarity,
  a: Spot,
  a_image: Spot,
  b: Spot,
  b_image: Spot,
  p: Int,
  q: Int,
  r: Int,
  u: Int,
  v: Int,
  w: Int,
) {
  require p * (map.scale * a.weight) == u * a_image.weight,
    q * (map.scale * b.weight) == v * b_image.weight
  require r * map.to.weight == q * a_image.weight - p * b_image.weight
  require w * map.from.weight == v * a.weight - u * b.weight
  claim r * (map.scale * map.to.weight * a.weight * b.weight)
    == w * (map.from.weight * a_image.weight * b_image.weight)
}

internal proof fn laying_fits(source: Segment, target: Segment, is_mirrored: Bool) {
  spec map = laying(source, target, is_mirrored)
  claim map.maps_wall(source, target)

  laying_turns(source, target, is_mirrored, step_of(source))
  prove map.turned(step_of(source))
    == scaled(step_of(target), dot(step_of(source), step_of(source)) * weight(source.to))
}

// An arrow's parts along and across u, times u's length.
internal spec fn parts_of(arrow: Arrow, u: Arrow) -> Arrow {
  Arrow { x: dot(u, arrow), y: cross(u, arrow) }
}

internal proof fn laying_turns(source: Segment, target: Segment, is_mirrored: Bool, u: Arrow) {
  claim laying(source, target, is_mirrored).turned(u) == scaled(
    assembled(step_of(target), flipped(parts_of(u, step_of(source)), is_mirrored)),
    weight(source.to),
  )

  turns_regroup(step_of(source), step_of(target), weight(source.to), is_mirrored, u)
}

proof fn turns_regroup(source: Arrow, target: Arrow, factor: Int, is_mirrored: Bool, u: Arrow) {
  claim assembled(
    scaled(assembled(target, flipped(source, not is_mirrored)), factor),
    flipped(u, is_mirrored),
  ) == scaled(assembled(target, flipped(parts_of(u, source), is_mirrored)), factor)
}

internal proof fn divides_at_its_share(point: Point, segment: Segment) {
  spec u = step_of(segment)

  require lies_on(spot(point), segment), dot(u, u) > 0

  claim divides(spot(point), segment, share(point, segment).x, share(point, segment).y)

  is_on_its_line(spot(point), segment)
  projects(u, gap(spot(segment.from), spot(point)), weight(point), weight(segment.to))
}

proof fn projects(u: Arrow, v: Arrow, m: Int, n: Int) {
  require cross(u, v) == 0
  claim balance(v, dot(u, u) * m * n, u, dot(u, v) * n * m)
}

internal proof fn Similarity.keeps_share(
  self,
  wall: Segment,
  wall_image: Segment,
  point: Spot,
  image: Spot,
  m: Int,
  n: Int,
) {
  require @scale > 0, @maps_wall(wall, wall_image), @maps(point, image), divides(point, wall, m, n)
  claim divides(image, wall_image, m, n)

  spec (from, to) = (spot(wall.from), spot(wall.to))
  spec (from_image, to_image) = (spot(wall_image.from), spot(wall_image.to))
  @turns_gap_exactly(from, from_image, point, image)
  @turns_gap_exactly(from, from_image, to, to_image)
  @scales(gap(from, point), n * to.weight)
  @scales(gap(from, to), m * point.weight)
  spec (p, q) = (gap(from_image, image), gap(from_image, to_image))
  spec (u, v) = (@turned(gap(from, point)), @turned(gap(from, to)))
  spec (k, l) = (@scale * @to.weight * from.weight, @from.weight * from_image.weight)
  shares_balance(point, image, to, to_image, k, l, m, n, p.x, q.x, u.x, v.x)
  shares_balance(point, image, to, to_image, k, l, m, n, p.y, q.y, u.y, v.y)
}

proof fn shares_balance(
  a: Spot,
  a_image: Spot,
  b: Spot,
  b_image: Spot,
  k: Int,
  l: Int,
  m: Int,
  n: Int,
  p: Int,
  q: Int,
  u: Int,
  v: Int,
) {
  require k > 0,
    p * (k * a.weight) == u * (l * a_image.weight),
    q * (k * b.weight) == v * (l * b_image.weight)
  require u * (n * b.weight) == v * (m * a.weight)
  claim p * (n * b_image.weight) == q * (m * a_image.weight)

  cancel(p * (n * b_image.weight), q * (m * a_image.weight), k * a.weight * b.weight)
}

internal proof fn cancel(a: Int, b: Int, factor: Int) {
  require factor > 0, a * factor == b * factor
  claim a == b
}

// The point is `base` + offset / (divisor * base.weight).
internal proof fn is_offset(point: Spot, base: Spot, offset: Arrow, divisor: Int) {
  require balance(
    point.numerators,
    base.weight * divisor,
    sum(scaled(base.numerators, divisor), offset),
    point.weight,
  )
  claim balance(gap(base, point), divisor, offset, point.weight)
}

// The two point the same way, or are both zero.
internal spec fn is_multiple(u: Arrow, v: Arrow) -> Bool {
  same_way(u, v) or (u == Arrow { x: 0, y: 0 } and v == Arrow { x: 0, y: 0 })
}

proof fn balanced_is_multiple(u: Arrow, m: Int, v: Arrow, n: Int) {
  require m > 0, n > 0, balance(u, m, v, n)
  claim is_multiple(v, u)

  products_scale(v, 1, u, m)
  products_scale(v, 1, v, n)
}

internal proof fn has_square(u: Arrow) {
  claim (dot(u, u) > 0) == (u != Arrow { x: 0, y: 0 }) and dot(u, u) >= 0
}

// The map takes the way that u points to the way that `image` does.
internal spec fn Similarity.turns(self, u: Arrow, image: Arrow) -> Bool {
  is_multiple(@turned(u), image)
}

internal proof fn Similarity.turns_gap(self, a: Spot, a_image: Spot, b: Spot, b_image: Spot) {
  require @is_proper(), @maps(a, a_image), @maps(b, b_image)
  claim @turns(gap(a, b), gap(a_image, b_image))
  claim coincide(a, b) == coincide(a_image, b_image)

  @turns_gap_exactly(a, a_image, b, b_image)
  balanced_is_multiple(
    gap(a_image, b_image),
    @scale * @to.weight * a.weight * b.weight,
    @turned(gap(a, b)),
    @from.weight * a_image.weight * b_image.weight,
  )
  @keeps_signs(gap(a, b), gap(a_image, b_image), gap(a, b), gap(a_image, b_image))
  has_square(gap(a_image, b_image))
}

proof fn Similarity.scales_products(self, u: Arrow, v: Arrow) {
  claim parts_of(@turned(v), @turned(u))
    == scaled(flipped(parts_of(v, u), @is_mirrored), dot(@rotor, @rotor))
}

proof fn multiples_keep_signs(a: Arrow, u: Arrow, b: Arrow, v: Arrow) {
  require is_multiple(a, u), is_multiple(b, v)
  claim dot(a, b).sign() == dot(u, v).sign() and cross(a, b).sign() == cross(u, v).sign()

  if same_way(a, u) and same_way(b, v) {
    same_way_signs(b, a, u)
    same_way_signs(u, b, v)
  }
}

// Arrows that are parallel stay so, and an acute, right or obtuse angle stays that.
internal proof fn Similarity.keeps_signs(self, u: Arrow, u_image: Arrow, v: Arrow, v_image: Arrow) {
  require @is_proper(), @turns(u, u_image), @turns(v, v_image)
  claim dot(u, v).sign() == dot(u_image, v_image).sign()
  claim (cross(u, v) == 0) == (cross(u_image, v_image) == 0)

  has_square(@rotor)
  @scales_products(u, v)
  multiples_keep_signs(@turned(u), u_image, @turned(v), v_image)
}

internal proof fn laying_is_proper(source: Segment, target: Segment, is_mirrored: Bool) {
  require has_length(source), has_length(target)
  claim laying(source, target, is_mirrored).is_proper()

  spec u = flipped(step_of(source), not is_mirrored)
  product_is_not_zero(step_of(target), u)
}

proof fn product_is_not_zero(u: Arrow, v: Arrow) {
  require u != Arrow { x: 0, y: 0 }, v != Arrow { x: 0, y: 0 }
  claim assembled(u, v) != Arrow { x: 0, y: 0 }
}

internal proof fn Similarity.image_is_unique(self, point: Spot, a: Spot, b: Spot) {
  require @is_proper(), @maps(point, a), @maps(point, b)
  claim coincide(a, b)

  @turns_gap(point, a, point, b)
}

internal proof fn laying_is_identity(segment: Segment) {
  require has_length(segment)
  claim laying(segment, segment, false).is_identity()

  has_square(step_of(segment))
}

internal proof fn Similarity.leaves_alone(self, point: Spot, u: Arrow) {
  require @is_identity()
  claim @maps(point, point) and @turns(u, u)

  unfold @maps(point, point)
}

// It doesn't matter what numbers an image is written in.
internal proof fn Similarity.maps_alike(self, point: Spot, a: Spot, b: Spot) {
  require @maps(point, a), coincide(a, b)
  claim @maps(point, b)

  spec (u, k) = (@turned(gap(@from, point)), @scale * point.weight)
  rescale(gap(@to, a).x, a.weight, gap(@to, b).x, b.weight, u.x, k)
  rescale(gap(@to, a).y, a.weight, gap(@to, b).y, b.weight, u.y, k)
}

proof fn rescale(a: Int, m: Int, b: Int, n: Int, u: Int, k: Int) {
  require m > 0, b * m == a * n, a * k == u * m
  claim b * k == u * n
}

internal spec fn Similarity.image(self, point: Spot) -> Spot {
  opaque

  claim if @scale > 0 { @maps(point, result) } by { unfold @maps(point, result) }

  if @scale > 0 {
    offset_from(@to, @turned(gap(@from, point)), @scale * point.weight)
  } else {
    point
  }
}

spec fn offset_from(base: Spot, offset: Arrow, divisor: Int) -> Spot {
  require divisor > 0
  claim balance(gap(base, result), divisor, offset, result.weight)

  Spot { numerators: sum(scaled(base.numerators, divisor), offset), weight: base.weight * divisor }
}

spec fn Similarity.inverse(self) -> Similarity {
  Similarity {
    from: @to,
    to: @from,
    rotor: scaled(flipped(@rotor, not @is_mirrored), @scale),
    scale: dot(@rotor, @rotor),
    is_mirrored: @is_mirrored,
  }
}

internal spec fn Similarity.source_of(self, image: Spot) -> Spot { @inverse().image(image) }

internal proof fn Similarity.has_source(self, image: Spot) {
  require @is_proper()
  claim @maps(@source_of(image), image)

  spec point = @source_of(image)
  spec (u, v) = (gap(@from, point), gap(@to, image))
  spec square = dot(@rotor, @rotor)
  has_square(@rotor)
  prove @inverse().maps(image, point)
  prove balance(u, square * image.weight, @inverse().turned(v), point.weight) by {
    unfold @inverse().maps(image, point)
  }

  @undoes(v)
  @scales(u, square * image.weight)
  @scales(@inverse().turned(v), point.weight)
  cancel(v.x * (@scale * point.weight), @turned(u).x * image.weight, square)
  cancel(v.y * (@scale * point.weight), @turned(u).y * image.weight, square)
}

proof fn Similarity.undoes(self, u: Arrow) {
  claim @turned(@inverse().turned(u)) == scaled(u, @scale * dot(@rotor, @rotor))
}

// A point and its image lie alike on a wall and its image.
internal proof fn Similarity.keeps_place(
  self,
  wall: Segment,
  wall_image: Segment,
  point: Spot,
  image: Spot,
) {
  require @is_proper(), @maps_wall(wall, wall_image), @maps(point, image)
  claim lies_on(point, wall) == lies_on(image, wall_image)
  claim is_inside(point, wall) == is_inside(image, wall_image)
  claim is_in_line_with(point, wall) == is_in_line_with(image, wall_image)

  spec (from, to) = (spot(wall.from), spot(wall.to))
  spec (from_image, to_image) = (spot(wall_image.from), spot(wall_image.to))
  @turns_gap(from, from_image, point, image)
  @turns_gap(point, image, to, to_image)
  @turns_gap(from, from_image, to, to_image)
  @keeps_signs(gap(from, point), gap(from_image, image), gap(point, to), gap(image, to_image))
  @keeps_signs(step_of(wall), step_of(wall_image), gap(from, point), gap(from_image, image))
}

// So do two points that are at the same place.
internal proof fn lie_alike(a: Spot, b: Spot, wall: Segment) {
  require coincide(a, b)
  claim lies_on(a, wall) == lies_on(b, wall) and is_inside(a, wall) == is_inside(b, wall)

  spec still = Similarity {
    from: a,
    to: a,
    rotor: Arrow { x: 1, y: 0 },
    scale: 1,
    is_mirrored: false,
  }

  // The map that moves nothing takes one to the other.
  prove still.maps(a, b) and still.maps_wall(wall, wall)

  still.keeps_place(wall, wall, a, b)
}

internal proof fn share_is_unique(a: Spot, b: Spot, wall: Segment, m: Int, n: Int) {
  require divides(a, wall, m, n), divides(b, wall, m, n)
  claim coincide(a, b)

  spec from = spot(wall.from)
  spec (u, v, k) = (gap(from, a), gap(from, b), n * weight(wall.to))
  cancel(v.x * a.weight, u.x * b.weight, k)
  cancel(v.y * a.weight, u.y * b.weight, k)
}

proof fn same_way_is_transitive(u: Arrow, v: Arrow, w: Arrow) {
  require same_way(u, v), same_way(v, w)
  claim same_way(u, w)

  same_way_signs(w, u, v)
}

proof fn products_agree(r: Arrow, u: Arrow, v: Arrow) {
  require r != Arrow { x: 0, y: 0 }, same_way(u, v)
  claim same_way(assembled(r, u), assembled(r, v))

  spec turn = Similarity { from: origin(), to: origin(), rotor: r, scale: 1, is_mirrored: false }
  turn.scales_products(u, v)
}

spec fn origin() -> Spot { Spot { numerators: Arrow { x: 0, y: 0 }, weight: 1 } }

proof fn parts_agree(a: Arrow, u: Arrow, b: Arrow, v: Arrow) {
  require same_way(a, u), same_way(b, v)
  claim same_way(parts_of(b, a), parts_of(v, u))

  products_agree(flipped(a, true), b, v)
  products_agree(v, flipped(a, true), flipped(u, true))
  same_way_is_transitive(parts_of(b, a), parts_of(v, a), parts_of(v, u))
}

proof fn scaling_agrees(u: Arrow, factor: Int, v: Arrow) {
  require factor > 0
  claim same_way(scaled(u, factor), v) == same_way(u, v)
    and same_way(v, scaled(u, factor)) == same_way(v, u)
}

internal proof fn Similarity.keeps_angle(
  self,
  wall: Segment,
  wall_image: Segment,
  direction: Direction,
  image: Direction,
) {
  require @is_proper(),
    has_length(wall),
    @maps_wall(wall, wall_image),
    @turns(heading(direction), heading(image))
  claim same_angle(angle(wall, direction), angle(wall_image, image), @is_mirrored)

  spec (u, d) = (step_of(wall), heading(direction))
  @turns_gap(spot(wall.from), spot(wall_image.from), spot(wall.to), spot(wall_image.to))
  parts_agree(@turned(u), step_of(wall_image), @turned(d), heading(image))
  @scales_products(u, d)
  scaling_agrees(
    flipped(parts_of(d, u), @is_mirrored),
    dot(@rotor, @rotor),
    angle(wall_image, image),
  )
}

// Two angles that each match a third also match each other.
internal proof fn angles_match(
  a: Arrow,
  b: Arrow,
  c: Arrow,
  is_b_mirrored: Bool,
  is_c_mirrored: Bool,
) {
  require same_angle(a, b, is_b_mirrored), same_angle(a, c, is_c_mirrored)
  claim same_angle(b, c, is_b_mirrored != is_c_mirrored)

  spec is_mirrored = is_b_mirrored != is_c_mirrored
  same_way_is_transitive(flipped(b, is_mirrored), flipped(a, is_c_mirrored), c)
}

// Laying one segment on another takes a direction to the one that's at the same angle.
internal proof fn laying_keeps_angle(
  source: Segment,
  target: Segment,
  is_mirrored: Bool,
  direction: Direction,
  image: Direction,
) {
  require has_length(target),
    same_angle(angle(source, direction), angle(target, image), is_mirrored)
  claim laying(source, target, is_mirrored).turns(heading(direction), heading(image))

  spec (v, d) = (step_of(target), heading(image))
  spec parts = flipped(angle(source, direction), is_mirrored)
  laying_turns(source, target, is_mirrored, heading(direction))
  products_agree(v, parts, parts_of(d, v))
  prove assembled(v, parts_of(d, v)) == scaled(d, dot(v, v))
  scaling_agrees(d, dot(v, v), assembled(v, parts))
  scaling_agrees(assembled(v, parts), weight(source.to), d)
}
