// Facts of plane geometry that the claims' proofs use.

part of meaning

internal spec fn scaled(u: Arrow, factor: Int) -> Arrow {
  Arrow { x: u.x * factor, y: u.y * factor }
}

internal proof fn same_sign(a: Int, m: Int, b: Int, n: Int) {
  require m > 0, n > 0, a * m == b * n
  claim a.sign() == b.sign()
}

// Scaling two arrows scales their products.
internal proof fn products_scale(u: Arrow, m: Int, v: Arrow, n: Int) {
  claim dot(scaled(u, m), scaled(v, n)) == dot(u, v) * (m * n)
  claim cross(scaled(u, m), scaled(v, n)) == cross(u, v) * (m * n)
}

// The point is the average of a and b, with those weights on their numerators and denominators.
internal spec fn is_blend(point: Point, a: Point, a_weight: Int, b: Point, b_weight: Int) -> Bool {
  total = weight(a) * a_weight + weight(b) * b_weight
  x = a.numerators.x.value() * a_weight + b.numerators.x.value() * b_weight
  y = a.numerators.y.value() * a_weight + b.numerators.y.value() * b_weight
  total > 0 and scaled(arrow(point.numerators), total) == scaled(Arrow { x, y }, weight(point))
}

internal proof fn blend_lies_between(
  point: Point,
  a: Point,
  a_weight: Int,
  b: Point,
  b_weight: Int,
) {
  require a_weight >= 0, b_weight >= 0, is_blend(point, a, a_weight, b, b_weight)
  claim lies_on(point, Segment { from: a, to: b })

  spec total = weight(a) * a_weight + weight(b) * b_weight
  spec whole = gap(a, b)
  spec before = b_weight * weight(point)
  spec after = a_weight * weight(point)
  prove scaled(gap(a, point), total) == scaled(whole, before)
  prove scaled(gap(point, b), total) == scaled(whole, after)
  multiples_agree(gap(a, point), gap(point, b), total, whole, before, after)
}

proof fn multiples_agree(u: Arrow, v: Arrow, total: Int, whole: Arrow, m: Int, n: Int) {
  require total > 0, m >= 0, n >= 0
  require scaled(u, total) == scaled(whole, m), scaled(v, total) == scaled(whole, n)
  claim cross(u, v) == 0 and dot(u, v) >= 0

  products_scale(u, total, v, total)
  products_scale(whole, m, whole, n)
  prove dot(whole, whole) >= 0 and m * n >= 0 and total * total > 0
}
