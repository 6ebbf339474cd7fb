// Why a triangle that's wholly on one side of another's plane doesn't touch it. Where a line passes
// through a triangle, that point is a weighted mean of the corners, so it's on their side too.
part of contact

proof fn one_side_is_apart(s: Triangle, t: Triangle) {
  claim if is_to_one_side(t, s.a, s.b, s.c) { not touching(s, t) and not touching(t, s) }

  side_misses(s.a, s.b, s.c, t)
  side_misses(s.b, s.c, s.a, t)
  side_misses(s.c, s.a, s.b, t)
}

spec fn is_to_one_side(t: Triangle, p: Point, q: Point, r: Point) -> Bool {
  (a, b, c) = (orientation(p, q, r, t.a), orientation(p, q, r, t.b), orientation(p, q, r, t.c))
  min(a, min(b, c)) > 0 or max(a, max(b, c)) < 0
}

proof fn side_misses(p: Point, q: Point, r: Point, t: Triangle) {
  claim if is_to_one_side(t, p, q, r) { not pierces(p, q, t) }

  // These are the weights of t.c, t.a and t.b.
  (u, v, w) =
    (orientation(p, q, t.a, t.b), orientation(p, q, t.b, t.c), orientation(p, q, t.c, t.a))
  prove u + v + w == orientation(t.a, t.b, t.c, q) - orientation(t.a, t.b, t.c, p)
  weights_cancel(offset(p, q), offset(p, r), offset(p, t.a), offset(p, t.b), offset(p, t.c))
  prove every x: Point, y: Point {
    orientation(p, q, x, y) == triple(offset(p, q), offset(p, x), offset(p, y))
  }
}

spec data Vector { x: Int, y: Int, z: Int }

spec fn offset(from: Point, to: Point) -> Vector {
  Vector { x: to.x - from.x, y: to.y - from.y, z: to.z - from.z }
}

spec fn triple(a: Vector, b: Vector, c: Vector) -> Int {
  opaque
  a.x * (b.y * c.z - b.z * c.y) + a.y * (b.z * c.x - b.x * c.z) + a.z * (b.x * c.y - b.y * c.x)
}

// The corners' weighted heights add up to zero, since the line lies in the plane of q and r.
proof fn weights_cancel(q: Vector, r: Vector, a: Vector, b: Vector, c: Vector) {
  claim triple(q, b, c) * triple(q, r, a)
      + triple(q, c, a) * triple(q, r, b)
      + triple(q, a, b) * triple(q, r, c)
    == 0
}
