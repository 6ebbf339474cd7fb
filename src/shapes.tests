// Meshes for the tests to share.
import random
import ./billionths
import ./geometry { Point, Triangle, max_coordinate }
import ./volume

// A point, in whole units.
pub fn point(x: Int, y: Int, z: Int) -> Point {
  Point { x: x * billionths.one, y: y * billionths.one, z: z * billionths.one }
}

pub fn cubic_units(count: Int) -> volume.Volume {
  volume.from_billionths(i128(count) * billionths.one)
}

// Gives the triangles the lines that they'd have in `stl_text`.
pub fn numbered(triangles: [Triangle]) -> List<Triangle> {
  List.filled_by(triangles.size, i => Triangle { ..triangles[i], line: 2 + 7 * i })
}

pub fn stl_text(triangles: [Triangle]) -> Text {
  var text = "solid shape\n"
  for triangle in triangles {
    text.add("facet normal 0 0 0\n outer loop\n")
    for p in [triangle.a, triangle.b, triangle.c] {
      text.add("  vertex {billionths.text(p.x)} {billionths.text(p.y)} {billionths.text(p.z)}\n")
    }

    text.add(" endloop\nendfacet\n")
  }

  text + "endsolid shape\n"
}

pub fn flipped(triangles: [Triangle]) -> List<Triangle> {
  triangles.map(triangle => Triangle { ..triangle, b: triangle.c, c: triangle.b })
}

// Moves each corner.
pub fn moved(triangles: [Triangle], move: fn(Point) -> Point) -> List<Triangle> {
  triangles.map(t => Triangle { a: move(t.a), b: move(t.b), c: move(t.c), line: t.line })
}

// Slants, turns, moves and perhaps mirrors a mesh, and reorders its triangles and their corners.
// None of that changes its volume, or what touches or surrounds what.
pub fn scrambled(triangles: [Triangle], seed: u64) -> List<Triangle> {
  var rng = random.new(seed), mixed = copy triangles
  for _ in 0..4 {
    slope = rng.below(5) - 2
    mixed = moved(mixed, p => Point { x: p.y, y: p.z, z: p.x + slope * p.y })
  }

  mirror = rng.below(2) * 2 - 1
  shift = List.filled_by(3, _ => rng.below(max_coordinate) - max_coordinate / 2)
  mixed =
    moved(mixed, p => Point { x: mirror * p.x + shift[0], y: p.y + shift[1], z: p.z + shift[2] })
  for edit t in mixed {
    for _ in 0..rng.below(3) { t = Triangle { a: t.b, b: t.c, c: t.a, line: 0 } }
  }

  rng.shuffle(edit mixed)
  numbered(mixed)
}

// A box that faces outward.
pub fn box(low: Point, high: Point) -> List<Triangle> {
  corners = List.filled_by(8, i => Point {
    x: if i % 2 == 0 { low.x } else { high.x },
    y: if i / 2 % 2 == 0 { low.y } else { high.y },
    z: if i / 4 == 0 { low.z } else { high.z },
  })

  faces = [[0, 2, 3, 1], [4, 5, 7, 6], [0, 1, 5, 4], [2, 6, 7, 3], [0, 4, 6, 2], [1, 3, 7, 5]]
  var triangles = List<Triangle>()
  for face in faces {
    for i in 1..3 {
      triangles.push(Triangle {
        a: corners[face[0]],
        b: corners[face[i]],
        c: corners[face[i + 1]],
        line: 0,
      })
    }
  }

  numbered(triangles)
}

// A cube that runs from `low` to `high` along each axis.
pub fn cube(low: Int, high: Int) -> List<Triangle> {
  box(point(low, low, low), point(high, high, high))
}

// A tetrahedron, which faces outward if a, b and c run anticlockwise when seen from d.
pub fn tetrahedron(a: Point, b: Point, c: Point, d: Point) -> List<Triangle> {
  [(a, c, b), (a, b, d), (b, c, d), (c, a, d)].map(((p, q, r)) => Triangle {
    a: p,
    b: q,
    c: r,
    line: 0,
  })
}

// Joins each rim of four corners to the next, and leaves the ends open.
pub fn tube(rims: [List<Point>]) -> List<Triangle> {
  var triangles = List<Triangle>()
  for at in 1..rims.size {
    (rim, next) = (rims[at - 1], rims[at])
    for i in 0..4 {
      j = (i + 1) % 4
      triangles.push(Triangle { a: rim[i], b: rim[j], c: next[j], line: 0 })
      triangles.push(Triangle { a: rim[i], b: next[j], c: next[i], line: 0 })
    }
  }

  triangles
}

// A slab of 12 x 12 x 4 with a hole through it from 4 to 8, which leaves 512 cubic units.
pub fn ring() -> List<Triangle> {
  square = [(-1, -1), (1, -1), (1, 1), (-1, 1)]
  section = [(6, 0), (6, 4), (2, 4), (2, 0)]
  rims = section.map(((reach, z)) => square.map(((x, y)) => point(6 + reach * x, 6 + reach * y, z)))
  tube(rims + [rims[0]])
}

// This has 657,000 cubic units of wax.
pub fn hollow_cube() -> List<Triangle> { cube(0, 100) + flipped(cube(15, 85)) }

// This has 504 cubic units of wax.
pub fn hollow_ring() -> List<Triangle> { ring() + flipped(cube(1, 3)) }

// A core for `cube(0, 100)`, whose base is this many thousandths of a unit below the cube's.
pub fn sunken_core(depth: Int) -> List<Triangle> {
  box(Point { ..point(10, 10, 0), z: -depth * 1_000_000 }, point(90, 90, 90))
}

// A core for a metre cube, which leaves five thin walls and pokes through the sixth. Both sizes are
// in micrometres. Each of `wall` leaves about 5 cm3 of casting, and each of `reach` misplaces 1
// cm3.
pub fn poking_core(wall: Int, reach: Int) -> List<Triangle> {
  (near, far) = (wall * 1_000_000, (1_000_000 - wall) * 1_000_000)
  box(Point { x: -reach * 1_000_000, y: near, z: near }, Point { x: far, y: far, z: far })
}

// Two sides of this box cross. That leaves lobes of 2000 and 500 cm3, and the upper is a fold.
pub fn crossed_box() -> List<Triangle> {
  upright = box(point(-100, -100, 0), point(100, 100, 150))
  moved(upright, p => if p.z == 0 { p } else { Point { ..p, x: -p.x / 2 } })
}

// The top of this box slopes down through its floor. That leaves wedges of 333 and 83 cm3, and the
// second is a fold.
pub fn sloping_box() -> List<Triangle> {
  moved(cube(0, 100), p => if p.x == 0 { p } else { Point { ..p, z: -p.z / 2 } })
}

// A bar 60 deep, whose sides cross over at z = 100. It's `above` tall over that, and sound there,
// and `below` tall under it, which is a fold. Each half holds 30 times its height squared.
pub fn twisted_bar(above: Int, below: Int) -> List<Triangle> {
  moved(box(point(-1, 20, -below), point(1, 80, above)), p => Point {
    x: point(50, 0, 0).x + p.x.sign() * p.z / 2,
    y: p.y,
    z: point(0, 0, 100).z + p.z,
  })
}

// A bar whose top is at each of these heights in turn. It has a fold where that's below its floor.
pub fn wavy_bar(heights: [Int]) -> List<Triangle> {
  rims = List.filled_by(heights.size, x => {
    [(0, 0), (1, 0), (1, heights[x]), (0, heights[x])].map(((y, z)) => point(x, y, z))
  })

  var triangles = tube(rims)
  for rim in [rims[0].reversed(), rims[rims.size - 1]] {
    for i in 1..3 {
      triangles.push(Triangle { a: rim[0], b: rim[i], c: rim[i + 1], line: 0 })
    }
  }

  triangles
}

// A square bar that runs twice around a square, and is `rise` higher the second time. Its one
// surface passes through itself.
pub fn coil(rise: Int) -> List<Triangle> {
  square = [(-1, -1), (1, -1), (1, 1), (-1, 1)]
  sections = List.filled_by(9, at => {
    (x, y) = square[at % 4]
    [(6, 0), (2, 0), (2, 4), (6, 4)].map(((reach, z)) => {
      point(reach * x, reach * y, z + at % 8 / 4 * rise)
    })
  })

  tube(sections)
}

// Two triangles back to back, which are watertight and enclose nothing.
pub fn flat_scrap(a: Point, b: Point, c: Point) -> List<Triangle> {
  [Triangle { a, b, c, line: 0 }, Triangle { a, b: c, c: b, line: 0 }]
}

pub fn far_scrap() -> List<Triangle> {
  flat_scrap(point(2500, 2500, 2500), point(2501, 2500, 2500), point(2500, 2501, 2500))
}

// Surfaces that enclose nothing: a triangle, a square whose two faces are cut along different
// diagonals, a sheet with a crease, and a needle.
pub fn scraps() -> List<List<Triangle>> {
  (o, m, x) = (point(0, 0, 0), point(1, 0, 0), point(3, 0, 0))
  (y, z) = (point(0, 3, 0), point(0, 0, 2))
  creased = [(o, x, y), (x, o, z), (m, o, y), (x, m, y), (o, m, z), (m, x, z)]
  [
    flat_scrap(o, x, y),
    tetrahedron(o, x, y, point(3, 3, 0)),
    creased.map(((a, b, c)) => Triangle { a, b, c, line: 0 }),
    flat_scrap(o, m, x),
  ]
}
