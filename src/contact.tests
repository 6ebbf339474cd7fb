import ./shapes { box, cube, flipped, moved, point }

fn winding(at: Point, triangles: [Triangle]) -> Int {
  triangles.sum(triangle => crossing_above(at, triangle))
}

// An eight-sided solid, in which |x| + |y| + |z| is at most 3.
fn diamond() -> List<Triangle> {
  var triangles = List<Triangle>()
  for i in 0..8 {
    (x, y, z) = (i % 2 * 6 - 3, i / 2 % 2 * 6 - 3, i / 4 * 6 - 3)
    face = [Triangle { a: point(x, 0, 0), b: point(0, y, 0), c: point(0, 0, z), line: i }]
    triangles.extend(if x * y * z > 0 { copy face[..] } else { flipped(face) })
  }

  triangles
}

test "a ray through an edge or a corner is counted once" {
  for x in -4..=4 {
    for y in -4..=4 {
      for z in -4..=4 {
        from_centre = x.abs() + y.abs() + z.abs()
        if from_centre != 3 {
          expect winding(point(x, y, z), diamond()) == if from_centre < 3 { 1 } else { 0 }
        }

        farthest = max(x.abs(), max(y.abs(), z.abs()))
        if farthest != 2 {
          expect winding(point(x, y, z), flipped(cube(-2, 2))) == if farthest < 2 { -1 } else { 0 }
        }
      }
    }
  }
}

test "the largest coordinates don't overflow" {
  largest = cube(-1_000_000_000, 1_000_000_000)
  expect winding(point(-999_999_999, 999_999_999, 0), largest) == 1
  expect largest.any(first => largest.any(second => touch(first, second)))
}

type Start = Int where -3 <= it <= 5
type Extent = Int where 1 <= it <= 8

test "two boxes' surfaces touch unless they're apart or one is clear inside the other" (
  spans: [(Start, Extent); 3],
) {
  [x, y, z] = spans
  other = box(point(x.0, y.0, z.0), point(x.0 + x.1, y.0 + y.1, z.0 + z.1))
  is_apart = spans.any(((start, extent)) => start > 4 or start + extent < 0)
  is_inside = spans.all(((start, extent)) => start > 0 and start + extent < 4)
  is_around = spans.all(((start, extent)) => start < 0 and start + extent > 4)
  found = cube(0, 4).any(first => other.any(second => touch(first, second)))
  expect found == not (is_apart or is_inside or is_around)
}

test "a tip that just reaches a face touches it, and one a billionth away doesn't" {
  gap = each(0, 1)
  tip_down = moved(diamond(), p => Point { ..p, x: p.x + 1, z: p.z + point(0, 0, 8).z + gap })
  expect cube(-5, 5).any(first => tip_down.any(second => touch(first, second))) == (gap == 0)
}
