import ./shapes { box, cube, flipped, numbered, point }

test "a closed mesh has no leaks, whichever way it faces" {
  expect find(cube(0, 1)).is_empty()
  expect find(flipped(cube(0, 1))).is_empty()
  expect find(cube(0, 1) + cube(1, 2)).is_empty()  // These meet at a corner.
}

test "a missing triangle leaves its three edges open" {
  expect find(cube(0, 1)[1..]).map(leak => leak.message()) == [
    "(0, 0, 0) to (1, 1, 0): open, with only the triangle at line 9",
    "(1, 1, 0) to (0, 1, 0): open, with only the triangle at line 51",
    "(0, 1, 0) to (0, 0, 0): open, with only the triangle at line 65",
  ]
}

test "any one flipped triangle is opposed along its three edges" {
  var triangles = cube(0, 1)
  at = each(0..12)
  triangles[at] = flipped([triangles[at]])[0]
  leaks = find(triangles)
  expect leaks.size == 3
  expect leaks.all(leak => leak.flaw == :opposed and leak.lines.has(triangles[at].line))
}

test "an opposed edge is shown with both of its triangles" {
  triangles = flipped(cube(0, 1)[..1]) + cube(0, 1)[1..]
  expect find(triangles)[0].message()
    == "(0, 0, 0) to (1, 1, 0): its two triangles face opposite ways, at lines 2, 9"
}

test "two boxes that share an edge crowd it" {
  triangles = numbered(cube(0, 1) + box(point(1, 1, 0), point(2, 2, 1)))
  expect find(triangles).map(leak => leak.message())
    == ["(1, 1, 1) to (1, 1, 0): shared by 4 triangles, at lines 51, 72, 121, 142"]
}

test "a mesh that's in the file twice is refused" {
  expect find(cube(0, 1) + cube(0, 1)).count(leak => leak.flaw == :crowded) == 18
}

// With so few corners, random triangles often share edges.
type Corner = Int where 0 <= it <= 3

test "each pair of corners is judged as the spec says" (drawn: List<(Corner, Corner, Corner)>) {
  faces = drawn.filter(((a, b, c)) => a != b and b != c and c != a).map(((a, b, c)) => [a, b, c])
  triangles = List.filled_by(faces.size, line => {
    [a, b, c] = faces[line]
    Triangle { a: point(a, 0, 0), b: point(b, 0, 0), c: point(c, 0, 0), line }
  })

  leaks = find(triangles)

  for p in 0..4 {
    for q in 0..p {
      users = List.filled_by(faces.size, i => i).filter(i => faces[i].has(p) and faces[i].has(q))
      forward = faces.count(f => [(f[0], f[1]), (f[1], f[2]), (f[2], f[0])].has((p, q)))
      is_good = users.is_empty() or (users.size == 2 and forward == 1)
      edge = Edge { from: point(p, 0, 0), to: point(q, 0, 0) }
      listed = leaks.filter(leak => leak.edge == edge or leak.edge == edge.reversed())
      expect listed.map(leak => leak.lines) == if is_good { [] } else { [users] }
    }
  }
}
