// Why a mesh's volume doesn't depend on where it sits. Moving a triangle changes its tetrahedron by
// a term for each of its edges, and in a watertight mesh each edge's term cancels its reverse's.
part of mesh

spec fn edge_term(from: Point, to: Point, shift: Shift) -> Int {
  opaque
  shift.x * (from.y * to.z - from.z * to.y)
    + shift.y * (from.z * to.x - from.x * to.z)
    + shift.z * (from.x * to.y - from.y * to.x)
}

spec fn swept(t: Triangle, shift: Shift) -> Int {
  edge_term(t.a, t.b, shift) + edge_term(t.b, t.c, shift) + edge_term(t.c, t.a, shift)
}

spec fn edges_of(triangles: [Triangle]) -> [Edge] {
  t = triangles.last() else return []
  edges_of(triangles[..triangles.size - 1])
    + [Edge { from: t.a, to: t.b }, Edge { from: t.b, to: t.c }, Edge { from: t.c, to: t.a }]
}

spec fn backward(edges: [Edge]) -> [Edge] {
  edges.map(edge => Edge { from: edge.to, to: edge.from })
}

proof fn moving_one(from: Triangle, to: Triangle, shift: Shift) {
  require carries(shift, from, to)
  claim determinant(to) == determinant(from) + swept(from, shift)
}

proof fn moving_adds_what_is_swept(here: [Triangle], there: [Triangle], shift: Shift) {
  require is_moved(here, there, shift)
  claim signed_specks(there) == signed_specks(here) + here.sum(t => swept(t, shift))

  if here.size > 0 {
    last = here.size - 1
    moving_one(here[last], there[last], shift)
    moving_adds_what_is_swept(here[..last], there[..last], shift)
  }
}

proof fn collapsed_one(t: Triangle, shift: Shift) {
  claim if t.a == t.b or t.b == t.c or t.c == t.a { determinant(t) == 0 and swept(t, shift) == 0 }
}

proof fn collapsed_add_nothing(triangles: [Triangle], shift: Shift) {
  claim signed_specks(uncollapsed(triangles)) == signed_specks(triangles)
  claim uncollapsed(triangles).sum(t => swept(t, shift)) == triangles.sum(t => swept(t, shift))

  if triangles.last() is some(last) {
    collapsed_one(last, shift)
    collapsed_add_nothing(triangles[..triangles.size - 1], shift)
  }
}

proof fn edges_are_counted(triangles: [Triangle], edge: Edge) {
  require every t in triangles { t.a != t.b and t.b != t.c and t.c != t.a }
  claim edges_of(triangles).count_of(edge) == runs(triangles, edge.from, edge.to)
}

spec fn terms(edges: [Edge], shift: Shift) -> Int {
  edges.sum(edge => edge_term(edge.from, edge.to, shift))
}

proof fn backward_terms_cancel(edges: [Edge], shift: Shift) {
  claim terms(backward(edges), shift) == -terms(edges, shift)
}

proof fn swept_by_edges(triangles: [Triangle], shift: Shift) {
  claim triangles.sum(t => swept(t, shift)) == terms(edges_of(triangles), shift)
}

proof fn watertight_sweeps_nothing(triangles: [Triangle], shift: Shift) {
  require is_watertight(triangles)
  require every t in triangles { t.a != t.b and t.b != t.c and t.c != t.a }
  claim triangles.sum(t => swept(t, shift)) == 0

  edges = edges_of(triangles)
  prove every edge in edges + backward(edges) {
    edges.count_of(edge) == backward(edges).count_of(edge)
  } by {
    edges_are_counted(triangles, edge)
    edges_are_counted(triangles, Edge { from: edge.to, to: edge.from })
    prove leaks.is_sound(triangles, edge.from, edge.to)
  }

  permutation_sum(edges, backward(edges), edge => edge_term(edge.from, edge.to, shift))
  backward_terms_cancel(edges, shift)
  swept_by_edges(triangles, shift)
}
