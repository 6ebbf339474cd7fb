// Terms and lemmas for telling a hollow from a stray.
part of shells

spec fn value_at(volumes: Map<Size, Integer>, shell: Size) -> Int {
  if volumes.get(shell) is some(enclosed) { enclosed.value() } else { 0 }
}

spec fn indexes(tree: Tree, triangles: [Triangle]) -> Bool {
  every place: Bounds { tree.agrees_at(triangles.map(t => around(t)), place) }
}

spec fn near_to(triangles: [Triangle], place: Bounds) -> [Int] {
  range_list(0, triangles.size).filter(at => overlap(around(triangles[at]), place))
}

proof fn all_nearby_are_found(tree: Tree, triangles: [Triangle], place: Bounds, found: [Size]) {
  require indexes(tree, triangles) and found.map(at => Int(at)) == tree.found_at(place)
  claim is_permutation(found.map(at => Int(at)), near_to(triangles, place))
  claim every at in found {
    at < triangles.size and overlap(around(triangles[at]), place)
  }

  claim every at, triangle in triangles {
    if overlap(around(triangle), place) {
      any near in found { near == at }
    }
  }

  boxes = triangles.map(t => around(t))
  prove tree.agrees_at(boxes, place)
  prove range_list(0, boxes.size).filter(i => overlap(boxes[i], place)) == near_to(triangles, place)
  permutation_has_same_items(found.map(at => Int(at)), near_to(triangles, place))
}

proof fn winding_in_any_order(mesh: LabeledMesh, corner: Point, shell: Int, above: [Size]) {
  require is_permutation(above.map(at => Int(at)), near_to(mesh.triangles, ray_from(corner)))
  claim above.sum(at => mesh.crossing_of_outsider(at, corner, shell)) == mesh.winding(corner, shell)

  permutation_sum(
    above.map(at => Int(at)),
    near_to(mesh.triangles, ray_from(corner)),
    at => mesh.crossing_of_outsider(at, corner, shell),
  )
}

proof fn one_shell_has_it(mesh: LabeledMesh, at: Int, count: Int) {
  require 0 <= at < mesh.triangles.size and at < mesh.shell_of.size and count >= 0
  claim range_list(0, count).sum(shell => mesh.share(at, shell))
    == if mesh.shell_of[at] < count { determinant(mesh.triangles[at]) } else { 0 }
}

spec fn LabeledMesh.is_labeled(self) -> Bool {
  @shell_of.size == @triangles.size and every shell in @shell_of { shell < @triangles.size }
}

proof fn shells_add_up(mesh: LabeledMesh) {
  require mesh.is_labeled()
  claim range_list(0, mesh.triangles.size).sum(shell => mesh.specks(shell))
    == signed_specks(mesh.triangles)

  all = range_list(0, mesh.triangles.size)
  prove every at in 0..mesh.triangles.size {
    all.sum(shell => mesh.share(at, shell)) == determinant(mesh.triangles[at])
  } by {
    one_shell_has_it(mesh, at, mesh.triangles.size)
  }

  sum_by_rows_or_columns(
    all,
    all,
    (at, shell) => mesh.share(at, shell),
    at => all.sum(shell => mesh.share(at, shell)),
    shell => mesh.specks(shell),
  )
}

proof fn only_hollows_take_away(mesh: LabeledMesh, main: Int) {
  require mesh.is_labeled() and mesh.is_largest(main)
  require every shell in 0..mesh.triangles.size { not mesh.is_stray(shell, main) }
  claim signed_specks(mesh.triangles).abs() >= material_specks(mesh.triangles, mesh.shell_of)

  all = range_list(0, mesh.triangles.size)
  shells_add_up(mesh)
  if mesh.specks(main) >= 0 {
    sum_le(all, shell => mesh.material(shell), shell => mesh.specks(shell))
  } else {
    sum_le(all, shell => mesh.material(shell), shell => -mesh.specks(shell))
    sum_scaled(all, -1, shell => mesh.specks(shell), shell => -mesh.specks(shell))
  }
}
