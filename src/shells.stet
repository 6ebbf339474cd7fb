// Splits a watertight mesh into shells, which are its separate closed surfaces, and says what each
// is. These words have one meaning throughout the program:
//
// - A piece faces the same way as the largest shell, and its volume is added.
// - A hollow faces the other way and lies clear inside material, and its volume is subtracted.
// - A stray faces the other way, but is no hollow. It may be solid wax, and subtracting that would
//   leave the pour short, so its mesh is refused.
// - A fold is the inside-out part of a shell that passes through itself.
// - A balanced shell has no volume, since its folds cancel the rest of it.
// - A scrap has no volume, since it encloses nothing.
// - A mesh or a shell is flipped if the whole of it faces inward.
part proofs/shells

import big { Integer }
import ./bounds { Bounds, Tree, around, overlap }
import ./contact
import ./geometry { Point, Triangle, max_coordinate }
import ./grouping
import ./scrap
import ./volume { determinant, signed_specks }

pub type Kind = piece | hollow | balanced

// `members` are the positions of its triangles in the mesh.
pub data Shell { kind: Kind, members: List<Size> }

// `line` is where the shell's first triangle is.
pub data Stray { line: Int }

// A mesh, and the shell that each of its triangles is in. A shell's label is the position of its
// first triangle.
spec data LabeledMesh { triangles: List<Triangle>, shell_of: List<Size> }

spec fn LabeledMesh.is_in(self, at: Int, shell: Int) -> Bool {
  0 <= at < @shell_of.size and @shell_of[at] == shell
}

spec fn LabeledMesh.share(self, at: Int, shell: Int) -> Int {
  if @is_in(at, shell) and at < @triangles.size { determinant(@triangles[at]) } else { 0 }
}

// A shell's volume, which is negative if it faces inward.
spec fn LabeledMesh.specks(self, shell: Int) -> Int {
  range_list(0, @triangles.size).sum(at => @share(at, shell))
}

spec fn LabeledMesh.is_largest(self, shell: Int) -> Bool {
  every other in 0..@triangles.size { @specks(other).abs() <= @specks(shell).abs() }
}

spec fn LabeledMesh.touches_outsider(self, triangle: Triangle, shell: Int) -> Bool {
  any at, other in @triangles {
    not @is_in(at, shell)
      and overlap(around(other), around(triangle))
      and contact.touching(triangle, other)
  }
}

spec fn LabeledMesh.is_clear(self, shell: Int) -> Bool {
  every at, triangle in @triangles {
    not (@is_in(at, shell) and @touches_outsider(triangle, shell))
  }
}

spec fn ray_from(corner: Point) -> Bounds {
  Bounds { low: corner, high: Point { ..corner, z: max_coordinate } }
}

spec fn LabeledMesh.crossing_of_outsider(self, at: Int, corner: Point, shell: Int) -> Int {
  if 0 <= at < @triangles.size and not @is_in(at, shell) {
    contact.crossing(corner, @triangles[at])
  } else {
    0
  }
}

// How many of the other shells surround a corner, less those that do so facing inward.
spec fn LabeledMesh.winding(self, corner: Point, shell: Int) -> Int {
  range_list(0, @triangles.size)
    .filter(at => overlap(around(@triangles[at]), ray_from(corner)))
    .sum(at => @crossing_of_outsider(at, corner, shell))
}

spec fn are_opposed(a: Int, b: Int) -> Bool { a < 0 < b or b < 0 < a }

// A hollow touches no other shell, and lies in material whose surface faces the other way.
spec fn LabeledMesh.is_hollow(self, shell: Int) -> Bool {
  0 <= shell < @triangles.size
    and @is_clear(shell)
    and are_opposed(@specks(shell), @winding(@triangles[shell].a, shell))
}

spec fn LabeledMesh.is_stray(self, shell: Int, main: Int) -> Bool {
  are_opposed(@specks(shell), @specks(main)) and not @is_hollow(shell)
}

spec fn LabeledMesh.material(self, shell: Int) -> Int {
  if @is_hollow(shell) { -@specks(shell).abs() } else { @specks(shell).abs() }
}

// The metal that a mesh needs: each shell in full, whichever way it faces, less the hollows.
pub spec fn material_specks(triangles: [Triangle], shell_of: [Size]) -> Int {
  range_list(0, triangles.size).sum(shell => LabeledMesh { triangles, shell_of }.material(shell))
}

// Lists the shells of a watertight mesh, apart from its scraps. Fails if one is a stray.
pub fn survey(triangles: [Triangle]) -> List<Shell> {
  spec mesh = LabeledMesh { triangles, shell_of: grouping.label(triangles) }
  claim if succeeds and not triangles.is_empty() {
    any main in 0..triangles.size {
      mesh.is_largest(main) and every shell in 0..triangles.size { not mesh.is_stray(shell, main) }
    }
  }

  claim if fails Stray { line } {
    any main in 0..triangles.size {
      mesh.is_largest(main)
        and any shell, first in triangles { mesh.is_stray(shell, main) and first.line == line }
    }
  }

  // Nothing but a hollow takes metal away.
  claim if succeeds {
    signed_specks(triangles).abs() >= material_specks(triangles, mesh.shell_of)
  }

  shell_of = grouping.label(triangles)
  volumes = volumes_of(triangles, shell_of)
  main = largest_of(volumes) else return []
  prove main < triangles.size and mesh.is_largest(main)
  facing = volumes[main].sign()
  hollows = Set.of(volumes.keys().filter(shell => volumes[shell].sign() * facing < 0))
  prove every shell: Size {
    hollows.has(shell) == are_opposed(mesh.specks(shell), mesh.specks(main))
  }

  if not hollows.is_empty() { check_hollows(triangles, shell_of, hollows, facing) }
  prove every shell in 0..triangles.size { not mesh.is_stray(shell, main) }
  proof only_hollows_take_away(mesh, main)
  build_shells(triangles, shell_of, volumes, hollows)
}

fn build_shells(
  triangles: [Triangle],
  shell_of: [Size],
  volumes: Map<Size, Integer>,
  hollows: Set<Size>,
) -> List<Shell> {
  List
    .filled_by(shell_of.size, at => Size(at))
    .group_by(at => shell_of[at])
    .filter_map((shell, members) => {
      if hollows.has(shell) { return Shell { kind: :hollow, members } }
      if not volumes[shell].is_zero() { return Shell { kind: :piece, members } }
      if scrap.encloses_nothing(members.map(at => triangles[at])) { return none }
      Shell { kind: :balanced, members }
    })
}

pub fn Shell.bounds(self, triangles: [Triangle]) -> Bounds {
  bounds.of_all(@members, at => bounds.of_triangle(triangles[at]))
}

fn volumes_of(triangles: [Triangle], shell_of: [Size]) -> Map<Size, Integer> {
  proved require shell_of.size == triangles.size
  spec mesh = LabeledMesh { triangles, shell_of }
  claim every shell: Size { result.has(shell) == shell_of.has(shell) }
  claim every shell: Size { value_at(result, shell) == mesh.specks(shell) }

  var volumes = Map<Size, Integer>()
  for at, triangle in triangles {
    invariant every shell: Size { volumes.has(shell) == shell_of[..at].has(shell) }
    invariant every shell: Size {
      value_at(volumes, shell) == range_list(0, at).sum(done => mesh.share(done, shell))
    }

    edit enclosed = volumes.get_or_insert(shell_of[at], Integer.from_int(0))
    enclosed = enclosed.add(volume.enclosed_by([triangle]))
  }

  volumes
}

// Returns the first of the shells that enclose the most, whichever way they face.
fn largest_of(volumes: Map<Size, Integer>) -> Size? {
  claim (result is none) == volumes.is_empty()
  claim if result is some(main) {
    volumes.has(main)
      and every _, enclosed in volumes { enclosed.value().abs() <= value_at(volumes, main).abs() }
  }

  var main: Size? = none, largest = Integer.from_int(0)
  for shell, enclosed in volumes {
    invariant if main is some(best) {
      volumes.has(best) and value_at(volumes, best) == largest.value()
    }

    invariant every done, size in volumes {
      _rest.has(done) or (main is not none and size.value().abs() <= largest.value().abs())
    }

    if main is none or enclosed.magnitude.compare(largest.magnitude) > 0 {
      (main, largest) = (shell, enclosed)
    }
  }

  main
}

fn check_hollows(triangles: [Triangle], shell_of: [Size], hollows: Set<Size>, facing: Int) {
  spec mesh = LabeledMesh { triangles, shell_of }
  proved require shell_of.size == triangles.size and -1 <= facing <= 1
  proved require every shell in hollows {
    shell < triangles.size and are_opposed(mesh.specks(shell), facing)
  }

  claim if succeeds {
    every shell in hollows { mesh.is_hollow(shell) }
  }

  claim if fails Stray { line } {
    any shell in hollows { not mesh.is_hollow(shell) and triangles[shell].line == line }
  }

  tree = Tree.new(triangles.map(bounds.of_triangle))
  prove triangles.map(bounds.of_triangle) == triangles.map(t => around(t))
  for at, triangle in triangles {
    invariant every done in 0..at {
      not (hollows.has(shell_of[done]) and mesh.touches_outsider(triangles[done], shell_of[done]))
    }

    shell = shell_of[at]
    if hollows.has(shell) and touches_another(triangle, shell, triangles, shell_of, tree) {
      fail Stray { line: triangles[shell].line }
    }
  }

  // A shell that touches no other is all inside or all outside each, so one corner settles it.
  for shell in hollows {
    invariant every done in hollows { _rest.has(done) or mesh.is_hollow(done) }

    winding = winding_at(triangles[shell].a, shell, triangles, shell_of, tree)
    if winding * facing < 1 { fail Stray { line: triangles[shell].line } }
  }
}

fn touches_another(
  triangle: Triangle,
  shell: Size,
  triangles: [Triangle],
  shell_of: [Size],
  tree: Tree,
) -> Bool {
  proved require shell_of.size == triangles.size and indexes(tree, triangles)
  claim result == LabeledMesh { triangles, shell_of }.touches_outsider(triangle, shell)

  nearby = tree.meeting(bounds.of_triangle(triangle))
  proof all_nearby_are_found(tree, triangles, around(triangle), nearby)
  nearby.any(near => shell_of[near] != shell and contact.touch(triangle, triangles[near]))
}

fn winding_at(
  corner: Point,
  shell: Size,
  triangles: [Triangle],
  shell_of: [Size],
  tree: Tree,
) -> Int {
  proved require shell_of.size == triangles.size and indexes(tree, triangles)
  spec mesh = LabeledMesh { triangles, shell_of }
  claim result == mesh.winding(corner, shell)

  above = tree.meeting(Bounds { low: corner, high: Point { ..corner, z: max_coordinate } })
  proof all_nearby_are_found(tree, triangles, ray_from(corner), above)
  proof winding_in_any_order(mesh, corner, shell, above)
  var winding = 0
  for done, near in above {
    invariant winding == above[..done].sum(at => mesh.crossing_of_outsider(at, corner, shell))

    if shell_of[near] != shell { winding += contact.crossing_above(corner, triangles[near]) }
  }

  winding
}
