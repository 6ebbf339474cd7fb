// A watertight mesh may have several separate surfaces, called shells. One that faces the other way
// from the largest takes away volume. That's right for a hollow, but would leave the pour short if
// it's really a solid piece that was exported inside out.
part proofs/shells

import big { Integer }
import ./bounds { Bounds, Tree, around, overlap }
import ./contact
import ./geometry { Point, Triangle, max_coordinate }
import ./grouping
import ./scrap
import ./volume { determinant, signed_specks }

// `members` are the positions of its triangles in the mesh.
pub data Shell { members: List<Size>, is_hollow: Bool }

// `enclosing` has every shell but the scraps. That includes any whose sound and inside-out parts
// cancel, though they're counted as neither pieces nor hollows.
pub data Census { pieces: Size, hollows: Size, enclosing: List<Shell> }

// A shell that faces the other way from the largest, but is no hollow. `line` is where its first
// triangle is.
pub data Stray { line: Int }

// A mesh, and the shell that each of its triangles is in.
spec data Shells { triangles: List<Triangle>, shell_of: List<Size> }

spec fn Shells.is_in(self, at: Int, shell: Int) -> Bool {
  0 <= at < @shell_of.size and @shell_of[at] == shell
}

spec fn Shells.share(self, at: Int, shell: Int) -> Int {
  if @is_in(at, shell) and at < @triangles.size { determinant(@triangles[at]) } else { 0 }
}

// A shell's volume, which is negative if it faces inward.
spec fn Shells.specks(self, shell: Int) -> Int {
  range_list(0, @triangles.size).sum(at => @share(at, shell))
}

spec fn Shells.is_largest(self, shell: Int) -> Bool {
  every other in 0..@triangles.size { @specks(other).abs() <= @specks(shell).abs() }
}

spec fn Shells.touches_outsider(self, triangle: Triangle, shell: Int) -> Bool {
  any at, other in @triangles {
    not @is_in(at, shell)
      and overlap(around(other), around(triangle))
      and contact.touching(triangle, other)
  }
}

spec fn Shells.is_clear(self, shell: Int) -> Bool {
  every at, triangle in @triangles {
    not (@is_in(at, shell) and @touches_outsider(triangle, shell))
  }
}

spec fn ray_from(corner: Point) -> Bounds {
  Bounds { low: corner, high: Point { ..corner, z: max_coordinate } }
}

spec fn Shells.crossing_of_outsider(self, at: Int, corner: Point, shell: Int) -> Int {
  if 0 <= at < @triangles.size and not @is_in(at, shell) {
    contact.crossing(corner, @triangles[at])
  } else {
    0
  }
}

// How many of the other shells surround a corner, less those that do so facing inward.
spec fn Shells.winding(self, corner: Point, shell: Int) -> Int {
  range_list(0, @triangles.size)
    .filter(at => overlap(around(@triangles[at]), ray_from(corner)))
    .sum(at => @crossing_of_outsider(at, corner, shell))
}

spec fn are_opposed(a: Int, b: Int) -> Bool { a < 0 < b or b < 0 < a }

// A hollow touches no other shell, and lies in material whose surface faces the other way.
spec fn Shells.is_hollow(self, shell: Int) -> Bool {
  0 <= shell < @triangles.size
    and @is_clear(shell)
    and are_opposed(@specks(shell), @winding(@triangles[shell].a, shell))
}

spec fn Shells.is_stray(self, shell: Int, main: Int) -> Bool {
  are_opposed(@specks(shell), @specks(main)) and not @is_hollow(shell)
}

spec fn Shells.material(self, shell: Int) -> Int {
  if @is_hollow(shell) { -@specks(shell).abs() } else { @specks(shell).abs() }
}

// The metal that a mesh needs: each shell in full, whichever way it faces, less the hollows.
pub spec fn material_specks(triangles: [Triangle], shell_of: [Size]) -> Int {
  range_list(0, triangles.size).sum(shell => Shells { triangles, shell_of }.material(shell))
}

// Counts and lists the shells of a watertight mesh. Fails if one faces the other way, unless it
// lies in solid material and touches no other shell.
pub fn survey(triangles: [Triangle]) -> Census {
  spec mesh = Shells { triangles, shell_of: grouping.label(triangles) }
  claim if succeeds and not triangles.is_empty() {
    any main in 0..triangles.size {
      mesh.is_largest(main) and every shell in 0..triangles.size { not mesh.is_stray(shell, main) }
    }
  }

  claim if fails Stray { line } {
    any main in 0..triangles.size {
      mesh.is_largest(main)
        and any shell, first in triangles { mesh.is_stray(shell, main) and first.line == line }
    }
  }

  // Nothing but a hollow takes metal away.
  claim if succeeds {
    signed_specks(triangles).abs() >= material_specks(triangles, mesh.shell_of)
  }

  shell_of = grouping.label(triangles)
  volumes = volumes_of(triangles, shell_of)
  main = largest_of(volumes) else return Census { pieces: 0, hollows: 0, enclosing: [] }
  prove main < triangles.size and mesh.is_largest(main)
  facing = volumes[main].sign()
  pieces = volumes.count((_, enclosed) => enclosed.sign() * facing > 0)
  hollows = Set.of(volumes.keys().filter(shell => volumes[shell].sign() * facing < 0))
  prove every shell: Size {
    hollows.has(shell) == are_opposed(mesh.specks(shell), mesh.specks(main))
  }

  if not hollows.is_empty() { check_hollows(triangles, shell_of, hollows, facing) }
  prove every shell in 0..triangles.size { not mesh.is_stray(shell, main) }
  proof only_hollows_take_away(mesh, main)
  Census {
    pieces,
    hollows: hollows.size,
    enclosing: without_scraps(triangles, shell_of, volumes, hollows),
  }
}

fn without_scraps(
  triangles: [Triangle],
  shell_of: [Size],
  volumes: Map<Size, Integer>,
  hollows: Set<Size>,
) -> List<Shell> {
  List
    .filled_by(shell_of.size, at => Size(at))
    .group_by(at => shell_of[at])
    .filter_map((shell, members) => {
      is_scrap =
        volumes[shell].is_zero() and scrap.encloses_nothing(members.map(at => triangles[at]))
      if is_scrap { none } else { Shell { members, is_hollow: hollows.has(shell) } }
    })
}

// The box around some shells of a mesh.
pub fn bounds_of(shells: [Shell], triangles: [Triangle]) -> Bounds {
  require not shells.is_empty()

  var box = bounds.of_triangle(triangles[shells[0].members[0]])
  for shell in shells {
    for at in shell.members { box = box.joined(bounds.of_triangle(triangles[at])) }
  }

  box
}

fn volumes_of(triangles: [Triangle], shell_of: [Size]) -> Map<Size, Integer> {
  proved require shell_of.size == triangles.size
  spec mesh = Shells { triangles, shell_of }
  claim every shell: Size { result.has(shell) == shell_of.has(shell) }
  claim every shell: Size { value_at(result, shell) == mesh.specks(shell) }

  var volumes = Map<Size, Integer>()
  for at, triangle in triangles {
    invariant every shell: Size { volumes.has(shell) == shell_of[..at].has(shell) }
    invariant every shell: Size {
      value_at(volumes, shell) == range_list(0, at).sum(done => mesh.share(done, shell))
    }

    edit enclosed = volumes.get_or_insert(shell_of[at], Integer.from_int(0))
    enclosed = enclosed.add(volume.enclosed_by([triangle]))
  }

  volumes
}

// Returns the first of the shells that enclose the most, whichever way they face.
fn largest_of(volumes: Map<Size, Integer>) -> Size? {
  claim (result is none) == volumes.is_empty()
  claim if result is some(main) {
    volumes.has(main)
      and every _, enclosed in volumes { enclosed.value().abs() <= value_at(volumes, main).abs() }
  }

  var main: Size? = none, largest = Integer.from_int(0)
  for shell, enclosed in volumes {
    invariant if main is some(best) {
      volumes.has(best) and value_at(volumes, best) == largest.value()
    }

    invariant every done, size in volumes {
      _rest.has(done) or (main is not none and size.value().abs() <= largest.value().abs())
    }

    if main is none or enclosed.magnitude.compare(largest.magnitude) > 0 {
      (main, largest) = (shell, enclosed)
    }
  }

  main
}

fn check_hollows(triangles: [Triangle], shell_of: [Size], hollows: Set<Size>, facing: Int) {
  spec mesh = Shells { triangles, shell_of }
  proved require shell_of.size == triangles.size and -1 <= facing <= 1
  proved require every shell in hollows {
    shell < triangles.size and are_opposed(mesh.specks(shell), facing)
  }

  claim if succeeds {
    every shell in hollows { mesh.is_hollow(shell) }
  }

  claim if fails Stray { line } {
    any shell in hollows { not mesh.is_hollow(shell) and triangles[shell].line == line }
  }

  tree = Tree.new(triangles.map(bounds.of_triangle))
  prove triangles.map(bounds.of_triangle) == triangles.map(t => around(t))
  for at, triangle in triangles {
    invariant every done in 0..at {
      not (hollows.has(shell_of[done]) and mesh.touches_outsider(triangles[done], shell_of[done]))
    }

    shell = shell_of[at]
    if hollows.has(shell) and touches_another(triangle, shell, triangles, shell_of, tree) {
      fail Stray { line: triangles[shell].line }
    }
  }

  // A shell that touches no other is all inside or all outside each, so one corner settles it.
  for shell in hollows {
    invariant every done in hollows { _rest.has(done) or mesh.is_hollow(done) }

    winding = winding_at(triangles[shell].a, shell, triangles, shell_of, tree)
    if winding * facing < 1 { fail Stray { line: triangles[shell].line } }
  }
}

fn touches_another(
  triangle: Triangle,
  shell: Size,
  triangles: [Triangle],
  shell_of: [Size],
  tree: Tree,
) -> Bool {
  proved require shell_of.size == triangles.size and indexes(tree, triangles)
  claim result == Shells { triangles, shell_of }.touches_outsider(triangle, shell)

  nearby = tree.meeting(bounds.of_triangle(triangle))
  proof all_nearby_are_found(tree, triangles, around(triangle), nearby)
  nearby.any(near => shell_of[near] != shell and contact.touch(triangle, triangles[near]))
}

fn winding_at(
  corner: Point,
  shell: Size,
  triangles: [Triangle],
  shell_of: [Size],
  tree: Tree,
) -> Int {
  proved require shell_of.size == triangles.size and indexes(tree, triangles)
  spec mesh = Shells { triangles, shell_of }
  claim result == mesh.winding(corner, shell)

  above = tree.meeting(Bounds { low: corner, high: Point { ..corner, z: max_coordinate } })
  proof all_nearby_are_found(tree, triangles, ray_from(corner), above)
  proof winding_in_any_order(mesh, corner, shell, above)
  var winding = 0
  for done, near in above {
    invariant winding == above[..done].sum(at => mesh.crossing_of_outsider(at, corner, shell))

    if shell_of[near] != shell { winding += contact.crossing_above(corner, triangles[near]) }
  }

  winding
}
