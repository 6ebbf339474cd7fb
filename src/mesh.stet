// Decides whether a mesh can be measured, and measures it.
part proofs/mesh

import ./bounds { Bounds }
import ./geometry { Edge, Point, Triangle }
import ./grouping
import ./leaks { Leak, is_watertight, runs }
import ./shells { Kind, Shell }
import ./volume { Volume, determinant, signed_specks }

pub data Solid {
  volume: Volume,
  bounds: Bounds,
  bounds_without_scraps: Bounds,
  is_flipped: Bool,  // the whole mesh faces inward, and is measured as if it didn't
  collapsed_count: Size,
  shells: List<Shell>,        // without the scraps
  triangles: List<Triangle>,  // without the collapsed ones
}

pub fn Solid.count(self, kind: Kind) -> Size { @shells.count(shell => shell.kind == kind) }

pub data MeshFile { name: Text, solid: Solid }

pub type Refusal = leaky(List<Leak>) | stray(line: Int) | no_volume

// A triangle that has two corners at one point has no area, so it neither leaks nor seals a leak.
// Exporters leave them at the poles of spheres.
spec fn uncollapsed(triangles: [Triangle]) -> [Triangle] {
  triangles.filter(t => t.a != t.b and t.b != t.c and t.c != t.a)
}

pub fn measure(triangles: [Triangle]) -> Solid {
  claim (fails Refusal.leaky(_)) == not is_watertight(uncollapsed(triangles))
  claim if succeeds {
    result.volume.value() == signed_specks(uncollapsed(triangles)).abs()
  }

  claim if succeeds { result.volume.value() > 0 }

  // A stray shell takes no metal away, and only `survey` can refuse a mesh for one.
  claim if succeeds {
    result.volume.value()
      >= shells.material_specks(uncollapsed(triangles), grouping.label(uncollapsed(triangles)))
  }

  claim if fails Refusal.stray(_) { shells.survey(uncollapsed(triangles)) fails _ }
  claim if fails Refusal.no_volume { signed_specks(uncollapsed(triangles)) == 0 }

  kept = triangles.filter(triangle => not triangle.is_collapsed())
  found = leaks.find(kept)
  if not found.is_empty() { fail Refusal.leaky(found) }

  surveyed = shells.survey(kept) catch e { fail Refusal.stray(e.line) }
  enclosed = volume.enclosed_by(kept)
  if enclosed.is_zero() { fail Refusal.no_volume }
  Solid {
    volume: enclosed.abs(),
    bounds: bounds.of_all(kept, bounds.of_triangle),
    bounds_without_scraps: bounds.of_all(surveyed, shell => shell.bounds(kept)),
    is_flipped: enclosed.negative,
    collapsed_count: triangles.size - kept.size,
    shells: surveyed,
    triangles: kept,
  }
}

pub data Shift { x: Int, y: Int, z: Int }

spec fn leads(shift: Shift, from: Point, to: Point) -> Bool {
  to.x == from.x + shift.x and to.y == from.y + shift.y and to.z == from.z + shift.z
}

spec fn carries(shift: Shift, from: Triangle, to: Triangle) -> Bool {
  leads(shift, from.a, to.a) and leads(shift, from.b, to.b) and leads(shift, from.c, to.c)
}

spec fn is_moved(here: [Triangle], there: [Triangle], shift: Shift) -> Bool {
  here.size == there.size and every at in 0..here.size { carries(shift, here[at], there[at]) }
}

// A mesh that's measured in two places has the same volume in both.
pub proof fn volume_ignores_position(here: [Triangle], there: [Triangle], shift: Shift) {
  require is_moved(here, there, shift)
  claim if measure(here) returns first and measure(there) returns second {
    first.volume.value() == second.volume.value()
  }

  collapsed_add_nothing(here, shift)
  collapsed_add_nothing(there, shift)
  moving_adds_what_is_swept(here, there, shift)
  if is_watertight(uncollapsed(here)) { watertight_sweeps_nothing(uncollapsed(here), shift) }
}

pub fn Refusal.message(self) -> Text {
  match self {
    :leaky(found) => {
      edges = found.map(leak => "\n  {leak.message()}").join("")
      "the mesh isn't watertight; it has {found.size.with_noun("bad edge", "bad edges")}:{edges}"
    }
    :stray(line) =>
      "the surface that begins at line {line} faces the other way from the main one, but isn't a "
        + "hollow that lies clear inside it; if it's a hollow, move it clear or merge it with what "
        + "it touches, but don't flip it; if it's solid, flip its triangles"
    :no_volume => "the mesh encloses no volume"
  }
}
