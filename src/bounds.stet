// Boxes around triangles, and a tree of them that finds what's near a place.
import ./geometry { Point, Triangle }

pub data Bounds { low: Point, high: Point }

pub fn of_triangle(triangle: Triangle) -> Bounds {
  at(triangle.a).joined(at(triangle.b)).joined(at(triangle.c))
}

pub fn of_mesh(triangles: [Triangle]) -> Bounds {
  require not triangles.is_empty()

  var bounds = of_triangle(triangles[0])
  for triangle in triangles { bounds = bounds.joined(of_triangle(triangle)) }
  bounds
}

fn at(point: Point) -> Bounds { Bounds { low: point, high: point } }

fn Bounds.joined(self, other: Bounds) -> Bounds {
  Bounds {
    low: Point {
      x: min(@low.x, other.low.x),
      y: min(@low.y, other.low.y),
      z: min(@low.z, other.low.z),
    },
    high: Point {
      x: max(@high.x, other.high.x),
      y: max(@high.y, other.high.y),
      z: max(@high.z, other.high.z),
    },
  }
}

// Boxes that only touch count as meeting.
pub fn Bounds.meets(self, other: Bounds) -> Bool {
  @low.x <= other.high.x
    and other.low.x <= @high.x
    and @low.y <= other.high.y
    and other.low.y <= @high.y
    and @low.z <= other.high.z
    and other.low.z <= @high.z
}

pub fn Bounds.holds(self, other: Bounds) -> Bool { @joined(other) == self }

pub fn Bounds.sides(self) -> [Int; 3] { [@high.x - @low.x, @high.y - @low.y, @high.z - @low.z] }

fn Bounds.twice_centre(self) -> [Int; 3] { [@high.x + @low.x, @high.y + @low.y, @high.z + @low.z] }

const leaf_size = 8

// A leaf has entries, and any other node has two children.
pub type Tree { bounds: Bounds, children: List<Tree> = [], entries: List<Entry> = [] }
type Entry { bounds: Bounds, position: Size }

pub fn Tree.new(boxes: [Bounds]) -> Tree {
  require not boxes.is_empty()

  var entries = List.filled_by(boxes.size, position => Entry { bounds: boxes[position], position })
  grow(edit entries)
}

fn grow(edit entries: [Entry]) -> Tree {
  var bounds = entries[0].bounds
  for entry in entries { bounds = bounds.joined(entry.bounds) }
  if entries.size <= leaf_size { return Tree { bounds, entries: copy entries } }

  axis = bounds.sides().find_max_by(side => side) else panic("a box has three sides")
  entries.sort_by_int(entry => entry.bounds.twice_centre()[axis])
  half = entries.size / 2
  Tree { bounds, children: [grow(edit entries[..half]), grow(edit entries[half..])] }
}

// Returns the position of each box that meets `place`, in no particular order.
pub fn Tree.meeting(self, place: Bounds) -> List<Size> {
  var found = List<Size>()
  @collect(place, edit found)
  found
}

fn Tree.collect(self, place: Bounds, edit found: List<Size>) {
  if not @bounds.meets(place) { return }
  for child in @children { child.collect(place, edit found) }
  for entry in @entries {
    if entry.bounds.meets(place) { found.push(entry.position) }
  }
}
