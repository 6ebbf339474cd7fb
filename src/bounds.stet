// Boxes around triangles, and a tree of them that finds what's near a place.
part proofs/bounds

import ./geometry { Point, Triangle }

pub data Bounds { low: Point, high: Point }

pub spec fn around(t: Triangle) -> Bounds {
  Bounds {
    low: Point {
      x: min(t.a.x, min(t.b.x, t.c.x)),
      y: min(t.a.y, min(t.b.y, t.c.y)),
      z: min(t.a.z, min(t.b.z, t.c.z)),
    },
    high: Point {
      x: max(t.a.x, max(t.b.x, t.c.x)),
      y: max(t.a.y, max(t.b.y, t.c.y)),
      z: max(t.a.z, max(t.b.z, t.c.z)),
    },
  }
}

spec fn is_at_most(p: Point, q: Point) -> Bool { p.x <= q.x and p.y <= q.y and p.z <= q.z }

pub spec fn overlap(a: Bounds, b: Bounds) -> Bool {
  is_at_most(a.low, b.high) and is_at_most(b.low, a.high)
}

spec fn encloses(outer: Bounds, inner: Bounds) -> Bool {
  is_at_most(outer.low, inner.low) and is_at_most(inner.high, outer.high)
}

pub fn of_triangle(triangle: Triangle) -> Bounds {
  claim result == around(triangle)

  at(triangle.a).joined(at(triangle.b)).joined(at(triangle.c))
}

// The box around all of the items' boxes.
pub fn of_all<T>(items: [T], box_of: fn(T) -> Bounds) -> Bounds {
  require not items.is_empty()

  var bounds = box_of(items[0])
  for item in items[1..] { bounds = bounds.joined(box_of(item)) }
  bounds
}

fn at(point: Point) -> Bounds { Bounds { low: point, high: point } }

pub fn Bounds.joined(self, other: Bounds) -> Bounds {
  Bounds {
    low: Point {
      x: min(@low.x, other.low.x),
      y: min(@low.y, other.low.y),
      z: min(@low.z, other.low.z),
    },
    high: Point {
      x: max(@high.x, other.high.x),
      y: max(@high.y, other.high.y),
      z: max(@high.z, other.high.z),
    },
  }
}

// Boxes that only touch count as meeting.
pub fn Bounds.meets(self, other: Bounds) -> Bool {
  claim result == overlap(self, other)

  @low.x <= other.high.x
    and other.low.x <= @high.x
    and @low.y <= other.high.y
    and other.low.y <= @high.y
    and @low.z <= other.high.z
    and other.low.z <= @high.z
}

pub fn Bounds.holds(self, other: Bounds) -> Bool { @joined(other) == self }

pub fn Bounds.sides(self) -> [Int; 3] { [@high.x - @low.x, @high.y - @low.y, @high.z - @low.z] }

fn Bounds.twice_centre(self) -> [Int; 3] { [@high.x + @low.x, @high.y + @low.y, @high.z + @low.z] }

const leaf_size = 8

// A leaf has entries, and any other node has two children.
pub type Tree { bounds: Bounds, children: List<Tree> = [], entries: List<Entry> = [] }
  claim every child in @children { encloses(@bounds, child.bounds) }
  claim every entry in @entries { encloses(@bounds, entry.bounds) }

type Entry { bounds: Bounds, position: Size }

spec fn Tree.contents(self) -> [Entry] {
  claim every entry in result { encloses(@bounds, entry.bounds) }

  @children.flat_map(child => child.contents()) + @entries
}

spec fn encloses_all(outer: Bounds, entries: [Entry]) -> Bool {
  every entry in entries { encloses(outer, entry.bounds) }
}

spec fn positions_at(entries: [Entry], place: Bounds) -> [Int] {
  entries.filter(entry => overlap(entry.bounds, place)).map(entry => Int(entry.position))
}

// What a look at every one of the tree's entries would find.
pub spec fn Tree.found_at(self, place: Bounds) -> [Int] { positions_at(@contents(), place) }

// The tree has each box that meets `place` once, and no other.
pub spec fn Tree.agrees_at(self, boxes: [Bounds], place: Bounds) -> Bool {
  is_permutation(@found_at(place), range_list(0, boxes.size).filter(i => overlap(boxes[i], place)))
}

pub fn Tree.new(boxes: [Bounds]) -> Tree {
  require not boxes.is_empty()
  claim every place: Bounds { result.agrees_at(boxes, place) }

  var entries = List.filled_by(boxes.size, position => Entry { bounds: boxes[position], position })
  spec in_order = entries
  tree = grow(edit entries)
  prove every place: Bounds { tree.agrees_at(boxes, place) } by {
    reordered_positions(tree.contents(), in_order, place)
    numbered_positions(in_order, boxes, place)
  }

  tree
}

fn grow(edit entries: [Entry]) -> Tree {
  claim result.contents() == entries
  claim is_permutation(entries, old entries)
  claim every outer: Bounds {
    if encloses_all(outer, old entries) { encloses(outer, result.bounds) }
  }

  var bounds = entries[0].bounds
  for done, entry in entries {
    invariant encloses_all(bounds, entries[..done])

    bounds = bounds.joined(entry.bounds)
  }

  if entries.size <= leaf_size { return Tree { bounds, entries: copy entries } }

  axis = bounds.sides().find_max_by(side => side) else panic("a box has three sides")
  entries.sort_by_int(entry => entry.bounds.twice_centre()[axis])
  half = entries.size / 2
  spec sorted = entries
  prove encloses_all(bounds, entries[..half]) and encloses_all(bounds, entries[half..])
  children: List<Tree> = [grow(edit entries[..half]), grow(edit entries[half..])]
  proof halves_reordered(entries, sorted, half)
  Tree { bounds, children }
}

// Returns the position of each box that meets `place`, in no particular order.
pub fn Tree.meeting(self, place: Bounds) -> List<Size> {
  claim result.map(position => Int(position)) == @found_at(place)

  var found = List<Size>()
  @collect(place, edit found)
  found
}

fn Tree.collect(self, place: Bounds, edit found: List<Size>) {
  claim found.map(i => Int(i)) == (old found).map(i => Int(i)) + @found_at(place)

  if not @bounds.meets(place) { return }
  for done, child in @children {
    invariant found.map(i => Int(i))
      == (old found).map(i => Int(i))
        + positions_at(@children[..done].flat_map(each => each.contents()), place)

    child.collect(place, edit found)
  }

  spec from_children = found.map(i => Int(i))
  for done, entry in @entries {
    invariant found.map(i => Int(i)) == from_children + positions_at(@entries[..done], place)

    if entry.bounds.meets(place) { found.push(entry.position) }
  }
}
