import random
import ./shapes { point }

test "a triangle's box just holds its corners" {
  triangle = Triangle { a: point(1, 5, -3), b: point(2, 4, 9), c: point(0, 6, 7), line: 1 }
  expect of_triangle(triangle) == Bounds { low: point(0, 4, -3), high: point(2, 6, 9) }
}

fn random_box(edit rng: random.Rng) -> Bounds {
  (x, y, z) = (rng.below(6), rng.below(6), rng.below(6))
  Bounds { low: point(x, y, z), high: point(x + rng.below(3), y + rng.below(3), z + rng.below(3)) }
}

fn share_a_point(a: Bounds, b: Bounds) -> Bool {
  max(a.low.x, b.low.x) <= min(a.high.x, b.high.x)
    and max(a.low.y, b.low.y) <= min(a.high.y, b.high.y)
    and max(a.low.z, b.low.z) <= min(a.high.z, b.high.z)
}

test "the tree finds what a look at every box would" (seed: u64, extra: u8) {
  var rng = random.new(seed)
  boxes = List.filled_by(1 + Int(extra), _ => random_box(edit rng))
  place = random_box(edit rng)
  expected = List.filled_by(boxes.size, i => i).filter(i => share_a_point(boxes[i], place))
  expect Tree.new(boxes).meeting(place).sorted().map(i => Int(i)) == expected
}
