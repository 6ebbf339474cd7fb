import ./geometry { Point, Triangle }
import ./shapes { box, cube, flipped, moved, point, scrambled, scraps, sloping_box, twisted_bar }

fn faults_of(wax: [Triangle], cores: [List<Triangle>]) -> List<Fault> {
  find_faults(([copy wax] + cores).map(triangles => MeshFile {
    name: "",
    solid: mesh.measure(triangles),
  }))
}

fn units(specks: Volume) -> F64 { (specks.to_float() else panic("too large")) / 6e27 }

fn misplaced_units(core: [Triangle], wax: [Triangle]) -> F64 {
  units(total(faults_of(wax, [core])))
}

test "the part of a core that's out of the wax is found to within 2%, in any pose" (seed: u64) {
  wax = cube(0, 10) + flipped(cube(1, 5))
  (core, outside) = each((cube(1, 5), 64.0), (cube(3, 8), 8.0), (cube(6, 12), 152.0))
  found = misplaced_units(scrambled(core, seed), scrambled(wax, seed))
  expect (found - outside).abs() < 0.02 * outside
}

test "a sliver that's thinner than the space between two rays is found" {
  far = each(point(1001, 1000, 1000), point(1000, 1001, 1000), point(1000, 1000, 1001))
  found = misplaced_units(box(point(0, 0, 0), far), cube(0, 1000))
  expect 0.9e6 < found < 1.1e6
}

type Side = Int where 1 <= it <= 1000
type Slope = Int where -3 <= it <= 3

// The core is the wax itself, moved by some millionths of one side. Both are then slanted as
// they're seen from above, which keeps their sides upright.
test "a sliver on any face of a block is found to within 3%, however thin it is" (
  sides: [Side; 3],
  millionths: Side,
  slope: Slope,
) {
  block = box(point(0, 0, 0), point(sides[0], sides[1], sides[2]))
  axis = each(0..3)
  var shift = [0, 0, 0]
  shift[axis] = 1000 * millionths * sides[axis] * each(-1, 1)
  core = moved(block, p => Point { x: p.x + shift[0], y: p.y + shift[1], z: p.z + shift[2] })
  slanted = [core, block].map(shape => moved(shape, p => Point {
    ..p,
    x: p.x + slope * p.y * sides[0] / sides[1],
  }))

  outside = F64(millionths * sides[0] * sides[1] * sides[2]) / 1e6
  expect (misplaced_units(slanted[0], slanted[1]) - outside).abs() < 0.03 * outside
}

test "a block that's all outside the wax is measured to within 0.1%" (sides: [Side; 3]) {
  found = misplaced_units(box(point(0, 0, 0), point(sides[0], sides[1], sides[2])), cube(-2, -1))
  expect (found / F64(sides[0] * sides[1] * sides[2]) - 1.0).abs() < 0.001
}

test "the smallest core can be searched in the largest wax" {
  speck = moved(cube(0, 1), p => Point { x: p.x.sign(), y: p.y.sign(), z: p.z.sign() })
  expect misplaced_units(speck, cube(-1_000_000_000, 1_000_000_000)) == 0.0
}

test "a pin that's thinner than the space between a large core's rays is found in it" {
  (large, pin) = (cube(1, 9999), cube(5000, 5001))
  cores = each([large, pin], [pin, large])
  faults = faults_of(cube(0, 10_000), cores)
  expect faults.map(fault => fault.cause) == [:overlap(1, 2)]
  expect (units(total(faults)) - 1.0).abs() < 0.02
}

test "where two pieces of wax overlap, there's wax for two cores, but not for three" {
  (wax, core) = (cube(0, 10) + cube(2, 12), cube(4, 5))
  expect faults_of(wax, [core, core]).is_empty()
  expect (units(total(faults_of(wax, [core, core, core]))) - 1.0).abs() < 0.02
}

test "a core's fold isn't misplaced, and doesn't excuse a core that is" {
  twisted = sloping_box()
  expect misplaced_units(twisted, cube(0, 100)) < 1e-6

  in_wedge = box(point(90, 10, -10), point(100, 20, 0))
  expect (units(total(faults_of(cube(0, 100), [twisted, in_wedge]))) - 1000.0).abs() < 1.0
}

type Step = Int where 0 <= it <= 9
type Covers = List<[(Step, Step); 3]> where it.size <= 3

// Boxes that start near `twisted_bar`, and may reach right across it. No two share an edge.
fn boxes(covers: Covers) -> List<List<Triangle>> {
  List.filled_by(covers.size, at => {
    low = covers[at].map(((start, _)) => 1 + at + 5 * start)
    high = covers[at].map(((start, extent)) => 21 + at + 5 * start + 15 * extent)
    box(point(low[0], low[1], low[2]), point(high[0], high[1], high[2]))
  })
}

// A core that's the same as a sound piece has all of that piece's wax to take.
test "all of a piece's fold is found, once, whatever pieces and cores cover it" (
  heights: (Step, Step),
  covers: Covers,
  has_cores: Bool,
  is_flipped: Bool,
  seed: u64,
) {
  below = 30 + 3 * heights.0
  pieces = [cube(0, 10)] + boxes(covers)
  wax = twisted_bar(below + 4 * heights.1, below) + pieces.flatten()
  cores = pieces.filter(_ => has_cores).map(piece => scrambled(piece, seed))

  faults = faults_of(scrambled(if is_flipped { flipped(wax) } else { wax }, seed), cores)
  expect (units(total(faults)) / F64(30 * below * below) - 1.0).abs() < 0.03
}

test "sound pieces and their hollows misplace nothing, however they overlap" (
  covers: Covers,
  seed: u64,
) {
  hollowed = cube(-5, 215) + flipped(cube(-3, -1)) + flipped(cube(212, 214))
  faults = faults_of(scrambled(hollowed + boxes(covers).flatten(), seed), [])
  expect units(total(faults)) < 1e-3
}

// A scrap of any kind and size, which is among the other shapes unless it has a pose.
data Litter { kind: u8, size: Side, pose: u64?, mesh: u8 }

test "scraps change nothing that's found, in the model or in a core" (
  litter: List<Litter>,
  above: Step,
) {
  clean: List<List<Triangle>> = [
    cube(0, 100) + twisted_bar(60 + above, 60),
    cube(-10, 30),
    cube(20, 50) + cube(40, 70),
  ]
  var littered = copy clean
  for at, each in litter {
    // Each is a few billionths from the last, so that no two share an edge.
    scrap = moved(scraps()[each.kind % 4], p => Point {
      x: p.x * each.size + at + 1,
      y: p.y * each.size,
      z: p.z * each.size,
    })

    littered[each.mesh % 3].append(
      if each.pose is some(seed) { scrambled(scrap, seed) } else { scrap }
    )
  }

  expect faults_of(littered[0], littered[1..]) == faults_of(clean[0], clean[1..])
}

test "a bar whose halves cancel is no scrap, and is found though it's away from the rest" (
  seed: u64,
) {
  faults = faults_of(scrambled(cube(-100, -50) + twisted_bar(60, 60), seed), [])
  expect (units(total(faults)) / 108_000.0 - 1.0).abs() < 0.03
}
