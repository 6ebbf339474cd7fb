// Cores that are too large or misplaced, and those that are only flush.
import server/scenarios { CommandResult, run_command, write_file }
import ../geometry { Triangle }
import ../main {
  bronze, misplaces_too_much, misplaces_too_much_in_pose, refused, run_job, with_figures_rounded,
  with_tool,
}
import ../shapes {
  box, coil, cube, flipped, hollow_cube, hollow_ring, point, poking_core, stl_text, sunken_core,
}

const core_advice =
  "put the core in its place, trim it to the wax, or give the part that displaces wax by "
    + "--core-volume"

type Start = Int where 0 <= it <= 9
type Extent = Int where 1 <= it <= 3
type Crowd = List<[(Start, Extent); 3]> where 2 <= it.size <= 4

// A box that starts somewhere in the ring's slab, and the lowest corner of each of its unit cubes.
data Block { triangles: List<Triangle>, cells: List<[Int; 3]> }

fn Block.new(spans: [(Start, Extent); 3]) -> Block {
  [x, y, z] = spans
  var cells = List<[Int; 3]>()
  for i in x.0..x.0 + x.1 {
    for j in y.0..y.0 + y.1 {
      for k in z.0 % 4..z.0 % 4 + z.1 { cells.push([i, j, k]) }
    }
  }

  Block {
    triangles: box(point(x.0, y.0, z.0 % 4), point(x.0 + x.1, y.0 + y.1, z.0 % 4 + z.1)),
    cells,
  }
}

fn is_in_hollow_ring(cell: [Int; 3]) -> Bool {
  [i, j, k] = cell
  is_in_hole = 4 <= i < 8 and 4 <= j < 8
  is_in_hollow = 1 <= i < 3 and 1 <= j < 3 and 1 <= k < 3
  k < 4 and not is_in_hole and not is_in_hollow
}

test "cores that use up the model are an error" with scenarios {
  with_tool(() => {
    expect run_command("model.stl {bronze} --core core.stl --core-volume 488000 --sprue 900x90")
      == refused(1, "the cores (1000.000 cm3) would use up the whole model (1000.000 cm3)")
  })
}

test "a core that uses up the model is refused for that, though it sticks out too" with scenarios {
  with_tool(() => {
    expect run_job(cube(0, 100), [cube(-5, 105)])
      == refused(1, "the cores (1331.000 cm3) would use up the whole model (1000.000 cm3)")
  })
}

// This casting needs 657 cm3, and the core would be taken from that a second time.
test "a core that fills a hollow which the wax already has is refused" with scenarios {
  with_tool(() => {
    ran = run_job(hollow_cube(), [cube(15, 85)])
    expect misplaces_too_much(ran) and ran.stderr.contains(core_advice)
    expect ran.stderr.contains("core0.stl is outside the wax, or in its hollow")
  })
}

test "a core that sticks out of the model's base is refused" with scenarios {
  with_tool(() => {
    wax = box(point(0, 0, 0), point(100, 100, 200))
    ran = run_job(wax, [box(point(5, 5, -20), point(95, 95, 195))])
    expect misplaces_too_much(ran) and ran.stderr.contains(core_advice)
    expect ran.stderr.contains("core0.stl is outside the wax")
  })
}

test "two cores that overlap are refused, and both are named" with scenarios {
  with_tool(() => {
    left = box(point(10, 10, 10), point(60, 90, 90))
    right = box(point(40, 10, 10), point(90, 90, 90))
    ran = run_job(cube(0, 100), [left, right])
    expect misplaces_too_much(ran) and ran.stderr.contains(core_advice)
    expect ran.stderr.contains("core0.stl overlaps core1.stl")
  })
}

// The casting is 649.8 cm3. The middle pin is 0.6 cm3 into the hollow, and each other is 0.4 cm3.
test "small faults are added up, and the largest is given first" with scenarios {
  with_tool(() => {
    pins = List.filled_by(5, at => {
      box(point(20 + 12 * at, 20, 5), point(30 + 12 * at, 30, if at == 2 { 21 } else { 19 }))
    })

    ran = run_job(hollow_cube(), pins)
    expect misplaces_too_much(ran) and ran.stderr.lines()[1].contains("core2.stl")
  })
}

test "a refusal gives each fault with its size, and doesn't name a core that's only flush"
    with scenarios {
  with_tool(() => {
    cores = [cube(0, 10), cube(10, 40) + cube(20, 50), cube(80, 110)]
    ran = run_job(cube(0, 100), cores)
    expect misplaces_too_much(ran)
    expect ran.stderr.lines().map(line => with_figures_rounded(line)) == [
      "waxcharge: about 27 cm3 is subtracted where there's no wax to take, which is more than a "
        + "thousandth of the casting (918.000 cm3):",
      "  19 cm3 where core2.stl is outside the wax, or in its hollow",
      "  8 cm3 where core1.stl overlaps itself",
      "For each core named, {core_advice}.",
    ]
  })
}

test "cores that are flush with the wax and touch each other are accepted" with scenarios {
  with_tool(() => {
    write_file("wax.stl", stl_text(cube(0, 100)))
    write_file("left.stl", stl_text(box(point(10, 10, 0), point(50, 90, 90))))
    write_file("right.stl", stl_text(box(point(50, 10, 0), point(90, 90, 90))))
    expect run_command("wax.stl {bronze} --core left.stl --core right.stl") == CommandResult {
      stdout: """
        The model measures 100 x 100 x 100 mm.

        Wax model       wax.stl, 12 triangles    1000.000  cm3
        - Core          left.stl, 12 triangles    288.000  cm3
        - Core          right.stl, 12 triangles   288.000  cm3
        = Casting                                 424.000  cm3
        = To fill                                 424.000  cm3
        With shrinkage  / (100% - 4.5%)           443.979  cm3
        Weight to pour  x 8.8 g/cm3                 3.908  kg
        With melt loss  / (100% - 5%)               4.113  kg

        Charge: 4.113 kg

        """,
    }
  })
}

test "a core that's out by a rounding is accepted, and is subtracted whole" with scenarios {
  with_tool(() => {
    ran = run_job(cube(0, 100), [sunken_core(1)])
    expect not misplaces_too_much(ran) and ran.stdout.contains("576.006  cm3")
    expect ran.stdout.ends_with(
      "Charge: 4.113 kg\nWarning: core0.stl reaches outside the model; if the core really sticks "
        + "out, the pour may be short.\n"
    )
  })
}

test "cores that overlap within the thousandth get no warning" with scenarios {
  with_tool(() => {
    ran = run_job(cube(0, 100), [cube(10, 90), cube(5, 15)])
    expect not misplaces_too_much(ran) and ran.stdout.ends_with("Charge: 4.724 kg\n")
  })
}

test "an upright sliver that's over a thin casting's thousandth is refused" with scenarios {
  with_tool(() => {
    expect misplaces_too_much(run_job(cube(0, 1000), [poking_core(500, 4)]))
  })
}

test "an upright sliver that's within a thin casting's thousandth is accepted" with scenarios {
  with_tool(() => {
    expect not misplaces_too_much(run_job(cube(0, 1000), [poking_core(2000, 5)]))
  })
}

test "a core is refused just if it takes away wax that isn't there, though it may be flush" (
  spans: [(Start, Extent); 3],
  seed: u64,
) with scenarios {
  core = Block(spans)
  is_all_in_wax = core.cells.all(is_in_hollow_ring)
  with_tool(() => {
    expect misplaces_too_much_in_pose(hollow_ring(), [core.triangles], seed) == not is_all_in_wax
    expect misplaces_too_much_in_pose(hollow_ring(), [flipped(core.triangles)], seed)
      == not is_all_in_wax
  })
}

// A second piece of wax and a --core-volume bring the casting to just either side of the limit.
test "a job is refused just if over a thousandth is misplaced, with each subtraction counted once" (
  crowd: Crowd,
  seed: u64,
) with scenarios {
  // The cores all start near the ring's hollow, so that they often meet it and each other.
  blocks = crowd.map(([x, y, z]) => Block([(x.0 % 3, x.1), (y.0 % 3, y.1), (z.0 % 3, z.1)]))
  subtracted = blocks.flat_map(block => block.cells)
  misplaced = subtracted.size - Set.of(subtracted.filter(is_in_hollow_ring)).size
  wax = hollow_ring() + cube(20, 70)
  cores = blocks.map(block => block.triangles)
  with_tool(() => {
    for casting in [1 + 950 * misplaced, 1 + 1050 * misplaced] {
      given = "--core-volume {504 + 125_000 - subtracted.size - casting}"
      expect misplaces_too_much_in_pose(wax, cores, seed, given) == (1000 * misplaced > casting)
    }
  })
}

test "a core that takes the same wax away twice is refused" (rise: Extent, seed: u64)
    with scenarios {
  with_tool(() => {
    expect misplaces_too_much_in_pose(cube(-9, 9), [coil(rise)], seed)

    // At a rise of 3, these share one cubic unit, which is within the larger casting's thousandth.
    pair = [cube(0, 4), cube(rise, 5)]
    expect misplaces_too_much_in_pose(cube(-9, 9), pair, seed) == (rise < 3)
    expect misplaces_too_much_in_pose(cube(0, 9), pair, seed)
  })
}

test "two cores may overlap where two pieces of the model do" with scenarios {
  with_tool(() => {
    write_file("wax.stl", stl_text(cube(0, 100) + cube(50, 150)))
    write_file("left.stl", stl_text(cube(20, 90)))
    write_file("right.stl", stl_text(cube(60, 130)))
    expect run_command("wax.stl {bronze} --core left.stl --core right.stl") == CommandResult {
      stdout: """
        The model measures 150 x 150 x 150 mm.

        Wax model       wax.stl, 24 triangles, 2 pieces  2000.000  cm3
        - Core          left.stl, 12 triangles            343.000  cm3
        - Core          right.stl, 12 triangles           343.000  cm3
        = Casting                                        1314.000  cm3
        = To fill                                        1314.000  cm3
        With shrinkage  / (100% - 4.5%)                  1375.916  cm3
        Weight to pour  x 8.8 g/cm3                        12.109  kg
        With melt loss  / (100% - 5%)                      12.746  kg

        Charge: 12.746 kg
        Warning: wax.stl has several pieces; if they overlap, the charge is more than you need.

        """,
    }
  })
}
