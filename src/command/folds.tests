// A model that passes through itself, and so takes away wax that isn't there.
import server/scenarios { CommandResult }
import ../geometry { Point, Triangle }
import ../main {
  misplaces_too_much, misplaces_too_much_in_pose, run_job, with_figures_rounded, with_tool,
}
import ../shapes {
  box, coil, crossed_box, cube, flipped, moved, point, sloping_box, twisted_bar, wavy_bar,
}

type Height = Int where 1 <= it <= 3

test "a model with a lobe that's a fold is refused" with scenarios {
  with_tool(() => {
    ran = run_job(crossed_box(), [])
    expect misplaces_too_much(ran) and not ran.stderr.contains("core")
    expect ran.stderr.contains("wax.stl passes through itself")
  })
}

test "a surface that passes through itself and makes a fold is refused" with scenarios {
  with_tool(() => {
    ran = run_job(sloping_box(), [])
    expect misplaces_too_much(ran) and ran.stderr.contains("wax.stl passes through itself")
  })
}

// The first bar has 192 cm3 standing on the cube, and 108 cm3 within it. The second's are equal.
test "a twisted bar is refused, though a cube covers its fold" with scenarios {
  with_tool(() => {
    ran = run_job(cube(0, 100) + twisted_bar(each(80, 60), 60), [])
    expect misplaces_too_much(ran)
      and with_figures_rounded(ran.stderr.lines()[1])
        == "  108 cm3 where wax.stl passes through itself and is inside out; mend its mesh"
  })
}

// The limit is about 1 cm3, and the bar's lower half has 0.75 or 1.08.
test "a covered fold counts once toward the thousandth, even in a core" with scenarios {
  with_tool(() => {
    (below, core) = (each(5, 6), box(point(40, 10, 90), point(60, 90, 100)))
    cores: List<List<Triangle>> = if each(false, true) { [core] } else { [] }
    expect misplaces_too_much(run_job(cube(0, 100) + twisted_bar(10, below), cores)) == (below == 6)
  })
}

test "a surface is refused just if it has a fold, even beside a sound piece" (
  tops: [(Height, Bool); 4],
  seed: u64,
) with scenarios {
  heights = tops.map(((height, is_below)) => if is_below { -height } else { height })
  is_twisted = heights.any(height => height < 0) and heights.any(height => height > 0)
  twice_volume = heights.sum() + heights[1] + heights[2]
  bar = if twice_volume < 0 { flipped(wavy_bar(heights)) } else { wavy_bar(heights) }
  with_tool(() => {
    expect misplaces_too_much_in_pose(bar + cube(4, 6), [], seed) == is_twisted
    if twice_volume != 0 {
      expect misplaces_too_much_in_pose(bar, [], seed) == is_twisted
    }
  })
}

// The bar's fold has 1/4 of a cubic unit, and 1/4 of the core is below the cube.
test "a fold in the model and a core's fault are added up" (seed: u64) with scenarios {
  wax = wavy_bar([1, 1, -1]) + cube(3, 13)
  core = moved(box(point(5, 5, 3), point(6, 6, 4)), p => Point { ..p, z: p.z - 250_000_000 })
  with_tool(() => {
    expect misplaces_too_much_in_pose(wax, [core], seed, "--core-volume 600")
    expect not misplaces_too_much_in_pose(wax, [core], seed, "--core-volume 400")
  })
}

test "a hollow that passes through itself, and so is subtracted twice, is refused" (
  rise: Height,
  seed: u64,
) with scenarios {
  with_tool(() => {
    expect misplaces_too_much_in_pose(cube(-9, 9) + flipped(coil(rise)), [], seed)
  })
}

test "a fold that's within the thousandth is accepted, and is subtracted" with scenarios {
  with_tool(() => {
    expect run_job(cube(0, 100) + twisted_bar(10, 5), []) == CommandResult {
      stdout: """
        The model measures 100 x 100 x 110 mm.

        Wax model       wax.stl, 24 triangles, 2 pieces  1002.250  cm3
        = Casting                                        1002.250  cm3
        = To fill                                        1002.250  cm3
        With shrinkage  / (100% - 4.5%)                  1049.476  cm3
        Weight to pour  x 8.8 g/cm3                         9.236  kg
        With melt loss  / (100% - 5%)                       9.722  kg

        Charge: 9.722 kg
        Warning: wax.stl has several pieces; if they overlap, the charge is more than you need.

        """,
    }
  })
}
