// Shells that enclose nothing.
import server/scenarios { CommandResult, run_command, write_file }
import ../geometry { Point }
import ../main { bronze, misplaces_too_much, run_job, with_tool, write_pillar }
import ../shapes { box, cube, far_scrap, moved, point, stl_text, twisted_bar }

test "a flat scrap far away doesn't get a twisted bar accepted" with scenarios {
  with_tool(() => {
    bar = moved(twisted_bar(80, 60), p => Point { x: p.x / 10, y: p.y / 10, z: p.z / 10 })
    ran = run_job(bar + far_scrap(), [])
    expect misplaces_too_much(ran) and ran == run_job(bar, [])
  })
}

test "a flat scrap far away doesn't get a core that sticks out accepted" with scenarios {
  with_tool(() => {
    ran = run_job(cube(0, 10), [cube(8, 11) + far_scrap()])
    expect misplaces_too_much(ran) and ran == run_job(cube(0, 10), [cube(8, 11)])
  })
}

test "a sound mesh's scrap is part of its size and its triangles, and gets no warning"
    with scenarios {
  with_tool(() => {
    write_file("wax.stl", stl_text(cube(0, 100) + far_scrap()).replace("shape", "bookendsolid"))
    options = "--units mm --density 25000kg/m3 --shrinkage 0% --melt-loss 0%"
    expect run_command("wax.stl {options}") == CommandResult {
      stdout: """
        The model measures 2501 x 2501 x 2500 mm.

        Wax model       wax.stl, 14 triangles  1000.000  cm3
        = Casting                              1000.000  cm3
        = To fill                              1000.000  cm3
        With shrinkage  / (100% - 0%)          1000.000  cm3
        Weight to pour  x 25000 kg/m3            25.000  kg
        With melt loss  / (100% - 0%)            25.000  kg

        Charge: 25.000 kg

        """,
    }
  })
}

test "a core's scrap is part of the box that's warned of, but isn't misplaced" with scenarios {
  with_tool(() => {
    write_pillar()
    write_file("core.stl", stl_text(box(point(4, 4, 0), point(36, 36, 96)) + far_scrap()))
    expect run_command("wax.stl {bronze} --core core.stl") == CommandResult {
      stdout: """
        The model measures 40 x 40 x 100 mm.

        Wax model       wax.stl, 12 triangles   160.000  cm3
        - Core          core.stl, 14 triangles   98.304  cm3
        = Casting                                61.696  cm3
        = To fill                                61.696  cm3
        With shrinkage  / (100% - 4.5%)          64.603  cm3
        Weight to pour  x 8.8 g/cm3               0.569  kg
        With melt loss  / (100% - 5%)             0.599  kg

        Charge: 0.599 kg
        Warning: core.stl reaches outside the model; if the core really sticks out, the pour may be short.

        """,
    }
  })
}
