// Shells that face inward, which are subtracted as hollows or get their mesh refused.
import server/scenarios { CommandResult, run_command, write_file }
import ../main { bronze, refused, run_job, with_tool }
import ../shapes { box, cube, flat_scrap, flipped, point, ring, scrambled, stl_text, twisted_bar }

const stray_advice =
  "if it's a hollow, move it clear or merge it with what it touches, but don't flip it; if it's "
    + "solid, flip its triangles"

test "a flipped shell is a hollow if it's within the model, and is refused if not" with scenarios {
  with_tool(() => {
    write_file("hollow.stl", stl_text(cube(0, 100) + flipped(cube(10, 90))))
    expect run_command("hollow.stl {bronze}").stdout.contains("24 triangles, 1 hollow  488.000")

    write_file("stray.stl", stl_text(cube(0, 100) + flipped(cube(110, 190))))
    expect run_command("stray.stl {bronze}") == refused(
      1,
      "stray.stl: the surface that begins at line 86 faces the other way from the main one, but "
        + "isn't a hollow that lies clear inside it; {stray_advice}",
    )
  })
}

test "a hollow with a peg through its wall is refused, with a warning not to flip it"
    with scenarios {
  with_tool(() => {
    peg = box(point(40, 40, 90), point(60, 60, 150))
    expect run_job(cube(0, 100) + flipped(cube(4, 96)) + peg, []) == refused(
      1,
      "wax.stl: the surface that begins at line 86 faces the other way from the main one, but "
        + "isn't a hollow that lies clear inside it; {stray_advice}",
    )
  })
}

// The file can't say which of the two the surface is, so the advice has to be safe for both.
test "whatever a hollow touches, in a model or a core, the advice is not to flip it" (seed: u64)
    with scenarios {
  // A peg through its wall, a post on its floor, another hollow, and a scrap.
  obstacle = each(
    box(point(4, 4, 7), point(6, 6, 15)),
    box(point(4, 4, 2), point(6, 6, 5)),
    flipped(cube(7, 9)),
    flat_scrap(point(5, 5, 5), point(5, 5, 15), point(5, 6, 15)),
  )
  mesh = scrambled(cube(0, 10) + flipped(cube(2, 8)) + obstacle, seed)
  with_tool(() => {
    for ran in [run_job(mesh, []), run_job(cube(0, 20), [mesh])] {
      expect ran.exit_code == 1 and ran.stdout == "" and ran.stderr.ends_with("; {stray_advice}\n")
    }
  })
}

test "a slanted ring is charged for less its hollow, but not less a piece in its hole" (seed: u64)
    with scenarios {
  with_tool(() => {
    command = "ring.stl --units cm --density 9g/cm3 --shrinkage 0% --melt-loss 10%"
    write_file("ring.stl", stl_text(scrambled(ring() + flipped(cube(1, 3)), seed)))
    expect run_command(command).stdout.ends_with("Charge: 5.040 kg\n")

    loose = flipped(box(point(5, 5, 1), point(7, 7, 3)))
    write_file("ring.stl", stl_text(scrambled(ring() + loose, seed)))
    ran = run_command(command)
    expect ran.exit_code == 1 and ran.stdout == "" and ran.stderr.contains("faces the other way")
  })
}

// Nothing in the file says whether this is a twisted hollow, or a bar that's mostly a fold.
test "a buried surface that mostly faces inward is a hollow, even if it's twisted" with scenarios {
  with_tool(() => {
    ran = run_job(cube(0, 200) + twisted_bar(60, 80), [])
    expect ran == CommandResult {
      stdout: """
        The model measures 200 x 200 x 200 mm.

        Wax model       wax.stl, 24 triangles, 1 hollow  7916.000  cm3
        = Casting                                        7916.000  cm3
        = To fill                                        7916.000  cm3
        With shrinkage  / (100% - 4.5%)                  8289.005  cm3
        Weight to pour  x 8.8 g/cm3                        72.944  kg
        With melt loss  / (100% - 5%)                      76.783  kg

        Charge: 76.783 kg

        """,
    }
  })
}

test "a piece in a hollow is added, and the model's row counts them all" with scenarios {
  with_tool(() => {
    wax = cube(0, 10) + flipped(cube(1, 9)) + cube(4, 6)
    collapsed = flat_scrap(point(50, 50, 50), point(50, 50, 50), point(60, 60, 60))[..1]
    write_file("wax.stl", stl_text(wax + collapsed))
    options = "--units cm --density 8800kg/m3 --shrinkage 4.5% --melt-loss 5%"
    expect run_command("wax.stl {options}") == CommandResult {
      stdout: """
        The model measures 10 x 10 x 10 cm.

        Wax model       wax.stl, 36 triangles, 1 collapsed and left out, 2 pieces, 1 hollow  496.000  cm3
        = Casting                                                                            496.000  cm3
        = To fill                                                                            496.000  cm3
        With shrinkage  / (100% - 4.5%)                                                      519.372  cm3
        Weight to pour  x 8800 kg/m3                                                           4.571  kg
        With melt loss  / (100% - 5%)                                                          4.812  kg

        Charge: 4.812 kg
        Warning: wax.stl has several pieces; if they overlap, the charge is more than you need.

        """,
    }
  })
}
