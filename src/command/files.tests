// Files that can't be opened, can't be read whole or aren't watertight.
import server/scenarios { run_command, write_file }
import ../main { bronze, refused, run_job, with_tool }
import ../shapes { cube, flipped, stl_text }

test "every file that can't be used is reported" with scenarios {
  with_tool(() => {
    expect run_command("missing.stl --core notes.txt {bronze}") == refused(
      2,
      "missing.stl: no such file or folder\nwaxcharge: notes.txt: line 1: expected 'solid'",
    )
  })
}

test "a model or a core that can't be read whole gives its reason, and no charge" with scenarios {
  with_tool(() => {
    whole = stl_text(cube(1, 2))
    (contents, reason) = each(
      (
        whole.trim_end() + " " + stl_text(cube(3, 9)).replace("\n", " "),
        "line 86: more of the mesh follows a solid's name; start a new line after each name",
      ),
      (whole + "solid next\n", "the file ends too soon: expected 'facet' or 'endsolid'"),
      (
        whole + "\u{0}",
        "this isn't text; if it's a binary STL, export it again as text (ASCII) STL",
      ),
      (
        whole.replace("vertex 1", "vertex 2e9"),
        "line 4: a coordinate is more than a billion units from zero",
      ),
      (stl_text([]), "the mesh encloses no volume"),
    )
    write_file("bad.stl", contents)
    expect run_command("{each("bad.stl", "model.stl --core bad.stl --core core.stl")} {bronze}")
      == refused(1, "bad.stl: {reason}")
  })
}

test "a solid whose line breaks were deleted gets its file refused, first or last" with scenarios {
  with_tool(() => {
    joined = stl_text(cube(0, 100)).lines().map(line => line.trim()).join("")
    whole = stl_text(cube(200, 300))
    (contents, line) = each((joined + whole, 1), (whole.trim_end() + joined, 86))
    write_file("wax.stl", contents)
    expect run_command("wax.stl {bronze}") == refused(
      1,
      "wax.stl: line {line}: more of the mesh follows a solid's name; start a new line after each "
        + "name",
    )
  })
}

test "a leaky model or core is refused, with its bad edges" with scenarios {
  with_tool(() => {
    expect run_command("{each("leaky.stl", "model.stl --core leaky.stl")} {bronze}")
      == refused(1, """
        leaky.stl: the mesh isn't watertight; it has 3 bad edges:
          (0, 0, 0) to (1, 1, 0): open, with only the triangle at line 2
          (1, 1, 0) to (0, 1, 0): open, with only the triangle at line 44
          (0, 1, 0) to (0, 0, 0): open, with only the triangle at line 58
        """)
  })
}

test "a triangle that faces the wrong way is shown beside each of its neighbors" with scenarios {
  with_tool(() => {
    ran = run_job(flipped(cube(0, 100)[..1]) + cube(0, 100)[1..], [])
    expect ran == refused(1, """
      wax.stl: the mesh isn't watertight; it has 3 bad edges:
        (0, 0, 0) to (100, 100, 0): its two triangles face opposite ways, at lines 2, 9
        (100, 100, 0) to (0, 100, 0): its two triangles face opposite ways, at lines 2, 51
        (0, 100, 0) to (0, 0, 0): its two triangles face opposite ways, at lines 2, 65
      """)
  })
}

test "a leaky core is reported though the model is missing, and the exit code is 2" with scenarios {
  with_tool(() => {
    ran = run_command("missing.stl {bronze} --core leaky.stl")
    expect ran.exit_code == 2 and ran.stdout == ""
    expect ran.stderr.lines()[..2] == [
      "waxcharge: missing.stl: no such file or folder",
      "waxcharge: leaky.stl: the mesh isn't watertight; it has 3 bad edges:",
    ]
  })
}
