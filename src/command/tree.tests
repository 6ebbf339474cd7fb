// Copies, and the runners and cup that they share.
import server/scenarios { CommandResult, run_command }
import ../main { bronze, misplaces_too_much, run_job, six_pillars, with_tool, write_pillar }
import ../shapes { cube, sunken_core }

test "one copy with a cup has no rows for copies" with scenarios {
  with_tool(() => {
    channels = "--sprue 120x14to10 --sprue 4@80x6 --cup 80x90to30"
    expect run_job(cube(0, 100), [], channels) == CommandResult {
      stdout: """
        The model measures 100 x 100 x 100 mm.

        Wax model       wax.stl, 12 triangles            1000.000  cm3
        = Casting                                        1000.000  cm3
        + Sprue         120 mm long, 14 to 10 mm across    13.697  cm3
        + Sprue         4, each 80 mm long, 6 mm across     9.048  cm3
        + Cup           80 mm long, 90 to 30 mm across    245.044  cm3
        = To fill                                        1267.789  cm3
        With shrinkage  / (100% - 4.5%)                  1327.528  cm3
        Weight to pour  x 8.8 g/cm3                        11.683  kg
        With melt loss  / (100% - 5%)                      12.298  kg

        Charge: 12.298 kg

        """,
    }
  })
}

test "each copy has the cores and sprues, and they all share the runners and the cup"
    with scenarios {
  with_tool(() => {
    write_pillar()
    expect run_command("{six_pillars} {bronze} --crucible 12kg") == CommandResult {
      stdout: """
        The model measures 40 x 40 x 100 mm.

        Wax model       wax.stl, 12 triangles             160.000  cm3
        - Core          core.stl, 12 triangles             98.304  cm3
        - Core          given as 500 mm3                    0.500  cm3
        = Casting                                          61.196  cm3
        + Sprue         2, each 30 mm long, 8 mm across     3.016  cm3
        + Sprue         40 mm long, 10 to 6 mm across       2.053  cm3
        = Each copy                                        66.264  cm3
        All copies      x 6                               397.587  cm3
        + Runner        200 mm long, 25 to 18 mm across    73.251  cm3
        + Runner        3, each 90 mm long, 15 mm across   47.713  cm3
        + Cup           80 mm long, 90 to 30 mm across    245.044  cm3
        = To fill                                         763.595  cm3
        With shrinkage  / (100% - 4.5%)                   799.576  cm3
        Weight to pour  x 8.8 g/cm3                         7.037  kg
        With melt loss  / (100% - 5%)                       7.407  kg

        Charge: 7.407 kg
        Crucible: 12 kg, room for 13 copies

        """,
    }
  })
}

test "cores and misplaced volume are judged on one casting, whatever the tree" with scenarios {
  with_tool(() => {
    tree = "--copies 1000 --sprue 9@900x90 --runner 900x900 --cup 900x900to90"
    core = each(cube(0, 100), sunken_core(1000))
    alone = run_job(cube(0, 100), [core])
    expect alone.exit_code == 1 and run_job(cube(0, 100), [core], tree) == alone
    expect not misplaces_too_much(run_job(cube(0, 100), [cube(10, 90), cube(5, 15)], tree))
  })
}
