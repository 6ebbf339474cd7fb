// Options that are missing or wrong, and the help.
import server/scenarios { run_command }
import ../main { bronze, with_tool }
import ./by_hand { Length, Weight, density_range }

test "an option that's missing, repeated or wrong gives no charge" with scenarios {
  with_tool(() => {
    (options, named) = each(
      (bronze.replace("--units mm", ""), "--units"),
      (bronze.replace("--melt-loss 5%", ""), "--melt-loss"),
      (bronze.replace("4.5%", "0.045"), "--shrinkage"),
      ("{bronze} --melt-loss 1%", "--melt-loss"),
      ("{bronze} --sprue 120", "--sprue"),
      ("{bronze} --sprue 1001@120x10", "--sprue"),
      ("{bronze} --copies 0", "--copies"),
      ("{bronze} --copies +2", "--copies"),
      ("{bronze} --copies 1 --copies 1", "--copies"),
      ("{bronze} --runner 0@90x15", "--runner"),
      ("{bronze} --cup 1@80x90to30", "--cup"),
      ("{bronze} --cup 80x90 --cup 80x90", "--cup"),
      ("{bronze} --crucible 30", "--crucible"),
      ("{bronze} --crucible -30kg", "--crucible"),
      ("{bronze} --crucible 30kg --crucible 30kg", "--crucible"),
      ("{bronze} --core-volume -5", "--core-volume"),
      ("{bronze} --scale-step 0", "--scale-step"),
      ("{bronze} --scale-step 0.0015", "--scale-step"),
      ("{bronze} --scale-step -0.05", "--scale-step"),
      ("{bronze} --scale-step 0.05 --scale-step 0.05", "--scale-step"),
    )
    ran = run_command("model.stl {options}")
    expect ran.exit_code == 2 and ran.stdout == "" and ran.stderr.contains(named)
  })
}

test "a density in the wrong unit is refused, with the range that it has to be in" with scenarios {
  with_tool(() => {
    density = each("8.800kg/m3", "0.318g/cm3", "8800g/cm3", "8.8lb/in3")
    ran = run_command("model.stl {bronze.replace("8.8g/cm3", density)}")
    expect ran.exit_code == 2 and ran.stdout == "" and ran.stderr.contains("--density")
    expect ran.stderr.contains("from 1 g/cm3 to 25 g/cm3")
  })
}

test "a density is good from 1 to 25 g/cm3, and not a billionth beyond, in any unit"
    with scenarios {
  (weight, per_cubic) = (each(Weight.all), each(Length.all))
  (least, most) = density_range(weight, per_cubic)
  with_tool(() => {
    for (amount, exit_code) in [(1, 2), (least - 1, 2), (least, 0), (most, 0), (most + 1, 2)] {
      density = "{amount}e-9{weight.name}/{per_cubic.word}3"
      expect run_command("model.stl {bronze.replace("8.8g/cm3", density)}").exit_code == exit_code
    }
  })
}

test "the help gives the range of densities" with scenarios {
  with_tool(() => {
    expect run_command("--help").stdout.contains("from 1 g/cm3 to 25 g/cm3")
  })
}
