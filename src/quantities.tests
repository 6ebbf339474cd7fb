test "an allowance needs its sign, and has to leave some metal" {
  expect Allowance.read("4.5%") == Allowance { percent: 4_500_000_000 }
  expect Allowance.read("0%") == Allowance { percent: 0 }
  expect Allowance.read(each("0.05", "5", "%", "-1%", "100%", "99.9999999999%", "1e20%")) is none
}

test "a density needs its unit" {
  expect Density.read("8.8g/cm3")
    == Density { amount: 8_800_000_000, weight: :g, per_cubic: :centimetre }
  expect Density.read("8800 kg/m3")
    == Density { amount: 8_800_000_000_000, weight: :kg, per_cubic: :metre }
  expect Density.read(".318lb/in3")
    == Density { amount: 318_000_000, weight: :lb, per_cubic: :inch }
  expect Density.read(each("8.8", "8.8g", "8.8g/cm", "8.8mg/cm3", "0g/cm3", "-1g/cm3", "g/cm3"))
    is none
}

test "a density's range is judged as it's read, to nine places" {
  expect Density.read(each("0.9999999991g/cm3", "24.9999999999g/cm3")) is not none
  expect Density.read(each("0.999999999g/cm3", "25.0000000001g/cm3", "1e27kg/mm3")) is none
}

test "a channel is a length and then a diameter" {
  cone = Cone {
    length: 120_000_000_000,
    first_diameter: 9_500_000_000,
    second_diameter: 9_500_000_000,
  }

  expect Channel.read("120x9.5") == Channel { count: 1, cone }
  expect Channel.read(each("120", "120x", "x10", "0x10", "120x0", "-120x-10", "2x120x10")) is none
}

test "a channel may have a second diameter" {
  expect Channel.read("3x1e1to.5")?.cone
    == Cone { length: 3_000_000_000, first_diameter: 10_000_000_000, second_diameter: 500_000_000 }
  expect Channel.read(each("9x5to", "9xto5", "9x5to0", "9x0to5", "9x5to-5", "9x5to4to3", "9to8x5"))
    is none
}

test "a count of channels or copies is in digits, from 1 to 1000" {
  expect ["1", "04", "1000"].map(count => Channel.read("{count}@80x6")?.count) == [1, 4, 1000]
  bad = each("", "0", "1001", "-1", "+4", "4.0", "1e2", "1_0", " 4", "2@2", "18446744073709551617")
  expect Channel.read("{bad}@80x6") is none and Copies.read(bad) is none
  expect Channel.read(each("4@", "4@80", "80x6@4")) is none
}

test "a core can't add metal" { expect CoreVolume.read(each("-5", "0", "5cm3")) is none }

test "digits beyond the ninth place are rounded toward more metal" {
  expect Allowance.read("1.0000000001%")?.percent == 1_000_000_001
  expect Density.read("1.0000000001g/cm3")?.amount == 1_000_000_001
  expect Channel.read(each("1e-10x1e-10", "1e-10x1e-10to1e-10"))?.cone
    == Cone { length: 1, first_diameter: 1, second_diameter: 1 }
  expect CoreVolume.read("1.9999999999")?.cubic_units == 1_999_999_999
}

test "a crucible's weight needs its unit, and loses any digits beyond the ninth place" {
  expect Capacity.read("30kg") == Capacity { amount: 30_000_000_000, unit: :kg }
  expect Capacity.read("500 g") == Capacity { amount: 500_000_000_000, unit: :g }
  expect Capacity.read("1.9999999999lb") == Capacity { amount: 1_999_999_999, unit: :lb }
  expect Capacity.read(each("30", "kg", "0kg", "-1kg", "9e-10kg", "30mg", "30KG", "30kg/m3"))
    is none
}

test "a scale's step is a plain number above 0, in whole thousandths" {
  expect ["0.001", "0.05", "0.2500", "20", "5e-2"].map(step => ScaleStep.read(step)?.thousandths)
    == [1, 50, 250, 20_000, 50]
  expect ScaleStep.read(each("", "0", "0.000", "-0.05", "0.0005", "0.0015", "0.05kg", "5%", "2e27"))
    is none
}

test "a step isn't rounded to a thousandth, however near it is" {
  expect ScaleStep.read(each("0.0500000000001", "0.0499999999999", "1e-20")) is none
  expect ScaleStep.read("0.0500000000000") == ScaleStep { thousandths: 50 }
}

test "a step is shown without needless zeros" {
  expect ["0.2500", "020.000", ".001", "1e27"].map(step => ScaleStep.read(step)?.text())
    == ["0.25", "20", "0.001", "1{"0".repeat(27)}"]
}
