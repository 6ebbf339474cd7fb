import math { pi }
import ./shapes { cubic_units }

fn percent(whole: Int) -> Allowance { Allowance { percent: whole * billionths.one } }

fn cone_of(length: Int, first: Int, second: Int) -> Cone {
  Cone {
    length: length * billionths.one,
    first_diameter: first * billionths.one,
    second_diameter: second * billionths.one,
  }
}

fn sprue_of(length: Int, diameter: Int) -> Channel {
  Channel { count: 1, cone: cone_of(length, diameter, diameter) }
}

// A litre of metal that weighs 9 kg.
fn litre() -> Job {
  Job {
    model: cubic_units(1000),
    cores: [],
    sprues: [],
    copies: 1,
    runners: [],
    cup: none,
    length_unit: :centimetre,
    weight_unit: :kg,
    density: Density { amount: 9 * billionths.one, weight: :g, per_cubic: :centimetre },
    shrinkage: percent(0),
    melt_loss: percent(0),
    scale_step: none,
  }
}

fn thousandths(job: Job) -> Int {
  work_out(job).charge_thousandths.to_int() else panic("too large")
}

test "a loss is made up in full, and not just added on top" {
  expect thousandths(litre()) == 9000
  expect thousandths(Job { ..litre(), melt_loss: percent(10) }) == 10_000
  expect thousandths(Job { ..litre(), melt_loss: percent(10), shrinkage: percent(20) }) == 12_500
}

test "the least bit over is rounded up" {
  expect thousandths(Job { ..litre(), model: cubic_units(1000).add_int(1) }) == 9001
  expect thousandths(Job { ..litre(), model: Integer.from_int(1) }) == 1
}

test "the charge is rounded up once, and not for each copy" {
  expect thousandths(Job { ..litre(), model: cubic_units(1000).add_int(1), copies: 1000 })
    == 9_000_001
}

test "the charge goes up to a whole step, once, and stays if it's on one" {
  job = Job { ..litre(), scale_step: ScaleStep { thousandths: 50 } }
  just_over = cubic_units(1000).add_int(1)
  expect thousandths(job) == 9000
  expect thousandths(Job { ..job, model: just_over }) == 9050
  expect thousandths(Job { ..job, model: just_over, copies: 1000 }) == 9_000_050
  expect thousandths(Job { ..job, model: Integer.from_int(1) }) == 50
}

test "cores that use up the model are refused, even with a sprue" {
  job = Job {
    ..litre(),
    cores: [cubic_units(600), cubic_units(each(400, 401))],
    sprues: [sprue_of(100, 10)],
  }

  expect work_out(job) fails CoresTooLarge { .. }
  expect thousandths(Job { ..litre(), cores: [cubic_units(600), cubic_units(399)] }) == 9
}

// The arctangent of 1/n, times `scale`, from the first 40 terms of its series.
fn arctangent(n: Int, scale: Integer) -> Integer {
  var sum = Integer.from_int(0)
  for odd in 1..80 by 2 {
    term = scale.div_rounded(Integer.from_int(n).pow(odd).mul_int(odd), :floor) else panic("n is 0")
    sum = if odd % 4 == 1 { sum.add(term) } else { sum.sub(term) }
  }

  sum
}

test "a sprue's pi is above the true one, by less than 10^-18" {
  // This is Machin's formula. With each term rounded, it's within 1,000 of pi times 10^40.
  ten = Integer.from_int(10)
  machin = arctangent(5, ten.pow(40)).mul_int(16).sub(arctangent(239, ten.pow(40)).mul_int(4))

  // Its radius squared, times its length, is 10^40 cubic billionths, of six specks each.
  specks = channel_volume(sprue_of(10, 2_000_000))
  expect specks.compare(machin.add_int(1000).mul_int(6)) > 0
  expect specks.compare(machin.sub_int(1000).add(ten.pow(22)).mul_int(6)) < 0
}

test "a taper holds the same either way up" (cone: Cone) {
  flipped = Cone {
    ..cone,
    first_diameter: cone.second_diameter,
    second_diameter: cone.first_diameter,
  }

  expect cone_volume(flipped) == cone_volume(cone)
}

test "a counted channel takes as much as that many given one by one" (channel: Channel) {
  singly = List.filled(channel.count, Channel { ..channel, count: 1 })
  expect work_out(Job { ..litre(), sprues: [channel] })
    == work_out(Job { ..litre(), sprues: singly })
}

type Small = Int where 1 <= it <= 50
type Percent = Int where 0 <= it <= 99

// These come from a handbook, and not from the tables that the code uses.
table centimetres(unit: LengthUnit) -> F64 {
  :millimetre => 0.1
  :centimetre => 1.0
  :metre      => 100.0
  :inch       => 2.54
}

table grams(unit: WeightUnit) -> F64 {
  :g  => 1.0
  :kg => 1000.0
  :lb => 453.59237
}

test "the charge agrees with a pocket calculator, in any units" (
  casting: Small,
  cores: List<Small>,
  sprues: List<(Small, Small)>,
  units: (LengthUnit, WeightUnit),
  density: (Small, WeightUnit, LengthUnit),
  shrinkage: Percent,
  melt_loss: Percent,
) {
  // The alloy weighs from 1.47 to 24.5 g/cm3, whatever unit it's given in.
  unit_in_grams_per_cc = grams(density.1) / centimetres(density.2).powi(3)
  amount = ((1.0 + 0.47 * F64(density.0)) / unit_in_grams_per_cc * 1e9).round()
  job = Job {
    ..litre(),
    model: cubic_units(casting + cores.sum()),
    cores: cores.map(core => cubic_units(core)),
    sprues: sprues.map(((length, diameter)) => sprue_of(length, diameter)),
    length_unit: units.0,
    weight_unit: units.1,
    density: Density {
      amount: amount.to_int() else panic("too large"),
      weight: density.1,
      per_cubic: density.2,
    },
    shrinkage: percent(shrinkage),
    melt_loss: percent(melt_loss),
  }

  var space = F64(casting)
  for (length, diameter) in sprues { space += pi * (F64(diameter) / 2.0).powi(2) * F64(length) }
  grams_per_cc = amount / 1e9 * unit_in_grams_per_cc
  solid = space * centimetres(units.0).powi(3) * grams_per_cc / grams(units.1)
  expected = 1000.0 * solid / (F64(100 - shrinkage) / 100.0) / (F64(100 - melt_loss) / 100.0)

  // The margins are for the floats' own rounding.
  actual = work_out(job).charge_thousandths.to_float() else panic("too large")
  expect expected * (1.0 - 1e-12) <= actual <= expected * (1.0 + 1e-12) + 1.0
}
