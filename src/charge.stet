// Works out the charge. Nothing is rounded but each channel's volume and the charge, and both go
// up.
part specs/charge, proofs/charge

import big { Integer }
import ./billionths
import ./fraction { Fraction }
import ./quantities {
  Allowance, Channel, Cone, Count, Density, LengthUnit, ScaleStep, WeightUnit, hundred_percent,
}
import ./volume { Volume, specks_per_cube }

// Each copy has all the cores and sprues. The copies share the runners and the cup.
pub data Job {
  model: Volume,
  cores: List<Volume>,
  sprues: List<Channel>,
  copies: Count,
  runners: List<Channel>,
  cup: Cone?,
  length_unit: LengthUnit,
  weight_unit: WeightUnit,
  density: Density,
  shrinkage: Allowance,
  melt_loss: Allowance,
  scale_step: ScaleStep?,
}

// Each stage from the casting to the charge. Volumes are in specks, and weights are in the job's
// unit.
pub data Working {
  casting: Volume,
  each_copy: Volume,
  all_copies: Volume,
  shared_channels: Volume,
  to_fill: Volume,
  before_cooling: Fraction,
  to_pour: Fraction,
  to_melt: Fraction,
  charge_thousandths: Integer,
}

pub data CoresTooLarge { cores: Volume }

// Pi, times 10^18 and rounded up.
const pi_above = 3_141_592_653_589_793_239
const pi_scale: i128 = 1_000_000_000_000_000_000

pub fn work_out(job: Job) -> Working {
  claim fails == (core_specks(job) >= job.model.value())
  claim if succeeds { is_worked_out(job, result) }
  claim if succeeds { is_just_enough(job, result.charge_thousandths.value()) }

  // However small the piece is, nobody is told to melt nothing.
  claim if succeeds { result.charge_thousandths.value() > 0 }

  cores = volume.total(job.cores)
  if cores.compare(job.model) >= 0 { fail CoresTooLarge { cores } }

  casting = job.model.sub(cores)
  each_copy = casting.add(total_volume(job.sprues))
  all_copies = each_copy.mul_int(job.copies)
  shared_channels = shared_volume(job)
  to_fill = all_copies.add(shared_channels)
  Metal { before_cooling, to_pour, to_melt } = metal_for(to_fill, job)
  charge_thousandths = charge_for(to_melt, job)
  Working {
    casting,
    each_copy,
    all_copies,
    shared_channels,
    to_fill,
    before_cooling,
    to_pour,
    to_melt,
    charge_thousandths,
  }
}

// Rounds the exact weight that the whole tree needs up to a thousandth, and then to a step.
fn charge_for(to_melt: Fraction, job: Job) -> Integer {
  spec specks = tree_specks(job, job.copies)
  proved require to_melt.numerator.value() * 1000 == specks * solid_speck(job)
  proved require to_melt.denominator.value() == left_of_a_thousandth(job)
  claim result.value() == least_charge(job, specks)
  claim is_just_enough(job, result.value())
  claim if specks > 0 { result.value() > 0 }

  least = to_melt.thousandths(:ceiling)
  proof ceiling_is_least_metal(job, specks, least.value())
  proof least_charge_is_just_enough(job)
  to_whole_steps(least, job, :ceiling)
}

// Rounds a count of thousandths to one that the scale can weigh.
fn to_whole_steps(thousandths: Integer, job: Job, rounding: Round) -> Integer {
  spec size = step_thousandths(job)
  claim if rounding == :ceiling { result.value() == up_to_step(thousandths.value(), size) }
  claim if rounding == :floor { result.value() == down_to_step(thousandths.value(), size) }

  given = job.scale_step else return thousandths
  step = Integer.from_i128(given.thousandths)
  Fraction { numerator: thousandths, denominator: step }.rounded(rounding).mul(step)
}

data Metal { before_cooling: Fraction, to_pour: Fraction, to_melt: Fraction }

fn metal_for(to_fill: Volume, job: Job) -> Metal {
  claim result.to_melt.numerator.value() * 1000 == to_fill.value() * solid_speck(job)
  claim result.to_melt.denominator.value() == left_of_a_thousandth(job)

  before_cooling = before_losing(Fraction.whole(to_fill), job.shrinkage)
  to_pour = weigh(before_cooling, job)
  Metal { before_cooling, to_pour, to_melt: before_losing(to_pour, job.melt_loss) }
}

// The amount to start with, so that `left` remains after the loss.
fn before_losing(left: Fraction, loss: Allowance) -> Fraction {
  left.scaled(hundred_percent, hundred_percent - loss.percent)
}

// Works the other way, from a charge to the most specks that its whole steps fill.
pub fn most_filled_by(job: Job, thousandths: Integer) -> Integer {
  claim least_charge(job, result.value()) <= thousandths.value()
  claim least_charge(job, result.value() + 1) > thousandths.value()

  per_speck = metal_for(Integer.from_int(1), job).to_melt
  weighable = to_whole_steps(thousandths, job, :floor)
  most = Fraction {
    numerator: weighable.mul(per_speck.denominator),
    denominator: per_speck.numerator.mul_int(1000),
  }.rounded(:floor)

  proof fills_from_least_metal(job, most.value(), weighable.value())
  proof fills_from_least_metal(job, most.value() + 1, weighable.value())
  spec step = step_thousandths(job)
  proof fits_by_whole_steps(least_metal(job, most.value()), thousandths.value(), step)
  proof fits_by_whole_steps(least_metal(job, most.value() + 1), thousandths.value(), step)
  most
}

fn shared_volume(job: Job) -> Volume {
  claim result.value() == shared_specks(job)

  runners = total_volume(job.runners)
  if job.cup is some(cup) { runners.add(cone_volume(cup)) } else { runners }
}

fn total_volume(channels: [Channel]) -> Volume {
  claim result.value() == total_specks(channels)

  volume.total(channels.map(channel_volume))
}

pub fn channel_volume(channel: Channel) -> Volume {
  claim result.value() == channel_specks(channel)

  cone_volume(channel.cone).mul_int(channel.count)
}

fn cone_volume(cone: Cone) -> Volume {
  claim result.value() == cone_specks(cone)

  (a, b) = (Integer.from_i128(cone.first_diameter), Integer.from_i128(cone.second_diameter))
  squares = a.mul(a).add(a.mul(b)).add(b.mul(b))
  square_bars = squares.mul(Integer.from_i128(cone.length)).mul_int(specks_per_cube)
  Fraction.whole(square_bars).scaled(pi_above, 12 * pi_scale).rounded(:ceiling)
}

// Converts specks of one unit of length to cubes of another.
pub fn in_cubic(specks: Fraction, from: LengthUnit, to: LengthUnit) -> Fraction {
  claim result.numerator.value() == specks.numerator.value() * cubed(from.micrometres)
  claim result.denominator.value()
    == specks.denominator.value() * cubed(to.micrometres) * specks_per_cubic_unit

  specks.scaled(from.micrometres.pow(3), to.micrometres.pow(3)).scaled(1, specks_per_cubic_unit)
}

const specks_per_cubic_unit =
  i128(specks_per_cube * billionths.one) * (billionths.one * billionths.one)

fn weigh(specks: Fraction, job: Job) -> Fraction {
  in_cubic(specks, job.length_unit, job.density.per_cubic)
    .scaled(job.density.amount, billionths.one)
    .scaled(job.density.weight.micrograms, job.weight_unit.micrograms)
}
