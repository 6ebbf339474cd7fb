// Works out how many copies a crucible has room for.
import big { Integer }
import ./billionths
import ./charge { Fraction, Job, Steps, copy_specks, least_charge, shared_specks }
import ./quantities { Capacity, WeightUnit }

pub data Crucible { capacity: Capacity, room: Integer }

// Whether a charge weighs no more than `capacity`. Both sides are in billionths of a microgram.
pub spec fn holds(capacity: Capacity, thousandths: Int, unit: WeightUnit) -> Bool {
  thousandths * 1_000_000 * unit.micrograms <= Int(capacity.amount) * capacity.unit.micrograms
}

spec fn would_fit(job: Job, copies: Int, capacity: Capacity) -> Bool {
  holds(capacity, least_charge(job, copies), job.weight_unit)
}

// That many copies would fit, unless it's 0, and one more wouldn't.
pub spec fn is_exact_room(job: Job, room: Int, capacity: Capacity) -> Bool {
  room >= 0
    and (room == 0 or would_fit(job, room, capacity))
    and not would_fit(job, room + 1, capacity)
}

// The most copies that would fit with the job's runners and cup.
pub fn room_for(job: Job, steps: Steps, capacity: Capacity) -> Integer {
  proved require steps.each_copy.value() == copy_specks(job) and copy_specks(job) > 0
  proved require steps.shared_channels.value() == shared_specks(job)
  claim is_exact_room(job, result.value(), capacity)
  claim (job.copies <= result.value()) == would_fit(job, job.copies, capacity)

  fillable = charge.most_filled_by(job, largest_charge(capacity, job.weight_unit))
  for_copies = fillable.sub(steps.shared_channels)
  if for_copies.sign() < 0 { return Integer.from_int(0) }
  Fraction { numerator: for_copies, denominator: steps.each_copy }.rounded(:floor)
}

// A charge is printed in whole thousandths, so any part of one that the crucible holds is no use.
fn largest_charge(capacity: Capacity, unit: WeightUnit) -> Integer {
  claim holds(capacity, result.value(), unit) and not holds(capacity, result.value() + 1, unit)

  Fraction.whole(Integer.from_i128(capacity.amount))
    .scaled(capacity.unit.micrograms, billionths.one * unit.micrograms)
    .thousandths(:floor)
}
