// Works out how many copies a crucible has room for.
import big { Integer }
import ./billionths
import ./charge { Job, Working, is_worked_out, least_charge, tree_specks }
import ./fraction { Fraction }
import ./quantities { Capacity, WeightUnit }

pub data Crucible { capacity: Capacity, room: Integer }

// Whether a charge weighs no more than `capacity`. Both sides are in billionths of a microgram.
pub spec fn holds(capacity: Capacity, thousandths: Int, unit: WeightUnit) -> Bool {
  thousandths * 1_000_000 * unit.micrograms <= Int(capacity.amount) * capacity.unit.micrograms
}

spec fn would_fit(job: Job, copies: Int, capacity: Capacity) -> Bool {
  holds(capacity, least_charge(job, tree_specks(job, copies)), job.weight_unit)
}

// That many copies would fit, unless it's 0, and one more wouldn't.
pub spec fn is_exact_room(job: Job, room: Int, capacity: Capacity) -> Bool {
  room >= 0
    and (room == 0 or would_fit(job, room, capacity))
    and not would_fit(job, room + 1, capacity)
}

// The most copies that would fit with the job's runners, cup and step.
pub fn room_for(job: Job, working: Working, capacity: Capacity) -> Integer {
  proved require is_worked_out(job, working)
  claim is_exact_room(job, result.value(), capacity)
  claim (job.copies <= result.value()) == would_fit(job, job.copies, capacity)

  largest = largest_charge(capacity, job.weight_unit)
  fillable = charge.most_filled_by(job, largest)
  for_copies = fillable.sub(working.shared_channels)
  room = if for_copies.sign() < 0 {
    Integer.from_int(0)
  } else {
    Fraction { numerator: for_copies, denominator: working.each_copy }.rounded(:floor)
  }

  proof fits_by_volume(job, room.value(), capacity, largest.value(), fillable.value())
  proof fits_by_volume(job, room.value() + 1, capacity, largest.value(), fillable.value())
  proof fits_by_volume(job, job.copies, capacity, largest.value(), fillable.value())
  room
}

// A tree fits just if it's no larger than what the crucible's largest charge fills.
proof fn fits_by_volume(job: Job, copies: Int, capacity: Capacity, largest: Int, fillable: Int) {
  require holds(capacity, largest, job.weight_unit)
  require not holds(capacity, largest + 1, job.weight_unit)
  require least_charge(job, fillable) <= largest < least_charge(job, fillable + 1)
  claim would_fit(job, copies, capacity) == (tree_specks(job, copies) <= fillable)

  // A tree that's within `fillable` needs at most `largest`, and any other needs more.
  charge.more_never_takes_less(job, tree_specks(job, copies), fillable)
  charge.more_never_takes_less(job, fillable + 1, tree_specks(job, copies))
}

// A charge is printed in whole thousandths, so any part of one that the crucible holds is no use.
fn largest_charge(capacity: Capacity, unit: WeightUnit) -> Integer {
  claim holds(capacity, result.value(), unit) and not holds(capacity, result.value() + 1, unit)

  Fraction.whole(Integer.from_i128(capacity.amount))
    .scaled(capacity.unit.micrograms, billionths.one * unit.micrograms)
    .thousandths(:floor)
}
