// Counts a gain in a mixer's notches, from 0 dB.

must not panic

// The finest and the coarsest notch, in dB.
export const min_notch = 0.1
export const max_notch = 3.0

pub type Notch = F64 where min_notch <= it <= max_notch

// No gain is beyond ±2000 dB, which is 20,000 of the finest notches, so none comes near this.
const max_count = 30_000

pub type Count = Int where -max_count <= it <= max_count

// A float can't hold 0.1 or 7.35 exactly, so two figures this many dB apart count as equal.
const slack = 1e-10

// A gain that's halfway goes to the lower notch.
pub fn nearest_count(gain: F64, notch: Notch) -> Count {
  rounded_down((gain - slack) / notch + 0.5)
}

// Returns the most notches that come to no more than `limit`.
pub fn count_up_to(limit: F64, notch: Notch) -> Count { rounded_down((limit + slack) / notch) }

pub fn gain_of(count: Count, notch: Notch) -> F64 { F64(count) * notch }

fn rounded_down(notches: F64) -> Count { notches.floor().to_int_clamped(-max_count, max_count) }
