// Counts a gain in a mixer's notches, from 0 dB.

must not panic

// The finest and the coarsest notch, in dB.
export const min_notch = 0.1
export const max_notch = 3.0

pub type Notch = F64 where min_notch <= it <= max_notch

// No gain is beyond ±2000 dB, which is 20,000 of the finest notches, so none comes near this.
const max_count = 30_000

pub type Count = Int where -max_count <= it <= max_count

// A float can't hold 0.1 or 7.35 exactly, so two figures this many dB apart count as equal.
const slack = 1e-10

// A gain that's halfway goes to the lower notch.
pub fn nearest_count(gain: F64, notch: Notch) -> Count {
  claim if gain.abs() <= 2000.0 { is_nearest(F64(result) * notch, gain, notch) }
  claim if -2000.0 <= gain <= 0.0 { result <= 0 }

  rounded_down((gain - slack) / notch + 0.5)
}

// Returns the most notches that come to no more than `limit`.
pub fn count_up_to(limit: F64, notch: Notch) -> Count {
  claim if limit.abs() <= 2000.0 { limit - notch < F64(result) * notch <= limit + 2e-10 }
  claim if 0.0 <= limit <= 2000.0 { result >= 0 }

  rounded_down((limit + slack) / notch)
}

pub fn gain_of(count: Count, notch: Notch) -> F64 { F64(count) * notch }

pub spec fn is_in_notches(gain: F64, notch: F64) -> Bool {
  any count: Count { gain == F64(count) * notch }
}

// Says that a gain is within half a notch of the exact one, and under it if it's halfway.
pub spec fn is_nearest(gain: F64, exact: F64, notch: F64) -> Bool {
  -notch / 2.0 - 1e-9 <= gain - exact < notch / 2.0
}

pub proof fn under_the_nearest(count: Count, exact: F64, notch: Notch) {
  claim if exact.abs() <= 2000.0 and count < nearest_count(exact, notch) {
    F64(count) * notch <= exact - notch / 2.0 + 1e-9 and F64(count) * notch < exact
  }
}

pub proof fn fewer_notches_fit(count: Count, limit: F64, notch: Notch) {
  claim if limit.abs() <= 2000.0 and count <= count_up_to(limit, notch) {
    F64(count) * notch - 1e-9 <= limit
  }
}

fn rounded_down(notches: F64) -> Count { notches.floor().to_int_clamped(-max_count, max_count) }
