// Decides an item's gain from its reading.

part notched_gain

must not panic

import ./notches {
  Notch, count_up_to, fewer_notches_fit, gain_of, is_in_notches, is_nearest, nearest_count,
  under_the_nearest,
}
import ./reading { Reading }

// A peak is kept this many dB under the ceiling, so that rounding can't carry it over when the
// daemon multiplies the samples.
export const ceiling_margin = 0.01

// An item whose loudness is under this may be a dead input, so it's never turned up.
pub const min_loudness_to_turn_up = -50.0

// What the station wants, in dB. Each is from -70 to 0.
pub data Goal { target: F64, ceiling: F64 }

pub type Outcome =
  // The gain takes the item to the target.
  | on_target
  // The ceiling leaves the item this many dB under the target.
  | short_of_target(F64)
  // The item has no loudness, so the gain is 0, or less if its peak needs that.
  | unmeasured
  // The item is under -50 dB, so the gain is 0, or less if its peak needs that. That leaves it this
  // many dB under the target.
  | too_quiet(F64)

// `gain` is in dB, so the samples are to be multiplied by pow(10, gain / 20).
pub data Suggestion { gain: F64, outcome: Outcome }

// `reading` is for one that no meter could have given. Only suggest_notched_gain has a notch.
pub type BadRequest = target | ceiling | reading | notch

// Suggests the gain that takes an item nearest to the target without passing the ceiling, but
// never turns up one that's under -50 dB.
export fn suggest_gain(reading: Reading, goal: Goal) -> Suggestion fails BadRequest {
  spec has_good_target = -70.0 <= goal.target <= 0.0
  spec has_good_ceiling = -70.0 <= goal.ceiling <= 0.0
  spec has_good_reading = is_level_or_none(reading.loudness)
    and is_level_or_none(reading.peak)
    and (reading.loudness is none or reading.peak is not none)

  // Only a bad request is refused, and the refusal names a part that's bad.
  claim succeeds == (has_good_target and has_good_ceiling and has_good_reading)
  claim if fails :target { not has_good_target }
  claim if fails :ceiling { not has_good_ceiling }
  claim if fails :reading { not has_good_reading }
  claim never fails :notch

  // The peak stays under the ceiling.
  claim if succeeds and reading.peak is some(peak) { peak + result.gain <= goal.ceiling - 0.009 }

  // What may be a dead input is never turned up.
  claim if succeeds and reading.loudness is some(loudness) and loudness < -50.0 {
    result.gain <= 0.0
  }

  // Whatever it reads, nothing is turned up by enough to take a hum at -50 dB over the target.
  claim if succeeds { result.gain <= max(goal.target + 50.0, 0.0) + 1e-9 }

  // The item never ends up over the target.
  claim if succeeds and reading.loudness is some(loudness) {
    loudness + result.gain <= goal.target + 1e-9
  }

  // An item is too quiet exactly when it's under both -50 dB and the target.
  claim if succeeds and reading.loudness is some(loudness) {
    (result.outcome is :too_quiet(_)) == (loudness < -50.0 and loudness < goal.target)
  }

  // The item reaches the target, or else the engineer is told how far short it is. Then the peak
  // leaves no room for more, or the item is too quiet and is left as it is.
  claim if succeeds and reading.loudness is some(loudness) {
    match result.outcome {
      :on_target => (loudness + result.gain - goal.target).abs() <= 1e-9
      :short_of_target(shortfall) => shortfall > 0.0
        and (loudness + result.gain + shortfall - goal.target).abs() <= 1e-9
        and reading.peak is some(peak)
        and peak + result.gain >= goal.ceiling - 0.011
      :too_quiet(shortfall) => shortfall > 0.0
        and (loudness + result.gain + shortfall - goal.target).abs() <= 1e-9
        and (result.gain == 0.0
          or (reading.peak is some(peak) and peak + result.gain >= goal.ceiling - 0.011))
      :unmeasured => false
    }
  }

  // What couldn't be measured is never turned up, and is turned down no more than its peak needs.
  claim if succeeds and reading.loudness is none {
    result.outcome is :unmeasured
      and result.gain <= 0.0
      and (result.gain == 0.0
        or (reading.peak is some(peak) and peak + result.gain >= goal.ceiling - 0.011))
  }

  if not is_setting(goal.target) { fail :target }
  if not is_setting(goal.ceiling) { fail :ceiling }
  if not is_possible(reading) { fail :reading }

  single_gain(reading, goal)
}

// Decides for a reading and a goal that are known to be good.
pub fn single_gain(reading: Reading, goal: Goal) -> Suggestion {
  // The shortfall adds up, whatever the rounding.
  claim if is_setting(goal.target)
      and is_setting(goal.ceiling)
      and is_possible(reading)
      and reading.loudness is some(level) {
    match result.outcome {
      :on_target => (level + result.gain - goal.target).abs() <= 1e-9
      :short_of_target(by) | :too_quiet(by) =>
        by > 0.0 and (level + result.gain + by - goal.target).abs() <= 1e-9
      :unmeasured => false
    }
  }

  peak = reading.peak else return Suggestion { gain: 0.0, outcome: :unmeasured }
  allowed = goal.most_gain_for(peak)

  loudness = reading.loudness
    else return Suggestion { gain: min(allowed, 0.0), outcome: :unmeasured }
  wanted = goal.target - loudness

  if loudness < min_loudness_to_turn_up and wanted > 0.0 {
    gain = min(allowed, 0.0)
    return Suggestion { gain, outcome: :too_quiet(wanted - gain) }
  }

  if wanted <= allowed { return Suggestion { gain: wanted, outcome: :on_target } }
  Suggestion { gain: allowed, outcome: :short_of_target(wanted - allowed) }
}

pub fn Goal.most_gain_for(self, peak: F64) -> F64 { @ceiling - ceiling_margin - peak }

// The claims have their own bounds, so that a slip in is_possible or is_setting can't change them
// too. Within those, a float's rounding is far less than the 1e-9 dB that they allow for it.
pub spec fn is_level_or_none(level: F64?) -> Bool { -1000.0 <= (level else 0.0) <= 1000.0 }

pub spec fn is_good_setting(level: F64) -> Bool { -70.0 <= level <= 0.0 }

// A single gain or a ride's base is a setting less a level, and perhaps the ceiling's margin. So
// it's within 70 + 1000 + 0.01 dB of 0, and 1100 is a round figure over that.
pub spec fn is_single_gain(gain: F64) -> Bool { gain.abs() <= 1100.0 }

// Nothing under -70 dB is measured, and a setting over full scale has probably lost its minus sign.
pub fn is_setting(level: F64) -> Bool { -70.0 <= level <= 0.0 }

// The daemon may have stored the reading, so it's checked again. The faintest float is -897 dB.
fn is_possible(reading: Reading) -> Bool {
  match (reading.loudness, reading.peak) {
    (none, none) => true
    (none, some(peak)) => peak.abs() <= 1000.0
    (some(loudness), some(peak)) => loudness.abs() <= 1000.0 and peak.abs() <= 1000.0
    (some(_), none) => false
  }
}
