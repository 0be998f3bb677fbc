// The terms that the claims about a ride are stated in.

part of riding

// The claims are for settings that aren't refused, and for levels that a meter could give.
spec fn can_ride(loudness: F64, marks: [Mark], goal: Goal, reach: F64) -> Bool {
  -50.0 <= loudness <= 1000.0
    and is_good_setting(goal.target)
    and is_reach(reach)
    and can_cap(marks, goal)
}

spec fn is_reach(reach: F64) -> Bool { 0.0 <= reach <= 30.0 }

// What has to hold to work out what a point wants.
spec fn can_want(base: F64, target: F64, reach: F64) -> Bool {
  is_single_gain(base) and is_good_setting(target) and is_reach(reach)
}

// What has to hold to keep gains under the ceiling.
spec fn can_cap(marks: [Mark], goal: Goal) -> Bool {
  are_levels(marks) and is_good_setting(goal.ceiling)
}

spec fn are_levels(marks: [Mark]) -> Bool {
  every mark in marks { is_level_or_none(mark.level) and is_level_or_none(mark.peak) }
}

// Says that there's nothing but pauses from the point `from` until the point `to`, on either side.
spec fn only_pauses(marks: [Mark], from: Int, to: Int) -> Bool {
  every at, mark in marks {
    if from <= at < to or to < at <= from { mark.level is none }
  }
}

// A point's gain is within the reach of a single gain, so this bound has plenty of room. It's the
// one that notches.stet counts up to.
spec fn is_gain(gain: F64) -> Bool { gain.abs() <= 2000.0 }

spec fn are_gains(gains: [F64]) -> Bool {
  every gain in gains { is_gain(gain) }
}

// The last want that's before the point `end`.
spec fn last_in(wants: [F64?], end: Int) -> F64? {
  claim result is none or any want in wants { identical(want, result) }
  claim every at, want in wants {
    if at < end <= wants.size and want is not none and every i in at + 1..end { wants[i] is none } {
      identical(result, want)
    }
  }

  if end <= 0 or end > wants.size { none } else { wants[end - 1] else last_in(wants, end - 1) }
}

// The first want that's at or after the point `start`.
spec fn first_from(wants: [F64?], start: Int) -> F64? {
  decreases wants.size - start

  claim result is none or any want in wants { identical(want, result) }
  claim every at, want in wants {
    if 0 <= start <= at and want is not none and every i in start..at { wants[i] is none } {
      identical(result, want)
    }
  }

  if 0 <= start < wants.size { wants[start] else first_from(wants, start + 1) } else { none }
}

// A gain, lowered as far as the peak in one second needs.
spec fn capped_by(gain: F64, marks: [Mark], second: Int, goal: Goal) -> F64 {
  if 0 <= second < marks.size and marks[second].peak is some(peak) {
    min(gain, goal.ceiling - 0.01 - peak)
  } else {
    gain
  }
}

// A point's gain, lowered as far as the peaks in the second on each side of it need.
spec fn capped(gain: F64, marks: [Mark], point: Int, goal: Goal) -> F64 {
  capped_by(capped_by(gain, marks, point - 1, goal), marks, point, goal)
}

// Says that a gain is at its limit, or else 3 dB over a neighbor, so it couldn't be any higher.
spec fn is_kept_or_held(gains: [F64], limits: [F64], at: Size) -> Bool {
  require at < gains.size, gains.size == limits.size

  gains[at] == limits[at]
    or (at > 0 and gains[at] == gains[at - 1] + 3.0)
    or (at + 1 < gains.size and gains[at] == gains[at + 1] + 3.0)
}
