// Decides how an item's gain moves from one second to the next.

part notched_riding, ride_terms

must not panic

import ./gain {
  Goal, is_good_setting, is_level_or_none, is_single_gain, margin_covers_rounding,
  min_loudness_to_turn_up, single_gain, suggest_gain, suggest_notched_gain,
}
import ./notches {
  Count, Notch, count_up_to, fewer_notches_fit, gain_of, is_in_notches, is_nearest, nearest_count,
  under_the_nearest,
}
import ./optionals { lower_of }
import ./reading { Reading }

// A level within this many dB of the target is left alone.
const tolerance = 2.0

// The most dB between one point's gain and the next.
const max_move = 3.0

// What's measured at a point, in dB. `level` is none at a pause. `peak` is that of the second which
// begins at the point, and is none if that's silent.
pub data Mark { level: F64?, peak: F64? }

pub data Point {
  // In dB. Between two points it slides in a straight line.
  gain: F64,

  // How many dB over the target the gain leaves the level here, so it's negative for under. It's
  // none at a pause.
  over_target: F64?,
}

// Returns a point for each mark. `reach` is how far a point may want to go from the item's base
// gain, in dB.
pub fn points_for(reading: Reading, marks: [Mark], goal: Goal, reach: F64) -> List<Point> {
  spec is_ridden = reading.loudness is some(level) and can_ride(level, marks, goal, reach)
  spec base_gain = goal.target - (reading.loudness else 0.0)

  claim result.size == marks.size

  // Both ends of each second keep its peak under the ceiling, and so does any gain between them.
  claim if is_ridden {
    every at, mark in marks {
      if mark.peak is some(peak) {
        peak + result[at].gain <= goal.ceiling - 0.009
          and (at + 1 == marks.size or peak + result[at + 1].gain <= goal.ceiling - 0.009)
      }
    }
  }

  claim if is_ridden {
    every at in 1..result.size { (result[at].gain - result[at - 1].gain).abs() <= 3.0 + 1e-9 }
  }

  // No point gets more than it wants, and no pause more than the programme on either side wants.
  claim if is_ridden {
    every at in 0..marks.size {
      every side, mark in marks {
        if mark.level is some(level) and only_pauses(marks, at, side) {
          result[at].gain <= wanted(level, base_gain, goal.target, reach)
        }
      }
    }
  }

  claim if is_ridden {
    every point in result { point.gain <= base_gain + reach and is_gain(point.gain) }
  }

  // Only a peak or a neighbor leaves a point with less than it wants.
  claim if is_ridden {
    every at, point in result {
      point.gain == capped(wants_of(marks, base_gain, goal.target, reach)[at], marks, at, goal)
        or (at > 0 and point.gain == result[at - 1].gain + 3.0)
        or (at + 1 < result.size and point.gain == result[at + 1].gain + 3.0)
    }
  }

  claim if is_ridden {
    every at, mark in marks {
      identical(
        result[at].over_target,
        mark.level.map(level => level + result[at].gain - goal.target),
      )
    }
  }

  // What may be a dead input isn't ridden.
  claim if (reading.loudness else -100.0) < -50.0 and suggest_gain(reading, goal) returns single {
    every point in result { point.gain == single.gain and point.over_target is none }
  }

  base = base_if_ridden(reading, goal)
    else return all_pauses(marks.size, single_gain(reading, goal).gain)
  prove if is_ridden { is_single_gain(base) }
  wants = wants_of(marks, base, goal.target, reach)
  gains = lowered_to_fit(wants, marks, goal)
  prove if is_ridden {
    every at, gain in gains { gain <= wants[at] }
  }

  prove if is_ridden {
    every at in 1..gains.size { (gains[at] - gains[at - 1]).abs() <= 3.0 + 1e-9 }
  }

  // Without this step, the proof about the ceiling needs a much longer search.
  prove every at in 1..marks.size {
    if is_ridden and marks[at - 1].peak is some(peak) { peak + gains[at] <= goal.ceiling - 0.009 }
  }

  points_with(gains, marks, goal)
}

// Lowers what the points want, as far as the ceiling and their neighbors need.
fn lowered_to_fit(wants: [F64], marks: [Mark], goal: Goal) -> List<F64> {
  require wants.size == marks.size

  var gains = copy wants
  keep_under_ceiling(edit gains, marks, goal)
  limit_moves(edit gains)
  gains
}

fn points_with(gains: [F64], marks: [Mark], goal: Goal) -> List<Point> {
  require gains.size == marks.size

  List.filled_by(marks.size, at => Point {
    gain: gains[at],
    over_target: marks[at].level.map(level => level + gains[at] - goal.target),
  })
}

// Returns the base gain, or none for an item that isn't ridden because it may be a dead input.
fn base_if_ridden(reading: Reading, goal: Goal) -> F64? {
  loudness = try reading.loudness
  if loudness < min_loudness_to_turn_up { none } else { goal.target - loudness }
}

fn all_pauses(points: Size, gain: F64) -> List<Point> {
  List.filled(points, Point { gain, over_target: none })
}

fn wants_of(marks: [Mark], base: F64, target: F64, reach: F64) -> List<F64> {
  spec is_good = are_levels(marks) and can_want(base, target, reach)

  claim result.size == marks.size
  claim if is_good {
    every at, mark in marks {
      if mark.level is some(level) { result[at] == wanted(level, base, target, reach) }
    }
  }

  claim if is_good {
    every want in result { base - reach <= want <= base + reach }
  }

  claim if is_good { are_gains(result) }

  claim if is_good {
    every at in 0..marks.size {
      every side, mark in marks {
        if mark.level is some(level) and only_pauses(marks, at, side) {
          result[at] <= wanted(level, base, target, reach)
        }
      }
    }
  }

  own = marks.map(mark => mark.level.map(level => wanted(level, base, target, reach)))
  prove if is_good {
    every want in own {
      if want is some(gain) { base - reach <= gain <= base + reach }
    }
  }

  prove every at, mark in marks { (own[at] is none) == (mark.level is none) }
  with_pauses_filled(own, base)
}

// Returns the gain that a point wants, if it isn't a pause.
fn wanted(level: F64, base: F64, target: F64, reach: F64) -> F64 {
  spec is_good = is_level_or_none(level) and can_want(base, target, reach)
  spec over = level + result - target

  claim if is_good { base - reach <= result <= base + reach }

  // It only leaves the base to come within 2 dB of the target, and only the reach stops it short.
  claim if is_good and result > base { over <= -2.0 + 1e-9 }
  claim if is_good and result < base { over >= 2.0 - 1e-9 }
  claim if is_good and over < -2.0 - 1e-9 { result == base + reach }
  claim if is_good and over > 2.0 + 1e-9 { result == base - reach }

  exact = target - level
  base.clamp(exact - tolerance, exact + tolerance).clamp(base - reach, base + reach)
}

// Gives each pause the lower of the nearest wants on its two sides. Any other point is its own
// nearest.
fn with_pauses_filled(wants: [F64?], base: F64) -> List<F64> {
  claim result.size == wants.size
  claim every at, gain in result {
    identical(gain, lower_of(last_in(wants, at + 1), first_from(wants, at)) else base)
  }

  var earlier = List<F64?>(), before: F64? = none
  for at, want in wants {
    invariant earlier.size == at and identical(before, last_in(wants, at))
    invariant every i in 0..at { identical(earlier[i], last_in(wants, i + 1)) }

    before = want else before
    earlier.push(before)
  }

  var filled = List.filled(wants.size, base), after: F64? = none
  for at in reverse 0..wants.size {
    invariant identical(after, first_from(wants, at))
    invariant every i in at..wants.size {
      identical(filled[i], lower_of(last_in(wants, i + 1), first_from(wants, i)) else base)
    }

    after = wants[at] else after
    filled[at] = lower_of(earlier[at], after) else base
  }

  filled
}

fn keep_under_ceiling(edit gains: [F64], marks: [Mark], goal: Goal) {
  require gains.size == marks.size

  spec is_good = are_gains(old gains) and can_cap(marks, goal)

  claim if is_good {
    are_gains(gains) and every at, gain in gains { gain <= (old gains)[at] }
  }

  claim if is_good {
    every at, mark in marks {
      if mark.peak is some(peak) {
        gains[at] <= goal.ceiling - 0.01 - peak
          and (at + 1 == marks.size or gains[at + 1] <= goal.ceiling - 0.01 - peak)
      }
    }
  }

  claim every at, gain in gains { identical(gain, capped((old gains)[at], marks, at, goal)) }

  for at in 0..gains.size {
    invariant every i in 0..at { identical(gains[i], capped((old gains)[i], marks, i, goal)) }
    invariant every i in at..gains.size { identical(gains[i], (old gains)[i]) }

    if most_gain_at(marks, at, goal) is some(most) { gains[at] = min(gains[at], most) }
  }
}

// Returns the most gain that the ceiling allows at a point, or none if it's silent on both sides.
// The gain slides through a second, so both of its ends have to leave room for its peak.
fn most_gain_at(marks: [Mark], at: Size, goal: Goal) -> F64? {
  require at < marks.size

  claim if can_cap(marks, goal) and result is some(most) { is_gain(most) }

  before = if at > 0 { marks[at - 1].peak } else { none }
  lower_of(
    before.map(peak => goal.most_gain_for(peak)),
    marks[at].peak.map(peak => goal.most_gain_for(peak)),
  )
}

// This only ever lowers a gain, so the ceiling and the pauses are still safe afterward.
fn limit_moves(edit gains: [F64]) {
  spec is_good = are_gains(old gains)

  claim if is_good {
    every at in 0..gains.size { is_kept_or_held(gains, old gains, at) }
  }

  claim if is_good {
    are_gains(gains) and every at, gain in gains { gain <= (old gains)[at] }
  }

  claim if is_good {
    every at in 1..gains.size {
      gains[at] <= gains[at - 1] + 3.0 and gains[at - 1] <= gains[at] + 3.0
    }
  }

  for at in 1..gains.size {
    invariant if is_good {
      are_gains(gains) and every i, gain in gains { gain <= (old gains)[i] }
    }

    invariant if is_good {
      every i in 1..min(at, gains.size) { gains[i] <= gains[i - 1] + 3.0 }
    }

    invariant if is_good {
      every i, gain in gains {
        gain == (old gains)[i] or (0 < i < at and gain == gains[i - 1] + 3.0)
      }
    }

    gains[at] = min(gains[at], gains[at - 1] + max_move)
  }

  for at in reverse 1..gains.size {
    invariant if is_good {
      are_gains(gains) and every i, gain in gains { gain <= (old gains)[i] }
    }

    invariant if is_good {
      every i in 1..gains.size { gains[i] <= gains[i - 1] + 3.0 }
    }

    invariant if is_good {
      every i in max(at, 1)..gains.size { gains[i - 1] <= gains[i] + 3.0 }
    }

    invariant if is_good {
      every i, gain in gains {
        gain == (old gains)[i]
          or (i > 0 and gain == gains[i - 1] + 3.0)
          or (at <= i + 1 < gains.size and gain == gains[i + 1] + 3.0)
      }
    }

    gains[at - 1] = min(gains[at - 1], gains[at] + max_move)
  }
}
