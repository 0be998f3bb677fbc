// Takes a ride's gains to a mixer's notches.

part of riding

// Takes each of points_for's gains to the nearest whole number of notches. It goes lower only where
// that would pass the ceiling, lift a pause above what it wants, or move over 3 dB in a second.
pub fn notched_points_for(
  reading: Reading,
  marks: [Mark],
  goal: Goal,
  reach: F64,
  notch: Notch,
) -> List<Point> {
  spec is_ridden = reading.loudness is some(level) and can_ride(level, marks, goal, reach)
  spec base_gain = goal.target - (reading.loudness else 0.0)

  claim result.size == marks.size
  claim if is_ridden {
    every point in result { is_in_notches(point.gain, notch) }
  }

  // Both ends of each second keep its peak under the ceiling, and so does any gain between them.
  claim if is_ridden {
    every at, mark in marks {
      if mark.peak is some(peak) {
        peak + result[at].gain <= goal.ceiling - 0.009
          and (at + 1 == marks.size or peak + result[at + 1].gain <= goal.ceiling - 0.009)
      }
    }
  }

  claim if is_ridden {
    every at in 1..result.size { (result[at].gain - result[at - 1].gain).abs() <= 3.0 + 1e-9 }
  }

  // No pause gets more than the programme on either side wants.
  claim if is_ridden {
    every at in 0..marks.size {
      every side, mark in marks {
        if marks[at].level is none and mark.level is some(level) and only_pauses(marks, at, side) {
          result[at].gain - 1e-9 <= wanted(level, base_gain, goal.target, reach)
        }
      }
    }
  }

  // A gain is at the nearest notch, or else it's lower and its limit or a neighbor has no room for
  // another.
  claim if is_ridden {
    every at, point in points_for(reading, marks, goal, reach) {
      is_nearest(result[at].gain, point.gain, notch) or result[at].gain < point.gain
    }
  }

  claim if is_ridden {
    every at, point in points_for(reading, marks, goal, reach) {
      is_nearest(result[at].gain, point.gain, notch)
        or result[at].gain > limits_of(marks, base_gain, goal, reach)[at] - notch
        or (at > 0 and is_full_move(result[at - 1].gain, result[at].gain, notch))
        or (at + 1 < result.size and is_full_move(result[at + 1].gain, result[at].gain, notch))
    }
  }

  // The pauses are the same, and each distance is for the gain that's given.
  claim if is_ridden {
    every at, mark in marks {
      identical(
        result[at].over_target,
        mark.level.map(level => level + result[at].gain - goal.target),
      )
    }
  }

  // What may be a dead input isn't ridden.
  claim if (reading.loudness else -100.0) < -50.0
      and suggest_notched_gain(reading, goal, notch) returns single {
    every point in result { point.gain == single.gain and point.over_target is none }
  }

  loudness = reading.loudness else return unridden(reading, marks.size, goal, notch)
  if loudness < min_loudness_to_turn_up { return unridden(reading, marks.size, goal, notch) }

  exact = points_for(reading, marks, goal, reach)
  limits = limits_of(marks, goal.target - loudness, goal, reach)
  prove if is_ridden { (goal.target - loudness).abs() <= 1100.0 }
  prove if is_ridden {
    are_gains(limits) and every point in exact { point.gain.abs() <= 2000.0 }
  }

  gains = notched_gains(exact, limits, notch)
  prove if is_ridden {
    every at, gain in gains { gain - 1e-9 <= limits[at] }
  }

  prove every at, mark in marks {
    if is_ridden and mark.peak is some(peak) { peak + gains[at] <= goal.ceiling - 0.009 }
  } by {
    margin_covers_rounding(mark.peak else 0.0, gains[at], goal)
  }

  prove every at in 1..marks.size {
    if is_ridden and marks[at - 1].peak is some(peak) { peak + gains[at] <= goal.ceiling - 0.009 }
  } by {
    margin_covers_rounding(marks[at - 1].peak else 0.0, gains[at], goal)
  }

  List.filled_by(marks.size, at => marks[at].point_with(gains[at], goal))
}

// Returns the highest that a notch may take each point's gain.
fn limits_of(marks: [Mark], base: F64, goal: Goal, reach: F64) -> List<F64> {
  spec is_good = are_levels(marks)
    and base.abs() <= 1100.0
    and -70.0 <= goal.target <= 0.0
    and -70.0 <= goal.ceiling <= 0.0
    and 0.0 <= reach <= 30.0

  claim result.size == marks.size
  claim if is_good { are_gains(result) }
  claim every at, want in wants_of(marks, base, goal.target, reach) {
    if marks[at].level is none and marks.any(mark => mark.level is not none) {
      identical(result[at], capped(want, marks, at, goal))
    } else {
      identical(result[at], capped(want + 3.0, marks, at, goal))
    }
  }

  claim if is_good {
    every at, mark in marks {
      if mark.peak is some(peak) {
        result[at] <= goal.ceiling - 0.01 - peak
          and (at + 1 == marks.size or result[at + 1] <= goal.ceiling - 0.01 - peak)
      }
    }
  }

  claim if is_good {
    every at in 0..marks.size {
      every side, mark in marks {
        if marks[at].level is none and mark.level is some(level) and only_pauses(marks, at, side) {
          result[at] <= wanted(level, base, goal.target, reach)
        }
      }
    }
  }

  wants = wants_of(marks, base, goal.target, reach)

  // A pause is held to what the programme beside it wants. Any other point has room to round up.
  has_programme = marks.any(mark => mark.level is not none)
  var limits = List.filled_by(marks.size, at => if has_programme and marks[at].level is none {
    wants[at]
  } else {
    wants[at] + max_notch
  })

  prove if is_good { are_gains(limits) }
  keep_under_ceiling(edit limits, marks, goal)
  limits
}

fn notched_gains(exact: [Point], limits: [F64], notch: Notch) -> List<F64> {
  require exact.size == limits.size

  spec is_good = are_gains(limits) and every point in exact { point.gain.abs() <= 2000.0 }

  claim result.size == exact.size
  claim every gain in result { is_in_notches(gain, notch) }
  claim every at in 1..result.size { (result[at] - result[at - 1]).abs() <= 3.0 + 1e-9 }
  claim if is_good {
    every at, gain in result { gain - 1e-9 <= limits[at] }
  }

  claim if is_good {
    every at, gain in result {
      is_nearest(gain, exact[at].gain, notch) or gain < exact[at].gain
    }
  }

  claim if is_good {
    every at, gain in result {
      is_nearest(gain, exact[at].gain, notch)
        or gain > limits[at] - notch
        or (at > 0 and is_full_move(result[at - 1], gain, notch))
        or (at + 1 < result.size and is_full_move(result[at + 1], gain, notch))
    }
  }

  var counts: List<Count> = List.filled_by(
    exact.size,
    at => min(nearest_count(exact[at].gain, notch), count_up_to(limits[at], notch)),
  )
  most = count_up_to(max_move, notch)
  limit_notched_moves(edit counts, most)
  gains = counts.map(count => gain_of(count, notch))

  prove every at in 0..gains.size {
    if is_good { gains[at] - 1e-9 <= limits[at] }
  } by {
    fewer_notches_fit(counts[at], limits[at], notch)
  }

  prove every at in 0..gains.size {
    if is_good and counts[at] < nearest_count(exact[at].gain, notch) { gains[at] < exact[at].gain }
  } by {
    under_the_nearest(counts[at], exact[at].gain, notch)
  }

  prove every at in 1..gains.size {
    (gains[at] - gains[at - 1]).abs() <= 3.0 + 1e-9
      and (counts[at] != counts[at - 1] + most or is_full_move(gains[at - 1], gains[at], notch))
  } by {
    move_fits(counts[at - 1], counts[at], notch)
  }

  prove every at in 0..gains.size - 1 {
    counts[at] != counts[at + 1] + most or is_full_move(gains[at + 1], gains[at], notch)
  } by {
    move_fits(counts[at + 1], counts[at], notch)
  }

  gains
}

// This is limit_moves in whole numbers, where no rounding can take a gain off its notch.
fn limit_notched_moves(edit counts: [Count], most: Count) {
  require most >= 0

  claim every at, count in counts { count <= (old counts)[at] }
  claim every at in 1..counts.size { (counts[at] - counts[at - 1]).abs() <= most }
  claim every at, count in counts {
    count == (old counts)[at]
      or (at > 0 and count == counts[at - 1] + most)
      or (at + 1 < counts.size and count == counts[at + 1] + most)
  }

  for at in 1..counts.size {
    invariant every i, count in counts { count <= (old counts)[i] }
    invariant every i in 1..min(at, counts.size) { counts[i] <= counts[i - 1] + most }
    invariant every i, count in counts {
      count == (old counts)[i] or (0 < i < at and count == counts[i - 1] + most)
    }

    counts[at] = min(counts[at], counts[at - 1] + most)
  }

  for at in reverse 1..counts.size {
    invariant every i, count in counts { count <= (old counts)[i] }
    invariant every i in 1..counts.size { counts[i] <= counts[i - 1] + most }
    invariant every i in max(at, 1)..counts.size { counts[i - 1] <= counts[i] + most }
    invariant every i, count in counts {
      count == (old counts)[i]
        or (i > 0 and count == counts[i - 1] + most)
        or (at <= i + 1 < counts.size and count == counts[i + 1] + most)
    }

    counts[at - 1] = min(counts[at - 1], counts[at] + most)
  }
}

// Says that one more notch would take a rise past 3 dB.
spec fn is_full_move(from: F64, to: F64, notch: F64) -> Bool { to + notch - from > 3.0 }

proof fn move_fits(from: Count, to: Count, notch: Notch) {
  claim if to == from + count_up_to(3.0, notch) {
    is_full_move(F64(from) * notch, F64(to) * notch, notch)
  }

  claim if (to - from).abs() <= count_up_to(3.0, notch) {
    (F64(to) * notch - F64(from) * notch).abs() <= 3.0 + 1e-9
  }
}
