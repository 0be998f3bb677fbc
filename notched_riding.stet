// Takes a ride's gains to a mixer's notches.

part of riding

// Takes each of points_for's gains to the nearest whole number of notches. It goes lower only where
// that would pass the ceiling, lift a pause above what it wants, or move over 3 dB in a second.
pub fn notched_points_for(
  reading: Reading,
  marks: [Mark],
  goal: Goal,
  reach: F64,
  notch: Notch,
) -> List<Point> {
  spec is_ridden = reading.loudness is some(level) and can_ride(level, marks, goal, reach)
  spec base_gain = goal.target - (reading.loudness else 0.0)

  claim result.size == marks.size
  claim if is_ridden {
    every point in result { is_in_notches(point.gain, notch) }
  }

  // Both ends of each second keep its peak under the ceiling, and so does any gain between them.
  claim if is_ridden {
    every at, mark in marks {
      if mark.peak is some(peak) {
        peak + result[at].gain <= goal.ceiling - 0.009
          and (at + 1 == marks.size or peak + result[at + 1].gain <= goal.ceiling - 0.009)
      }
    }
  }

  claim if is_ridden {
    every at in 1..result.size { (result[at].gain - result[at - 1].gain).abs() <= 3.0 + 1e-9 }
  }

  // No pause gets more than the programme on either side wants.
  claim if is_ridden {
    every at in 0..marks.size {
      every side, mark in marks {
        if marks[at].level is none and mark.level is some(level) and only_pauses(marks, at, side) {
          result[at].gain - 1e-9 <= wanted(level, base_gain, goal.target, reach)
        }
      }
    }
  }

  // A gain is at the nearest notch, or else it's lower and its limit or a neighbor has no room for
  // another.
  claim if is_ridden {
    every at, point in points_for(reading, marks, goal, reach) {
      is_nearest(result[at].gain, point.gain, notch) or result[at].gain < point.gain
    }
  }

  claim if is_ridden {
    every at, point in points_for(reading, marks, goal, reach) {
      is_nearest(result[at].gain, point.gain, notch)
        or is_at_limit(
          result[at].gain,
          limits_for(wants_of(marks, base_gain, goal.target, reach), marks, goal)[at],
          notch,
        )
        or (at > 0 and is_full_move(result[at - 1].gain, result[at].gain, notch))
        or (at + 1 < result.size and is_full_move(result[at + 1].gain, result[at].gain, notch))
    }
  }

  // The pauses are the same, and each distance is for the gain that's given.
  claim if is_ridden {
    every at, mark in marks {
      identical(
        result[at].over_target,
        mark.level.map(level => level + result[at].gain - goal.target),
      )
    }
  }

  // What may be a dead input isn't ridden.
  claim if (reading.loudness else -100.0) < -50.0
      and suggest_notched_gain(reading, goal, notch) returns single {
    every point in result { point.gain == single.gain and point.over_target is none }
  }

  base = base_if_ridden(reading, goal) else {
    single = single_gain(reading, goal).notched(reading, goal, notch)
    return all_pauses(marks.size, single.gain)
  }

  wants = wants_of(marks, base, goal.target, reach)
  limits = limits_for(wants, marks, goal)
  exact = lowered_to_fit(wants, marks, goal)
  prove if is_ridden { is_single_gain(base) }
  prove if is_ridden { are_limits(limits) and are_gains(exact) }
  prove if is_ridden {
    every at, point in points_for(reading, marks, goal, reach) { identical(point.gain, exact[at]) }
  }

  gains = notched_gains(exact, limits, notch)
  prove if is_ridden {
    every at, gain in gains { fits(gain, limits[at]) }
  }

  prove every at, mark in marks {
    if is_ridden and mark.peak is some(peak) { peak + gains[at] <= goal.ceiling - 0.009 }
  } by {
    margin_covers_rounding(mark.peak else 0.0, gains[at], goal)
  }

  prove every at in 1..marks.size {
    if is_ridden and marks[at - 1].peak is some(peak) { peak + gains[at] <= goal.ceiling - 0.009 }
  } by {
    margin_covers_rounding(marks[at - 1].peak else 0.0, gains[at], goal)
  }

  points_with(gains, marks, goal)
}

// Returns the highest that a notch may take each point's gain, or none where nothing limits it.
fn limits_for(wants: [F64], marks: [Mark], goal: Goal) -> List<F64?> {
  require wants.size == marks.size

  spec is_good = are_gains(wants) and can_cap(marks, goal)

  claim result.size == marks.size
  claim if is_good { are_limits(result) }

  // A pause's limit is what it wants. Any other point is limited only by a peak beside it.
  claim every at, want in wants {
    if marks[at].level is none and marks.any(mark => mark.level is not none) {
      identical(result[at], some(capped(want, marks, at, goal)))
    } else if marks[at].peak is none and (at == 0 or marks[at - 1].peak is none) {
      result[at] is none
    } else {
      result[at] is some(limit)
        and (not is_good or limit == capped(F64.infinity(), marks, at, goal))
    }
  }

  claim if is_good {
    every at, mark in marks {
      if mark.peak is some(peak) {
        is_at_most(result[at], goal.ceiling - 0.01 - peak)
          and (at + 1 == marks.size or is_at_most(result[at + 1], goal.ceiling - 0.01 - peak))
      }
    }
  }

  claim if is_good and marks.any(mark => mark.level is not none) {
    every at, mark in marks {
      if mark.level is none { is_at_most(result[at], wants[at]) }
    }
  }

  has_programme = marks.any(mark => mark.level is not none)
  List.filled_by(marks.size, at => {
    // A pause is held to what the programme beside it wants. Any other point may round up.
    for_pause = if has_programme and marks[at].level is none { some(wants[at]) } else { none }
    lower_of(for_pause, most_gain_at(marks, at, goal))
  })
}

fn notched_gains(exact: [F64], limits: [F64?], notch: Notch) -> List<F64> {
  require exact.size == limits.size

  spec is_good = are_limits(limits) and are_gains(exact)

  claim result.size == exact.size
  claim every gain in result { is_in_notches(gain, notch) }
  claim every at in 1..result.size { (result[at] - result[at - 1]).abs() <= 3.0 + 1e-9 }
  claim if is_good {
    every at, gain in result { fits(gain, limits[at]) }
  }

  claim if is_good {
    every at, gain in result { is_nearest(gain, exact[at], notch) or gain < exact[at] }
  }

  claim if is_good {
    every at, gain in result {
      is_nearest(gain, exact[at], notch)
        or is_at_limit(gain, limits[at], notch)
        or (at > 0 and is_full_move(result[at - 1], gain, notch))
        or (at + 1 < result.size and is_full_move(result[at + 1], gain, notch))
    }
  }

  var counts: List<Count> = List.filled_by(exact.size, at => {
    nearest = nearest_count(exact[at], notch)
    if limits[at] is some(limit) { min(nearest, count_up_to(limit, notch)) } else { nearest }
  })

  most = count_up_to(max_move, notch)
  limit_notched_moves(edit counts, most)
  gains = counts.map(count => gain_of(count, notch))

  prove every at in 0..gains.size {
    if is_good { fits(gains[at], limits[at]) }
  } by {
    fewer_notches_fit(counts[at], limits[at] else 0.0, notch)
  }

  prove every at in 0..gains.size {
    if is_good and counts[at] < nearest_count(exact[at], notch) { gains[at] < exact[at] }
  } by {
    under_the_nearest(counts[at], exact[at], notch)
  }

  prove every at in 1..gains.size {
    (gains[at] - gains[at - 1]).abs() <= 3.0 + 1e-9
      and (counts[at] != counts[at - 1] + most or is_full_move(gains[at - 1], gains[at], notch))
  } by {
    move_fits(counts[at - 1], counts[at], notch)
  }

  prove every at in 0..gains.size - 1 {
    counts[at] != counts[at + 1] + most or is_full_move(gains[at + 1], gains[at], notch)
  } by {
    move_fits(counts[at + 1], counts[at], notch)
  }

  gains
}

// This is limit_moves in whole numbers, where no rounding can take a gain off its notch.
fn limit_notched_moves(edit counts: [Count], most: Count) {
  require most >= 0

  claim every at, count in counts { count <= (old counts)[at] }
  claim every at in 1..counts.size { (counts[at] - counts[at - 1]).abs() <= most }
  claim every at, count in counts {
    count == (old counts)[at]
      or (at > 0 and count == counts[at - 1] + most)
      or (at + 1 < counts.size and count == counts[at + 1] + most)
  }

  for at in 1..counts.size {
    invariant every i, count in counts { count <= (old counts)[i] }
    invariant every i in 1..min(at, counts.size) { counts[i] <= counts[i - 1] + most }
    invariant every i, count in counts {
      count == (old counts)[i] or (0 < i < at and count == counts[i - 1] + most)
    }

    counts[at] = min(counts[at], counts[at - 1] + most)
  }

  for at in reverse 1..counts.size {
    invariant every i, count in counts { count <= (old counts)[i] }
    invariant every i in 1..counts.size { counts[i] <= counts[i - 1] + most }
    invariant every i in max(at, 1)..counts.size { counts[i - 1] <= counts[i] + most }
    invariant every i, count in counts {
      count == (old counts)[i]
        or (i > 0 and count == counts[i - 1] + most)
        or (at <= i + 1 < counts.size and count == counts[i + 1] + most)
    }

    counts[at - 1] = min(counts[at - 1], counts[at] + most)
  }
}

spec fn are_limits(limits: [F64?]) -> Bool {
  every limit in limits { is_gain(limit else 0.0) }
}

spec fn is_at_most(limit: F64?, most: F64) -> Bool { limit is some(gain) and gain <= most }

// Says that a gain is within any limit, apart from rounding.
spec fn fits(gain: F64, limit: F64?) -> Bool {
  if limit is some(most) { gain - 1e-9 <= most } else { true }
}

// Says that one more notch would take a gain past its limit.
spec fn is_at_limit(gain: F64, limit: F64?, notch: F64) -> Bool {
  limit is some(most) and gain > most - notch
}

// Says that one more notch would take a rise past 3 dB.
spec fn is_full_move(from: F64, to: F64, notch: F64) -> Bool { to + notch - from > 3.0 }

proof fn move_fits(from: Count, to: Count, notch: Notch) {
  claim if to == from + count_up_to(3.0, notch) {
    is_full_move(F64(from) * notch, F64(to) * notch, notch)
  }

  claim if (to - from).abs() <= count_up_to(3.0, notch) {
    (F64(to) * notch - F64(from) * notch).abs() <= 3.0 + 1e-9
  }
}
