// Takes a ride's gains to a mixer's notches.

part of riding

// Takes each of points_for's gains to the nearest whole number of notches. It goes lower only where
// that would pass the ceiling, lift a pause above what it wants, or move over 3 dB in a second.
pub fn notched_points_for(
  reading: Reading,
  marks: [Mark],
  goal: Goal,
  reach: F64,
  notch: Notch,
) -> List<Point> {
  loudness = reading.loudness else return unridden(reading, marks.size, goal, notch)
  if loudness < min_loudness_to_turn_up { return unridden(reading, marks.size, goal, notch) }

  exact = points_for(reading, marks, goal, reach)
  limits = limits_of(marks, goal.target - loudness, goal, reach)
  var counts: List<Count> = List.filled_by(
    marks.size,
    at => min(nearest_count(exact[at].gain, notch), count_up_to(limits[at], notch)),
  )
  limit_notched_moves(edit counts, count_up_to(max_move, notch))

  List.filled_by(marks.size, at => marks[at].point_with(gain_of(counts[at], notch), goal))
}

// Returns the highest that a notch may take each point's gain.
fn limits_of(marks: [Mark], base: F64, goal: Goal, reach: F64) -> List<F64> {
  wants = wants_of(marks, base, goal.target, reach)

  // A pause is held to what the programme beside it wants. Any other point has room to round up.
  has_programme = marks.any(mark => mark.level is not none)
  var limits = List.filled_by(marks.size, at => if has_programme and marks[at].level is none {
    wants[at]
  } else {
    wants[at] + max_notch
  })

  keep_under_ceiling(edit limits, marks, goal)
  limits
}

// This is limit_moves in whole numbers, where no rounding can take a gain off its notch.
fn limit_notched_moves(edit counts: [Count], most: Count) {
  require most >= 0

  for at in 1..counts.size { counts[at] = min(counts[at], counts[at - 1] + most) }
  for at in reverse 1..counts.size { counts[at - 1] = min(counts[at - 1], counts[at] + most) }
}
