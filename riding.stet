// Decides how an item's gain moves from one second to the next.

must not panic

import ./gain { Goal, min_loudness_to_turn_up, single_gain }
import ./reading { Reading }

// A level within this many dB of the target is left alone.
const tolerance = 2.0

// The most dB between one point's gain and the next.
const max_move = 3.0

// What's measured at a point, in dB. `level` is none at a pause. `peak` is that of the second which
// begins at the point, and is none if that's silent.
pub data Mark { level: F64?, peak: F64? }

pub data Point {
  // In dB. Between two points it slides in a straight line.
  gain: F64,

  // How many dB over the target the gain leaves the level here, so it's negative for under. It's
  // none at a pause.
  over_target: F64?,
}

// Returns a point for each mark. `reach` is how far a point may want to go from the item's base
// gain, in dB.
pub fn points_for(reading: Reading, marks: [Mark], goal: Goal, reach: F64) -> List<Point> {
  if reading.loudness is some(loudness) and loudness >= min_loudness_to_turn_up {
    return ridden(marks, goal.target - loudness, goal, reach)
  }

  List.filled(marks.size, Point { gain: single_gain(reading, goal).gain, over_target: none })
}

fn ridden(marks: [Mark], base: F64, goal: Goal, reach: F64) -> List<Point> {
  own_wants = marks.map(mark => mark.level.map(level => wanted(level, base, goal.target, reach)))
  var gains = with_pauses_filled(own_wants, base)
  keep_under_ceiling(edit gains, marks, goal)
  limit_moves(edit gains)

  List.filled_by(marks.size, at => Point {
    gain: gains[at],
    over_target: marks[at].level.map(level => level + gains[at] - goal.target),
  })
}

// Returns the gain that a point wants, if it isn't a pause.
fn wanted(level: F64, base: F64, target: F64, reach: F64) -> F64 {
  exact = target - level
  base.clamp(exact - tolerance, exact + tolerance).clamp(base - reach, base + reach)
}

// Gives each pause the lower of the nearest wants on its two sides. Any other point is its own
// nearest.
fn with_pauses_filled(wants: [F64?], base: F64) -> List<F64> {
  var earlier = List<F64?>(), before: F64? = none
  for want in wants {
    before = want else before
    earlier.push(before)
  }

  var filled = List.filled(wants.size, base), after: F64? = none
  for at in reverse 0..wants.size {
    after = wants[at] else after
    filled[at] = lower_of(earlier[at], after) else base
  }

  filled
}

fn lower_of(a: F64?, b: F64?) -> F64? {
  if a is some(first) and b is some(second) { min(first, second) } else { a else b }
}

// The gain slides through a second, so both of its ends have to leave room for its peak.
fn keep_under_ceiling(edit gains: [F64], marks: [Mark], goal: Goal) {
  require gains.size == marks.size

  for at, mark in marks {
    allowed = goal.most_gain_for(mark.peak else continue)
    gains[at] = min(gains[at], allowed)
    if at + 1 < gains.size { gains[at + 1] = min(gains[at + 1], allowed) }
  }
}

// This only ever lowers a gain, so the ceiling and the pauses are still safe afterward.
fn limit_moves(edit gains: [F64]) {
  for at in 1..gains.size { gains[at] = min(gains[at], gains[at - 1] + max_move) }
  for at in reverse 1..gains.size { gains[at - 1] = min(gains[at - 1], gains[at] + max_move) }
}
