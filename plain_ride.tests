// README.md's rules for a ride, written the slow and obvious way. They share no code and no
// constant with the library.

import ./gain { Goal }
import ./riding { Mark, Point }

pub fn points(loudness: F64, marks: [Mark], goal: Goal, reach: F64) -> List<Point> {
  base = goal.target - loudness
  own = marks.map(mark => mark.level.map(level => want(level + base - goal.target, base, reach)))
  limits = List.filled_by(marks.size, at => {
    peaks = marks[max(at - 1, 0)..=at].filter_map(mark => mark.peak)
    allowed = peaks.map(peak => goal.ceiling - 0.01 - peak).min() else F64.infinity()
    min(sides_of(own, at).min() else base, allowed)
  })

  List.filled_by(marks.size, at => {
    var gain = F64.infinity()
    for other, limit in limits { gain = min(gain, limit + 3.0 * F64((other - at).abs())) }
    Point { gain, over_target: marks[at].level.map(level => level + gain - goal.target) }
  })
}

// `over` is how far over the target the base gain would leave the point.
fn want(over: F64, base: F64, reach: F64) -> F64 {
  move = min(max(over.abs() - 2.0, 0.0), reach)
  if over > 0.0 { base - move } else { base + move }
}

// Starts each point at its nearest notch, and takes a notch off any that breaks a rule, until none
// does.
pub fn notched_points(
  loudness: F64,
  marks: [Mark],
  goal: Goal,
  reach: F64,
  notch: F64,
) -> List<Point> {
  base = goal.target - loudness
  own = marks.map(mark => mark.level.map(level => want(level + base - goal.target, base, reach)))
  var gains = points(loudness, marks, goal, reach).map(point => {
    under = point.gain - point.gain.floor_mod(notch)
    if point.gain - under <= notch / 2.0 + 1e-9 { under } else { under + notch }
  })

  var is_settled = false
  while not is_settled {
    is_settled = true
    for at, mark in marks {
      gain = gains[at] - 1e-9
      peaks = marks[max(at - 1, 0)..=at].filter_map(near => near.peak)
      if peaks.any(peak => peak + gain > goal.ceiling - 0.01)
          or (mark.level is none and sides_of(own, at).any(side => gain > side))
          or gains[max(at - 1, 0)..min(at + 2, gains.size)].any(near => gain > near + 3.0) {
        gains[at] -= notch
        is_settled = false
      }
    }
  }

  List.filled_by(marks.size, at => Point {
    gain: gains[at],
    over_target: marks[at].level.map(level => level + gains[at] - goal.target),
  })
}

// What the nearest programme on each side of a point wants.
fn sides_of(own: [F64?], at: Size) -> List<F64> {
  sides = [own[..=at].filter_map(each => each).last(), own[at..].filter_map(each => each).first()]
  sides.filter_map(side => side)
}

pub fn agree(found: [Point], expected: [Point]) -> Bool {
  found.size == expected.size and every at, point in found {
    point.gain.is_near(expected[at].gain, 1e-9)
      and (point.over_target is none) == (expected[at].over_target is none)
      and (point.over_target else 0.0).is_near(expected[at].over_target else 0.0, 1e-9)
  }
}
