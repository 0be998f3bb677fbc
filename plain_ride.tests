// README.md's rules for a ride, written the slow and obvious way. They share no code and no
// constant with the library.

import ./gain { Goal }
import ./riding { Mark, Point }

pub fn points(loudness: F64, marks: [Mark], goal: Goal, reach: F64) -> List<Point> {
  base = goal.target - loudness
  own = marks.map(mark => mark.level.map(level => want(level + base - goal.target, base, reach)))
  limits = List.filled_by(marks.size, at => {
    sides = [own[..=at].filter_map(each => each).last(), own[at..].filter_map(each => each).first()]
    peaks = marks[max(at - 1, 0)..=at].filter_map(mark => mark.peak)
    allowed = peaks.map(peak => goal.ceiling - 0.01 - peak).min() else F64.infinity()
    min(sides.filter_map(side => side).min() else base, allowed)
  })

  List.filled_by(marks.size, at => {
    var gain = F64.infinity()
    for other, limit in limits { gain = min(gain, limit + 3.0 * F64((other - at).abs())) }
    Point { gain, over_target: marks[at].level.map(level => level + gain - goal.target) }
  })
}

// `over` is how far over the target the base gain would leave the point.
fn want(over: F64, base: F64, reach: F64) -> F64 {
  move = min(max(over.abs() - 2.0, 0.0), reach)
  if over > 0.0 { base - move } else { base + move }
}

pub fn agree(found: [Point], expected: [Point]) -> Bool {
  found.size == expected.size and every at, point in found {
    point.gain.is_near(expected[at].gain, 1e-9)
      and (point.over_target is none) == (expected[at].over_target is none)
      and (point.over_target else 0.0).is_near(expected[at].over_target else 0.0, 1e-9)
  }
}
