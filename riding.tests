import ./fixtures { reading_with, station }
import ./plain_ride

// The item is at -20 dB, so its base gain is -3.
fn gains_for(levels: [F64?], reach: F64 = 20.0) -> List<F64> {
  marks = levels.map(level => Mark { level, peak: none })
  points_for(reading_with(-20.0), marks, station, reach).map(point => point.gain)
}

test "a point leaves the base only as far as it takes to come within 2 dB of the target" {
  (level, gain) = each((-20.0, -3.0), (-18.0, -3.0), (-22.0, -3.0), (-10.0, -11.0), (-30.0, 5.0))
  expect gains_for([level]) == [gain]
}

test "a point goes no further from the base than the reach, up or down" {
  expect gains_for([-40.0], reach: 6.0) == [3.0] and gains_for([-5.0], reach: 6.0) == [-9.0]
  expect gains_for([-40.0, -5.0], reach: 0.0) == [-3.0, -3.0]
}

test "a pause wants the lower of its two sides, or its only side, or the base" {
  expect gains_for([-26.0, none, none, -28.0]) == [1.0, 1.0, 1.0, 3.0]
  expect gains_for([-28.0, none, none, -26.0]) == [3.0, 1.0, 1.0, 1.0]
  expect gains_for([none, -28.0, -26.0, none]) == [3.0, 3.0, 1.0, 1.0]
  expect gains_for([none, none]) == [-3.0, -3.0]
}

test "the gain comes down before a loud part, and up after it, by 3 dB a second" {
  expect gains_for([-26.0, -26.0, -26.0, -15.0, -26.0, -26.0, -26.0])
    == [1.0, 0.0, -3.0, -6.0, -3.0, 0.0, 1.0]
}

test "a peak holds down both ends of its second, but not the pause that follows" {
  var marks = List.filled(7, Mark { level: none, peak: none })
  marks[1] = Mark { level: -30.0, peak: 0.0 }
  points = points_for(reading_with(-30.0), marks, station, 20.0)
  expect points.map(point => point.gain.to_fixed(2))
    == ["1.99", "-1.01", "-1.01", "1.99", "4.99", "7.00", "7.00"]
  expect points[1].over_target is some(over) and over.is_near(-8.01, 1e-9)
}

test "an item that's unmeasured or under -50 dB is all pauses, with its single gain" {
  marks = [Mark { level: -45.0, peak: -40.0 }, Mark { level: none, peak: none }]
  (reading, target, gain) = each(
    (reading_with(none), -23.0, 0.0),
    (reading_with(-50.1), -23.0, 0.0),
    (reading_with(-55.0, peak: 0.0), -23.0, -1.01),
    (reading_with(-55.0), -60.0, -5.0),
  )
  expect points_for(reading, marks, Goal { ..station, target }, 30.0)
    == List.filled(2, Point { gain, over_target: none })
}

test "an item at exactly -50 dB is ridden" {
  expect points_for(reading_with(-50.0), [Mark { level: -45.0, peak: -40.0 }], station, 30.0)
    == [Point { gain: 24.0, over_target: 2.0 }]
}

// These are in tenths of a dB.
type Depth = Int where 0 <= it <= 500
type Reach = Int where 0 <= it <= 300

fn level_at(depth: Depth) -> F64 { -F64(depth) / 10.0 }

test "the points agree with the plain rules" (
  depths: List<(Depth?, Depth?)>,
  loudness: Depth,
  target: Depth,
  ceiling: Depth,
  reach: Reach,
) {
  marks =
    depths.map(((level, peak)) => Mark { level: level.map(level_at), peak: peak.map(level_at) })
  goal = Goal { target: level_at(target), ceiling: level_at(ceiling) }
  expect plain_ride.agree(
    points_for(reading_with(level_at(loudness)), marks, goal, F64(reach) / 10.0),
    plain_ride.points(level_at(loudness), marks, goal, F64(reach) / 10.0),
  )
}

// The item is at -20.2 dB, so its base gain is -2.8.
fn notched_gains_for(levels: [F64?], notch: Notch) -> List<F64> {
  marks = levels.map(level => Mark { level, peak: none })
  notched_points_for(reading_with(-20.2), marks, station, 20.0, notch).map(point => point.gain)
}

test "a ride moves by only as many notches as fit in 3 dB" {
  // Without a notch, these get 5, 3.5, 0.5, -2.5, -5.5, -2.5, 0.5 and 3.5.
  levels: List<F64?> = [-30.0, -30.0, -30.0, -30.0, -15.5, -30.0, -30.0, -30.0]
  expect notched_gains_for(levels, 2.0) == [2.0, 0.0, -2.0, -4.0, -6.0, -4.0, -2.0, 0.0]
  expect notched_gains_for(levels, 3.0) == [6.0, 3.0, 0.0, -3.0, -6.0, -3.0, 0.0, 3.0]
  expect notched_gains_for(levels, 0.1) == [5.0, 3.5, 0.5, -2.5, -5.5, -2.5, 0.5, 3.5]
}

test "a notch never lifts a pause above what the programme beside it wants" {
  expect notched_gains_for([-26.3, none, none, -26.3], 0.5) == [1.5, 1.0, 1.0, 1.5]
  expect notched_gains_for([none, -26.5, none], 0.5) == [1.5, 1.5, 1.5]
}

test "a pause goes up to its nearest notch if it has room, or has no programme beside it" {
  expect notched_gains_for([-10.8, -30.0, none, -30.0], 1.0) == [-10.0, -7.0, -4.0, -1.0]
  expect notched_gains_for([none, none], 2.0) == [-2.0, -2.0]
}

test "a notch passes the ceiling at neither end of a peak's second" {
  // Without a notch, these get 4.89, 1.89, -1.11, -1.11, 1.89, 4.89 and 7.
  var marks = List.filled(7, Mark { level: -30.0, peak: none })
  marks[2].peak = 0.1
  points = notched_points_for(reading_with(-30.0), marks, station, 20.0, 0.5)
  expect points
    == [4.5, 1.5, -1.5, -1.5, 1.5, 4.5, 7.0].map(gain => Point { gain, over_target: gain - 7.0 })
}

test "an item that isn't ridden has its notched single gain at every point" {
  marks = [Mark { level: -45.0, peak: -40.0 }, Mark { level: none, peak: none }]
  reading = each(reading_with(none, peak: 0.1), reading_with(-55.0, peak: 0.1))
  expect notched_points_for(reading, marks, station, 30.0, 0.5)
    == List.filled(2, Point { gain: -1.5, over_target: none })
}

type NotchTwentieths = Int where 2 <= it <= 60

test "the notched points agree with the plain rules" (
  depths: List<(Depth?, Depth?)>,
  loudness: Depth,
  target: Depth,
  ceiling: Depth,
  reach: Reach,
  twentieths: NotchTwentieths,
) {
  marks =
    depths.map(((level, peak)) => Mark { level: level.map(level_at), peak: peak.map(level_at) })
  goal = Goal { target: level_at(target), ceiling: level_at(ceiling) }
  notch = F64(twentieths) / 20.0
  expect plain_ride.agree(
    notched_points_for(reading_with(level_at(loudness)), marks, goal, F64(reach) / 10.0, notch),
    plain_ride.notched_points(level_at(loudness), marks, goal, F64(reach) / 10.0, notch),
  )
}
