import ./gain { Goal, suggest_gain }
import ./loudness { Meter, Ride }
import ./riding { Point }
import ./signals { is_about, silence, tone }

const rate = 8_000
const station = Goal { target: -23.0, ceiling: -1.0 }

fn meter_of(
  samples: [F32],
  layout: [u8] = [0],
  sample_rate: Int = rate,
  seconds: Int = 100,
) -> Meter {
  var meter = Meter.new_for_ride(sample_rate, layout, seconds)
  meter.add(samples)
  meter
}

test "a steady tone rides at its single gain" {
  meter = meter_of(tone(1000.0, -30.0, 60.5, rate))
  ride = meter.ride(station, 20.0)
  expect ride.frames_apart == 8_000 and ride.points.size == 62
  expect ride.points.all(
    point => point.gain.is_near(7.0, 0.05) and is_about(point.over_target, 0.0, 0.05)
  )
  expect suggest_gain(meter.reading(), station).gain == ride.points[0].gain
}

test "an item with no samples is one pause, and one under -50 dB is all pauses" {
  pause = Point { gain: 0.0, over_target: none }
  expect meter_of([]).ride(station, 20.0) == Ride { frames_apart: 8_000, points: [pause] }
  expect meter_of(tone(1000.0, -55.0, 60.0, rate)).ride(station, 30.0).points
    == List.filled(61, pause)
}

test "an item can fill its length, and one that outruns it is still metered" {
  samples = tone(1000.0, -30.0, 61.0, 11_025)
  var meter = meter_of(samples[..661_500], sample_rate: 11_025, seconds: 60)
  ride = meter.ride(station, 20.0)
  expect ride.frames_apart == 11_020 and ride.points.size == 62

  var plain = Meter.new(11_025, [0]), at = 661_500
  plain.add(samples[..at])
  for end in [661_501, samples.size] {
    meter.add(samples[at..end])
    plain.add(samples[at..end])
    at = end
    expect meter.ride(station, 20.0) fails :outran_length
    expect meter.reading() == plain.reading()
  }
}

test "half a frame counts as a frame, for the last point and for the length" {
  (samples, points) = each((1, 2), (15_999, 2), (16_000, 2), (16_001, 3), (32_000, 3))
  stereo = List.filled(samples, F32(0))
  expect meter_of(stereo, [1, 2], seconds: 2).ride(station, 0.0).points.size == points
  expect meter_of(silence(4.0, rate) + stereo, [1, 2], seconds: 2)
    .ride(station, 0.0) fails :outran_length
}

test "a bad length is refused, after the other reasons" {
  bad = each(Int.min_value(), -1, 0, 86_401, Int.max_value())
  expect Meter.new_for_ride(rate, [0], bad) fails :length
  expect Meter.new_for_ride(rate, [7], bad) fails :speaker
  expect Meter.new_for_ride(rate, [], bad) fails :channel_count
  expect Meter.new_for_ride(7_999, [7], bad) fails :sample_rate
}

test "the shortest and the longest lengths are accepted" {
  expect Meter.new_for_ride(each(8_000, 8_009, 768_000), [0], each(1, 86_400)) succeeds
}

test "a ride is refused for its target, its ceiling, its reach, and then its item" {
  old_way = Meter.new(rate, [0])
  outran = meter_of(silence(1.5, rate), seconds: 1)
  meter = each(meter_of([]), old_way, outran)
  reach = each(-0.1, 30.1, F64.nan())
  expect meter.ride(Goal { target: 23.0, ceiling: 1.0 }, reach) fails :target
  expect meter.ride(Goal { ..station, ceiling: F64.nan() }, reach) fails :ceiling
  expect meter.ride(station, reach) fails :reach
  expect old_way.ride(station, 30.0) fails :not_begun_for_ride
  expect outran.ride(station, 0.0) fails :outran_length
}
