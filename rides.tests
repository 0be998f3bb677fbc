import ./fixtures { station }
import ./plain_meter
import ./plain_ride
import ./signals { amplitude, is_about, noise, silence, steps_of, tone, voice }

const rate = 8_000

fn meter_of(
  samples: [F32],
  layout: [u8] = [0],
  sample_rate: Int = rate,
  seconds: Int = 100,
) -> Meter {
  var meter = Meter.new_for_ride(sample_rate, layout, seconds)
  meter.add(samples)
  meter
}

test "a steady tone rides at its single gain" {
  meter = meter_of(tone(1000.0, -30.0, 60.5, rate))
  ride = meter.ride(station, 20.0)
  expect ride.frames_apart == 8_000 and ride.points.size == 62
  expect ride.points.all(
    point => point.gain.is_near(7.0, 0.05) and is_about(point.over_target, 0.0, 0.05)
  )
  expect suggest_gain(meter.reading(), station).gain == ride.points[0].gain
}

test "an item with no samples is one pause, and one under -50 dB is all pauses" {
  pause = Point { gain: 0.0, over_target: none }
  expect meter_of([]).ride(station, 20.0) == Ride { frames_apart: 8_000, points: [pause] }
  expect meter_of(tone(1000.0, -55.0, 60.0, rate)).ride(station, 30.0).points
    == List.filled(61, pause)
}

test "an item can fill its length, and one that outruns it is still metered" {
  samples = tone(1000.0, -30.0, 61.0, 11_025)
  var meter = meter_of(samples[..661_500], sample_rate: 11_025, seconds: 60)
  ride = meter.ride(station, 20.0)
  expect ride.frames_apart == 11_020 and ride.points.size == 62

  var plain = Meter.new(11_025, [0]), at = 661_500
  plain.add(samples[..at])
  for end in [661_501, samples.size] {
    meter.add(samples[at..end])
    plain.add(samples[at..end])
    at = end
    expect meter.ride(station, 20.0) fails :outran_length
    expect meter.reading() == plain.reading()
  }
}

test "half a frame counts as a frame, for the last point and for the length" {
  (samples, points) = each((1, 2), (15_999, 2), (16_000, 2), (16_001, 3), (32_000, 3))
  stereo = List.filled(samples, F32(0))
  expect meter_of(stereo, [1, 2], seconds: 2).ride(station, 0.0).points.size == points
  expect meter_of(silence(4.0, rate) + stereo, [1, 2], seconds: 2)
    .ride(station, 0.0) fails :outran_length
}

test "a bad length is refused, after the other reasons" {
  bad = each(Int.min_value(), -1, 0, 86_401, Int.max_value())
  expect Meter.new_for_ride(rate, [0], bad) fails :length
  expect Meter.new_for_ride(rate, [7], bad) fails :speaker
  expect Meter.new_for_ride(rate, [], bad) fails :channel_count
  expect Meter.new_for_ride(7_999, [7], bad) fails :sample_rate
}

test "the shortest and the longest lengths are accepted" {
  expect Meter.new_for_ride(each(8_000, 8_009, 768_000), [0], each(1, 86_400)) succeeds
}

test "a ride is refused for its target, its ceiling, its reach, and then its item" {
  old_way = Meter.new(rate, [0])
  outran = meter_of(silence(1.5, rate), seconds: 1)
  meter = each(meter_of([]), old_way, outran)
  reach = each(-0.1, 30.1, F64.nan())
  expect meter.ride(Goal { target: 23.0, ceiling: 1.0 }, reach) fails :target
  expect meter.ride(Goal { ..station, ceiling: F64.nan() }, reach) fails :ceiling
  expect meter.ride(station, reach) fails :reach
  expect old_way.ride(station, 30.0) fails :not_begun_for_ride
  expect outran.ride(station, 0.0) fails :outran_length
}

test "a steady tone rides at its nearest notch, and one under -50 dB is still all pauses" {
  ride = meter_of(tone(1000.0, -30.3, 60.5, rate)).notched_ride(station, 20.0, 0.5)
  expect ride.frames_apart == 8_000 and ride.points.size == 62
  expect ride.points.all(point => point.gain == 7.5 and is_about(point.over_target, 0.2, 0.02))
  expect meter_of(tone(1000.0, -55.0, 60.0, rate)).notched_ride(station, 20.0, 0.5).points
    == List.filled(61, Point { gain: 0.0, over_target: none })
}

test "a ride's notch is refused after every other reason" {
  meter = meter_of([])
  notch = each(0.0, -0.5, 0.09, 3.01, F64.nan())
  expect meter.notched_ride(station, 20.0, notch) fails :notch
  expect meter.notched_ride(Goal { ..station, target: 23.0 }, 20.0, notch) fails :target
  expect meter.notched_ride(Goal { ..station, ceiling: 1.0 }, 20.0, notch) fails :ceiling
  expect meter.notched_ride(station, 31.0, notch) fails :reach
  expect Meter.new(rate, [0]).notched_ride(station, 20.0, notch) fails :not_begun_for_ride
  outran = meter_of(silence(1.5, rate), seconds: 1)
  expect outran.notched_ride(station, 20.0, notch) fails :outran_length
}

// Returns the samples with the ride applied, as README.md says to.
fn applied(ride: Ride, samples: [F32], channels: Size = 1) -> List<F32> {
  List.filled_by(samples.size, at => {
    frame = at / channels
    point = frame / ride.frames_apart
    (from, to) = (ride.points[point].gain, ride.points[point + 1].gain)
    through = F64(frame % ride.frames_apart) / F64(ride.frames_apart)
    samples[at] * F32(amplitude(from + (to - from) * through))
  })
}

test "a click holds down only the seconds around it" {
  var samples = tone(1000.0, -33.0, 60.0, rate)
  samples[244_000] = 1.0
  meter = meter_of(samples)
  single = suggest_gain(meter.reading(), station)
  expect single.gain.is_near(-1.01, 0.05)
  expect single.outcome is :short_of_target(shortfall) and shortfall.is_near(10.95, 0.05)

  ride = meter.ride(station, 0.0)
  dip = [7.99, 4.99, 1.99, -1.01, -1.01, 1.99, 4.99, 7.99]
  expect ride.points.size == 61
  expect every at, point in ride.points { point.gain.is_near(dip.get(at - 27) else 9.94, 0.05) }
  expect ride.points[30..=31].all(point => is_about(point.over_target, -10.42, 0.05))
  expect meter_of(applied(ride, samples)).reading().peak is some(peak) and peak <= -1.0
}

// Quiet stereo that wants +17 dB, with a peak of -3.94 dB between a frame and the next.
fn with_hidden_peak(frames: Size, frame: Size, channel: Size) -> List<F32> {
  quiet = tone(1000.0, -40.0, 2.0, rate)
  var samples = List.filled_by(2 * frames, at => quiet[at / 2])
  (samples[2 * frame + channel], samples[2 * frame + 2 + channel]) = (0.5, 0.5)
  samples
}

test "a peak on either side of a point holds down both ends of its own second" {
  // The item ends just after the peak, or in the step after the point, or later than that.
  frame = 8_000 + each(-41, -17, -16, -15, -2, -1, 0, 15, 16, 41)
  frames = each(frame + 2, 8_100, 8_800, 16_000)
  points = meter_of(with_hidden_peak(frames, frame, each(0, 1)), [1, 2]).ride(station, 0.0).points

  second = frame / 8_000
  expect points[second..=second + 1].all(point => point.gain.is_near(2.93, 0.15))

  // Over 5 ms from the point, it mustn't count on the other side.
  if (frame - 8_000).abs() > 40 {
    expect points.count(point => point.gain.is_near(2.93, 0.15)) == 2
  }
}

type NotchTenths = Int where 1 <= it <= 30

// A burst of one channel's samples, near a point.
type Second = Int where 0 <= it <= 2
type Channels = Int where 1 <= it <= 3
type Burst { second: Second, offset: i8, channel: u8, heights: [i8; 4] }

test "metered again with its ride applied, an item has no peak over the ceiling" (
  channels: Channels,
  bursts: [Burst; 3],
  end_offset: i8,
  notch: NotchTenths,
) {
  set_time_limit(120s)
  layout = [u8(0), 4, 5][..channels]
  var samples = noise(-40.0, 2.1 * F64(channels), rate)
  for burst in bursts {
    for i, height in burst.heights {
      frame = max(burst.second * rate + Int(burst.offset) / 4, 0) + i
      samples[frame * channels + Int(burst.channel) % channels] = F32(height) / 64.0
    }
  }

  samples.truncate(2 * rate * channels + Int(end_offset))
  meter = meter_of(samples, layout)
  goal = Goal { target: -5.0, ceiling: -12.0 }
  for ride in [meter.ride(goal, 30.0), meter.notched_ride(goal, 30.0, F64(notch) / 10.0)] {
    after = meter_of(applied(ride, samples, channels), layout).reading()
    expect after.peak is some(peak) and peak <= -12.0
  }
}

type Sound = music | speech | hiss
type Depth = Int where 5 <= it <= 65
type Tenths = Int where 0 <= it <= 70
type Part { sound: Sound, depth: Depth, tenths: Tenths }

fn Part.samples(self) -> List<F32> {
  (level, seconds) = (-F64(@depth) - 0.03, F64(@tenths) / 10.0 + 0.01)
  match @sound {
    :music => tone(440.0, level, seconds, rate)
    :speech => voice(level, seconds, rate)
    :hiss => noise(level, seconds, rate)
  }
}

test "a show's ride follows the plain rules, in any blocks, however often it's asked for" (
  parts: [Part; 4],
  block_size: u16,
) {
  set_time_limit(120s)
  samples = parts.flat_map(part => part.samples())

  // With this goal, no peak comes near the ceiling.
  goal = Goal { target: -55.0, ceiling: 0.0 }
  var meter = meter_of([])
  for block in samples.chunks(Int(block_size) + 3_000) {
    meter.add(block)
    _ = meter.ride(goal, 25.0)
  }

  points = meter.ride(goal, 25.0).points
  steps = steps_of(samples, rate).map(step => step.times(2.0))
  levels = plain_meter.levels_at_points(steps, samples.size.ceil_div(rate) + 1)
  if plain_meter.measure(steps).loudness is some(loudness) and loudness >= -50.0 {
    marks = levels.map(level => Mark { level, peak: none })
    expect plain_ride.agree(points, plain_ride.points(loudness, marks, goal, 25.0))
  } else {
    single = Point { gain: suggest_gain(meter.reading(), goal).gain, over_target: none }
    expect points == List.filled(levels.size, single)
  }
}
