import ./plain_meter
import ./signals { interleave, is_about, noise, silence, steps_of, tone, voice }

// Most tests use the lowest rate, to be quick.
const rate = 8_000

fn numbers_of(layout: [Speaker]) -> List<u8> { layout.map(speaker => u8(Int(speaker))) }

fn meter_of(samples: [F32], layout: [Speaker] = [:mono], sample_rate: Int = rate) -> Meter {
  var meter = Meter.new(sample_rate, numbers_of(layout))
  meter.add(samples)
  meter
}

test "a 1 kHz tone in stereo reads its own level" {
  sample_rate = each(8_000, 11_025, 44_100, 48_000, 96_000)
  level = each(-60.0, -23.0, 0.0, 59.0)
  channel = tone(1000.0, level, 0.5, sample_rate)
  meter = meter_of(interleave([channel, channel]), [:left, :right], sample_rate)
  expect is_about(meter.reading().loudness, level, 0.01)
}

test "each channel counts as its speaker does" {
  layout: List<Speaker> = [
    :left,
    :right,
    :center,
    :low_frequency,
    :left_surround,
    :right_surround,
    :mono,
  ]
  (at, expected) = each((0, -23.01), (1, -23.01), (2, -23.01), (4, -21.52), (5, -21.52), (6, -20.0))
  var channels = List.filled(layout.size, silence(0.5, rate))
  channels[3] = tone(100.0, 0.0, 0.5, rate)
  channels[at] = tone(1000.0, -20.0, 0.5, rate)
  expect is_about(meter_of(interleave(channels), layout).reading().loudness, expected, 0.01)
}

test "each of 64 channels has its own filter, and counts for the loudness" {
  layout = List.filled_by(64, i => Speaker.all[i % 7])
  weights = [2.0, 1.0, 1.0, 1.0, 0.0, 1.41, 1.41]
  channels = List.filled_by(64, i => tone(50.0 * F64(i + 1), -40.0 + F64(i % 5), 0.6, rate))
  var steps = List.filled(6, Step {})
  for i, channel in channels {
    for at, step in steps_of(channel, rate) {
      steps[at] = steps[at].plus(step.times(weights[i % 7]))
    }
  }

  loudness = meter_of(interleave(channels), layout).reading().loudness
  expect plain_meter.measure(steps).loudness is some(plain) and is_about(loudness, plain, 1e-9)
}

test "a step is rounded down to whole frames, and an incomplete one counts only for the peaks" {
  samples = voice(-30.0, 4.0, 11_029)[..30 * 1_102]
  whole = meter_of(samples, sample_rate: 11_029).reading()
  plain = plain_meter.measure(steps_of(samples, 11_029).map(step => step.times(2.0)))
  expect plain.loudness is some(loudness) and is_about(whole.loudness, loudness, 1e-9)
  expect whole.range == 0.0

  longer = meter_of(samples + List.filled(1_101, F32(1)), sample_rate: 11_029).reading()
  expect longer.loudness == whole.loudness and longer.range == whole.range
  expect longer.sample_peak == 0.0
}

test "silence, and less than 400 ms, have no loudness" {
  samples = tone(1000.0, -20.0, 0.4, rate)
  expect meter_of(samples).reading().loudness is not none
  expect meter_of(samples[1..]).reading().loudness is none
  expect meter_of(silence(1.0, rate)).reading().loudness is none
}

test "the range is the distance between the loud and the quiet passages" {
  quiet = tone(1000.0, -32.05, 10.0, rate)
  loud = tone(1000.0, -20.05, 10.0, rate)
  expect is_about(meter_of(quiet + loud).reading().range, 12.0, 0.01)
  expect is_about(meter_of(loud).reading().range, 0.0, 0.01)
}

test "silence, and less than 3 s, have no range" {
  samples = tone(1000.0, -20.0, 3.0, rate)
  expect meter_of(samples).reading().range is not none
  expect meter_of(samples[1..]).reading().range is none
  expect meter_of(silence(4.0, rate)).reading().range is none
}

test "a click is found in any channel, in any step, and in half a frame at the very end" {
  before = List.filled(each(0, 1, 2, 2_398, 2_399, 2_400, 2_401), F32(0))
  after = List.filled(each(0, 1, 5_000), F32(0))
  reading = meter_of(before + [F32(-0.5)] + after, [:left, :low_frequency, :right]).reading()
  expect is_about(reading.peak, -6.02, 0.001) and reading.sample_peak == reading.peak
}

test "a peak between two steps is found" {
  samples = List.filled(799, F32(0)) + [F32(0.5), F32(0.5)] + List.filled(each(0, 2_000), F32(0))
  reading = meter_of(samples).reading()
  expect is_about(reading.peak, -3.94, 0.02) and is_about(reading.sample_peak, -6.02, 0.001)
}

test "a peak between samples is found in each of 64 channels, measured or still waiting" {
  (channel, frames) = (each(0..64), each(2, 900))
  var samples = List.filled(64 * frames, F32(0))
  (samples[channel], samples[64 + channel]) = (0.5, 0.5)
  reading = meter_of(samples, List.filled_by(64, i => Speaker.all[i % 7])).reading()
  expect is_about(reading.peak, -3.94, 0.02) and is_about(reading.sample_peak, -6.02, 0.001)
}

type Layout = List<Speaker> where 1 <= it.size <= 10

// A burst fills two frames, somewhere near the end of the first step.
type Burst { frames_early: u8, offset: u8, height: i16 }

test "the peak is the highest of the channels' own, each taken whole" (
  layout: Layout,
  bursts: [Burst; 3],
  more_samples: u8,
) {
  var samples = List.filled(790 * layout.size + Int(more_samples), F32(0))
  for burst in bursts {
    at = (810 - Int(burst.frames_early)) * layout.size + Int(burst.offset)
    samples.grow_to(at + layout.size + 1, 0.0)
    samples[at] = F32(burst.height) / 33.0
    samples[at + layout.size] = F32(burst.height) / 40.0
  }

  var highest = F32(0)
  for channel in 0..layout.size {
    var own = List<F32>()
    for at in channel..samples.size by layout.size { own.push(samples[at]) }
    highest = max(highest, Peaks.new().ending_with(own).wave)
  }

  expect meter_of(samples, layout).reading().peak == decibels(highest)
}

test "only digital silence has no peak" {
  expect meter_of([]).reading()
    == Reading { loudness: none, range: none, peak: none, sample_peak: none }
  expect meter_of(silence(0.5, rate)).reading() == meter_of([]).reading()
  expect is_about(meter_of([F32(1e-30)]).reading().peak, -600.0, 0.001)
}

test "a peak between samples is looked for down to -400 dB" {
  expect is_about(meter_of([1e-20, 1e-20]).reading().peak, -397.92, 0.02)
  expect is_about(meter_of([0.9e-20, 0.9e-20]).reading().peak, -400.92, 0.02)
}

test "speech under a bang is found in any channel that's heard, and only there" {
  (at, is_heard) = each((0, true), (1, false), (2, true))
  var channels = List.filled(3, tone(1000.0, 0.0, 0.5, rate) + noise(-60.0, 6.0, rate))
  channels[at] = silence(0.5, rate) + voice(-30.0, 6.0, rate)
  reading = meter_of(interleave(channels), [:left, :low_frequency, :right]).reading()
  expect reading.loudness is some(loudness) and (loudness < -10.0) == is_heard
}

// Four answers of 8 s, each after a pause.
fn interview(pause: [F32]) -> Meter {
  var meter = meter_of([])
  answer = voice(-14.0, 8.0, rate)
  for _ in 0..4 {
    meter.add(pause)
    meter.add(answer)
  }

  meter
}

test "pauses of a minute read as pauses of a second do, and almost as none" {
  room_tone = each(-36.0, -50.0, -200.0)
  without = interview([]).reading().loudness else panic("the voice is audible")
  brief =
    interview(noise(room_tone, 1.0, rate)).reading().loudness else panic("the voice is audible")
  expect brief.is_near(without, 0.15)
  expect is_about(interview(noise(room_tone, 60.0, rate)).reading().loudness, brief, 0.01)
}

test "the same audio reads the same however it's chopped" (sizes: List<u8>, seed: u64) {
  set_time_limit(120s)
  layout: List<Speaker> = [:left, :right, :center]
  samples = noise(-10.0, 9.7, rate, seed)
  var meter = meter_of([], layout), at = 0
  for size in sizes {
    end = min(at + Int(size) * Int(size) / 8, samples.size)
    meter.add(samples[at..end])
    _ = meter.reading()
    at = end
  }

  meter.add(samples[at..])
  expect meter.reading() == meter_of(samples, layout).reading()
}

test "a format that can't be measured is refused" {
  expect Meter.new(each(Int.min_value(), 0, 7_999, 768_001), [0]) fails :sample_rate
  expect Meter.new(48_000, List.filled(each(0, 65), u8(1))) fails :channel_count
  expect Meter.new(48_000, List.filled(64, u8(1))) succeeds
}

test "a number that's no speaker is refused, wherever it is" {
  unknown = u8(each(7..=255))
  expect Meter.new(48_000, [1, unknown]) fails :speaker
  expect Meter.new(48_000, List.filled(63, u8(1)) + [unknown]) fails :speaker
  expect Meter.new(48_000, [0, 1, 2, 3, 4, 5, 6]) succeeds
}

test "the reason is the rate first, then the number of channels, then the speaker" {
  expect Meter.new(7_999, List.filled(each(1, 65), u8(7))) fails :sample_rate
  expect Meter.new(48_000, List.filled(65, u8(7))) fails :channel_count
}

test "a block with a bad sample changes nothing" {
  var meter = meter_of(tone(1000.0, -20.0, 0.5, rate))
  before = meter.reading()
  bad = each(F32.nan(), F32.infinity(), F32(-1000.1), F32(32767))
  expect meter.add(tone(1000.0, 0.0, 0.5, rate) + [bad, bad]) fails BadSample { index: 4_000 }
  expect meter.reading() == before
}
