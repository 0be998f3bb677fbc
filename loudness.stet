// Measures how loud a radio item is. README.md describes the method.

part ceiling, chopping, long_pause, rides

// A panic would take the daemon off the air.
must not panic

import ./gain { Goal, is_setting, suggest_gain }  // This puts its exports in the C library too.
import ./gating { pausing_keeps_the_loudness }
import ./notches { Notch }
import ./peaks { Heights, Peaks, are_within, height_of }
import ./reading { Reading, decibels }
import ./riding { Mark, Point, notched_points_for, points_for }
import ./timeline { StepPeaks, Timeline }
import ./weighting { SampleRate, Step, Weighting, slices }
import ./windows { Windows, steps_per_second }

// This keeps a wrong size from asking for a huge meter.
export const max_channels = 64

// Full scale is 1. A sample 60 dB over that isn't audio, but garbage or unscaled integers.
export const max_sample = 1000.0

// Where a channel is played, and how much its power counts. A full-scale 1 kHz sine on the left
// and the right reads 0 dB. `mono` is played on both of those.
pub table Speaker | weight: F64 {
  mono            | 2.0
  left            | 1.0
  right           | 1.0
  center          | 1.0
  low_frequency   | 0.0
  left_surround   | 1.41
  right_surround  | 1.41
}

// The speakers are numbered from 0 up to this one. Exporting it puts their names in the C header.
export const last_speaker = Speaker.right_surround

// Where several things are wrong, the reason is the first of these. Only an item that's begun for a
// ride has a length.
pub type BadFormat = sample_rate | channel_count | speaker | length

// `index` is the block's first sample that's NaN or beyond max_sample.
pub data BadSample { index: Size }

// Samples wait in `step` until there are 100 ms of them, so the arithmetic never sees where the
// caller's blocks begin and end.
type Channel { speaker: Speaker, step: List<F32>, weighting: Weighting, peaks: Peaks }
  where step.size >= slices
  claim are_within(@step, 1000.0)

fn Channel.new(speaker: Speaker, rate: SampleRate, step_frames: Size) -> Channel {
  require step_frames >= slices

  Channel {
    speaker,
    step: List.filled(step_frames, F32(0)),
    weighting: Weighting.new(rate),
    peaks: Peaks.new(),
  }
}

// Measures a full step, and returns this channel's share of what's heard, and its highest peak.
fn Channel.measure_step(edit self) -> (Step, F32) {
  claim @peaks.found.sample == max(old @peaks.found.sample, height_of(@step))

  height = @peaks.add(@step)
  (@weighting.hear(@step).times(@speaker.weight), height)
}

// The meter for one item.
pub type Meter {
  channels: List<Channel>,
  windows: Windows,
  step_frames: Size,

  // Where in the step the next sample goes.
  next_frame: Size = 0,
  next_channel: Size = 0,

  // It's boxed so that an item with no ride doesn't carry room for one.
  recording: Box<Recording>? = none,
}
  claim @next_channel < @channels.size and @next_frame < @step_frames
  claim every channel in @channels { channel.step.size == @step_frames }

// Begins an item. `layout` has the number of each channel's Speaker, in the order of a frame's
// samples. They're plain bytes so that an unknown one can be refused, where a bad Speaker from C
// would abort the call.
export fn Meter.new(sample_rate: Int, layout: [u8]) -> Meter fails BadFormat {
  spec has_good_rate = 8_000 <= sample_rate <= 768_000
  spec has_good_count = 1 <= layout.size <= 64
  spec has_good_speakers = layout.all(number => number <= 6)

  // Only a bad format is refused, and the refusal names the first part that's bad.
  claim succeeds == (has_good_rate and has_good_count and has_good_speakers)
  claim if fails :sample_rate { not has_good_rate }
  claim if fails :channel_count { has_good_rate and not has_good_count }
  claim if fails :speaker { has_good_rate and has_good_count and not has_good_speakers }
  claim never fails :length

  claim if succeeds {
    every index in 0..result.channels.size { result.height_in(index) == 0.0 }
  }

  rate = SampleRate.of(sample_rate) else fail :sample_rate
  if not 1 <= layout.size <= max_channels { fail :channel_count }
  if layout.any(number => number > Int(last_speaker)) { fail :speaker }

  step_frames = rate / steps_per_second
  channels = layout.map(number => Channel.new(Speaker.all[number], rate, step_frames))
  Meter { channels, windows: Windows.new(), step_frames }
}

// Adds the item's next samples, which are interleaved. A block can have any size, and may end in
// the middle of a frame. One that has a bad sample is refused whole.
export fn Meter.add(edit self, block: [F32]) fails BadSample {
  claim succeeds == block.all(sample => F64(sample).abs() <= 1000.0)
  claim if fails { identical(self, old self) }
  claim if fails BadSample { index } {
    block.find_where(sample => not (F64(sample).abs() <= 1000.0)) == index
  }

  // Only the samples and their order matter.
  claim if succeeds { identical(after_each(old self, block), some(self)) }

  // The meter remembers the highest sample.
  claim if succeeds {
    every limit: F32 {
      @is_within(limit) == ((old self).is_within(limit) and are_within(block, limit))
    }
  }

  // It's safe to call from an audio thread.
  claim never allocates
  claim never frees
  claim terminates

  if block.find_where(sample => not is_audio(sample)) is some(index) { fail BadSample { index } }
  for at, sample in block {
    invariant identical(after_each(old self, block[..at]), some(self))
    invariant every limit: F32 {
      @is_within(limit) == ((old self).is_within(limit) and are_within(block[..at], limit))
    }

    @push(sample)
  }
}

fn is_audio(sample: F32) -> Bool { F64(sample).abs() <= max_sample }

inline fn Meter.push(edit self, sample: F32) {
  proved require sample.abs() <= 1000.0

  claim @windows.continues_any_pause(old @windows)
  claim @channels.size == old @channels.size
  claim @height_in(old @next_channel) == max((old self).height_in(old @next_channel), sample.abs())
  claim every index in 0..@channels.size {
    index == old @next_channel or @height_in(index) == (old self).height_in(index)
  }

  @channels[@next_channel].step[@next_frame] = sample
  if @next_channel + 1 < @channels.size {
    @next_channel += 1
  } else if @next_frame + 1 < @step_frames {
    (@next_frame, @next_channel) = (@next_frame + 1, 0)
  } else {
    @finish_step()
  }
}

fn Meter.finish_step(edit self) {
  claim @windows.continues_any_pause(old @windows)
  claim @next_frame == 0 and @next_channel == 0 and @channels.size == old @channels.size
  claim every index, before in old @channels {
    @channels[index].peaks.found.sample == max(before.peaks.found.sample, height_of(before.step))
  }

  var heard = Step {}, peaks = StepPeaks {}
  if @recording is some(recording) and recording.timeline.is_at_a_point() {
    for channel in @channels {
      peaks.at_join = max(peaks.at_join, channel.peaks.at_the_join(channel.step))
    }
  }

  for edit channel in @channels {
    (share, height) = channel.measure_step()
    heard = heard.plus(share)
    peaks.own = max(peaks.own, height)
  }

  @windows.add_step(heard)
  if edit @recording is some(recording) { recording.timeline.add_step(@windows.latest(), peaks) }
  (@next_frame, @next_channel) = (0, 0)
}

// Returns what the item measures if it ends here. More can still be added afterward.
export fn Meter.reading(self) -> Reading {
  claim is_level_of(result.peak, @heights().wave)
  claim is_level_of(result.sample_peak, @heights().sample)
  claim never allocates
  claim terminates

  heights = @heights()
  Reading {
    loudness: @windows.loudness(),
    range: @windows.range(),
    peak: decibels(heights.wave),
    sample_peak: decibels(heights.sample),
  }
}

// The samples that are still waiting in a step count too, even those of half a frame.
fn Meter.heights(self) -> Heights {
  claim 0.0 <= result.sample <= result.wave
  claim every limit: F32 { (result.sample <= limit) == @is_within(limit) }

  var heights = Heights {}
  for index, channel in @channels {
    invariant 0.0 <= heights.sample <= heights.wave
    invariant every i in 0..index { @height_in(i) <= heights.sample }
    invariant heights.sample == 0.0 or any i in 0..index { @height_in(i) == heights.sample }

    heights = heights.highest(channel.peaks.ending_with(@waiting_in(index)))
  }

  heights
}

fn Meter.waiting_in(self, index: Size) -> [F32] {
  require index < @channels.size

  @channels[index].step[..if index < @next_channel { @next_frame + 1 } else { @next_frame }]
}
