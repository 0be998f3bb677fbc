// The proof that the peak which is kept under the ceiling is as high as every sample.

part of loudness

// The height of a channel's highest sample, whether it has been measured or is still waiting.
spec fn Meter.height_in(self, index: Size) -> F32 {
  require index < @channels.size

  claim result >= 0.0

  channel = @channels[index]
  waiting = channel.step[..@next_frame + if index < @next_channel { 1 } else { 0 }]
  max(channel.peaks.found.sample, height_of(waiting))
}

spec fn Meter.is_within(self, limit: F32) -> Bool {
  every index in 0..@channels.size { @height_in(index) <= limit }
}

spec fn is_level_of(level: F64?, height: F32) -> Bool {
  if height == 0.0 { level is none } else { identical(level, some(20.0 * F64(height).log10())) }
}

// In any format, the sample peak is the level of an item's highest sample. The peak is the level of
// a height that's no lower, and the gain keeps it under the ceiling.
pub fn no_sample_is_missed(rate: Int, layout: [u8], item: [F32], goal: Goal) -> ProofOnly<Bool> {
  claim if succeeds { result }

  var meter = Meter.new(rate, layout)
  meter.add(item)
  heights = meter.heights()
  prove meter.is_within(height_of(item)) and meter.is_within(heights.sample)
  prove heights.sample == height_of(item)
  reading = meter.reading()
  spec is_found = is_level_of(reading.sample_peak, height_of(item))
    and is_level_of(reading.peak, heights.wave)
    and are_within(item, heights.wave)
  suggestion = suggest_gain(reading, goal) catch _ { return proof_only(is_found) }
  peak = reading.peak else return proof_only(is_found)
  proof_only(is_found and peak + suggestion.gain <= goal.ceiling - 0.009)
}
