// What a meter reports about an item.

pub data Reading {
  // In dB, without the pauses. It's none for silence, and for less than 400 ms of audio.
  loudness: F64?,

  // How many dB the loud passages are over the quiet ones. It's none for silence, and for less than
  // 3 s of audio.
  range: F64?,

  // The highest point of any channel's wave, on a sample or between two, in dB relative to full
  // scale. It's none only if every sample is 0.
  peak: F64?,

  // The same for the samples alone.
  sample_peak: F64?,
}

pub fn decibels(height: F32) -> F64? {
  if height > 0.0 { 20.0 * F64(height).log10() } else { none }
}
