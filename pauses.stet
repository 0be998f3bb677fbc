// The proofs that pauses under the gate leave the loudness alone.

part of gating

// The programme, given that the bands above `band` have passed the gate and add up to `total`.
spec fn programme_from(bands: [Tally], gate: F64, band: Size, total: Tally) -> Programme {
  claim result.bands >= band

  if band >= min(bands.size, band_count)
      or edges[band] < gate * total.power / max(total.windows, min_windows) {
    return Programme { bands: band, total }
  }

  programme_from(bands, gate, band + 1, total.plus(bands[band]))
}

proof fn quieter_bands_are_ignored(a: [Tally], b: [Tally], gate: F64, band: Size, total: Tally) {
  require a.size == band_count, b.size == band_count
  require every i in band..min(band_count, programme_from(a, gate, band, total).bands) {
    identical(a[i], b[i])
  }

  claim identical(programme_from(a, gate, band, total), programme_from(b, gate, band, total))

  if band < min(band_count, programme_from(a, gate, band, total).bands) {
    quieter_bands_are_ignored(a, b, gate, band + 1, total.plus(a[band]))
  }
}

// Windows that are under the gate and aren't speech, however many, move neither the gate nor the
// loudness.
pub fn pauses_change_nothing(histogram: Histogram, pauses: [Window]) -> ProofOnly<Bool> {
  require every pause in pauses {
    not pause.is_speech and band_of(pause.power) >= programme(histogram.bands, loudness_gate).bands
  }

  claim result

  before = programme(histogram.bands, loudness_gate)
  var longer = copy histogram
  for pause in pauses {
    invariant identical(longer.speech, histogram.speech)
    invariant every i in 0..min(band_count, before.bands) {
      identical(longer.bands[i], histogram.bands[i])
    }

    longer.add(pause)
  }

  proof quieter_bands_are_ignored(histogram.bands, longer.bands, loudness_gate, 0, Tally {})
  prove identical(longer.gated(loudness_gate), histogram.gated(loudness_gate))
  proof_only(
    identical(programme(longer.bands, loudness_gate), before)
      and identical(longer.loudness(), histogram.loudness())
  )
}

// With a minute over the gate, no speech under it is measured, for the loudness or for the range.
pub fn a_minute_is_measured_alone(histogram: Histogram) -> ProofOnly<Bool> {
  require programme(histogram.bands, loudness_gate).total.windows >= 600.0

  claim result

  over_gate = programme(histogram.bands, loudness_gate)
  gated = histogram.gated(loudness_gate)
  var total = Tally {}
  for band in 0..over_gate.bands {
    invariant identical(total, total_of(gated, band))
    invariant identical(programme_from(histogram.bands, loudness_gate, band, total), over_gate)

    total = total.plus(histogram.bands[band])
  }

  proof_only(
    gated.quiet_speech() is none and identical(histogram.loudness(), over_gate.total.level())
  )
}
