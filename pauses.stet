// The proof that pauses under the gate leave the loudness alone.

part of gating

// The programme, given that the bands above `band` have passed the gate and add up to `total`.
spec fn programme_from(bands: [Tally], gate: F64, band: Size, total: Tally) -> Programme {
  claim result.bands >= band

  if band >= min(bands.size, band_count)
      or edges[band] < gate * total.power / max(total.windows, min_windows) {
    return Programme { bands: band, total }
  }

  programme_from(bands, gate, band + 1, total.plus(bands[band]))
}

proof fn quieter_bands_are_ignored(a: [Tally], b: [Tally], gate: F64, band: Size, total: Tally) {
  require a.size == band_count, b.size == band_count
  require every i in band..min(band_count, programme_from(a, gate, band, total).bands) {
    identical(a[i], b[i])
  }

  claim identical(programme_from(a, gate, band, total), programme_from(b, gate, band, total))

  if band < min(band_count, programme_from(a, gate, band, total).bands) {
    quieter_bands_are_ignored(a, b, gate, band + 1, total.plus(a[band]))
  }
}

// Windows that are under the gate, however many, move neither the gate nor the loudness.
pub fn pauses_change_nothing(histogram: Histogram, pauses: [F64]) -> ProofOnly<Bool> {
  require every power in pauses { band_of(power) >= histogram.programme(loudness_gate).bands }

  claim result

  before = histogram.programme(loudness_gate)
  var longer = copy histogram
  for power in pauses {
    invariant every i in 0..min(band_count, before.bands) {
      identical(longer.bands[i], histogram.bands[i])
    }

    longer.add(power)
  }

  proof quieter_bands_are_ignored(histogram.bands, longer.bands, loudness_gate, 0, Tally {})
  proof_only(
    identical(longer.programme(loudness_gate), before)
      and identical(longer.loudness(), histogram.loudness())
  )
}
