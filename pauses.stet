// The proofs that pauses under the gate leave the loudness alone.

part of gating

// The programme, given that the bands above `band` have passed the gate and add up to `total`.
spec fn programme_from(bands: any Bands, gate: F64, band: Size, total: Tally) -> Programme {
  claim band <= result.bands <= max(band, band_count)

  if band >= band_count or edges[band] < gate * total.power / max(total.windows, min_windows) {
    return Programme { bands: band, total }
  }

  programme_from(bands, gate, band + 1, total.plus(bands.at(band)))
}

// Says that a power is more than 10 dB under the average of the windows above `band`, with silence
// making those up to 20 s. This is README.md's rule, and uses none of the gate's code.
spec fn is_far_under(power: F64, bands: [Tally], band: Size) -> Bool {
  louder = sum_of(bands, band)
  power < 0.1 * louder.power / max(louder.windows, 200.0)
}

// The bands are 0.1 dB wide, and run from +100 dB to -70 dB.
pub proof fn bands_are_even() {
  claim edges[0] == 1e10 and 0.9999e-7 <= edges[band_count] <= 1.0001e-7
  claim every band in 0..band_count {
    1.023 * edges[band + 1] <= edges[band] <= 1.024 * edges[band + 1]
  }
}

// The gate stops at the first band whose top is far under what's louder, and takes all above that.
pub proof fn the_gate_is_10_db_down(histogram: Histogram) {
  spec gate = histogram.ungated().programme(loudness_gate)

  claim gate.bands == band_count or is_far_under(edges[gate.bands], histogram.bands, gate.bands)
  claim every band in 0..gate.bands { not is_far_under(edges[band], histogram.bands, band) }
  claim identical(gate.total, sum_of(histogram.bands, gate.bands))

  gate_stops_from(histogram.bands, 0)
}

proof fn gate_stops_from(bands: [Tally], top: Size) {
  require bands.size == band_count, top <= band_count
  decreases band_count - top

  spec gate = programme_from(Ungated { bands }, loudness_gate, top, sum_of(bands, top))

  claim gate.bands == band_count
    or (gate.bands < band_count and is_far_under(edges[gate.bands], bands, gate.bands))
  claim every band in top..gate.bands { not is_far_under(edges[band], bands, band) }
  claim identical(gate.total, sum_of(bands, gate.bands))

  if top < band_count { gate_stops_from(bands, top + 1) }
}

proof fn quieter_bands_are_ignored(a: Ungated, b: Ungated, gate: F64, band: Size, total: Tally) {
  require every i in band..min(band_count, programme_from(a, gate, band, total).bands) {
    identical(a.bands[i], b.bands[i])
  }

  claim identical(programme_from(a, gate, band, total), programme_from(b, gate, band, total))

  if band < min(band_count, programme_from(a, gate, band, total).bands) {
    quieter_bands_are_ignored(a, b, gate, band + 1, total.plus(a.bands[band]))
  }
}

// Says that a power is under the floor, or under a level that's far under all the louder windows.
pub spec fn Histogram.is_quiet(self, power: F64) -> Bool {
  any band in 0..band_count + 1 {
    power < edges[band] and (band == band_count or is_far_under(edges[band], @bands, band))
  }
}

proof fn edges_fall(top: Size) {
  require top <= band_count
  decreases band_count - top

  claim every band in top..band_count + 1 { edges[band] <= edges[top] }

  if top < band_count {
    edges_fall(top + 1)
    prove edges[top + 1] <= edges[top]
  }
}

// Says that no speech has been added since `start`, and nothing over its gate.
pub spec fn Histogram.has_only_paused_since(self, start: Histogram) -> Bool {
  gate = programme_from(start.ungated(), loudness_gate, 0, Tally {})
  identical(@speech, start.speech)
    and every i in 0..min(band_count, gate.bands) { identical(@bands[i], start.bands[i]) }
}

pub proof fn a_quiet_window_is_a_pause(before: Histogram, after: Histogram, window: Window) {
  require after.has_gained(before, window)

  claim every start: Histogram {
    if before.has_only_paused_since(start)
        and start.is_quiet(window.power)
        and not window.is_speech {
      after.has_only_paused_since(start)
    }
  } by {
    gate_stops_from(start.bands, 0)
    edges_fall(min(band_of(window.power) + 1, band_count))
    prove band_of(window.power) >= programme_from(start.ungated(), loudness_gate, 0, Tally {}).bands
  }
}

pub proof fn pausing_keeps_the_loudness(start: Histogram, longer: Histogram) {
  require longer.has_only_paused_since(start)

  claim identical(longer.loudness(), start.loudness())

  quieter_bands_are_ignored(start.ungated(), longer.ungated(), loudness_gate, 0, Tally {})
  prove identical(longer.gated(loudness_gate), start.gated(loudness_gate))
}

// Windows that are under the gate and aren't speech, however many, move neither the gate nor the
// loudness.
pub fn pauses_change_nothing(histogram: Histogram, pauses: [Window]) -> ProofOnly<Bool> {
  require every pause in pauses {
    not pause.is_speech
      and band_of(pause.power) >= histogram.ungated().programme(loudness_gate).bands
  }

  claim result

  before = histogram.ungated().programme(loudness_gate)
  var longer = copy histogram
  for pause in pauses {
    invariant identical(longer.speech, histogram.speech)
    invariant every i in 0..min(band_count, before.bands) {
      identical(longer.bands[i], histogram.bands[i])
    }

    longer.add(pause)
  }

  proof quieter_bands_are_ignored(histogram.ungated(), longer.ungated(), loudness_gate, 0, Tally {})
  proof pausing_keeps_the_loudness(histogram, longer)
  proof_only(
    identical(longer.ungated().programme(loudness_gate), before)
      and identical(longer.loudness(), histogram.loudness())
  )
}

// With a minute over the gate, no speech under it is measured, for the loudness or for the range.
pub fn a_minute_is_measured_alone(histogram: Histogram) -> ProofOnly<Bool> {
  require histogram.ungated().programme(loudness_gate).total.windows >= 600.0

  claim result

  over_gate = histogram.ungated().programme(loudness_gate)
  gated = histogram.gated(loudness_gate)
  var total = Tally {}
  for band in 0..over_gate.bands {
    invariant identical(total, total_of(gated, 0, band))
    invariant identical(programme_from(histogram.ungated(), loudness_gate, band, total), over_gate)

    total = total.plus(histogram.bands[band])
  }

  proof_only(
    gated.lowest_anchor() is none and identical(histogram.loudness(), over_gate.total.level())
  )
}
