// The proofs that pauses under the gate move neither the gate nor the loudness.

part of gating

proof fn quieter_bands_are_ignored(a: Ungated, b: Ungated, gate: F64, band: Size, total: Tally) {
  require every i in band..min(band_count, programme_from(a, gate, band, total).bands) {
    identical(a.bands[i], b.bands[i])
  }

  claim identical(programme_from(a, gate, band, total), programme_from(b, gate, band, total))

  if band < min(band_count, programme_from(a, gate, band, total).bands) {
    quieter_bands_are_ignored(a, b, gate, band + 1, total.plus(a.bands[band]))
  }
}

// Says that a power is under the floor, or under a level that's far under all the louder windows.
pub spec fn Histogram.is_quiet(self, power: F64) -> Bool {
  any band in 0..band_count + 1 {
    power < edges[band] and (band == band_count or is_far_under(edges[band], @bands, band))
  }
}

spec fn Histogram.is_under_gate(self, power: F64) -> Bool {
  band_of(power) >= programme_from(@ungated(), loudness_gate, 0, Tally {}).bands
}

// Says that no speech has been added since `start`, and nothing over its gate.
pub spec fn Histogram.has_only_paused_since(self, start: Histogram) -> Bool {
  gate = programme_from(start.ungated(), loudness_gate, 0, Tally {})
  identical(@speech, start.speech)
    and every i in 0..min(band_count, gate.bands) { identical(@bands[i], start.bands[i]) }
}

pub proof fn a_quiet_window_is_a_pause(before: Histogram, after: Histogram, window: Window) {
  require after.has_gained(before, window)

  claim every start: Histogram {
    if before.has_only_paused_since(start)
        and (start.is_quiet(window.power) or start.is_under_gate(window.power))
        and not window.is_speech {
      after.has_only_paused_since(start)
    }
  } by {
    gate_stops_from(start.bands, 0)
    edges_fall(min(band_of(window.power) + 1, band_count))
    prove start.is_under_gate(window.power)
  }
}

pub proof fn pausing_keeps_the_loudness(start: Histogram, longer: Histogram) {
  require longer.has_only_paused_since(start)

  claim identical(longer.loudness(), start.loudness())

  // The gate stays where it was, and the same windows pass it.
  claim identical(
    longer.ungated().programme(loudness_gate),
    start.ungated().programme(loudness_gate),
  )

  quieter_bands_are_ignored(start.ungated(), longer.ungated(), loudness_gate, 0, Tally {})
  prove identical(longer.gated(loudness_gate), start.gated(loudness_gate))
}
