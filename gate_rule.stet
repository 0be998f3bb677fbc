// Defines the gate for the claims, and proves that it's where README.md says.

part of gating

// The programme, given that the bands above `band` have passed the gate and add up to `total`.
spec fn programme_from(bands: any Bands, gate: F64, band: Size, total: Tally) -> Programme {
  claim band <= result.bands <= max(band, band_count)

  if band >= band_count or edges[band] < gate * total.power / max(total.windows, min_windows) {
    return Programme { bands: band, total }
  }

  programme_from(bands, gate, band + 1, total.plus(bands.at(band)))
}

// Says that a power is more than 10 dB under the average of the windows above `band`, with silence
// making those up to 20 s. This is README.md's rule, and uses none of the gate's code.
spec fn is_far_under(power: F64, bands: [Tally], band: Size) -> Bool {
  louder = sum_of(bands, band)
  power < 0.1 * louder.power / max(louder.windows, 200.0)
}

// The bands are 0.1 dB wide, and run from +100 dB to -70 dB.
pub proof fn bands_are_even() {
  claim edges[0] == 1e10 and 0.9999e-7 <= edges[band_count] <= 1.0001e-7
  claim every band in 0..band_count {
    1.023 * edges[band + 1] <= edges[band] <= 1.024 * edges[band + 1]
  }
}

proof fn edges_fall(top: Size) {
  require top <= band_count
  decreases band_count - top

  claim every band in top..band_count + 1 { edges[band] <= edges[top] }

  if top < band_count {
    edges_fall(top + 1)
    prove edges[top + 1] <= edges[top]
  }
}

// The gate stops at the first band whose top is far under what's louder, and takes all above that.
pub proof fn the_gate_is_10_db_down(histogram: Histogram) {
  spec gate = histogram.ungated().programme(loudness_gate)

  claim gate.bands == band_count or is_far_under(edges[gate.bands], histogram.bands, gate.bands)
  claim every band in 0..gate.bands { not is_far_under(edges[band], histogram.bands, band) }
  claim identical(gate.total, sum_of(histogram.bands, gate.bands))

  gate_stops_from(histogram.bands, 0)
}

proof fn gate_stops_from(bands: [Tally], top: Size) {
  require bands.size == band_count, top <= band_count
  decreases band_count - top

  spec gate = programme_from(Ungated { bands }, loudness_gate, top, sum_of(bands, top))

  claim gate.bands == band_count
    or (gate.bands < band_count and is_far_under(edges[gate.bands], bands, gate.bands))
  claim every band in top..gate.bands { not is_far_under(edges[band], bands, band) }
  claim identical(gate.total, sum_of(bands, gate.bands))

  if top < band_count { gate_stops_from(bands, top + 1) }
}
