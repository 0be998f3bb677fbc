// What the proofs know about adding up bands.

part of gating

spec fn are_counts(bands: [Tally]) -> Bool {
  every band in bands { band.windows >= 0.0 }
}

spec fn Tally.has_gained(self, before: Tally, window: Window) -> Bool {
  identical(@windows, before.windows + 1.0)
    and identical(@power, before.power + window.power)
    and identical(@tails, before.tails + if window.is_tail { 1.0 } else { 0.0 })
}

spec fn sum_of(bands: [Tally], count: Size) -> Tally {
  if count == 0 or count > bands.size { return Tally {} }
  sum_of(bands, count - 1).plus(bands[count - 1])
}

spec fn total_of(gated: Gated, bands: Size) -> Tally {
  if bands == 0 or bands > band_count {
    Tally {}
  } else {
    total_of(gated, bands - 1).plus(gated.at(bands - 1))
  }
}

// This is why counting through the bands always reaches a percentile.
proof fn totals_grow(gated: Gated, bands: Size) {
  require bands <= band_count

  claim if are_counts(gated.over_gate) and are_counts(gated.speech) {
    every fewer in 0..bands + 1 {
      0.0 <= total_of(gated, fewer).windows <= total_of(gated, bands).windows
    }
  }

  if bands > 0 { totals_grow(gated, bands - 1) }
}
