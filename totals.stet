// What the proofs know about adding up bands.

part of gating

spec fn are_counts(bands: [Tally]) -> Bool {
  every band in bands { band.windows >= 0.0 }
}

// Says that a window has been counted once, in its own band, and again there if it's speech.
pub spec fn Histogram.has_gained(self, before: Histogram, window: Window) -> Bool {
  own = band_of(window.power)
  has_gained_in(own, @bands, before.bands, window)
    and has_gained_in(
      if window.is_speech { own } else { band_count },
      @speech,
      before.speech,
      window,
    )
}

spec fn has_gained_in(band: Size, bands: [Tally], before: [Tally], window: Window) -> Bool {
  bands.size == before.size and every i, tally in bands {
    if i == band { tally.has_gained(before[i], window) } else { identical(tally, before[i]) }
  }
}

spec fn Tally.has_gained(self, before: Tally, window: Window) -> Bool {
  identical(@windows, before.windows + 1.0)
    and identical(@power, before.power + window.power)
    and identical(@tails, before.tails + if window.is_tail { 1.0 } else { 0.0 })
    and @has_voice == (before.has_voice or window.is_voice)
    and @has_steady == (before.has_steady or window.is_steady)
}

spec fn sum_of(bands: [Tally], count: Size) -> Tally {
  if count == 0 or count > bands.size { return Tally {} }
  sum_of(bands, count - 1).plus(bands[count - 1])
}

spec fn total_of(bands: any Bands, top: Size, bottom: Size) -> Tally {
  if bottom <= top or bottom > band_count {
    Tally {}
  } else {
    total_of(bands, top, bottom - 1).plus(bands.at(bottom - 1))
  }
}

// This is why counting through the bands always reaches a percentile.
proof fn totals_grow(gated: Gated, bands: Size) {
  require bands <= band_count

  claim if are_counts(gated.over_gate) and are_counts(gated.speech) {
    every fewer in 0..bands + 1 {
      0.0 <= total_of(gated, 0, fewer).windows <= total_of(gated, 0, bands).windows
    }
  }

  if bands > 0 { totals_grow(gated, bands - 1) }
}
