// Sorts an item's windows by level, and tells its programme from its pauses.
//
// A gate that hangs from the whole item's average sinks as the pauses grow, until it lets the room
// tone in. This one works down from the loudest windows, and stops at the first level that's too
// far below those it has taken. It never looks at what's under that, so pauses can't move it.

part pauses

must only panic explicitly

// The bands run down from +100 dB, which no accepted audio reaches, to the floor at -70 dB.
const top_db = 100.0
const band_db = 0.1
const band_count = 1700

// Band i has the powers from edges[i] down to edges[i + 1], and the last edge is the floor.
const edges: List<F64> = List.filled_by(band_count + 1, i => power_of(top_db - band_db * F64(i)))

// The gate averages over at least this many windows, which is 20 s, so that a cough or a slammed
// door can't lift it over the voices.
const min_windows = 200.0

// The gate is 10 dB under the average for loudness. The range has to see the quiet passages too, so
// for that it's 20 dB under.
const loudness_gate = 0.1
const range_gate = 0.01

fn power_of(level: F64) -> F64 { F64(10).pow(level / 10.0) }

// Some windows' number and total power. The number is a float so that it can't overflow, and it's
// exact for millions of years of audio.
data Tally { windows: F64 = 0.0, power: F64 = 0.0 }

fn Tally.plus(self, other: Tally) -> Tally {
  Tally { windows: @windows + other.windows, power: @power + other.power }
}

// What a gate lets through: the loudest `bands` bands, and their total.
data Programme { bands: Size, total: Tally }

// Its size is the same however long the item is.
pub type Histogram { bands: List<Tally> } where bands.size == band_count

pub fn Histogram.new() -> Histogram { Histogram { bands: List.filled(band_count, Tally {}) } }

// Returns band_count for a power that's under the floor.
fn band_of(power: F64) -> Size {
  claim result == 0 or edges[result] > power
  claim result == band_count or not (edges[result + 1] > power)

  edges[1..].partition_point(bottom => bottom > power)
}

pub fn Histogram.add(edit self, power: F64) {
  band = band_of(power)
  if band < band_count {
    @bands[band] = @bands[band].plus(Tally { windows: 1.0, power })
  }
}

// `gate` is the fraction of the average power that a band has to reach.
fn Histogram.programme(self, gate: F64) -> Programme {
  claim identical(result, programme_from(@bands, gate, 0, Tally {}))

  var total = Tally {}
  for band, tally in @bands {
    invariant identical(
      programme_from(@bands, gate, band, total),
      programme_from(@bands, gate, 0, Tally {}),
    )

    if edges[band] < gate * total.power / max(total.windows, min_windows) {
      return Programme { bands: band, total }
    }

    total = total.plus(tally)
  }

  Programme { bands: band_count, total }
}

// Returns the programme's average power in dB, or none if no window was over the floor.
pub fn Histogram.loudness(self) -> F64? {
  total = @programme(loudness_gate).total
  if total.windows == 0.0 { none } else { 10.0 * (total.power / total.windows).log10() }
}

// Returns the dB between the programme's loudest 5% and its quietest 10%, or none if no window was
// over the floor.
pub fn Histogram.range(self) -> F64? {
  windows = @programme(range_gate).total.windows
  if windows == 0.0 { return none }
  band_db * F64(@band_at_rank(windows * 90.0 / 100.0) - @band_at_rank(windows * 5.0 / 100.0))
}

// Returns the band that's reached by counting `rank` windows from the loudest.
fn Histogram.band_at_rank(self, rank: F64) -> Size {
  var counted = 0.0
  for band, tally in @bands {
    counted += tally.windows
    if counted >= rank { return band }
  }

  panic("a rank is never more than the number of windows")
}
