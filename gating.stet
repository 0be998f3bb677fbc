// Sorts an item's windows by level, and tells its programme from its pauses.
//
// A gate that hangs from the whole item's average sinks as the pauses grow, until it lets the room
// tone in. This one works down from the loudest windows, and stops at the first level that's too
// far below those it has taken. It never looks at what's under that, so pauses can't move it.
// Speech that a short loud part leaves under the gate is found by quiet_speech.stet and
// loud_sounds.stet.

part gate_rule, loud_sounds, pauses, quiet_speech, totals

must not panic

import ./optionals { lower_of }

// The bands run down from +100 dB, which no accepted audio reaches, to the floor at -70 dB.
const top_db = 100.0
const band_db = 0.1
const band_count = 1700

// Band i has the powers from edges[i] down to edges[i + 1], and the last edge is the floor.
const edges: List<F64> = List.filled_by(band_count + 1, i => power_of(top_db - band_db * F64(i)))

// The gate averages over at least this many windows, which is 20 s, so that a cough or a slammed
// door can't lift it over the voices.
const min_windows = 200.0

// The gate is 10 dB under the average for loudness. The range has to see the quiet passages too, so
// for that it's 20 dB under.
const loudness_gate = 0.1
const range_gate = 0.01

fn power_of(level: F64) -> F64 { F64(10).pow(level / 10.0) }

// `is_tail` says that the sound which gave the window its power is over before its last step.
// syllables.stet says what the other three mean.
pub data Window {
  power: F64,
  is_speech: Bool = false,
  is_voice: Bool = false,
  is_steady: Bool = false,
  is_tail: Bool = false,
}

// Some windows' number and total power, and how many of them are tails. The numbers are floats so
// that they can't overflow, and they're exact for millions of years of audio.
data Tally {
  windows: F64 = 0.0,
  power: F64 = 0.0,
  tails: F64 = 0.0,
  has_voice: Bool = false,
  has_steady: Bool = false,
}

fn Tally.plus(self, other: Tally) -> Tally {
  Tally {
    windows: @windows + other.windows,
    power: @power + other.power,
    tails: @tails + other.tails,
    has_voice: @has_voice or other.has_voice,
    has_steady: @has_steady or other.has_steady,
  }
}

fn Tally.average(self) -> F64 { @power / @windows }

// Without its tails, a part has as many windows as steps.
fn Tally.steps(self) -> F64 { @windows - @tails }

// Says whether a gate that has taken these windows stops at a band. `gate` is the fraction of their
// average power that the band has to reach.
fn Tally.keeps_out(self, band: Size, gate: F64) -> Bool {
  require band < band_count

  edges[band] < gate * @power / max(@windows, min_windows)
}

// The average power in dB.
fn Tally.level(self) -> F64? {
  if @windows == 0.0 { none } else { 10.0 * @average().log10() }
}

// What a gate lets through: the bands from where it began down to `bands`, and their total.
data Programme { bands: Size, total: Tally }

// The power that a lower gate hangs from, so that speech under the first gate is measured too. It's
// the average of some quiet speech, or of a talk without its jingles and bangs.
type Anchor = distinct F64

// `bands` has every window, and `speech` has those that are speech. Its size is the same however
// long the item is.
pub type Histogram { bands: List<Tally>, speech: List<Tally> }
  where bands.size == band_count and speech.size == band_count
  claim are_counts(@bands) and are_counts(@speech)

pub fn Histogram.new() -> Histogram {
  Histogram { bands: List.filled(band_count, Tally {}), speech: List.filled(band_count, Tally {}) }
}

// Returns band_count for a power that's under the floor.
fn band_of(power: F64) -> Size {
  claim result == 0 or edges[result] > power
  claim result == band_count or not (edges[result + 1] > power)

  edges[1..].partition_point(bottom => bottom > power)
}

pub fn Histogram.add(edit self, window: Window) {
  claim @has_gained(old self, window)

  band = band_of(window.power)
  if band < band_count {
    one = Tally {
      windows: 1.0,
      power: window.power,
      tails: if window.is_tail { 1.0 } else { 0.0 },
      has_voice: window.is_voice,
      has_steady: window.is_steady,
    }

    @bands[band] = @bands[band].plus(one)
    if window.is_speech { @speech[band] = @speech[band].plus(one) }
  }
}

// A choice of an item's windows, which a gate can work down through.
trait Bands {
  at(self, band: Size) -> Tally
    require band < band_count
}

// Returns what passes a gate that works down from the band `top`.
fn Bands.programme(self, gate: F64, top: Size = 0) -> Programme {
  require top <= band_count

  claim identical(result, programme_from(self, gate, top, Tally {}))
  claim top <= result.bands <= band_count

  var total = Tally {}
  for band in top..band_count {
    invariant identical(
      programme_from(self, gate, band, total),
      programme_from(self, gate, top, Tally {}),
    )

    if total.keeps_out(band, gate) { return Programme { bands: band, total } }
    total = total.plus(@at(band))
  }

  Programme { bands: band_count, total }
}

// Adds up the bands from `top` until `bottom`.
fn Bands.total(self, top: Size, bottom: Size) -> Tally {
  require bottom <= band_count

  claim identical(result, total_of(self, top, bottom))

  var total = Tally {}
  for band in top..bottom {
    invariant identical(total, total_of(self, top, band))

    total = total.plus(@at(band))
  }

  total
}

// All of an item's windows.
data Ungated { bands: [Tally] } where bands.size == band_count

Ungated is Bands {
  fn at(self, band: Size) -> Tally { @bands[band] }
}

// The windows that may be measured: all those in the bands over the gate, and only speech in the
// rest. Other sound under the gate is out of its reach, so it's always a pause.
data Gated { over_gate: [Tally], speech: [Tally] }
  where over_gate.size <= band_count and speech.size == band_count

Gated is Bands {
  fn at(self, band: Size) -> Tally {
    if band < @over_gate.size { @over_gate[band] } else { @speech[band] }
  }
}

fn Histogram.ungated(self) -> Ungated { Ungated { bands: @bands } }

fn Histogram.gated(self, gate: F64) -> Gated {
  Gated { over_gate: @bands[..@ungated().programme(gate).bands], speech: @speech }
}

// Adds up what's measured. That's what's over the gate, and the speech that passes a second gate
// under any `anchor`.
fn Gated.measured(self, gate: F64, anchor: Anchor?) -> Tally {
  claim if are_counts(@over_gate) and are_counts(@speech) {
    0.0 <= result.windows <= total_of(self, 0, band_count).windows
  }

  proof totals_grow(self, band_count)
  power = anchor else return @total(0, @over_gate.size)
  @total(0, max(@over_gate.size, band_of(gate * F64(power))))
}

// Returns the least power that passes the loudness gate.
pub fn Histogram.gate(self) -> F64 { edges[@ungated().programme(loudness_gate).bands] }

// Returns the measured windows' average power in dB, or none if no window was over the floor.
pub fn Histogram.loudness(self) -> F64? {
  gated = @gated(loudness_gate)
  gated.measured(loudness_gate, gated.lowest_anchor()).level()
}

// Returns the dB between the loudest 5% and the quietest 10% of the measured windows, or none if no
// window was over the floor. The windows `for_loudness` decide whether there's quiet speech.
pub fn Histogram.range(self, for_loudness: Histogram) -> F64? {
  gated = @gated(range_gate)
  anchor = for_loudness.gated(loudness_gate).lowest_anchor()
  windows = gated.measured(range_gate, anchor).windows
  if windows == 0.0 { return none }

  loud = gated.band_at_rank(0.05 * windows)
  quiet = gated.band_at_rank(0.9 * windows)
  band_db * F64(quiet - loud)
}

// Returns the band that's reached by counting `rank` windows from the loudest.
fn Gated.band_at_rank(self, rank: F64) -> Size {
  proved require rank <= total_of(self, 0, band_count).windows

  // It's the first band that brings the count to the rank.
  claim result < band_count and total_of(self, 0, result + 1).windows >= rank
  claim result == 0 or not (total_of(self, 0, result).windows >= rank)

  var counted = 0.0
  for band in 0..band_count {
    invariant identical(counted, total_of(self, 0, band).windows)
    invariant band == 0 or not (counted >= rank)

    counted += @at(band).windows
    if counted >= rank { return band }
  }

  panic("a rank is never more than the number of windows")
}
