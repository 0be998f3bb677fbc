// Finds the speech that a short jingle or a bang has left under the gate.

part of gating

// An item that has a minute over the gate is measured by that alone.
const ample_windows = 600.0

// The loud parts have to be under 40 s, and at most a ninth of what's measured. The engineer asks
// for 30 s and an eleventh. The rest is room for counting in whole steps, which lengthens each
// bang, and for the start of each phrase, which isn't yet known to be speech.
const max_loud_steps = 400.0
const min_whole_to_loud = 9.0

// README.md's rule, with its own numbers, for the speech that a gate finds from the band `top`
// down. Returns that speech's average power if the loud parts are short enough for it to be
// measured.
spec fn Gated.speech_from(self, top: Size) -> F64? {
  layer = programme_from(@speech, 0.1, top, Tally {})
  power = layer.total.power / layer.total.windows
  loud = total_of(self, min(top, band_of(power / 0.1)))
  steps = loud.windows - loud.tails
  is_enough = layer.total.windows != 0.0 and total_of(self, layer.bands).windows >= 9.0 * steps
  if steps < 400.0 and is_enough { power } else { none }
}

// Returns the average power of the quietest speech that's to be measured under the gate, if any.
fn Gated.quiet_speech(self) -> F64? {
  claim if total_of(self, @over_gate.size).windows >= 600.0 { result is none }

  // With under a minute over the gate, the speech just under it is enough if it meets the rule.
  claim if total_of(self, @over_gate.size).windows < 600.0
      and @speech_from(@over_gate.size) is not none {
    result is not none
  }

  // Whatever is found meets the rule.
  claim result is none
    or any top in @over_gate.size..band_count { identical(result, @speech_from(top)) }

  if @total(@over_gate.size).windows >= ample_windows { return none }

  // The gate starts again where it stopped, on speech alone. What it takes may be just a shout or
  // the edge of a bang, with the talk under that, so it goes on to the floor.
  var found: F64? = none, top = @over_gate.size
  loop {
    decreases band_count - top
    invariant @over_gate.size <= top <= band_count
    invariant top == @over_gate.size or @speech_from(@over_gate.size) is none or found is not none
    invariant found is none
      or any above in @over_gate.size..top { identical(found, @speech_from(above)) }

    layer = programme(@speech, loudness_gate, top)
    if layer.total.windows == 0.0 { return found }
    power = layer.total.power / layer.total.windows

    // The gate may have cut through the speech, so only what's 10 dB over that counts as loud.
    // Without its tails, a part has as many windows as steps.
    loud = @total(min(top, band_of(power / loudness_gate)))
    loud_steps = loud.windows - loud.tails
    whole = @total(layer.bands)
    if loud_steps < max_loud_steps and whole.windows >= min_whole_to_loud * loud_steps {
      prove identical(some(power), @speech_from(top))
      found = power
    }

    top = layer.bands
  }
}
