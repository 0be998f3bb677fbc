// Finds the speech that a short jingle or a bang has left under the gate.

part of gating

// An item that has a minute over the gate is measured by that alone.
const ample_windows = 600.0

// The loud parts have to be under 40 s, and at most a ninth of what's measured. The engineer asks
// for 30 s and an eleventh. The rest is room for counting in whole steps, which lengthens each
// bang, and for the start of each phrase, which isn't yet known to be speech.
const max_loud_steps = 400.0
const min_whole_to_loud = 9.0

// Returns the average power of the quietest speech that's to be measured under the gate, if any.
fn Gated.quiet_speech(self) -> F64? {
  if @total(@over_gate.size).windows >= ample_windows { return none }

  // The gate starts again where it stopped, on speech alone. What it takes may be just a shout or
  // the edge of a bang, with the talk under that, so it goes on to the floor.
  var found: F64? = none, top = @over_gate.size
  loop {
    decreases band_count - top

    layer = programme(@speech, loudness_gate, top)
    if layer.total.windows == 0.0 { return found }
    power = layer.total.power / layer.total.windows

    // The gate may have cut through the speech, so only what's 10 dB over that counts as loud.
    // Without its tails, a part has as many windows as steps.
    loud = @total(min(top, band_of(power / loudness_gate)))
    loud_steps = loud.windows - loud.tails
    whole = @total(layer.bands)
    if loud_steps < max_loud_steps and whole.windows >= min_whole_to_loud * loud_steps {
      found = power
    }

    top = layer.bands
  }
}
