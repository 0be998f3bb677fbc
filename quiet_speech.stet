// Finds the speech that a short jingle or a bang has left under the gate.

part of gating

// An item that has a minute over the gate is measured by that alone.
const ample_windows = 600.0

// The loud parts have to be under 40 s, and the rest eight times as long, so the whole is nine
// times. The rest is the speech under the gate and whatever else passed the gate, even music. The
// engineer asks for 30 s and ten times. The margin is for counting in whole steps, which lengthens
// each bang, and for the start of each phrase, which isn't yet known to be speech.
const max_loud_steps = 400.0
const min_whole_to_loud = 9.0

// The gate starts again where it stopped, on speech alone, and so sorts what's under it into
// layers. What passed it at first is the top layer. This has the bands from `top` until `bottom`.
data Layer { top: Size, bottom: Size } where top <= bottom <= band_count

// What the rule for quiet speech says of an item, or of a talk that's judged alone.
type Verdict =
  // So much passed the gate that it's measured alone.
  | has_a_minute
  | no_quiet_speech
  // This is the average of the quietest speech that's under brief loud parts.
  | quiet_speech(Anchor)

fn Verdict.anchor(self) -> Anchor? {
  if self is :quiet_speech(anchor) { anchor } else { none }
}

// README.md's rule, with its own numbers. Says that a layer's loud parts are brief beside the
// speech that's under it, as far down as the band `until`.
spec fn Bands.is_brief_beside(self, layer: Layer, until: Size) -> Bool {
  speech = total_of(self, layer.bottom, until)
  end = min(layer.bottom, band_of(speech.power / speech.windows / 0.1))
  loud = total_of(self, layer.top, end)
  steps = loud.windows - loud.tails
  steps < 400.0 and total_of(self, layer.top, until).windows >= 9.0 * steps
}

spec fn Bands.is_brief(self, layer: Layer) -> Bool {
  any until in layer.bottom..band_count + 1 { @is_brief_beside(layer, until) }
}

spec fn Bands.speech_under(self, layer: Layer) -> Programme {
  claim layer.bottom <= result.bands <= band_count

  programme_from(self, 0.1, layer.bottom, Tally {})
}

spec fn Bands.average_under(self, layer: Layer) -> Anchor {
  speech = @speech_under(layer).total
  Anchor(speech.power / speech.windows)
}

// Applies the rule for quiet speech. `first` is what passed the gate, and the bands under it have
// to hold only speech.
fn Bands.verdict(self, first: Layer) -> Verdict {
  claim (result is :has_a_minute) == (total_of(self, first.top, first.bottom).windows >= 600.0)

  // With under a minute over the gate, the speech just under it is enough if it meets the rule.
  claim if total_of(self, first.top, first.bottom).windows < 600.0
      and @speech_under(first).total.windows != 0.0
      and @is_brief_beside(first, @speech_under(first).bands) {
    result is :quiet_speech(_)
  }

  // Nothing is found unless what passed the gate meets the rule, and what's found is a layer.
  claim if result is :quiet_speech(anchor) {
    @is_brief(first) and any layer: Layer { identical(anchor, @average_under(layer)) }
  }

  // If the speech just under the gate isn't brief itself, whatever is under that is a pause.
  spec is_long = every top in 0..first.bottom + 1 {
    not @is_brief(Layer { top, bottom: @speech_under(first).bands })
  }

  claim if is_long and result is :quiet_speech(anchor) { identical(anchor, @average_under(first)) }

  if @total(first.top, first.bottom).windows >= ample_windows { return :has_a_minute }

  // Brief loud parts get the next layer measured. What's left is then judged without them, so that
  // a jingle's length is never added to a host's.
  var found = Verdict.no_quiet_speech, layer = first
  loop {
    decreases band_count - layer.bottom
    invariant found is :quiet_speech(_) or (found is :no_quiet_speech and layer == first)
    invariant if found is :quiet_speech(anchor) {
      @is_brief(first) and any above: Layer { identical(anchor, @average_under(above)) }
    }

    invariant if is_long and found is :quiet_speech(anchor) {
      identical(anchor, @average_under(first)) and not @is_brief(layer)
    }

    rest = @end_of_brief_loud_parts(layer) else return found
    next = @programme(loudness_gate, layer.bottom)
    found = :quiet_speech(Anchor(next.total.average()))
    layer = Layer { top: rest, bottom: next.bands }
  }
}

// Returns the band where a layer's loud parts end, if they're brief beside the speech under them.
fn Bands.end_of_brief_loud_parts(self, layer: Layer) -> Size? {
  spec next = @speech_under(layer)

  claim if next.total.windows != 0.0 and @is_brief_beside(layer, next.bands) { result is not none }
  claim if result is some(end) {
    end <= layer.bottom and next.bands > layer.bottom and @is_brief(layer)
  }

  // The next layer may be just a shout or the edge of a bang, with the talk under that, so this
  // takes in one layer after another, down to the floor.
  var until = layer.bottom
  loop {
    decreases band_count - until
    invariant layer.bottom <= until <= band_count
    invariant until == layer.bottom
      or (next.bands > layer.bottom and not @is_brief_beside(layer, next.bands))

    lower = @programme(loudness_gate, until)
    if lower.total.windows == 0.0 { return none }
    until = lower.bands

    // The gate may have cut through the speech, so only what's 10 dB over that counts as loud.
    speech = @total(layer.bottom, until)
    end = min(layer.bottom, band_of(speech.average() / loudness_gate))
    loud_steps = @total(layer.top, end).steps()
    whole = @total(layer.top, until)
    if loud_steps < max_loud_steps and whole.windows >= min_whole_to_loud * loud_steps {
      return end
    }
  }
}

// With a minute over the gate, no speech under it is measured, for the loudness or for the range.
pub fn a_minute_is_measured_alone(histogram: Histogram) -> ProofOnly<Bool> {
  require histogram.ungated().programme(loudness_gate).total.windows >= 600.0

  claim result

  over_gate = histogram.ungated().programme(loudness_gate)
  gated = histogram.gated(loudness_gate)
  var total = Tally {}
  for band in 0..over_gate.bands {
    invariant identical(total, total_of(gated, 0, band))
    invariant identical(programme_from(histogram.ungated(), loudness_gate, band, total), over_gate)

    total = total.plus(histogram.bands[band])
  }

  proof_only(
    gated.lowest_anchor() is none and identical(histogram.loudness(), over_gate.total.level())
  )
}
