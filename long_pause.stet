// The proof that a meter's gate and loudness stay the same for as long as a pause goes on.

part of loudness

// Says that after each of some samples, the meter's latest window is quiet and isn't speech.
spec fn is_pause(meter: Meter, samples: [F32]) -> Bool {
  if samples.is_empty() { return true }
  is_pause(meter, samples[..samples.size - 1])
    and after_each(meter, samples) is some(later)
    and later.windows.is_pausing(meter.windows.for_loudness)
}

proof fn only_pauses(meter: Meter, samples: [F32]) {
  require is_pause(meter, samples)

  claim after_each(meter, samples) is some(later)
    and later.windows.for_loudness.has_only_paused_since(meter.windows.for_loudness)

  if not samples.is_empty() { only_pauses(meter, samples[..samples.size - 1]) }
}

// However long a pause goes on, the gate and the loudness stay just as they were. So the gain never
// takes what came before the pause over the target.
pub fn a_pause_turns_nothing_up(meter: Meter, pause: [F32], goal: Goal) -> ProofOnly<Bool> {
  claim if succeeds and is_pause(meter, pause) { result }

  var longer = copy meter
  longer.add(pause)
  (before, after) = (meter.reading(), longer.reading())
  spec is_same = identical(after.loudness, before.loudness)
    and identical(longer.windows.for_loudness.gate(), meter.windows.for_loudness.gate())
  prove if is_pause(meter, pause) { is_same } by {
    only_pauses(meter, pause)
    pausing_keeps_the_loudness(meter.windows.for_loudness, longer.windows.for_loudness)
  }

  suggestion = suggest_gain(after, goal) catch _ { return proof_only(is_same) }
  loudness = before.loudness else return proof_only(is_same and suggestion.gain <= 0.0)
  proof_only(is_same and loudness + suggestion.gain <= goal.target + 1e-9)
}
