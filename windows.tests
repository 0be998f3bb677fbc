import random
import ./items { agrees_with_plain_meter, even_speech, jingle, part, windows_of }
import ./signals { is_about }

test "a 3 s window is speech if any 400 ms of it is" {
  // Each word is followed by a gap of nearly 3 s, so most windows end in a gap.
  gap = List.filled(24, Step {})
  words = List.filled(40, part(even_speech, -40.05, 6) + gap).flat_map(steps => steps)
  item = part(jingle(), 0.0, 10) + part(even_speech, -40.05, 6_000) + words
  expect is_about(windows_of(item).range(), 7.0, 0.01)
}

// Each step of a passage is up to `swing` dB under its level, at random, so it may be steady,
// speech or on the border. Its held power is up to `dip` dB under that, or else stays the same. Its
// length is 2^(scale / 4) steps, from a click to over three minutes.
type Level = Int where -75 <= it <= 0
type Swing = Int where 0 <= it <= 20
type Scale = Int where 0 <= it <= 44
data Passage { level: Level, swing: Swing, dip: Swing, is_held_steady: Bool, scale: Scale }
type Passages = List<Passage> where it.size <= 8

test "any item reads as the plain meter says" (passages: Passages, seed: u64) {
  var rng = random.new(seed), steps = List<Step>()
  for passage in passages {
    // The odd fraction keeps a steady level off the very edge of a band.
    level = F64(passage.level) + 0.013 + 0.07 * rng.float()
    for _ in 0..F64(2).pow(F64(passage.scale) / 4.0).to_int_clamped(1, 2_048) {
      power = F64(10).pow((level - F64(passage.swing) * rng.float()) / 10.0)
      held = power * F64(10).pow(-F64(passage.dip) * rng.float() / 10.0)
      steps.push(Step { power, held: if passage.is_held_steady { 1e-9 } else { held } })
    }
  }

  expect agrees_with_plain_meter(steps)
}
