// Tells speech from steady sound, by the way that syllables make its level jump.

must not panic

// A step jumps if it has over twice or under half the power of the one before, which is 3 dB.
const jump_ratio = 2.0

// Speech jumps six to eight times a second. The held power shows that best, since lone clicks
// hardly move it. But it wavers in a rattle or a narrow band of noise, so the whole power has to
// jump too. Crackle and a throbbing hum can still pass, and very even syllables can fail.
const second_steps = 10
const min_held_jumps = 4
const min_power_jumps = 3

// Talk hardly ever goes this long without a jump.
const steady_steps = 15

// A held power counts as no less than this, which is -100 dB. The filters die away in the silence
// after a click, and each step of that would be a jump.
pub const min_held = 1e-10

// Says whether the window of the latest `window_steps` steps is speech. The steps' powers and held
// powers are newest first. The window has to have a jump of its own, so that the start of a pause
// isn't taken for the speech before it.
pub fn is_speech(powers: [F64], held: [F64], window_steps: Size) -> Bool {
  require window_steps <= second_steps < powers.size, second_steps < held.size

  claim result
    == (jumps_in(held, window_steps) > 0 and jumps_in(held, 10) >= 4 and jumps_in(powers, 10) >= 3)

  jumps(held, window_steps) > 0
    and jumps(held, second_steps) >= min_held_jumps
    and jumps(powers, second_steps) >= min_power_jumps
}

// Says whether a window of speech, with this `power`, is a voice: the second before it jumps too,
// and a step before that is as loud. A bang passes for speech if it breaks into some, but isn't a
// voice.
pub fn is_voice(power: F64, powers: [F64], window_steps: Size) -> Bool {
  require window_steps + second_steps < powers.size

  jumps(powers[window_steps..], second_steps) >= min_power_jumps
    and powers[window_steps + second_steps..].any(earlier => earlier >= power)
}

// Says whether the latest sound is steady, as a jingle is. Much that isn't speech isn't steady
// either, such as the start of a phrase.
pub fn is_steady(powers: [F64]) -> Bool {
  require steady_steps < powers.size

  jumps(powers, steady_steps) == 0
}

// How many of the latest `steps` steps are over 3 dB from the one before, as README.md words it.
pub spec fn jumps_in(powers: [F64], steps: Size) -> Int {
  if steps == 0 or steps >= powers.size { return 0 }
  (after, before) = (powers[steps - 1], powers[steps])
  jumps_in(powers, steps - 1) + if max(before, after) > 2.0 * min(before, after) { 1 } else { 0 }
}

fn jumps(powers: [F64], steps: Size) -> Int {
  require steps < powers.size

  claim result == jumps_in(powers, steps)

  var count = 0
  for i in 1..steps + 1 {
    invariant count == jumps_in(powers, i - 1)

    if max(powers[i], powers[i - 1]) > jump_ratio * min(powers[i], powers[i - 1]) { count += 1 }
  }

  count
}
