// Tells speech from steady sound, by the way that syllables make its level jump.

must not panic

// A step jumps if it has over twice or under half the power of the one before, which is 3 dB.
const jump_ratio = 2.0

// Speech jumps six to eight times a second. A click makes two or three jumps, and rumble a few by
// chance.
const second_steps = 10
const min_jumps = 4

// Says whether the window of the latest `window_steps` steps is speech. `powers` has the steps'
// powers, newest first. The window has to have a jump of its own, so that the start of a pause
// isn't taken for the speech before it.
pub fn is_speech(powers: [F64], window_steps: Size) -> Bool {
  require window_steps <= second_steps < powers.size

  claim result == (jumps_in(powers, window_steps) > 0 and jumps_in(powers, 10) >= 4)

  jumps(powers, window_steps) > 0 and jumps(powers, second_steps) >= min_jumps
}

// How many of the latest `steps` steps are over 3 dB from the one before, as README.md words it.
pub spec fn jumps_in(powers: [F64], steps: Size) -> Int {
  if steps == 0 or steps >= powers.size { return 0 }
  (after, before) = (powers[steps - 1], powers[steps])
  jumps_in(powers, steps - 1) + if max(before, after) > 2.0 * min(before, after) { 1 } else { 0 }
}

fn jumps(powers: [F64], steps: Size) -> Int {
  require steps < powers.size

  claim result == jumps_in(powers, steps)

  var count = 0
  for i in 1..steps + 1 {
    invariant count == jumps_in(powers, i - 1)

    if max(powers[i], powers[i - 1]) > jump_ratio * min(powers[i], powers[i - 1]) { count += 1 }
  }

  count
}
