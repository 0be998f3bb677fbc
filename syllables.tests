import ./signals { noise, overlaid, silence, steps_of, tone, voice }

const rate = 8_000

// Says of each 400 ms window, from the one that ends at 1.1 s, whether it's speech.
fn verdicts(samples: [F32]) -> List<Bool> {
  steps = steps_of(samples, rate)
  List.filled_by(steps.size - 10, at => {
    second = steps[at..=at + 10].reversed()
    is_speech(second.map(step => step.power), second.map(step => max(step.held, min_held)), 4)
  })
}

test "a voice is speech, wherever its syllables fall, and over noise that's 10 dB quieter" {
  samples = voice(-20.0, 5.0, rate)[each(0..25) * rate / 100..][..4 * rate]
  expect not verdicts(samples).has(false)
  expect not verdicts(overlaid(samples, noise(-38.0, 4.0, rate))).has(false)
}

test "silence, room tone and hum aren't speech" {
  expect not verdicts(silence(2.0, rate)).has(true)
  expect not verdicts(noise(-30.0, 60.0, rate)).has(true)
  expect not verdicts(tone(each(50.0, 60.0, 63.0, 100.0), -30.0, 3.0, rate)).has(true)
}

test "room tone that's mostly bass isn't speech" {
  var samples = noise(-50.0, 60.0, rate)
  for i in 1..samples.size { samples[i] += 0.99 * samples[i - 1] }
  expect not verdicts(samples).has(true)
}

test "a clock that ticks every second isn't speech" {
  var samples = noise(-50.0, 5.0, rate)
  for at in each(0, 400, 799)..samples.size by rate { samples[at] = 0.5 }
  expect not verdicts(samples).has(true)
}

test "a motor's rattle isn't speech, though it falls in some slices and not in others" {
  var samples = noise(-60.0, 10.0, rate)
  for at in 0..samples.size by rate / each(7, 15, 25, 33, 36, 44) { samples[at] = 0.5 }
  expect not verdicts(samples).has(true)
}

// Clicks of up to 5 ms come at least 100 ms apart, each at its own level in dB.
type Gap = Int where 800 <= it <= 12_000
type ClickSize = Int where 1 <= it <= 40
type Level = Int where -70 <= it <= 0
data Click { gap: Gap, size: ClickSize, level: Level }
type Clicks = List<Click> where it.size <= 12

test "clicks at least 100 ms apart aren't speech, over noise or in silence" (
  clicks: Clicks,
  noise_level: Level?,
  seed: u64,
) {
  var samples = silence(1.0, rate)
  for click in clicks {
    samples.extend(noise(F64(click.level), 0.005, rate, seed)[..click.size])
    samples.grow_by(click.gap, 0.0)
  }

  samples.extend(silence(1.0, rate))
  if noise_level is some(level) {
    samples = overlaid(samples, noise(F64(level), F64(samples.size) / F64(rate), rate, seed))
  }

  expect not verdicts(samples).has(true)
}

test "speech is known within 0.7 s of its start, and only until its last window has passed" {
  talk = voice(-20.0, 3.0, rate)[each(0..25) * rate / 100..][..2 * rate]
  pause = noise(-40.0, 2.0, rate)
  found = verdicts(pause + talk + pause)

  // The voice is in the windows from 10 to 32, and the one after those has the jump at its end.
  expect not found[..10].has(true) and not found[16..30].has(false) and not found[34..].has(true)
}
