// Builds items from the steps of synthesized sounds, and measures them. The tests of windows,
// pauses, quiet speech and loud sounds share these.

import ./plain_meter
import ./signals {
  Background, Talker, background_of, is_about, noise, steps_of, tone, uneven_talk, voice,
}
import ./weighting { Step }
import ./windows { Windows }

pub const rate = 8_000

// The ranges that generated items are drawn from. A depth is in dB.
pub type Depth = Int where 0 <= it <= 62
pub type Percent = Int where 0 <= it <= 100
pub type Lateness = Int where 0 <= it <= 24
pub type LoudSteps = Int where 5 <= it <= 100
pub type BriefSteps = Int where 5 <= it <= 300
pub type PauseSteps = Int where 0 <= it <= 3_000

// Each sound is 10 s long, after which the voice repeats itself. Its syllables meet the steps
// differently when it's `late` by some hundredths of a second.
pub fn speech(late: Size = 0) -> List<Step> {
  steps_of(voice(0.0, 11.0, rate)[late * rate / 100..][..10 * rate], rate)
}

pub fn jingle() -> List<Step> { steps_of(tone(1000.0, 0.0, 10.0, rate), rate) }
pub fn hum() -> List<Step> { steps_of(tone(100.0, 0.0, 10.0, rate), rate) }
pub fn room_tone() -> List<Step> { steps_of(noise(0.0, 10.0, rate), rate) }

// A step of sound that holds all its power.
pub fn solid(power: F64) -> Step { Step { power, held: power } }

// Speech whose every window has just the same level.
pub const even_speech: List<Step> = [solid(1.0), solid(0.25)]

pub fn talk_of(talker: Talker, seed: u64, seconds: F64 = 20.0) -> List<Step> {
  steps_of(uneven_talk(talker, seconds, rate, seed), rate)
}

pub fn pause_of(background: Background, seed: u64, seconds: F64 = 20.0) -> List<Step> {
  steps_of(background_of(background, seconds, rate, seed), rate)
}

pub fn power_in(steps: [Step]) -> F64 { steps.sum(step => step.power) }

pub fn decibels(steps: [Step]) -> F64 { 10.0 * (power_in(steps) / F64(steps.size)).log10() }

// Repeats a sound for some steps, at a level in dB.
pub fn part(sound: [Step], level: F64, steps: Int) -> List<Step> {
  scale = F64(10).pow(level / 10.0) * F64(sound.size) / power_in(sound)
  List.filled_by(steps, i => sound[i % sound.size].times(scale))
}

pub fn windows_of(steps: [Step]) -> Windows {
  var windows = Windows.new()
  for step in steps { windows.add_step(step) }
  windows
}

pub fn loudness_of(steps: [Step]) -> F64 {
  windows_of(List.filled(10, Step {}) + steps).loudness() else panic("the item is audible")
}

// Returns the powers of the windows, each of `size` steps, that pass a gate by their level alone.
pub fn over_gate(steps: [Step], size: Size, gate_db: F64) -> List<F64> {
  powers = List.filled_by(steps.size - size + 1, at => power_in(steps[at..at + size]) / F64(size))
  var passed = List<F64>(), total = 0.0, band_top = 100.0
  for power in powers.sorted().reversed() {
    top = (100.0 * power.log10()).ceil() / 10.0
    average = 10.0 * (total / F64(max(passed.size, 200))).log10()
    if top <= -70.0 or (top < band_top and top < average - gate_db) { break }

    passed.push(power)
    (total, band_top) = (total + power, top)
  }

  passed
}

// `powers` has the loudest first.
pub fn range_of(powers: [F64]) -> F64 {
  loud = powers[(powers.size * 5).ceil_div(100) - 1]
  quiet = powers[(powers.size * 90).ceil_div(100) - 1]
  10.0 * (loud / quiet).log10()
}

pub fn reads_by_level_alone(steps: [Step]) -> Bool {
  windows = windows_of(steps)
  is_about(windows.loudness(), decibels(over_gate(steps, 4, 10.0).map(solid)), 1e-6)
    and is_about(windows.range(), range_of(over_gate(steps, 30, 20.0)), 0.1)
}

// Says whether everything is measured. A second of silence comes first, since an item's first steps
// are in fewer windows than the rest.
pub fn reads_as_a_whole(steps: [Step]) -> Bool {
  is_about(windows_of(List.filled(10, Step {}) + steps).loudness(), decibels(steps), 0.3)
}

pub fn agrees_with_plain_meter(steps: [Step]) -> Bool {
  (windows, plain) = (windows_of(steps), plain_meter.measure(steps))
  [(windows.loudness(), plain.loudness), (windows.range(), plain.range)].all(
    ((found, expected)) => if expected is some(level) {
      is_about(found, level, 1e-6)
    } else {
      found is none
    }
  )
}
