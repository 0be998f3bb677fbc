import ./signals { is_about, noise, step_powers, tone, voice }

const rate = 8_000

// Each sound is 10 s long, after which the voice repeats itself. Its syllables meet the steps
// differently when it's `late` by some hundredths of a second.
fn speech(late: Size = 0) -> List<F64> {
  step_powers(voice(0.0, 11.0, rate)[late * rate / 100..][..10 * rate], rate)
}

fn jingle() -> List<F64> { step_powers(tone(1000.0, 0.0, 10.0, rate), rate) }
fn hum() -> List<F64> { step_powers(tone(100.0, 0.0, 10.0, rate), rate) }
fn room_tone() -> List<F64> { step_powers(noise(0.0, 10.0, rate), rate) }

// Repeats a sound for some steps, at a level in dB.
fn part(sound: [F64], level: F64, steps: Int) -> List<F64> {
  scale = F64(10).pow(level / 10.0) * F64(sound.size) / sound.sum()
  List.filled_by(steps, i => scale * sound[i % sound.size])
}

fn windows_of(steps: [F64]) -> Windows {
  var windows = Windows.new()
  for power in steps { windows.add_step(power) }
  windows
}

fn decibels(steps: [F64]) -> F64 { 10.0 * (steps.sum() / F64(steps.size)).log10() }

// An interview is three stretches of speech. Each follows a loud part of up to 10 s, is at least
// ten times as long as that, and is followed by a pause. The first loud part is a jingle or a bang
// at 0 dB, and the others may be shouts at any level between that and the speech.
type Depth = Int where 0 <= it <= 62
type Percent = Int where 0 <= it <= 100
type LoudSteps = Int where 5 <= it <= 100
type PauseSteps = Int where 0 <= it <= 3_000
type Lateness = Int where 0 <= it <= 24

data Stretch {
  loud_steps: LoudSteps,
  shout: Percent?,
  more_speech: u8,
  pause_steps: PauseSteps,
  pause_depth: Depth,
  has_hum: Bool,
}

data Interview { depth: Depth, late: Lateness, stretches: [Stretch; 3] }

// Returns the steps of the whole item, and of all but its pauses.
fn Interview.steps(self) -> (List<F64>, List<F64>) {
  talk = speech(@late)
  level = -F64(@depth)
  var item = List.filled(10, 0.0), programme = List<F64>()
  for index, stretch in @stretches {
    loud = if index > 0 and stretch.shout is some(percent) {
      part(talk, level * F64(percent) / 100.0, stretch.loud_steps)
    } else {
      part(jingle(), 0.0, stretch.loud_steps)
    }

    heard = loud + part(talk, level, max(10 * stretch.loud_steps, 100) + Int(stretch.more_speech))
    item.extend(heard)
    programme.extend(heard)

    // A pause is under the gate, but may be louder than the speech.
    pause_level = max(level - 15.0, -30.0) - F64(stretch.pause_depth)
    pause = if stretch.has_hum { hum() } else { room_tone() }
    item.extend(part(pause, pause_level, stretch.pause_steps))
  }

  (item, programme)
}

test "an interview reads as its loud parts and speech do, without its pauses" (
  interview: Interview,
) {
  (item, programme) = interview.steps()
  expect is_about(windows_of(item).loudness(), decibels(programme), 0.3)
}

test "an interview with no pauses has the range of all its windows" (interview: Interview) {
  (_, steps) = interview.steps()
  levels = List.filled_by(steps.size - 29, at => decibels(steps[at..at + 30])).sorted().reversed()
  loud = levels[(levels.size * 5).ceil_div(100) - 1]
  quiet = levels[(levels.size * 90).ceil_div(100) - 1]
  expect is_about(windows_of(steps).range(), loud - quiet, 0.1)
}
