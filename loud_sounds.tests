import ./items {
  BriefSteps, Percent, agrees_with_plain_meter, decibels, even_speech, hum, jingle, loudness_of,
  over_gate, part, power_in, range_of, reads_as_a_whole, reads_by_level_alone, room_tone, talk_of,
  windows_of,
}
import ./plain_meter
import ./signals { Talker, is_about }
import ./weighting { Step }

// A bulletin's presenter is followed by a reporter who's a little softer, and then by a clip that's
// softer still. The clip lasts 20 s, and `clip_times` as long as the presenter on top.
const first_level = -30.05

type PresenterSteps = Int where 30 <= it <= 450
type Times = Int where 1 <= it <= 12
type ClipDrop = Int where 5 <= it <= 25

data Bulletin {
  presenter_steps: PresenterSteps,
  reporter_steps: u8,
  clip_times: Times,
  drop: ClipDrop,
}

// `strain` makes the clip harder to measure, by that many dB and seconds of the presenter.
fn Bulletin.steps(self, strain: Int = 0) -> List<Step> {
  part(even_speech, first_level, @presenter_steps + 10 * strain)
    + part(even_speech, first_level - F64(@drop) / 4.0, Int(@reporter_steps))
    + part(even_speech, first_level - F64(@drop + strain), 200 + @clip_times * @presenter_steps)
}

// A steady sound is put somewhere in a talk. It's from 4 dB under the first voice to 30 dB over,
// and lasts up to 30 s, or a tenth as long as the talk.
type Rise = Int where -4 <= it <= 30
data Sound { rise: Rise, length: Percent, place: Percent }

fn Sound.put_in(self, talk: [Step]) -> List<Step> {
  // A sound that's both brief and soft can't be told from a syllable.
  shortest = if @rise >= 14 { 1 } else if @rise >= 10 { 4 } else { 20 }
  steps = max(shortest, min(talk.size / 10, 300) * @length / 100)
  at = talk.size * @place / 100
  talk[..at] + part(jingle(), first_level + F64(@rise), steps) + talk[at..]
}

test "a jingle or a bang never gets a voice set aside that's measured without it" (
  bulletin: Bulletin,
  sound: Sound,
) {
  // A sound spoils the windows at its edges, so a talk that's only just measured may not be.
  if not [0, 1].all(strain => reads_as_a_whole(bulletin.steps(strain))) { return }

  steps = sound.put_in(bulletin.steps())
  item = List.filled(10, Step {}) + steps + List.filled(3, Step {})
  expect agrees_with_plain_meter(item)
  if over_gate(item, 4, 10.0).size >= 600 {
    expect reads_by_level_alone(item)
  } else {
    powers = List.filled_by(item.size - 29, at => power_in(item[at..at + 30]))
    expect is_about(windows_of(item).loudness(), decibels(steps), 0.3)
    expect is_about(windows_of(item).range(), range_of(powers.sorted().reversed()), 0.3)
  }
}

test "a jingle or a bang never gets far-off talk measured that's a pause without it" (
  host_steps: PresenterSteps,
  share: Percent,
  sound: Sound,
) {
  longest = if host_steps >= 420 { 18_000 } else { 7 * (host_steps - 20) }
  far_off = part(even_speech, first_level - 25.0, longest * share / 100)
  item = sound.put_in(part(even_speech, first_level, host_steps) + far_off)

  // Each edge of a pause counts as up to 0.3 s of silence.
  power = (power_in(item) - power_in(far_off)) / F64(item.size - far_off.size + 12)
  expect loudness_of(item + List.filled(3, Step {})) >= 10.0 * power.log10()
}

type BackgroundDrop = Int where 8 <= it <= 19

test "background under the voice is never taken for a jingle, so far-off talk stays a pause" (
  host_steps: PresenterSteps,
  background_steps: BriefSteps,
  drop: BackgroundDrop,
  share: Percent,
) {
  background = if each(true, false) { hum() } else { room_tone() }
  talk = part(even_speech, first_level, host_steps)
    + part(background, first_level - F64(drop), background_steps)

  // The far-off talk is a pause beside 40 s over the gate, or if it's under eight times as long.
  passed = over_gate(talk, 4, 10.0).size
  longest = if passed >= 420 { 18_000 } else { 7 * (passed - 20) }
  item = talk + part(even_speech, first_level - 35.0, longest * share / 100)
  expect agrees_with_plain_meter(item)
  expect reads_by_level_alone(item)
}

test "a jingle or a bang doesn't hide the softer of two uneven voices" {
  (talker, drop) = (each(Talker.all), each(8.0, 11.0))
  presenter = part(talk_of(talker, 1, 10.0), -20.0, 100)
  talk = presenter + part(talk_of(talker, 2), -20.0 - drop, 500)
  expect loudness_of(talk).is_near(decibels(talk), 1.0)

  for (level, steps) in [(-10.05, 50), (-16.05, 50), (-20.05, 50), (-3.05, 5)] {
    for at in [0, 50, 100, 300, 600] {
      item = talk[..at] + part(jingle(), level, steps) + talk[at..] + List.filled(3, Step {})
      expect agrees_with_plain_meter(item)

      // Breaths are left out, and so is talk that happens to look steady.
      expect 0.0 <= loudness_of(item) - decibels(item) <= 1.5
    }
  }
}

test "several stings and bangs in one bulletin don't hide its softer voice" {
  (sting, bang) = (part(jingle(), -17.05, 20), part(jingle(), -8.05, 5))
  (presenter, clip) = (part(even_speech, -20.05, 50), part(even_speech, -32.05, 200))
  item = sting + presenter + bang + presenter + bang + clip + bang + clip + sting
  expect reads_as_a_whole(item)
}

test "talk with no jingle or bang has nothing taken for one" {
  (talker, seed) = (each(Talker.all), u64(each(1..=5)))
  (first, second) = (talk_of(talker, seed), talk_of(talker, seed + 5))
  rest = part(room_tone(), -50.0, 100) + part(second, -31.0, 400)
  for steps in [50, 100, 300] {
    expect not plain_meter.has_loud_sounds(part(first, -20.0, steps) + rest)
  }
}
