import ./items {
  Depth, Lateness, LoudSteps, PauseSteps, Percent, agrees_with_plain_meter, decibels, hum, jingle,
  loudness_of, over_gate, part, pause_of, power_in, range_of, reads_by_level_alone, room_tone,
  speech, talk_of, windows_of,
}
import ./signals { Background, Talker, is_about }
import ./weighting { Step }

test "a short voice isn't turned up by hours of steady background" {
  background = if each(true, false) { hum() } else { room_tone() }
  answer = part(speech(), -18.0, each(20, 100, 300))
  expect reads_by_level_alone(answer + part(background, each(-42.0, -60.0), 72_000))
}

test "background as loud as the quiet speech, and far-off talk under it, are still pauses" {
  item = part(jingle(), -10.0, 100) + part(speech(), -35.0, 3_000)
  pause = each(part(hum(), -35.0, 18_000), part(speech(), -60.0, 18_000))
  (without, longer) = (windows_of(item), windows_of(item + pause))
  expect without.loudness() is some(loudness) and is_about(longer.loudness(), loudness, 0.01)
  expect without.range() is some(range) and is_about(longer.range(), range, 0.11)
}

type AnswerSteps = Int where 20 <= it <= 1_200

test "a long pause reads as a brief one does, whoever talks and whatever is in it" (
  talker: Talker,
  background: Background,
  answer_steps: AnswerSteps,
  depth: Depth,
  seed: u64,
) {
  answer = part(talk_of(talker, seed), -10.0, answer_steps)
  pause = part(pause_of(background, seed), -45.0 - F64(depth) / 2.0, 18_000)
  expect agrees_with_plain_meter(answer + pause)

  // Rumble passes for speech now and then by chance, and this pause repeats the same 20 s of it.
  if background is :rumble and answer_steps < 200 { return }
  expect loudness_of(answer + pause) == loudness_of(answer + pause[..10])
}

test "an hour of rumble or sparse clicks doesn't get a short voice turned up" {
  pause = part(pause_of(each(:rumble, :sparse_clicks), 1, 200.0), -50.0, 36_000)
  answer = part(talk_of(:ordinary, 1), -18.0, 100)
  expect loudness_of(answer + pause) == loudness_of(answer + pause[..10])
}

test "breaths don't count toward the 40 s, so an answer needs up to 55 s to outlast far-off talk" {
  talk = talk_of(each(Talker.all), 1, 55.0)
  far_off = part(talk, -50.0, 18_000)
  expect loudness_of(part(talk, -20.0, 550) + far_off).is_near(-20.0, 0.5)
  expect loudness_of(part(talk, -20.0, 400) + far_off) < -30.0
}

// An interview is three stretches of speech. Each follows a loud part of up to 10 s, is at least
// ten times as long as that, and is followed by a pause. The first loud part is a jingle or a bang
// at 0 dB, and the others may be shouts at any level between that and the speech.
data Stretch {
  loud_steps: LoudSteps,
  shout: Percent?,
  more_speech: u8,
  pause_steps: PauseSteps,
  pause_depth: Depth,
  has_hum: Bool,
}

data Interview { depth: Depth, late: Lateness, stretches: [Stretch; 3] }

// Returns the steps of the whole item, and of all but its pauses.
fn Interview.steps(self) -> (List<Step>, List<Step>) {
  talk = speech(@late)
  level = -F64(@depth)
  var item = List.filled(10, Step {}), programme = List<Step>()
  for index, stretch in @stretches {
    loud = if index > 0 and stretch.shout is some(percent) {
      part(talk, level * F64(percent) / 100.0, stretch.loud_steps)
    } else {
      part(jingle(), 0.0, stretch.loud_steps)
    }

    // A pause is under the gate, but may be louder than the speech. Its first 0.4 s is then a loud
    // part too, as a bang of that length would be.
    pause_level = max(level - 15.0, -30.0) - F64(stretch.pause_depth)
    loud_steps = stretch.loud_steps
      + if pause_level > level { min(stretch.pause_steps, 4) } else { 0 }
    heard = loud + part(talk, level, max(10 * loud_steps, 100) + Int(stretch.more_speech))
    item.extend(heard)
    programme.extend(heard)

    pause = if stretch.has_hum { hum() } else { room_tone() }
    item.extend(part(pause, pause_level, stretch.pause_steps))
  }

  (item, programme)
}

test "an interview reads as its loud parts and speech do, without its pauses" (
  interview: Interview,
) {
  (item, programme) = interview.steps()
  if over_gate(item, 4, 10.0).size >= 600 {
    expect reads_by_level_alone(item)
  } else {
    expect is_about(windows_of(item).loudness(), decibels(programme), 0.3)
  }
}

test "an interview with no pauses has the range of all its windows" (interview: Interview) {
  (_, steps) = interview.steps()
  powers = List.filled_by(steps.size - 29, at => power_in(steps[at..at + 30]))
  expect is_about(windows_of(steps).range(), range_of(powers.sorted().reversed()), 0.1)
}
