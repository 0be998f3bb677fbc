import ./items {
  BriefSteps, Depth, Lateness, LoudSteps, PauseSteps, agrees_with_plain_meter, decibels,
  even_speech, hum, jingle, loudness_of, over_gate, part, pause_of, rate, reads_as_a_whole,
  reads_by_level_alone, room_tone, solid, speech, talk_of, windows_of,
}
import ./plain_meter
import ./signals { Background, Talker, is_about, noise, overlaid, steps_of, uneven_talk }
import ./weighting { Step }

test "speech that's just ten times as long as a jingle is measured, wherever the gate cuts it" {
  steps = each(10, 100, 300)
  (loud, talk) = (part(jingle(), -6.0, steps), speech())

  // Under -64 dB, some of this speech is under the floor.
  for depth in 40..=128 {
    item = loud + part(talk, -F64(depth) / 2.0, 10 * steps)
    expect reads_as_a_whole(item) or over_gate(item, 4, 10.0).size >= 600
  }
}

test "speech under a jingle is measured down to the floor, and no further" {
  item = part(jingle(), -6.0, 10) + part(speech(), each(-68.0, -71.0), 6_000)
  expect is_about(windows_of(item).loudness(), decibels(over_gate(item, 4, 100.0).map(solid)), 0.05)
}

test "sixty bangs of half a second are 30 s, though each is in six steps and nine windows" {
  bang = [0.05, 0.1, 0.1, 0.1, 0.1, 0.05].map(solid)
  talk = part(speech(), each(-30.0, -60.0), 49)
  expect reads_as_a_whole(List.filled(60, talk + bang).flat_map(steps => steps))
}

test "a part is measured alone if it's 40 s long, or the speech is under eight times as long" {
  (steps, speech_steps) = each((400, 18_000), (600, 18_000), (300, 2_350), (100, 780))
  loud = if each(true, false) { jingle() } else { speech() }
  pause = List.filled(10, Step {})
  expect reads_by_level_alone(
    pause + part(loud, -10.0, steps) + part(speech(), -40.0, speech_steps)
  )
}

test "a part of 39.9 s is averaged with the speech, and so is one with eight times as long of it" {
  (steps, speech_steps) = each((399, 18_000), (300, 2_400), (100, 800))
  expect reads_as_a_whole(part(jingle(), -10.0, steps) + part(even_speech, -40.0, speech_steps))
}

test "bursts of noise that are under the gate, but far over quiet speech, don't hide that speech" {
  stretch = part(jingle(), 0.0, 10) + part(speech(), -51.0, 100)
  burst = part(room_tone(), -30.0, 4)
  expect reads_as_a_whole(stretch + stretch + stretch)
  expect reads_as_a_whole(stretch + burst + stretch + burst + stretch + burst)
}

test "a minute over the gate is measured alone, even if little of it is 10 dB over the speech" {
  loud = part(jingle(), -20.0, 250) + part(jingle(), -29.0, 360)
  expect reads_by_level_alone(loud + part(speech(), -37.0, 18_000))
}

test "a minute over the gate is 600 windows exactly" {
  (steps, windows) = each((346, 599), (347, 600))
  loud = part(jingle(), -20.03, 250) + part(jingle(), -29.03, steps)
  item = List.filled(10, Step {}) + loud + part(even_speech, -37.03, 6_000)
  expect over_gate(item, 4, 10.0).size == windows
  expect if windows < 600 { reads_as_a_whole(item) } else { reads_by_level_alone(item) }
}

test "quiet speech has a gate 10 dB down for the loudness, and 20 dB down for the range" {
  (depth, range) = each((9.0, 9.0), (11.5, 11.5), (19.5, 19.5), (20.5, 0.0))

  // The host talks for over 40 s, so the softer voice isn't measured for its own sake.
  (bang, host) = (part(jingle(), 0.0, 10), part(even_speech, -40.05, 3_000))
  item = bang + host + part(even_speech, -40.05 - depth, 1_000)
  windows = windows_of(List.filled(10, Step {}) + item)
  expect is_about(windows.loudness(), decibels(if depth < 10.0 { item } else { bang + host }), 0.05)
  expect is_about(windows.range(), range, 0.01)
}

test "what passes the range's own gate still counts if it's far under the quiet speech" {
  talk = part(jingle(), -5.03, 10) + part(even_speech, -32.03, 3_000)
  item = talk + part(hum(), -45.03, 36_000) + part(hum(), -55.03, 9_000)
  expect is_about(windows_of(item).range(), 23.0, 0.01)
}

test "a jingle isn't measured alone because the talk after it has a host and a softer guest" {
  (loud, talk) = (part(jingle(), -10.0, 200), speech())
  guest = part(talk, -42.0, 18_000)

  // With no jingle, half a minute of the host is measured with the guest, and a minute is measured
  // without.
  (brief_host, long_host) = (part(talk, -28.0, 300), part(talk, -28.0, 600))
  expect loudness_of(loud + brief_host + guest).is_near(decibels(loud + brief_host + guest), 0.3)
  expect loudness_of(loud + long_host + guest).is_near(decibels(loud + long_host), 0.3)
}

// A show goes down in level from one part to the next. It opens with one to three parts of up to
// 30 s, such as a jingle and a host's welcome, and then has a talk of at least 41 s. Far-off talk
// may come last. The talk and that are ten times as long as the opening, and may be much longer.
type TalkSteps = Int where 410 <= it <= 3_000
type Drop = Int where 14 <= it <= 17
type Opening = List<(BriefSteps, Drop)> where 1 <= it.size <= 3

data Show { opening: Opening, has_beat: Bool, talk_steps: TalkSteps, far_off_steps: PauseSteps }

// Returns the steps of the whole item, and of all but its far-off talk.
fn Show.steps(self, talk: [Step]) -> (List<Step>, List<Step>) {
  var heard = List<Step>(), level = 12.0  // This leaves room over the floor for every part.
  for index, (steps, drop) in @opening {
    heard.extend(part(if index > 0 or @has_beat { talk } else { jingle() }, level, steps))
    level -= F64(drop)
  }

  far_off = part(talk, level - 25.0, max(10 * heard.size - @talk_steps, @far_off_steps))
  heard.extend(part(talk, level, @talk_steps))
  (List.filled(10, Step {}) + heard + far_off, heard)
}

test "a brief part never hides the talk under it, however many levels a show has" (show: Show) {
  (item, heard) = show.steps(even_speech)
  if over_gate(item, 4, 10.0).size >= 600 {
    expect reads_by_level_alone(item)
  } else {
    expect is_about(windows_of(item).loudness(), decibels(heard), 0.3)
  }
}

test "a brief part never hides over half of a talk that a gate cuts through" (
  show: Show,
  late: Lateness,
) {
  (item, heard) = show.steps(speech(late))
  expect agrees_with_plain_meter(item)

  // A gate may join two voices into one layer, as a test below shows.
  if show.opening[1..].sum(((steps, _)) => steps) >= 400 { return }
  if over_gate(item, 4, 10.0).size >= 600 { return }

  error = loudness_of(item) - decibels(heard)
  is_long = show.talk_steps >= max(600, 10 * (heard.size - show.talk_steps))
  expect error <= if is_long { 0.3 } else { 3.0 }

  // A shorter talk may be cut into two brief layers, which the far-off talk then outlasts.
  expect error >= -0.3 or show.talk_steps < 800
}

test "a talk of 55 s that a gate cuts in two is measured with the far-off talk under it" {
  opening: Opening = [(99, 14), (269, 14), (95, 17)]
  (item, _) = Show { opening, has_beat: false, talk_steps: 550, far_off_steps: 0 }.steps(speech())
  expect reads_as_a_whole(item)
}

test "a bang that gets two voices into one layer of 40 s doesn't hide the talk under them" {
  opening: Opening = [(11, 17), (293, 14), (155, 14)]
  show = Show { opening, has_beat: true, talk_steps: 410, far_off_steps: 0 }
  (item, _) = show.steps(speech())
  without_bang = item[21..]
  expect not plain_meter.has_loud_sounds(without_bang) and reads_as_a_whole(without_bang)
  expect reads_as_a_whole(item)
}

fn mix(a: [Step], b: [Step]) -> List<Step> { List.filled_by(a.size, i => a[i].plus(b[i])) }

test "uneven talk is measured under a jingle, whoever talks and whatever is behind it" (
  talker: Talker,
  background: Background,
  loud_steps: LoudSteps,
  depth: Depth,
  seed: u64,
) {
  // Ten times as long isn't always enough, since that includes the breaths.
  (steps, level) = (max(15 * 3 * loud_steps, 300), -25.0 - F64(depth) / 2.0)
  talk = part(talk_of(talker, seed), level, steps)
  behind = part(pause_of(background, seed), level - 20.0, steps)
  item = part(jingle(), -0.05, 3 * loud_steps) + mix(talk, behind)
  expect agrees_with_plain_meter(item)

  // Breaths are left out, and so is talk that happens to look steady, but over half is measured.
  expect decibels(item) - 0.05 <= loudness_of(item) <= decibels(item[..item.size - steps / 2])
}

test "syllables that are about as short as a step can hide a quarter of some talk" {
  seed: u64 = 14017433016287843159
  talk = part(talk_of(:quick_and_high, seed), -25.0, 300)
  behind = part(pause_of(:ventilation, seed), -45.0, 300)
  item = part(jingle(), -0.05, 15) + mix(talk, behind)
  expect (loudness_of(item) - decibels(item)).is_near(1.3, 0.2)
}

test "quick talk over a little noise is measured if it's ten times as long as a jingle" {
  talk = uneven_talk(:quick_and_high, 100.0, rate, u64(each(1..=3)))
  noisy = steps_of(overlaid(talk, noise(-35.0, 100.0, rate)), rate)
  expect loudness_of(part(jingle(), 0.0, 100) + part(noisy, -30.0, 1_000)) < -9.0
}

// This is one of README.md's limits. The test keeps it from getting worse.
test "quick talk has to be 10 times as long as a jingle, breaths included, or 12 times over noise" {
  (noise_level, enough) = each((-200.0, 1_000), (-40.0, 1_200))
  talk = part(talk_of(:quick_and_high, u64(each(1..=3)), 120.0), -30.0, 1_200)
  behind = part(room_tone(), noise_level, 1_200)
  item = part(jingle(), 0.0, 100) + mix(talk, behind)
  expect loudness_of(item[..100 + enough]) < -9.0
  expect loudness_of(item[..100 + 790]) > -1.0
}
