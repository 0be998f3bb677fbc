import random
import ./plain_meter
import ./signals {
  Background, Talker, background_of, is_about, noise, overlaid, steps_of, tone, uneven_talk, voice,
}

const rate = 8_000

// Each sound is 10 s long, after which the voice repeats itself. Its syllables meet the steps
// differently when it's `late` by some hundredths of a second.
fn speech(late: Size = 0) -> List<Step> {
  steps_of(voice(0.0, 11.0, rate)[late * rate / 100..][..10 * rate], rate)
}

fn jingle() -> List<Step> { steps_of(tone(1000.0, 0.0, 10.0, rate), rate) }
fn hum() -> List<Step> { steps_of(tone(100.0, 0.0, 10.0, rate), rate) }
fn room_tone() -> List<Step> { steps_of(noise(0.0, 10.0, rate), rate) }

// A step of sound that holds all its power.
fn solid(power: F64) -> Step { Step { power, held: power } }

fn power_in(steps: [Step]) -> F64 { steps.sum(step => step.power) }

// Repeats a sound for some steps, at a level in dB.
fn part(sound: [Step], level: F64, steps: Int) -> List<Step> {
  scale = F64(10).pow(level / 10.0) * F64(sound.size) / power_in(sound)
  List.filled_by(steps, i => sound[i % sound.size].times(scale))
}

fn windows_of(steps: [Step]) -> Windows {
  var windows = Windows.new()
  for step in steps { windows.add_step(step) }
  windows
}

fn decibels(steps: [Step]) -> F64 { 10.0 * (power_in(steps) / F64(steps.size)).log10() }

// Returns the powers of the windows, each of `size` steps, that pass a gate by their level alone.
fn over_gate(steps: [Step], size: Size, gate_db: F64) -> List<F64> {
  powers = List.filled_by(steps.size - size + 1, at => power_in(steps[at..at + size]) / F64(size))
  var passed = List<F64>(), total = 0.0, band_top = 100.0
  for power in powers.sorted().reversed() {
    top = (100.0 * power.log10()).ceil() / 10.0
    average = 10.0 * (total / F64(max(passed.size, 200))).log10()
    if top <= -70.0 or (top < band_top and top < average - gate_db) { break }

    passed.push(power)
    (total, band_top) = (total + power, top)
  }

  passed
}

// `powers` has the loudest first.
fn range_of(powers: [F64]) -> F64 {
  loud = powers[(powers.size * 5).ceil_div(100) - 1]
  quiet = powers[(powers.size * 90).ceil_div(100) - 1]
  10.0 * (loud / quiet).log10()
}

fn reads_by_level_alone(steps: [Step]) -> Bool {
  windows = windows_of(steps)
  is_about(windows.loudness(), decibels(over_gate(steps, 4, 10.0).map(solid)), 1e-6)
    and is_about(windows.range(), range_of(over_gate(steps, 30, 20.0)), 0.1)
}

// An interview is three stretches of speech. Each follows a loud part of up to 10 s, is at least
// ten times as long as that, and is followed by a pause. The first loud part is a jingle or a bang
// at 0 dB, and the others may be shouts at any level between that and the speech.
type Depth = Int where 0 <= it <= 62
type Percent = Int where 0 <= it <= 100
type LoudSteps = Int where 5 <= it <= 100
type PauseSteps = Int where 0 <= it <= 3_000
type Lateness = Int where 0 <= it <= 24

data Stretch {
  loud_steps: LoudSteps,
  shout: Percent?,
  more_speech: u8,
  pause_steps: PauseSteps,
  pause_depth: Depth,
  has_hum: Bool,
}

data Interview { depth: Depth, late: Lateness, stretches: [Stretch; 3] }

// Returns the steps of the whole item, and of all but its pauses.
fn Interview.steps(self) -> (List<Step>, List<Step>) {
  talk = speech(@late)
  level = -F64(@depth)
  var item = List.filled(10, Step {}), programme = List<Step>()
  for index, stretch in @stretches {
    loud = if index > 0 and stretch.shout is some(percent) {
      part(talk, level * F64(percent) / 100.0, stretch.loud_steps)
    } else {
      part(jingle(), 0.0, stretch.loud_steps)
    }

    // A pause is under the gate, but may be louder than the speech. Its first 0.4 s is then a loud
    // part too, as a bang of that length would be.
    pause_level = max(level - 15.0, -30.0) - F64(stretch.pause_depth)
    loud_steps = stretch.loud_steps
      + if pause_level > level { min(stretch.pause_steps, 4) } else { 0 }
    heard = loud + part(talk, level, max(10 * loud_steps, 100) + Int(stretch.more_speech))
    item.extend(heard)
    programme.extend(heard)

    pause = if stretch.has_hum { hum() } else { room_tone() }
    item.extend(part(pause, pause_level, stretch.pause_steps))
  }

  (item, programme)
}

test "an interview reads as its loud parts and speech do, without its pauses" (
  interview: Interview,
) {
  (item, programme) = interview.steps()
  if over_gate(item, 4, 10.0).size >= 600 {
    expect reads_by_level_alone(item)
  } else {
    expect is_about(windows_of(item).loudness(), decibels(programme), 0.3)
  }
}

test "an interview with no pauses has the range of all its windows" (interview: Interview) {
  (_, steps) = interview.steps()
  powers = List.filled_by(steps.size - 29, at => power_in(steps[at..at + 30]))
  expect is_about(windows_of(steps).range(), range_of(powers.sorted().reversed()), 0.1)
}

// Says whether everything is measured. A second of silence comes first, since an item's first steps
// are in fewer windows than the rest.
fn reads_as_a_whole(steps: [Step]) -> Bool {
  is_about(windows_of(List.filled(10, Step {}) + steps).loudness(), decibels(steps), 0.3)
}

test "speech that's just ten times as long as a jingle is measured, wherever the gate cuts it" {
  steps = each(10, 100, 300)
  (loud, talk) = (part(jingle(), -6.0, steps), speech())

  // Under -64 dB, some of this speech is under the floor.
  for depth in 40..=128 {
    item = loud + part(talk, -F64(depth) / 2.0, 10 * steps)
    expect reads_as_a_whole(item) or over_gate(item, 4, 10.0).size >= 600
  }
}

test "speech under a jingle is measured down to the floor, and no further" {
  item = part(jingle(), -6.0, 10) + part(speech(), each(-68.0, -71.0), 6_000)
  expect is_about(windows_of(item).loudness(), decibels(over_gate(item, 4, 100.0).map(solid)), 0.05)
}

test "sixty bangs of half a second are 30 s, though each is in six steps and nine windows" {
  bang = [0.05, 0.1, 0.1, 0.1, 0.1, 0.05].map(solid)
  talk = part(speech(), each(-30.0, -60.0), 49)
  expect reads_as_a_whole(List.filled(60, talk + bang).flat_map(steps => steps))
}

test "a part is measured alone if it's 40 s long, or the speech is under eight times as long" {
  (steps, speech_steps) = each((400, 18_000), (600, 18_000), (300, 2_350), (100, 780))
  loud = if each(true, false) { jingle() } else { speech() }
  pause = List.filled(10, Step {})
  expect reads_by_level_alone(
    pause + part(loud, -10.0, steps) + part(speech(), -40.0, speech_steps)
  )
}

test "bursts of noise that are under the gate, but far over quiet speech, don't hide that speech" {
  stretch = part(jingle(), 0.0, 10) + part(speech(), -51.0, 100)
  burst = part(room_tone(), -30.0, 4)
  expect reads_as_a_whole(stretch + stretch + stretch)
  expect reads_as_a_whole(stretch + burst + stretch + burst + stretch + burst)
}

test "a minute over the gate is measured alone, even if little of it is 10 dB over the speech" {
  loud = part(jingle(), -20.0, 250) + part(jingle(), -29.0, 360)
  expect reads_by_level_alone(loud + part(speech(), -37.0, 18_000))
}

test "a short voice isn't turned up by hours of steady background" {
  background = if each(true, false) { hum() } else { room_tone() }
  answer = part(speech(), -18.0, each(20, 100, 300))
  expect reads_by_level_alone(answer + part(background, each(-42.0, -60.0), 72_000))
}

test "background as loud as the quiet speech, and far-off talk under it, are still pauses" {
  item = part(jingle(), -10.0, 100) + part(speech(), -35.0, 3_000)
  pause = each(part(hum(), -35.0, 18_000), part(speech(), -60.0, 18_000))
  (without, longer) = (windows_of(item), windows_of(item + pause))
  expect without.loudness() is some(loudness) and is_about(longer.loudness(), loudness, 0.01)
  expect without.range() is some(range) and is_about(longer.range(), range, 0.11)
}

test "a jingle isn't measured alone because the talk after it has a host and a softer guest" {
  (loud, talk) = (part(jingle(), -10.0, 200), speech())
  guest = part(talk, -42.0, 18_000)

  // With no jingle, half a minute of the host is measured with the guest, and a minute is measured
  // without.
  (brief_host, long_host) = (part(talk, -28.0, 300), part(talk, -28.0, 600))
  expect loudness_of(loud + brief_host + guest).is_near(decibels(loud + brief_host + guest), 0.3)
  expect loudness_of(loud + long_host + guest).is_near(decibels(loud + long_host), 0.3)
}

// A show goes down in level from one part to the next. It opens with one to three parts of up to
// 30 s, such as a jingle and a host's welcome, and then has a talk of at least 41 s. Far-off talk
// may come last. The talk and that are ten times as long as the opening, and may be much longer.
type BriefSteps = Int where 5 <= it <= 300
type TalkSteps = Int where 410 <= it <= 3_000
type Drop = Int where 14 <= it <= 17
type Opening = List<(BriefSteps, Drop)> where 1 <= it.size <= 3

data Show { opening: Opening, has_beat: Bool, talk_steps: TalkSteps, far_off_steps: PauseSteps }

// Returns the steps of the whole item, and of all but its far-off talk.
fn Show.steps(self, talk: [Step]) -> (List<Step>, List<Step>) {
  var heard = List<Step>(), level = 12.0  // This leaves room over the floor for every part.
  for index, (steps, drop) in @opening {
    heard.extend(part(if index > 0 or @has_beat { talk } else { jingle() }, level, steps))
    level -= F64(drop)
  }

  far_off = part(talk, level - 25.0, max(10 * heard.size - @talk_steps, @far_off_steps))
  heard.extend(part(talk, level, @talk_steps))
  (List.filled(10, Step {}) + heard + far_off, heard)
}

test "a brief part never hides the talk under it, however many levels a show has" (show: Show) {
  (item, heard) = show.steps(even_speech)
  if over_gate(item, 4, 10.0).size >= 600 {
    expect reads_by_level_alone(item)
  } else {
    expect is_about(windows_of(item).loudness(), decibels(heard), 0.3)
  }
}

test "a brief part never hides over half of a talk that a gate cuts through" (
  show: Show,
  late: Lateness,
) {
  (item, heard) = show.steps(speech(late))
  expect agrees_with_plain_meter(item)

  // A gate may join two voices into one layer, as a test below shows.
  if show.opening[1..].sum(((steps, _)) => steps) >= 400 { return }
  if over_gate(item, 4, 10.0).size >= 600 { return }

  error = loudness_of(item) - decibels(heard)
  is_long = show.talk_steps >= max(600, 10 * (heard.size - show.talk_steps))
  expect error <= if is_long { 0.3 } else { 3.0 }

  // A shorter talk may be cut into two brief layers, which the far-off talk then outlasts.
  expect error >= -0.3 or show.talk_steps < 800
}

test "a talk of 55 s that a gate cuts in two is measured with the far-off talk under it" {
  opening: Opening = [(99, 14), (269, 14), (95, 17)]
  (item, _) = Show { opening, has_beat: false, talk_steps: 550, far_off_steps: 0 }.steps(speech())
  expect reads_as_a_whole(item)
}

test "a bang that gets two voices into one layer of 40 s doesn't hide the talk under them" {
  opening: Opening = [(11, 17), (293, 14), (155, 14)]
  show = Show { opening, has_beat: true, talk_steps: 410, far_off_steps: 0 }
  (item, _) = show.steps(speech())
  without_bang = item[21..]
  expect not plain_meter.has_loud_sounds(without_bang) and reads_as_a_whole(without_bang)
  expect reads_as_a_whole(item)
}

// Speech whose every window has just the same level.
const even_speech: List<Step> = [solid(1.0), solid(0.25)]

test "a minute over the gate is 600 windows exactly" {
  (steps, windows) = each((346, 599), (347, 600))
  loud = part(jingle(), -20.03, 250) + part(jingle(), -29.03, steps)
  item = List.filled(10, Step {}) + loud + part(even_speech, -37.03, 6_000)
  expect over_gate(item, 4, 10.0).size == windows
  expect if windows < 600 { reads_as_a_whole(item) } else { reads_by_level_alone(item) }
}

test "a part of 39.9 s is averaged with the speech, and so is one with eight times as long of it" {
  (steps, speech_steps) = each((399, 18_000), (300, 2_400), (100, 800))
  expect reads_as_a_whole(part(jingle(), -10.0, steps) + part(even_speech, -40.0, speech_steps))
}

test "quiet speech has a gate 10 dB down for the loudness, and 20 dB down for the range" {
  (depth, range) = each((9.0, 9.0), (11.5, 11.5), (19.5, 19.5), (20.5, 0.0))

  // The host talks for over 40 s, so the softer voice isn't measured for its own sake.
  (bang, host) = (part(jingle(), 0.0, 10), part(even_speech, -40.05, 3_000))
  item = bang + host + part(even_speech, -40.05 - depth, 1_000)
  windows = windows_of(List.filled(10, Step {}) + item)
  expect is_about(windows.loudness(), decibels(if depth < 10.0 { item } else { bang + host }), 0.05)
  expect is_about(windows.range(), range, 0.01)
}

test "what passes the range's own gate still counts if it's far under the quiet speech" {
  talk = part(jingle(), -5.03, 10) + part(even_speech, -32.03, 3_000)
  item = talk + part(hum(), -45.03, 36_000) + part(hum(), -55.03, 9_000)
  expect is_about(windows_of(item).range(), 23.0, 0.01)
}

test "a 3 s window is speech if any 400 ms of it is" {
  // Each word is followed by a gap of nearly 3 s, so most windows end in a gap.
  gap = List.filled(24, Step {})
  words = List.filled(40, part(even_speech, -40.05, 6) + gap).flat_map(steps => steps)
  item = part(jingle(), 0.0, 10) + part(even_speech, -40.05, 6_000) + words
  expect is_about(windows_of(item).range(), 7.0, 0.01)
}

// Each step of a passage is up to `swing` dB under its level, at random, so it may be steady,
// speech or on the border. Its held power is up to `dip` dB under that, or else stays the same. Its
// length is 2^(scale / 4) steps, from a click to over three minutes.
type Level = Int where -75 <= it <= 0
type Swing = Int where 0 <= it <= 20
type Scale = Int where 0 <= it <= 44
data Passage { level: Level, swing: Swing, dip: Swing, is_held_steady: Bool, scale: Scale }
type Passages = List<Passage> where it.size <= 8

fn agrees_with_plain_meter(steps: [Step]) -> Bool {
  (windows, plain) = (windows_of(steps), plain_meter.measure(steps))
  [(windows.loudness(), plain.loudness), (windows.range(), plain.range)].all(
    ((found, expected)) => if expected is some(level) {
      is_about(found, level, 1e-6)
    } else {
      found is none
    }
  )
}

test "any item reads as the plain meter says" (passages: Passages, seed: u64) {
  var rng = random.new(seed), steps = List<Step>()
  for passage in passages {
    // The odd fraction keeps a steady level off the very edge of a band.
    level = F64(passage.level) + 0.013 + 0.07 * rng.float()
    for _ in 0..F64(2).pow(F64(passage.scale) / 4.0).to_int_clamped(1, 2_048) {
      power = F64(10).pow((level - F64(passage.swing) * rng.float()) / 10.0)
      held = power * F64(10).pow(-F64(passage.dip) * rng.float() / 10.0)
      steps.push(Step { power, held: if passage.is_held_steady { 1e-9 } else { held } })
    }
  }

  expect agrees_with_plain_meter(steps)
}

fn talk_of(talker: Talker, seed: u64, seconds: F64 = 20.0) -> List<Step> {
  steps_of(uneven_talk(talker, seconds, rate, seed), rate)
}

fn pause_of(background: Background, seed: u64, seconds: F64 = 20.0) -> List<Step> {
  steps_of(background_of(background, seconds, rate, seed), rate)
}

fn mix(a: [Step], b: [Step]) -> List<Step> { List.filled_by(a.size, i => a[i].plus(b[i])) }

fn loudness_of(steps: [Step]) -> F64 {
  windows_of(List.filled(10, Step {}) + steps).loudness() else panic("the item is audible")
}

type AnswerSteps = Int where 20 <= it <= 1_200

test "a long pause reads as a brief one does, whoever talks and whatever is in it" (
  talker: Talker,
  background: Background,
  answer_steps: AnswerSteps,
  depth: Depth,
  seed: u64,
) {
  answer = part(talk_of(talker, seed), -10.0, answer_steps)
  pause = part(pause_of(background, seed), -45.0 - F64(depth) / 2.0, 18_000)
  expect agrees_with_plain_meter(answer + pause)

  // Rumble passes for speech now and then by chance, and this pause repeats the same 20 s of it.
  if background is :rumble and answer_steps < 200 { return }
  expect loudness_of(answer + pause) == loudness_of(answer + pause[..10])
}

test "an hour of rumble or sparse clicks doesn't get a short voice turned up" {
  pause = part(pause_of(each(:rumble, :sparse_clicks), 1, 200.0), -50.0, 36_000)
  answer = part(talk_of(:ordinary, 1), -18.0, 100)
  expect loudness_of(answer + pause) == loudness_of(answer + pause[..10])
}

test "breaths don't count toward the 40 s, so an answer needs up to 55 s to outlast far-off talk" {
  talk = talk_of(each(Talker.all), 1, 55.0)
  far_off = part(talk, -50.0, 18_000)
  expect loudness_of(part(talk, -20.0, 550) + far_off).is_near(-20.0, 0.5)
  expect loudness_of(part(talk, -20.0, 400) + far_off) < -30.0
}

test "uneven talk is measured under a jingle, whoever talks and whatever is behind it" (
  talker: Talker,
  background: Background,
  loud_steps: LoudSteps,
  depth: Depth,
  seed: u64,
) {
  // Ten times as long isn't always enough, since that includes the breaths.
  (steps, level) = (max(15 * 3 * loud_steps, 300), -25.0 - F64(depth) / 2.0)
  talk = part(talk_of(talker, seed), level, steps)
  behind = part(pause_of(background, seed), level - 20.0, steps)
  item = part(jingle(), -0.05, 3 * loud_steps) + mix(talk, behind)
  expect agrees_with_plain_meter(item)

  // Breaths are left out, and so is talk that happens to look steady, but over half is measured.
  expect decibels(item) - 0.05 <= loudness_of(item) <= decibels(item[..item.size - steps / 2])
}

test "syllables that are about as short as a step can hide a quarter of some talk" {
  seed: u64 = 14017433016287843159
  talk = part(talk_of(:quick_and_high, seed), -25.0, 300)
  behind = part(pause_of(:ventilation, seed), -45.0, 300)
  item = part(jingle(), -0.05, 15) + mix(talk, behind)
  expect (loudness_of(item) - decibels(item)).is_near(1.3, 0.2)
}

test "quick talk over a little noise is measured if it's ten times as long as a jingle" {
  talk = uneven_talk(:quick_and_high, 100.0, rate, u64(each(1..=3)))
  noisy = steps_of(overlaid(talk, noise(-35.0, 100.0, rate)), rate)
  expect loudness_of(part(jingle(), 0.0, 100) + part(noisy, -30.0, 1_000)) < -9.0
}

// This is one of README.md's limits. The test keeps it from getting worse.
test "quick talk has to be 10 times as long as a jingle, breaths included, or 12 times over noise" {
  (noise_level, enough) = each((-200.0, 1_000), (-40.0, 1_200))
  talk = part(talk_of(:quick_and_high, u64(each(1..=3)), 120.0), -30.0, 1_200)
  behind = part(room_tone(), noise_level, 1_200)
  item = part(jingle(), 0.0, 100) + mix(talk, behind)
  expect loudness_of(item[..100 + enough]) < -9.0
  expect loudness_of(item[..100 + 790]) > -1.0
}

// A steady sound is put somewhere in a talk. It's from 4 dB under the first voice to 30 dB over,
// and lasts up to 30 s, or a tenth as long as the talk.
type Rise = Int where -4 <= it <= 30
data Sound { rise: Rise, length: Percent, place: Percent }

fn Sound.put_in(self, talk: [Step]) -> List<Step> {
  // A sound that's both brief and soft can't be told from a syllable.
  shortest = if @rise >= 14 { 1 } else if @rise >= 10 { 4 } else { 20 }
  steps = max(shortest, min(talk.size / 10, 300) * @length / 100)
  at = talk.size * @place / 100
  talk[..at] + part(jingle(), first_level + F64(@rise), steps) + talk[at..]
}

// A bulletin's presenter is followed by a reporter who's a little softer, and then by a clip that's
// softer still. The clip lasts 20 s, and `clip_times` as long as the presenter on top.
const first_level = -30.05

type PresenterSteps = Int where 30 <= it <= 450
type Times = Int where 1 <= it <= 12
type ClipDrop = Int where 5 <= it <= 25

data Bulletin {
  presenter_steps: PresenterSteps,
  reporter_steps: u8,
  clip_times: Times,
  drop: ClipDrop,
}

// `strain` makes the clip harder to measure, by that many dB and seconds of the presenter.
fn Bulletin.steps(self, strain: Int = 0) -> List<Step> {
  part(even_speech, first_level, @presenter_steps + 10 * strain)
    + part(even_speech, first_level - F64(@drop) / 4.0, Int(@reporter_steps))
    + part(even_speech, first_level - F64(@drop + strain), 200 + @clip_times * @presenter_steps)
}

test "a jingle or a bang never gets a voice set aside that's measured without it" (
  bulletin: Bulletin,
  sound: Sound,
) {
  // A sound spoils the windows at its edges, so a talk that's only just measured may not be.
  if not [0, 1].all(strain => reads_as_a_whole(bulletin.steps(strain))) { return }

  steps = sound.put_in(bulletin.steps())
  item = List.filled(10, Step {}) + steps + List.filled(3, Step {})
  expect agrees_with_plain_meter(item)
  if over_gate(item, 4, 10.0).size >= 600 {
    expect reads_by_level_alone(item)
  } else {
    powers = List.filled_by(item.size - 29, at => power_in(item[at..at + 30]))
    expect is_about(windows_of(item).loudness(), decibels(steps), 0.3)
    expect is_about(windows_of(item).range(), range_of(powers.sorted().reversed()), 0.3)
  }
}

test "a jingle or a bang never gets far-off talk measured that's a pause without it" (
  host_steps: PresenterSteps,
  share: Percent,
  sound: Sound,
) {
  longest = if host_steps >= 420 { 18_000 } else { 7 * (host_steps - 20) }
  far_off = part(even_speech, first_level - 25.0, longest * share / 100)
  item = sound.put_in(part(even_speech, first_level, host_steps) + far_off)

  // Each edge of a pause counts as up to 0.3 s of silence.
  power = (power_in(item) - power_in(far_off)) / F64(item.size - far_off.size + 12)
  expect loudness_of(item + List.filled(3, Step {})) >= 10.0 * power.log10()
}

type BackgroundDrop = Int where 8 <= it <= 19

test "background under the voice is never taken for a jingle, so far-off talk stays a pause" (
  host_steps: PresenterSteps,
  background_steps: BriefSteps,
  drop: BackgroundDrop,
  share: Percent,
) {
  background = if each(true, false) { hum() } else { room_tone() }
  talk = part(even_speech, first_level, host_steps)
    + part(background, first_level - F64(drop), background_steps)

  // The far-off talk is a pause beside 40 s over the gate, or if it's under eight times as long.
  passed = over_gate(talk, 4, 10.0).size
  longest = if passed >= 420 { 18_000 } else { 7 * (passed - 20) }
  item = talk + part(even_speech, first_level - 35.0, longest * share / 100)
  expect agrees_with_plain_meter(item)
  expect reads_by_level_alone(item)
}

test "a jingle or a bang doesn't hide the softer of two uneven voices" {
  (talker, drop) = (each(Talker.all), each(8.0, 11.0))
  presenter = part(talk_of(talker, 1, 10.0), -20.0, 100)
  talk = presenter + part(talk_of(talker, 2), -20.0 - drop, 500)
  expect loudness_of(talk).is_near(decibels(talk), 1.0)

  for (level, steps) in [(-10.05, 50), (-16.05, 50), (-20.05, 50), (-3.05, 5)] {
    for at in [0, 50, 100, 300, 600] {
      item = talk[..at] + part(jingle(), level, steps) + talk[at..] + List.filled(3, Step {})
      expect agrees_with_plain_meter(item)

      // Breaths are left out, and so is talk that happens to look steady.
      expect 0.0 <= loudness_of(item) - decibels(item) <= 1.5
    }
  }
}

test "several stings and bangs in one bulletin don't hide its softer voice" {
  (sting, bang) = (part(jingle(), -17.05, 20), part(jingle(), -8.05, 5))
  (presenter, clip) = (part(even_speech, -20.05, 50), part(even_speech, -32.05, 200))
  item = sting + presenter + bang + presenter + bang + clip + bang + clip + sting
  expect reads_as_a_whole(item)
}

test "talk with no jingle or bang has nothing taken for one" {
  (talker, seed) = (each(Talker.all), u64(each(1..=5)))
  (first, second) = (talk_of(talker, seed), talk_of(talker, seed + 5))
  rest = part(room_tone(), -50.0, 100) + part(second, -31.0, 400)
  for steps in [50, 100, 300] {
    expect not plain_meter.has_loud_sounds(part(first, -20.0, steps) + rest)
  }
}
