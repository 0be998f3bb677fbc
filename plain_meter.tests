// README.md's method, from the steps' powers on, written the slow and obvious way. It keeps every
// window, works in dB, and shares no code and no constant with the meter.

import ./weighting { Step }

// `top` is the level at the top of the window's band.
data Window {
  power: F64,
  top: F64,
  is_speech: Bool,
  is_voice: Bool,
  is_steady: Bool,
  is_tail: Bool,
}

pub data Levels { loudness: F64?, range: F64? }

pub fn measure(steps: [Step]) -> Levels {
  short = windows_of(steps, 4)
  speech = quietest_measured(short)
  for_loudness = measured(short, 10.0, speech)
  for_range = measured(windows_of(steps, 30), 20.0, speech)
  Levels {
    loudness: if for_loudness.is_empty() { none } else { average(for_loudness) },
    range: if for_range.is_empty() { none } else { top_at(for_range, 5) - top_at(for_range, 90) },
  }
}

// Returns the level at each of a ride's points, or none at a pause.
pub fn levels_at_points(steps: [Step], points: Size) -> List<F64?> {
  sorted = windows_of(steps, 4)
  gate = sorted[..passing(sorted, 10.0)].last()?.top else 100.0
  speech = speech_in(steps)
  List.filled_by(points, point => {
    var nearby = 0, counted = List<F64>()
    for end in 4..=steps.size {
      if end - 4 < 10 * point - 30 or end > 10 * point + 30 { continue }

      nearby += 1
      power = steps[end - 4..end].sum(step => step.power) / 4.0
      level = 10.0 * power.log10()
      if level >= -50.0 and (band_top(level) >= gate or speech[end - 1]) { counted.push(power) }
    }

    if counted.is_empty() or F64(counted.size) < F64(nearby) / 2.0 { return none }
    10.0 * (counted.sum() / F64(counted.size)).log10()
  })
}

fn band_top(level: F64) -> F64 { ((10.0 * level).floor() + 1.0) / 10.0 }

fn average(windows: [Window]) -> F64 {
  10.0 * (windows.sum(window => window.power) / F64(windows.size)).log10()
}

fn top_at(windows: [Window], percent: Int) -> F64 {
  windows[(windows.size * percent).ceil_div(100) - 1].top
}

// Says of each power whether it's over 3 dB from the one before. None counts as under `floor`.
fn jumps_in(powers: [F64], floor: F64) -> List<Bool> {
  List.filled_by(powers.size, at => {
    (before, after) =
      (if at == 0 { floor } else { max(powers[at - 1], floor) }, max(powers[at], floor))
    after > 2.0 * before or after < before / 2.0
  })
}

// Says of each step whether the 400 ms that end with it are speech.
fn speech_in(steps: [Step]) -> List<Bool> {
  whole = jumps_in(steps.map(step => step.power), 0.0)
  held = jumps_in(steps.map(step => step.held), 1e-10)
  List.filled_by(steps.size, at => {
    whole[..=at].last_items(10).count(jump => jump) >= 3
      and held[..=at].last_items(10).count(jump => jump) >= 4
      and held[..=at].last_items(4).has(true)
  })
}

// Returns the windows of `size` steps that are over the floor, loudest first.
fn windows_of(steps: [Step], size: Size) -> List<Window> {
  speech = speech_in(steps)
  jumps = jumps_in(steps.map(step => step.power), 0.0)
  var windows = List<Window>()
  for end in size..=steps.size {
    power = steps[end - size..end].sum(step => step.power) / F64(size)
    level = 10.0 * power.log10()
    is_speech = speech[end - size + 3..end].has(true)
    is_voice = is_speech
      and jumps[..end - 4].last_items(10).count(jump => jump) >= 3
      and steps[..max(end - 14, 0)].last_items(16).any(step => step.power >= power)
    is_steady = not jumps[..end].last_items(15).has(true)
    is_tail = steps[end - 1].power < power / 10.0
    if level >= -70.0 {
      windows.push(Window { power, top: band_top(level), is_speech, is_voice, is_steady, is_tail })
    }
  }

  windows.sorted_by(window => -window.power)
}

// Returns how many of the windows pass a gate.
fn passing(windows: [Window], gate_db: F64) -> Size {
  var power = 0.0
  for taken, window in windows {
    is_new_band = taken > 0 and window.top < windows[taken - 1].top
    if is_new_band and window.top < 10.0 * (power / F64(max(taken, 200))).log10() - gate_db {
      return taken
    }

    power += window.power
  }

  windows.size
}

// Returns the level of the quietest speech that's to be measured under the gate.
fn quietest_measured(windows: [Window]) -> F64? {
  if passing(windows, 10.0) >= 600 { return none }

  var levels = List<F64>()
  if quiet_speech(windows) is some(level) { levels.push(level) }
  for (sounds, talk) in sounds_and_talks(windows) {
    passed = talk[..passing(talk, 10.0)]
    padded = average(passed) + 10.0 * min(F64(passed.size) / 200.0, 1.0).log10()
    level = min(padded, quiet_speech(talk) else padded)
    loud = sounds.count(window => not window.is_tail)
    if loud < 400 and measured(windows, 10.0, level).size - loud >= 8 * loud { levels.push(level) }
  }

  levels.min()
}

pub fn has_loud_sounds(steps: [Step]) -> Bool {
  not sounds_and_talks(windows_of(steps, 4)).is_empty()
}

// Returns each way to split what may be measured into some loud sounds and a talk.
fn sounds_and_talks(windows: [Window]) -> List<(List<Window>, List<Window>)> {
  voice = windows.first_where(window => window.is_voice) else return []
  passed = windows[..passing(windows, 10.0)]
  heard = passed + windows[passed.size..].filter(window => window.is_speech)

  // The half bands keep rounding out of it.
  jingles = passed.filter(window => window.is_steady and window.top > voice.top - 7.05)
  var steady_tops = jingles.map(window => window.top)
  steady_tops.dedup()
  limit = if heard[0].top > voice.top + 6.05 { voice.top + 1.05 } else { 100.0 }
  splits = [steady_tops[..0], steady_tops[..]].map(
    tops => (
      heard.filter(window => window.is_loud_sound(limit, tops)),
      heard.filter(window => not window.is_loud_sound(limit, tops)),
    )
  )

  splits.filter(((sounds, _)) => not sounds.is_empty())
}

fn Window.is_loud_sound(self, limit: F64, steady_tops: [F64]) -> Bool {
  @top > limit or (not @is_speech and steady_tops.has(@top))
}

// Returns the level of the quietest speech that's under brief loud parts.
fn quiet_speech(windows: [Window]) -> F64? {
  var layers: List<List<Window>> = [copy windows[..passing(windows, 10.0)]]
  if layers[0].size >= 600 { return none }

  var rest = windows[layers[0].size..].filter(window => window.is_speech)
  while not rest.is_empty() {
    size = passing(rest, 10.0)
    layers.push(copy rest[..size])
    rest.remove_range(0, size)
  }

  var judged = copy layers[0], found: F64? = none
  for next in 1..layers.size {
    over_speech = brief_loud_level(judged, layers[next..]) else break
    judged = judged.filter(window => window.top <= over_speech) + layers[next]
    found = average(layers[next])
  }

  found
}

// Returns the level over which some windows are loud, if they're brief beside the speech under
// them.
fn brief_loud_level(windows: [Window], lower_layers: [List<Window>]) -> F64? {
  var speech = List<Window>()
  for layer in lower_layers {
    speech.extend(layer)
    over_speech = band_top(average(speech) + 10.0)
    loud = windows.count(window => window.top > over_speech and not window.is_tail)
    if loud < 400 and windows.size - loud + speech.size >= 8 * loud { return over_speech }
  }

  none
}

fn measured(windows: [Window], gate_db: F64, speech: F64?) -> List<Window> {
  passed = passing(windows, gate_db)
  level = speech else return windows[..passed]
  windows[..passed] + windows[passed..].filter(
    window => window.is_speech and window.top > band_top(level - gate_db)
  )
}
