// Joins an item's steps into overlapping windows, and keeps their statistics.

must not panic

import ./gating { Histogram, Window, a_quiet_window_is_a_pause }
import ./syllables { jumps_in, min_held }
import ./weighting { Step }

pub const steps_per_second = 10

// A window ends at every step.
pub const loudness_steps = 4
const range_steps = 30
const kept_steps = range_steps

// A window is a tail if its last step is more than 10 dB under its average.
const tail_ratio = 0.1

pub type Windows {
  // The latest steps' powers and held powers, newest first. Only the first `known` have happened.
  powers: [F64; kept_steps] = [0.0; kept_steps],
  held: [F64; kept_steps] = [min_held; kept_steps],
  known: Int = 0,

  // The steps since a short window was speech, counted up to kept_steps.
  since_speech: Int = kept_steps,

  pub readonly for_loudness: Histogram,
  for_range: Histogram,
} where 0 <= known <= kept_steps
  claim 0 <= @since_speech <= kept_steps

// The latest 400 ms, as README.md describes them.
spec fn Windows.short(self) -> Window {
  power = @powers[..4].sum() / 4.0
  is_speech = jumps_in(@held, 4) > 0 and jumps_in(@held, 10) >= 4 and jumps_in(@powers, 10) >= 3
  Window {
    power,
    is_speech,
    is_voice: is_speech
      and jumps_in(@powers[4..], 10) >= 3
      and @powers[14..].any(earlier => earlier >= power),
    is_steady: jumps_in(@powers, 15) == 0,
    is_tail: @powers[0] < 0.1 * power,
  }
}

// The latest 3 s, which hold 27 short windows.
spec fn Windows.long(self) -> Window {
  Window { power: @powers[..30].sum() / 30.0, is_speech: @since_speech < 27 }
}

// Says that the latest 400 ms aren't speech, and are quiet beside what was heard up to `start`.
pub spec fn Windows.is_pausing(self, start: Histogram) -> Bool {
  not @short().is_speech and start.is_quiet(@short().power)
}

pub spec fn Windows.continues_any_pause(self, before: Windows) -> Bool {
  every start: Histogram {
    if before.for_loudness.has_only_paused_since(start) and @is_pausing(start) {
      @for_loudness.has_only_paused_since(start)
    }
  }
}

pub fn Windows.new() -> Windows {
  claim result.known == 0 and result.since_speech == 30

  Windows { for_loudness: Histogram.new(), for_range: Histogram.new() }
}

pub fn Windows.add_step(edit self, step: Step) {
  claim identical(@powers[0], step.power) and identical(@powers[1..], (old @powers)[..29])
  claim identical(@held[0], max(step.held, 1e-10)) and identical(@held[1..], (old @held)[..29])
  claim @known == min(old @known + 1, 30)
  claim @since_speech == if @short().is_speech { 0 } else { min(old @since_speech + 1, 30) }

  // Every whole window is counted, and nothing else is.
  claim if @known >= 4 {
    @for_loudness.has_gained(old @for_loudness, @short())
  } else {
    identical(@for_loudness, old @for_loudness)
  }

  claim if @known >= 30 {
    @for_range.has_gained(old @for_range, @long())
  } else {
    identical(@for_range, old @for_range)
  }

  claim @continues_any_pause(old self) by {
    if @known >= 4 {
      a_quiet_window_is_a_pause(old @for_loudness, @for_loudness, @short())
    }
  }

  push_front(edit @powers, step.power)
  push_front(edit @held, max(step.held, min_held))
  if @known < kept_steps { @known += 1 }

  latest = @latest()
  if latest.is_speech {
    @since_speech = 0
  } else if @since_speech < kept_steps {
    @since_speech += 1
  }

  if @known >= loudness_steps { @for_loudness.add(latest) }

  // A long window is speech if any short one in it is.
  if @known >= range_steps {
    has_speech = @since_speech <= range_steps - loudness_steps
    @for_range.add(Window { power: mean(@powers[..range_steps]), is_speech: has_speech })
  }
}

// Returns the window of the latest 400 ms.
pub fn Windows.latest(self) -> Window {
  claim identical(result, @short())

  power = mean(@powers[..loudness_steps])
  is_speech = syllables.is_speech(@powers, @held, loudness_steps)
  Window {
    power,
    is_speech,
    is_voice: is_speech and syllables.is_voice(power, @powers, loudness_steps),
    is_steady: syllables.is_steady(@powers),
    is_tail: @powers[0] < tail_ratio * power,
  }
}

fn push_front(edit values: [F64; kept_steps], newest: F64) {
  claim identical(values[0], newest) and identical(values[1..], (old values)[..kept_steps - 1])

  for i in reverse 1..kept_steps { values[i] = values[i - 1] }
  values[0] = newest
}

fn mean(powers: [F64]) -> F64 { powers.sum() / F64(powers.size) }

pub fn Windows.loudness(self) -> F64? { @for_loudness.loudness() }

pub fn Windows.range(self) -> F64? { @for_range.range(@for_loudness) }
