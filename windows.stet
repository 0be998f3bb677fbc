// Joins an item's steps into overlapping windows, and keeps their statistics.

must not panic

import ./gating { Histogram, Window }
import ./syllables

pub const steps_per_second = 10

// A window ends at every step.
const loudness_steps = 4
const range_steps = 30
const kept_steps = range_steps

// A window is a tail if its last step is more than 10 dB under its average.
const tail_ratio = 0.1

pub type Windows {
  // The latest steps' powers, newest first. Only the first `known` of them have happened.
  powers: [F64; kept_steps] = [0.0; kept_steps],
  known: Int = 0,

  // The steps since a short window was speech, counted up to kept_steps.
  since_speech: Int = kept_steps,

  for_loudness: Histogram,
  for_range: Histogram,
} where 0 <= known <= kept_steps

pub fn Windows.new() -> Windows {
  Windows { for_loudness: Histogram.new(), for_range: Histogram.new() }
}

pub fn Windows.add_step(edit self, power: F64) {
  for i in reverse 1..kept_steps { @powers[i] = @powers[i - 1] }
  @powers[0] = power
  if @known < kept_steps { @known += 1 }

  is_speech = syllables.is_speech(@powers, loudness_steps)
  if is_speech { @since_speech = 0 } else if @since_speech < kept_steps { @since_speech += 1 }

  if @known >= loudness_steps {
    average = mean(@powers[..loudness_steps])
    @for_loudness.add(Window { power: average, is_speech, is_tail: power < tail_ratio * average })
  }

  // A long window is speech if any short one in it is.
  if @known >= range_steps {
    has_speech = @since_speech <= range_steps - loudness_steps
    @for_range.add(Window { power: mean(@powers[..range_steps]), is_speech: has_speech })
  }
}

fn mean(powers: [F64]) -> F64 { powers.sum() / F64(powers.size) }

pub fn Windows.loudness(self) -> F64? { @for_loudness.loudness() }

pub fn Windows.range(self) -> F64? { @for_range.range(@for_loudness) }
