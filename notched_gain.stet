// Takes an item's single gain to a mixer's notches.

part of gain

pub data NotchedSuggestion {
  // In dB. It's a whole number of notches.
  gain: F64,

  // An item that misses the target only by going to the nearest notch is on target.
  outcome: Outcome,

  // How many dB over the target the gain leaves the item, so it's negative for under. It's none if
  // the item is unmeasured.
  over_target: F64?,
}

// Takes suggest_gain's gain to the nearest whole number of notches, or to the notch under that if
// the ceiling needs it. `notch` is from 0.1 to 3 dB.
export fn suggest_notched_gain(reading: Reading, goal: Goal, notch: F64) -> NotchedSuggestion
    fails BadRequest {
  // A request is refused as it would be without a notch, and then for its notch.
  claim succeeds == (suggest_gain(reading, goal) succeeds and 0.1 <= notch <= 3.0)
  claim if fails :target { suggest_gain(reading, goal) fails :target }
  claim if fails :ceiling { suggest_gain(reading, goal) fails :ceiling }
  claim if fails :reading { suggest_gain(reading, goal) fails :reading }
  claim if fails :notch { suggest_gain(reading, goal) succeeds }

  claim if succeeds { is_in_notches(result.gain, notch) }

  // The peak stays under the ceiling.
  claim if succeeds and reading.peak is some(peak) { peak + result.gain <= goal.ceiling - 0.009 }

  // What's unmeasured, or may be a dead input, is never turned up.
  claim if succeeds and (reading.loudness else -100.0) < -50.0 { result.gain <= 0.0 }

  // The distance and any shortfall are for the gain that's given.
  claim if succeeds {
    identical(result.over_target, reading.loudness.map(level => level + result.gain - goal.target))
  }

  claim if succeeds and result.outcome is :short_of_target(by) | :too_quiet(by) {
    by >= 0.0 and result.over_target is some(over) and (over + by).abs() <= 1e-8
  }

  // The gain is at the nearest notch, or else it's lower and the peak has no room for another.
  claim if succeeds and suggest_gain(reading, goal) returns single {
    is_nearest(result.gain, single.gain, notch)
      or (result.gain < single.gain and is_at_the_top(result.gain, reading, goal, notch))
  }

  // The outcome stays, unless the ceiling keeps an item that was on target from its nearest notch.
  claim if succeeds and suggest_gain(reading, goal) returns single {
    match result.outcome {
      :on_target => single.outcome is :on_target and is_nearest(result.gain, single.gain, notch)
      :short_of_target(_) => single.outcome is :short_of_target(_)
        or (single.outcome is :on_target
          and result.gain <= single.gain - notch / 2.0 + 1e-9
          and is_at_the_top(result.gain, reading, goal, notch))
      :too_quiet(_) => single.outcome is :too_quiet(_)
      :unmeasured => single.outcome is :unmeasured
    }
  }

  exact = suggest_gain(reading, goal)
  prove is_single_gain(exact.gain)
  prove if exact.outcome is :short_of_target(_) and reading.loudness is some(level) {
    reading.peak is some(peak) and goal.most_gain_for(peak) <= goal.target - level
  }

  prove if exact.outcome is :too_quiet(_) and reading.loudness is some(level) {
    exact.gain <= 0.0 < goal.target - level
  }

  exact.notched(reading, goal, Notch.of(notch) else fail :notch)
}

// Says that one more notch would take the peak past the ceiling's margin.
spec fn is_at_the_top(gain: F64, reading: Reading, goal: Goal, notch: F64) -> Bool {
  reading.peak is some(peak) and peak + gain + notch >= goal.ceiling - 0.01 - 1e-9
}

// `self` is the suggestion for this reading and goal.
pub fn Suggestion.notched(self, reading: Reading, goal: Goal, notch: Notch) -> NotchedSuggestion {
  spec is_good =
    is_single_gain(@gain) and is_level_or_none(reading.peak) and is_good_setting(goal.ceiling)
  spec is_held = reading.peak is some(level)
    and count_up_to(goal.most_gain_for(level), notch) < nearest_count(@gain, notch)

  claim if is_good and not is_held { is_nearest(result.gain, @gain, notch) }
  claim if is_good and is_held {
    result.gain <= @gain - notch / 2.0 + 1e-9 and result.gain < @gain
  }

  claim if is_good and is_held { is_at_the_top(result.gain, reading, goal, notch) }
  claim if is_good and reading.peak is some(peak) {
    result.gain - 1e-9 <= goal.most_gain_for(peak) and peak + result.gain <= goal.ceiling - 0.009
  }

  claim if is_good and @gain <= 0.0 { result.gain <= 0.0 }

  // A gain that's no higher than the target needs leaves just the shortfall that it's said to.
  claim if is_good
      and is_good_setting(goal.target)
      and reading.loudness is some(level)
      and level.abs() <= 1000.0
      and result.gain - 1e-9 <= goal.target - level
      and result.outcome is :short_of_target(by) | :too_quiet(by) {
    result.over_target is some(over) and (over + by).abs() <= 1e-8
  }

  nearest = nearest_count(@gain, notch)
  allowed = reading.peak.map(peak => count_up_to(goal.most_gain_for(peak), notch)) else nearest
  gain = gain_of(min(nearest, allowed), notch)
  proof under_the_nearest(allowed, @gain, notch)
  proof fewer_notches_fit(min(nearest, allowed), goal.most_gain_for(reading.peak else 0.0), notch)
  proof margin_covers_rounding(reading.peak else 0.0, gain, goal)

  loudness = reading.loudness
    else return NotchedSuggestion { gain, outcome: :unmeasured, over_target: none }
  over_target = loudness + gain - goal.target

  // An item that was short by only a rounding error can land just over the target.
  shortfall = if over_target < 0.0 { -over_target } else { 0.0 }
  outcome: Outcome = match @outcome {
    :on_target if nearest <= allowed => :on_target
    :on_target | :short_of_target(_) => :short_of_target(shortfall)
    :too_quiet(_) => :too_quiet(shortfall)
    :unmeasured => :unmeasured
  }

  NotchedSuggestion { gain, outcome, over_target }
}

pub proof fn margin_covers_rounding(peak: F64, gain: F64, goal: Goal) {
  claim if peak.abs() <= 1000.0
      and is_good_setting(goal.ceiling)
      and gain - 1e-9 <= goal.ceiling - 0.01 - peak {
    peak + gain <= goal.ceiling - 0.009
  }
}
