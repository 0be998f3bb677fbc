// Takes an item's single gain to a mixer's notches.

part of gain

pub data NotchedSuggestion {
  // In dB. It's a whole number of notches.
  gain: F64,

  // An item that misses the target only by going to the nearest notch is on target.
  outcome: Outcome,

  // How many dB over the target the gain leaves the item, so it's negative for under. It's none if
  // the item is unmeasured.
  over_target: F64?,
}

// Takes suggest_gain's gain to the nearest whole number of notches, or to the notch under that if
// the ceiling needs it. `notch` is from 0.1 to 3 dB.
export fn suggest_notched_gain(reading: Reading, goal: Goal, notch: F64) -> NotchedSuggestion
    fails BadRequest {
  exact = suggest_gain(reading, goal)
  exact.notched(reading, goal, Notch.of(notch) else fail :notch)
}

// `self` is the suggestion for this reading and goal.
pub fn Suggestion.notched(self, reading: Reading, goal: Goal, notch: Notch) -> NotchedSuggestion {
  nearest = nearest_count(@gain, notch)
  allowed = reading.peak.map(peak => count_up_to(goal.most_gain_for(peak), notch)) else nearest
  gain = gain_of(min(nearest, allowed), notch)

  loudness = reading.loudness
    else return NotchedSuggestion { gain, outcome: :unmeasured, over_target: none }
  over_target = loudness + gain - goal.target

  // An item that was short by only a rounding error can land just over the target.
  shortfall = if over_target < 0.0 { -over_target } else { 0.0 }
  outcome: Outcome = match @outcome {
    :on_target if nearest <= allowed => :on_target
    :on_target | :short_of_target(_) => :short_of_target(shortfall)
    :too_quiet(_) => :too_quiet(shortfall)
    :unmeasured => :unmeasured
  }

  NotchedSuggestion { gain, outcome, over_target }
}
