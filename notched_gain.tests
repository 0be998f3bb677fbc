import ./fixtures { reading_with, station }
import ./signals { is_about }

fn NotchedSuggestion.is_on_target(self, gain: F64, over: F64) -> Bool {
  @gain.is_near(gain, 1e-9) and @outcome is :on_target and is_about(@over_target, over, 1e-9)
}

fn NotchedSuggestion.is_short(self, gain: F64, shortfall: F64) -> Bool {
  @gain.is_near(gain, 1e-9)
    and @outcome is :short_of_target(by)
    and by.is_near(shortfall, 1e-9)
    and is_about(@over_target, -shortfall, 1e-9)
}

test "an item that goes to the nearest notch is on target, and says how far off it is" {
  (notch, gain, over) =
    each((0.5, 7.5, 0.2), (1.0, 7.0, -0.3), (2.0, 8.0, 0.7), (3.0, 6.0, -1.3), (0.1, 7.3, 0.0))
  expect suggest_notched_gain(reading_with(-30.3, -20.0), station, notch).is_on_target(gain, over)
}

test "a gain that's halfway goes to the lower one" {
  (loudness, notch, gain) =
    each((-30.25, 0.5, 7.0), (-15.75, 0.5, -7.5), (-30.35, 0.1, 7.3), (-30.3, 0.2, 7.2))
  expect suggest_notched_gain(reading_with(loudness, -10.0), station, notch)
    .is_on_target(gain, -notch / 2.0)
}

test "an item that's short, too quiet or unmeasured stays so" {
  expect suggest_notched_gain(reading_with(-36.0, -4.2), station, 0.5).is_short(3.0, 10.0)
  expect suggest_notched_gain(reading_with(-55.0, -50.0), station, 0.5)
    == NotchedSuggestion { gain: 0.0, outcome: :too_quiet(32.0), over_target: -32.0 }
  expect suggest_notched_gain(reading_with(none, 0.3), station, 0.5)
    == NotchedSuggestion { gain: -1.5, outcome: :unmeasured, over_target: none }
  expect suggest_notched_gain(reading_with(none, none), station, 0.5)
    == NotchedSuggestion { gain: 0.0, outcome: :unmeasured, over_target: none }
}

test "where the nearest notch would pass the ceiling, an item gets the one under it" {
  expect suggest_notched_gain(reading_with(-36.0, -4.4), station, 0.5).is_short(3.0, 10.0)
  expect suggest_notched_gain(reading_with(-55.0, 0.1), station, 0.5)
    == NotchedSuggestion { gain: -1.5, outcome: :too_quiet(33.5), over_target: -33.5 }
  expect suggest_notched_gain(reading_with(none, 0.1), station, 0.5).gain == -1.5
}

test "an item that the ceiling keeps from its nearest notch is short" {
  reading = reading_with(-30.3, -8.4)
  expect suggest_gain(reading, station).outcome is :on_target
  expect suggest_notched_gain(reading, station, 0.5).is_short(7.0, 0.3)
}

test "a notch can take a peak up to the ceiling's margin, and no further" {
  expect suggest_notched_gain(reading_with(-36.0, -4.01), station, each(0.1, 0.5))
    .is_short(3.0, 10.0)
  expect suggest_notched_gain(reading_with(-36.0, -4.0), station, 0.5).is_short(2.5, 10.5)
}

test "an item that's short by a rounding error is never short by less than 0" {
  reading = reading_with(each(-26.0, -26.0 + 1e-12), -4.01 + 1e-11)
  expect suggest_notched_gain(reading, station, 0.5).outcome is :short_of_target(by)
    and by.bits() == 0
}

test "a bad notch is refused, after the other reasons" {
  (good, impossible) = (reading_with(-30.3, -20.0), reading_with(-30.3, none))
  notch = each(0.0, -0.5, 0.09, 3.01, F64.nan(), F64.infinity())
  expect suggest_notched_gain(good, station, notch) fails :notch
  expect suggest_notched_gain(impossible, station, notch) fails :reading
  expect suggest_notched_gain(good, Goal { ..station, ceiling: 1.0 }, notch) fails :ceiling
  expect suggest_notched_gain(good, Goal { ..station, target: 23.0 }, notch) fails :target
}
