import ./signals { is_about }

// Each run is a level in dB and a number of windows.
fn histogram_of(runs: [(F64, Int)]) -> Histogram {
  var histogram = Histogram.new()
  for (level, windows) in runs {
    power = power_of(level)
    for _ in 0..windows { histogram.add(Window { power }) }
  }

  histogram
}

test "nothing under the floor is measured" {
  expect Histogram.new().loudness() is none
  expect histogram_of([(-70.01, 500), (-F64.infinity(), 500)]).loudness() is none
  expect is_about(histogram_of([(-69.99, 1)]).loudness(), -69.99, 1e-9)
}

test "powers are averaged, and not levels" {
  expect is_about(histogram_of([(-20.0, 300), (-26.0, 300)]).loudness(), -22.037, 0.001)
}

test "the gate is 10 dB under the programme" {
  expect is_about(histogram_of([(-20.0, 200), (-30.15, 200)]).loudness(), -20.0, 1e-9)
  expect is_about(histogram_of([(-20.0, 200), (-29.95, 200)]).loudness(), -22.59, 0.01)
}

test "hours of room tone don't sink the gate" {
  room_tone = each(-31.0, -40.0, -60.0)
  expect is_about(histogram_of([(room_tone, 100_000), (-20.0, 200)]).loudness(), -20.0, 1e-9)
}

test "two seconds of voice have a gate 20 dB down" {
  expect is_about(histogram_of([(-20.0, 20), (-40.15, 10_000)]).loudness(), -20.0, 1e-9)
  expect is_about(histogram_of([(-20.0, 20), (-39.95, 10_000)]).loudness(), -39.17, 0.01)
}

test "a bang doesn't turn the voices into a pause" {
  expect is_about(histogram_of([(-30.0, 6_000), (-5.0, 4)]).loudness(), -29.17, 0.01)
}

test "a jingle far above steady sound is all that's measured" {
  expect is_about(histogram_of([(-30.0, 6_000), (-12.0, 200)]).loudness(), -12.0, 1e-9)
}

test "the range leaves out the extremes and the pauses" {
  runs = [(-60.0, 100_000), (-38.05, 90), (-28.05, 400), (-20.05, 470), (-15.05, 40)]
  expect is_about(histogram_of(runs).range(Histogram.new()), 8.0, 1e-9)
}

// A run of windows, in the middle of the band that's `depth` bands under full scale.
type Depth = Int where 0 <= it <= 800
data Run { depth: Depth, windows: u8 }

fn Run.level(self) -> F64 { -0.05 - F64(@depth) / 10.0 }

// The gate as README.md words it, on a sorted list. Returns the levels that pass.
fn plain_programme(runs: [Run], gate_db: F64) -> List<F64> {
  var levels = List<F64>(), power = 0.0
  for run in runs.sorted_by(run => run.depth) {
    average = 10.0 * (power / F64(max(levels.size, 200))).log10()
    is_new_band = levels.last() != run.level()
    if run.level() < -70.0 or (is_new_band and run.level() + 0.05 < average - gate_db) { break }

    levels.grow_by(run.windows, run.level())
    power += F64(run.windows) * F64(10).pow(run.level() / 10.0)
  }

  levels
}

test "loudness agrees with a plain sorted list" (runs: List<Run>) {
  loudness = histogram_of(runs.map(run => (run.level(), Int(run.windows)))).loudness()
  levels = plain_programme(runs, 10.0)
  if levels.is_empty() {
    expect loudness is none
  } else {
    average = levels.sum(level => F64(10).pow(level / 10.0)) / F64(levels.size)
    expect is_about(loudness, 10.0 * average.log10(), 1e-6)
  }
}

test "the range agrees with a plain sorted list" (runs: List<Run>) {
  range = histogram_of(runs.map(run => (run.level(), Int(run.windows)))).range(Histogram.new())
  levels = plain_programme(runs, 20.0)
  if levels.is_empty() {
    expect range is none
  } else {
    loud = levels[(levels.size * 5).ceil_div(100) - 1]
    quiet = levels[(levels.size * 90).ceil_div(100) - 1]
    expect is_about(range, loud - quiet, 1e-9)
  }
}
