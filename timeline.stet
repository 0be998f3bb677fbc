// Keeps an item's windows and peaks in order of time, and says what they measure at each point of
// its ride. A second here is ten steps, and a point is at the start of each.

must not panic

import ./gating { Window }
import ./reading { decibels }
import ./riding { Mark }
import ./windows { loudness_steps, steps_per_second }

// A point's level comes from the windows that lie wholly within this many steps of it.
const nearby_steps = 3 * steps_per_second

// A window under this, which is -50 dB, never counts.
const min_power = 1e-5

// The heights of a step's peaks, in all channels. `own` is the highest that its samples bring to
// light. `at_join` is the highest around its start, which only matters where a second begins.
pub data StepPeaks { own: F32 = 0.0, at_join: F32 = 0.0 }

pub fn StepPeaks.highest(self, other: StepPeaks) -> StepPeaks {
  StepPeaks { own: max(@own, other.own), at_join: max(@at_join, other.at_join) }
}

// All its memory is there from the start, so that adding a step never allocates.
pub type Timeline {
  pub readonly steps: Size = 0,

  // The window that ends with each step. The first three begin before the item, and are never used.
  windows: List<Window>,

  // The highest peak in each second.
  heights: List<F32>,
} where steps <= windows.size and heights.size == windows.size / steps_per_second + 2

pub fn Timeline.new(max_steps: u32) -> Timeline {
  Timeline {
    windows: List.filled(max_steps, Window { power: 0.0 }),
    heights: List.filled(Int(max_steps) / steps_per_second + 2, F32(0)),
  }
}

pub fn Timeline.is_at_a_point(self) -> Bool { @steps % steps_per_second == 0 }

// Once it's full, it stays as it is.
pub fn Timeline.add_step(edit self, window: Window, peaks: StepPeaks) {
  claim @steps == min(old @steps + 1, @windows.size) and @windows.size == old @windows.size

  if @steps == @windows.size { return }

  @windows[@steps] = window
  add_peaks(edit @heights, @steps, peaks)
  @steps += 1
}

fn add_peaks(edit heights: [F32], step: Size, peaks: StepPeaks) {
  require step / steps_per_second < heights.size

  second = step / steps_per_second
  heights[second] = max(heights[second], peaks.own)
  if second > 0 and step % steps_per_second == 0 {
    heights[second - 1] = max(heights[second - 1], peaks.at_join)
  }
}

// Returns a mark for each point, up to the first that's at or past the item's end. `gate` is the
// least power that passes the loudness gate. `ending` has the peaks that come after the last whole
// step, and `has_part_step` says whether any samples do.
pub fn Timeline.marks(self, gate: F64, ending: StepPeaks, has_part_step: Bool) -> List<Mark> {
  spec end = @steps + if has_part_step { 1 } else { 0 }

  claim 10 * (result.size - 2) < end <= 10 * (result.size - 1)

  last_point = (@steps + if has_part_step { 1 } else { 0 }).ceil_div(steps_per_second)
  var heights = copy @heights[..=last_point]
  add_peaks(edit heights, @steps, ending)

  List.filled_by(heights.size, point => Mark {
    level: level_of(@windows_near(point), gate),
    peak: decibels(heights[point]),
  })
}

fn Timeline.windows_near(self, point: Size) -> [Window] {
  step = point * steps_per_second
  first = max(step - nearby_steps, 0) + loudness_steps - 1
  end = min(step + nearby_steps, @steps)
  if first < end { @windows[first..end] } else { [] }
}

// Returns the average of the windows that count, in dB, or none if under half of them do.
fn level_of(windows: [Window], gate: F64) -> F64? {
  var counted = 0, power = 0.0
  for window in windows {
    if window.power >= min_power and (window.power >= gate or window.is_speech) {
      counted += 1
      power += window.power
    }
  }

  if counted == 0 or 2 * counted < windows.size { return none }
  10.0 * (power / F64(counted)).log10()
}
