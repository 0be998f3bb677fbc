import ./signals { is_about }

// This is -20 dB.
const gate = 0.01

fn timeline_of(windows: [Window], max_steps: u32 = 200) -> Timeline {
  var timeline = Timeline.new(max_steps)
  for window in windows { timeline.add_step(window, StepPeaks {}) }
  timeline
}

fn levels_of(windows: [Window]) -> List<F64?> {
  timeline_of(windows).marks(gate, StepPeaks {}, false).map(mark => mark.level)
}

fn steady(power: F64, steps: Size, is_speech: Bool = false) -> List<Window> {
  List.filled(steps, Window { power, is_speech })
}

test "a window counts from -50 dB up, if it passes the gate or is speech" {
  expect is_about(levels_of(steady(0.01, 10))[0], -20.0, 1e-9)
  expect levels_of(steady(0.0099, 10))[0] is none
  expect is_about(levels_of(steady(1e-5, 10, is_speech: true))[0], -50.0, 1e-9)
  expect levels_of(steady(0.99e-5, 10, is_speech: true))[0] is none
  expect timeline_of(steady(0.99e-5, 10)).marks(1e-7, StepPeaks {}, false)[0].level is none
}

test "a point's level comes from just the windows that lie wholly within 3 s of it" {
  // The windows that end with steps 23 and 79 run from 2.0 s and until 8.0 s.
  (step, is_near) = each((22, false), (23, true), (79, true), (80, false))
  var windows = steady(1.0, 100)
  windows[step].power = 58.0
  expect is_about(levels_of(windows)[5], if is_near { 3.0103 } else { 0.0 }, 1e-4)
}

test "a point is a pause if under half of its windows count" {
  // Of 13 steps come 10 windows.
  expect is_about(levels_of(steady(0.0, 8) + steady(1.0, 5))[0], 0.0, 1e-9)
  expect levels_of(steady(0.0, 9) + steady(1.0, 4))[0] is none
  expect levels_of(steady(1.0, 3)) == [none, none]
}

test "the last point is the first that's at or past the end" {
  (steps, has_part_step, points) =
    each((0, false, 1), (0, true, 2), (9, true, 2), (10, false, 2), (10, true, 3), (11, false, 3))
  expect timeline_of(steady(1.0, steps)).marks(gate, StepPeaks {}, has_part_step).size == points
}

test "a peak at a join counts for the second before it too, but only where a second begins" {
  (at, heard) = each((0, [0]), (9, [0]), (10, [0, 1]), (11, [1]), (20, [1, 2]))
  var timeline = Timeline.new(20)
  click = StepPeaks { own: 1.0, at_join: 1.0 }
  for step in 0..20 {
    timeline.add_step(Window { power: 0.0 }, if step == at { click } else { StepPeaks {} })
  }

  marks = timeline.marks(gate, if at == 20 { click } else { StepPeaks {} }, true)
  expect every second, mark in marks { (mark.peak is not none) == heard.has(second) }
}

test "a full timeline stays as it is" {
  expect timeline_of(steady(1.0, 7) + steady(2.0, 30), 7) == timeline_of(steady(1.0, 7), 7)
}
