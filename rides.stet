// The meter's calls for a ride, which is a gain that moves through an item.

part of loudness

// An item that's to be ridden can last up to a day.
export const max_ride_seconds = 86_400

// The furthest that a ride can be let go from the item's base gain, in dB.
export const max_reach = 30.0

// What's kept of an item that was begun for a ride.
type Recording { max_frames: Size, timeline: Timeline }

// Point i is at frame i * frames_apart, and the last is the first that's at or past the item's end.
pub data Ride { frames_apart: Int, points: List<Point> }

// Where several things are wrong, the reason is the first of these. Only notched_ride has a notch.
pub type BadRide = target | ceiling | reach | not_begun_for_ride | outran_length | notch

// Begins an item as Meter.new does, but so that it can be asked for a ride, for as long as it lasts
// no more than `max_seconds`.
export fn Meter.new_for_ride(sample_rate: Int, layout: [u8], max_seconds: Int) -> Meter
    fails BadFormat {
  spec has_good_rate = 8_000 <= sample_rate <= 768_000
  spec has_good_count = 1 <= layout.size <= 64
  spec has_good_format = has_good_rate and has_good_count and layout.all(number => number <= 6)

  claim succeeds == (has_good_format and 1 <= max_seconds <= 86_400)
  claim if fails :sample_rate { not has_good_rate }
  claim if fails :channel_count { has_good_rate and not has_good_count }
  claim if fails :speaker { has_good_rate and has_good_count and not has_good_format }
  claim if fails :length { has_good_format }

  var meter = Meter.new(sample_rate, layout)
  if not 1 <= max_seconds <= max_ride_seconds { fail :length }

  // There's room for one step too many, so a timeline only fills once its item has outrun it.
  max_frames = max_seconds * sample_rate
  timeline = Timeline.new(u32(max_frames / meter.step_frames + 1))
  meter.recording = Box.of(Recording { max_frames, timeline })
  meter
}

// Suggests a ride for the item as if it ends here. More can still be added afterward. `reach` is
// how many dB a point may want to go from the item's base gain, up or down.
export fn Meter.ride(self, goal: Goal, reach: F64) -> Ride fails BadRide {
  spec has_good_target = -70.0 <= goal.target <= 0.0
  spec has_good_goal = has_good_target and -70.0 <= goal.ceiling <= 0.0
  spec has_good_settings = has_good_goal and 0.0 <= reach <= 30.0

  // Only a bad request is refused, and the refusal names the first part that's bad.
  claim succeeds == (has_good_settings and @recording is some(kept) and not @has_outrun(kept.value))
  claim if fails :target { not has_good_target }
  claim if fails :ceiling { has_good_target and not has_good_goal }
  claim if fails :reach { has_good_goal and not has_good_settings }
  claim if fails :not_begun_for_ride { has_good_settings and @recording is none }
  claim if fails :outran_length { has_good_settings and @recording is not none }
  claim never fails :notch

  claim if succeeds and @recording is some(kept) {
    identical(result.points, points_for(@reading(), @marks(kept.timeline), goal, reach))
  }

  marks = @marks(@timeline_for(goal, reach))
  Ride { frames_apart: @frames_apart(), points: points_for(@reading(), marks, goal, reach) }
}

// Suggests the same ride with each gain as a whole number of notches. `notch` is from 0.1 to 3 dB.
export fn Meter.notched_ride(self, goal: Goal, reach: F64, notch: F64) -> Ride fails BadRide {
  // A request is refused as it would be without a notch, and then for its notch.
  claim succeeds == (@ride(goal, reach) succeeds and 0.1 <= notch <= 3.0)
  claim if @ride(goal, reach) fails reason { fails own and own == reason }
  claim if fails and @ride(goal, reach) succeeds { fails :notch }

  claim if succeeds and @recording is some(kept) and Notch.of(notch) is some(good) {
    identical(
      result.points,
      notched_points_for(@reading(), @marks(kept.timeline), goal, reach, good),
    )
  }

  timeline = @timeline_for(goal, reach)
  good_notch = Notch.of(notch) else fail :notch
  points = notched_points_for(@reading(), @marks(timeline), goal, reach, good_notch)
  Ride { frames_apart: @frames_apart(), points }
}

// Returns what a ride is worked out from, unless the request has to be refused.
fn Meter.timeline_for(self, goal: Goal, reach: F64) -> read Timeline fails BadRide {
  if not is_setting(goal.target) { fail :target }
  if not is_setting(goal.ceiling) { fail :ceiling }
  if not 0.0 <= reach <= max_reach { fail :reach }
  recording = @recording else fail :not_begun_for_ride
  if @has_outrun(recording.value) { fail :outran_length }

  recording.timeline
}

fn Meter.frames_apart(self) -> Int { steps_per_second * @step_frames }

// The first channel has the most samples waiting, so half a frame counts as a whole one.
fn Meter.has_outrun(self, recording: Recording) -> Bool {
  claim result
    == (recording.timeline.steps * @step_frames + @next_frame + min(@next_channel, 1)
      > recording.max_frames)

  (recording.timeline.steps, @waiting_in(0).size)
    > (recording.max_frames / @step_frames, recording.max_frames % @step_frames)
}

fn Meter.marks(self, timeline: Timeline) -> List<Mark> {
  var ending = StepPeaks {}
  for index, channel in @channels {
    waiting = @waiting_in(index)
    ending = ending.highest(StepPeaks {
      own: channel.peaks.still_to_come(waiting),
      at_join: channel.peaks.at_the_join(waiting),
    })
  }

  timeline.marks(@windows.for_loudness.gate(), ending, not @waiting_in(0).is_empty())
}
