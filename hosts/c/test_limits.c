// Keeps some of README.md's "Limits" true. Many of these answers are wrong for a listener, but
// they're what the rules give, and the engineer has accepted them.
#include "sounds.h"
#include "testing.h"

#define EXPECT_ABOUT(found, expected)                                       \
  do {                                                                      \
    double figure = (found);                                                \
    if (!(fabs(figure - (expected)) <= 0.1)) {                              \
      FAIL("%s is %.2f, and not %.2f", #found, figure, (double)(expected)); \
    }                                                                       \
  } while (0)

static const Sound silence = {sine, 0, 0};

static loudness_Meter new_item(void) { return new_meter_for_ride(RATE, mono, 60 * MINUTE); }

// These three finish the meter.
static double loudness_of(loudness_Meter *meter) {
  loudness_F64OrNone loudness = finish(meter).loudness;
  EXPECT(loudness.is_some);
  return loudness.value;
}

static double gain_of(loudness_Meter *meter) {
  loudness_Suggestion suggested = suggestion_for(finish(meter), station);
  EXPECT(suggested.outcome.kind == loudness_Outcome_on_target);
  return suggested.gain;
}

static double gain_in_pause(loudness_Meter *meter, size_t second) {
  loudness_Ride ride = ride_of(meter, 20);
  EXPECT(second < ride.points.size);
  loudness_Point point = ride.points.data[second];
  loudness_drop_Ride(&ride);
  loudness_drop_Meter(meter);
  EXPECT(!point.over_target.is_some);
  return point.gain;
}

// The far-off talk is only measured if the tone is taken for a jingle.
static void test_the_line_between_a_jingle_and_background(double tone_level, double loudness) {
  loudness_Meter meter = new_item();
  play(&meter, talk, 30, -20);
  play(&meter, tone, 28, tone_level);
  play(&meter, talk, 600, -45);
  EXPECT_ABOUT(loudness_of(&meter), loudness);
}

static void test_far_off_talk_is_measured_with_a_jingle_too(int jingle_seconds, double loudness) {
  loudness_Meter meter = new_item();
  play(&meter, tone, jingle_seconds, -10);
  play(&meter, talk, 10, -20);
  play(&meter, talk, 60, -45);
  EXPECT_ABOUT(loudness_of(&meter), loudness);
}

static void test_a_short_sound_in_a_pause_is_ridden_as_a_pause(void) {
  loudness_Meter meter = new_item();
  play(&meter, talk, 70, -35);
  play(&meter, silence, 10, 0);
  play(&meter, tone, 2, -15);
  play(&meter, silence, 10, 0);
  play(&meter, talk, 70, -35);
  EXPECT_ABOUT(gain_in_pause(&meter, 81), 10.06);
}

static void test_short_answers_are_ridden_as_a_pause(void) {
  loudness_Meter meter = new_item();
  play(&meter, tone, 120, -10);
  for (int answer = 0; answer < 24; answer++) {
    play(&meter, talk, 2, -26);
    play(&meter, silence, 3, 0);
  }
  play(&meter, tone, 120, -10);
  EXPECT_ABOUT(gain_in_pause(&meter, 180), -12.99);
}

static void test_a_bang_hides_smooth_music(void) {
  loudness_Meter meter = new_item();
  play(&meter, tone, 1, -6);
  play(&meter, tone, 600, -32);
  EXPECT_ABOUT(gain_of(&meter), -16.30);
}

static void test_a_bang_and_a_minute_of_the_host_hide_a_guest(int bang_seconds, double gain) {
  loudness_Meter meter = new_item();
  play(&meter, tone, bang_seconds, -7);
  play(&meter, talk, 60, -28);
  play(&meter, talk, 1800, -36);
  EXPECT_ABOUT(gain_of(&meter), gain);
}

static void test_silent_pauses_widen_the_range(int pause_seconds, double range) {
  loudness_Meter meter = new_item();
  for (int answer = 0; answer < 30; answer++) {
    play(&meter, talk, 8, -20);
    play(&meter, silence, pause_seconds, 0);
  }
  EXPECT(is_about(finish(&meter).range, range, 0.1));
}

static double dying_away(double hz, double time) { return exp(-5 * time) * sine(hz, time); }

static void test_a_sting_at_the_very_start_reads_low(int silent_steps, double gain) {
  loudness_Meter meter = new_item();
  float silent_step[RATE / 10] = {0};
  for (int step = 0; step < silent_steps; step++) add(&meter, silent_step, RATE / 10);
  play(&meter, (Sound){dying_away, 1000, 0.3}, 2, 0);
  EXPECT_ABOUT(gain_of(&meter), gain);
}

static void test_sound_too_high_to_hear_counts_as_loud(double whine_height, double gain) {
  enum { HIGH_RATE = 96000 };
  loudness_Meter meter = new_meter(HIGH_RATE, mono);
  for (int frame = 0; frame < 60 * HIGH_RATE; frame++) {
    double time = (double)frame / HIGH_RATE;
    float sample = amplitude(-35) * sample_of(talk, time) + whine_height * sine(30000, time);
    add(&meter, &sample, 1);
  }
  EXPECT_ABOUT(gain_of(&meter), gain);
}

int main(void) {
  test_the_line_between_a_jingle_and_background(-26.5, -32.39);
  test_the_line_between_a_jingle_and_background(-27.5, -22.22);
  test_far_off_talk_is_measured_with_a_jingle_too(0, -28.46);
  test_far_off_talk_is_measured_with_a_jingle_too(5, -21.05);
  test_a_short_sound_in_a_pause_is_ridden_as_a_pause();
  test_short_answers_are_ridden_as_a_pause();
  test_a_bang_hides_smooth_music();
  test_a_bang_and_a_minute_of_the_host_hide_a_guest(0, 12.32);
  test_a_bang_and_a_minute_of_the_host_hide_a_guest(1, 0.61);
  test_silent_pauses_widen_the_range(0, 0.5);
  test_silent_pauses_widen_the_range(4, 6.0);
  test_a_sting_at_the_very_start_reads_low(0, 0.60);
  test_a_sting_at_the_very_start_reads_low(3, -2.54);
  test_sound_too_high_to_hear_counts_as_loud(0, 12.00);
  test_sound_too_high_to_hear_counts_as_loud(amplitude(-30), 3.07);
  return 0;
}
