// Meters whole items in which quiet speech, or a long pause, lies far under a short loud part.
#include <math.h>
#include <stdio.h>
#include <stdlib.h>

#include "loudness.h"

enum { RATE = 8000, MINUTE = 60 };

static double sine(double hz, double time) { return sin(2 * M_PI * hz * time); }

static double tone(double time) { return sine(1000, time); }

static double hum(double time) { return sine(100, time); }

static double room_tone(double time) {
  (void)time;
  return 2 * drand48() - 1;
}

static double rumble(double time) {
  static double deep, deeper;
  deep += (room_tone(time) - deep) * 2 * M_PI * 30 / RATE;
  deeper += (deep - deeper) * 2 * M_PI * 30 / RATE;
  return deeper;
}

static double crackle(double time) { return 0.02 * room_tone(time) + (drand48() < 2.0 / RATE); }

// A noise gate has left nothing between the ticks.
static double clock_ticks(double time) { return fmod(time, 1) < 0.005 ? room_tone(time) : 0; }

static double speech(double time) {
  double syllables = fabs(sine(2, time)) * (0.7 + 0.3 * sine(0.3, time));
  return syllables * (2 * fmod(140 * time, 1) - 1);
}

// The tone, on for 200 ms and then off for 200 ms.
static double beeps(double time) {
  return lround(time * RATE) / (RATE / 5) % 2 == 0 ? tone(time) : 0;
}

// Fifty clicks a second, at random.
static double worn_record(double time) {
  (void)time;
  return drand48() < 50.0 / RATE ? 0.08 * pow(10, -drand48()) : 0;
}

static double faint_hum(double time) { return 0.005 * hum(time); }

static double throbbing_hum(double time) { return faint_hum(time) + 0.003 * sine(97, time); }

static int syllables_a_second;

static double even_syllables(double time) {
  double syllables = fabs(sine(syllables_a_second / 2.0, time)) * (0.7 + 0.3 * sine(0.3, time));
  return 0.09 * syllables * (2 * fmod(140 * time, 1) - 1);
}

// `level` is the loudness that the part reads alone, or AS_IT_IS to leave its samples unscaled.
#define AS_IT_IS NAN
typedef struct {
  double (*sample_at)(double time);
  int seconds;
  double level;
} Part;

typedef struct {
  double loudness, range, gain, shortfall;

  // The ride's highest gain, and how many of its points are pauses.
  double top_gain;
  int pauses;
} Answer;

static void require(bool is_true, const char *what) {
  if (is_true) return;
  fprintf(stderr, "test_quiet_speech.c: %s\n", what);
  exit(1);
}

static loudness_Meter new_meter(void) {
  loudness_Speaker mono = loudness_Speaker_mono;
  loudness_MeterOrBadFormat made =
      loudness_Meter_new_for_ride(RATE, (loudness_Bytes){&mono, 1}, 60 * MINUTE);
  require(made.kind == loudness_MeterOrBadFormat_ok, "the format was refused");
  return made.ok;
}

static void play(loudness_Meter *meter, double (*sample_at)(double), int seconds, double height) {
  for (int second = 0; second < seconds; second++) {
    float samples[RATE];
    for (int i = 0; i < RATE; i++) samples[i] = height * sample_at(second + (double)i / RATE);
    loudness_F32Slice block = {samples, RATE};
    require(loudness_Meter_add(meter, block).kind == loudness_NothingOrBadSample_ok, "bad block");
  }
}

static loudness_Reading finish(loudness_Meter *meter) {
  loudness_Reading reading = loudness_Meter_reading(meter);
  loudness_drop_Meter(meter);
  require(reading.loudness.is_some && reading.range.is_some, "an item wasn't measured");
  return reading;
}

static double height_of(Part part) {
  if (isnan(part.level)) return 1;

  loudness_Meter meter = new_meter();
  play(&meter, part.sample_at, 30, 1);
  return pow(10, (part.level - finish(&meter).loudness.value) / 20);
}

// The parts end with an empty one.
static Answer measure(const Part *parts) {
  loudness_Meter meter = new_meter();
  for (const Part *part = parts; part->sample_at; part++) {
    play(&meter, part->sample_at, part->seconds, height_of(*part));
  }

  loudness_Goal goal = {.target = -23, .ceiling = -1};
  loudness_RideOrBadRide ride = loudness_Meter_ride(&meter, &goal, 20);
  require(ride.kind == loudness_RideOrBadRide_ok, "no ride was given");

  loudness_Reading reading = finish(&meter);
  loudness_SuggestionOrBadRequest suggested = loudness_suggest_gain(&reading, &goal);
  require(suggested.kind == loudness_SuggestionOrBadRequest_ok, "no gain was suggested");

  loudness_Outcome outcome = suggested.ok.outcome;
  require(outcome.kind != loudness_Outcome_too_quiet, "an item was too quiet");
  double shortfall = outcome.kind == loudness_Outcome_short_of_target ? outcome.short_of_target : 0;
  Answer answer = {reading.loudness.value, reading.range.value, suggested.ok.gain, shortfall,
                   .top_gain = -INFINITY, .pauses = 0};
  for (size_t i = 0; i < ride.ok.points.size; i++) {
    answer.top_gain = fmax(answer.top_gain, ride.ok.points.data[i].gain);
    answer.pauses += !ride.ok.points.data[i].over_target.is_some;
  }
  loudness_drop_Ride(&ride.ok);
  return answer;
}

#define MEASURE(...) measure((Part[]){__VA_ARGS__, {NULL, 0, 0}})

static int failures = 0;

static void expect_near(const char *item, const char *what, double found, double wanted,
                        double tolerance) {
  if (fabs(found - wanted) <= tolerance) return;
  fprintf(stderr, "%s: the %s is %.2f, and not %.2f\n", item, what, found, wanted);
  failures++;
}

static void expect_on_target(const char *item, Answer answer, double loudness, double gain) {
  expect_near(item, "loudness", answer.loudness, loudness, 0.3);
  expect_near(item, "gain", answer.gain, gain, 0.3);
  expect_near(item, "shortfall", answer.shortfall, 0, 0);
}

static void test_jingles(void) {
  Answer answer = MEASURE({tone, 10, -10}, {speech, 30 * MINUTE, -28});
  expect_on_target("one jingle", answer, -26.7, 3.7);

  answer = MEASURE({tone, 15, -10}, {speech, 10 * MINUTE, -28}, {tone, 15, -10});
  expect_on_target("two jingles", answer, -22.0, -1.0);
}

static void test_a_bang(void) {
  Part talk = {speech, 5 * MINUTE, -38}, bang = {tone, 1, -6};
  Answer answer = MEASURE(talk, bang, talk);
  expect_near("a bang", "loudness", answer.loudness, -32.4, 0.3);
  expect_near("a bang", "range", answer.range, 0, 1.99);
  expect_near("a bang", "gain", answer.gain, 4.9, 0.3);
  expect_near("a bang", "shortfall", answer.shortfall, 4.5, 0.3);

  for (double level = -65; level <= -55; level += 10) {
    Answer longer = MEASURE(talk, bang, talk, {room_tone, 30 * MINUTE, level});
    expect_near("a bang and a pause", "loudness", longer.loudness, answer.loudness, 0.05);
    expect_near("a bang and a pause", "gain", longer.gain, answer.gain, 0.05);
  }
}

static void test_pauses(void) {
  Answer answer = MEASURE({speech, 10, -18}, {room_tone, 30 * MINUTE, -38});
  expect_on_target("room tone", answer, -18.1, -4.9);

  answer = MEASURE({speech, 10, -18}, {hum, 30 * MINUTE, -38});
  expect_on_target("hum", answer, -18.1, -4.9);

  answer = MEASURE({speech, 10, -18}, {rumble, 30 * MINUTE, -45});
  expect_on_target("rumble", answer, -18.1, -4.9);

  answer = MEASURE({speech, 10, -18}, {crackle, 30 * MINUTE, -45});
  expect_on_target("crackle", answer, -18.1, -4.9);

  answer = MEASURE({speech, 10, -18}, {clock_ticks, 30 * MINUTE, -45});
  expect_on_target("a clock", answer, -18.1, -4.9);

  answer = MEASURE({speech, 2 * MINUTE, -20}, {speech, 30 * MINUTE, -45});
  expect_on_target("far-off speech", answer, -20.0, -3.0);
}

static void test_music_counts_toward_the_eight_times(void) {
  Answer answer = MEASURE({tone, 6, -10}, {tone, 30, -24}, {beeps, 25, -30});
  expect_on_target("a jingle, music and talk", answer, -19.17, -3.83);
}

static void test_a_second_voice(void) {
  Part jingle = {tone, 5, -10}, presenter = {beeps, 10, -20}, clip = {beeps, 40, -31};
  expect_on_target("a bulletin", MEASURE(presenter, clip), -25.85, 2.85);
  expect_on_target("a jingle first", MEASURE(jingle, presenter, clip), -19.4, -3.6);
  expect_on_target("a jingle last", MEASURE(presenter, clip, jingle), -19.4, -3.6);

  Answer answer = MEASURE(presenter, jingle, clip);
  expect_on_target("a jingle between", answer, -19.4, -3.6);
  expect_near("a jingle between", "range", answer.range, 21, 0.3);

  answer = MEASURE(jingle, presenter, clip, {room_tone, 10 * MINUTE, -45});
  expect_on_target("a bulletin and a pause", answer, -19.4, -3.6);
}

static void test_pauses_after_a_jingle(void) {
  Part jingle = {tone, 5, -10}, host = {beeps, 30, -20}, far_off = {beeps, 100, -45};
  expect_on_target("far-off talk", MEASURE(host, far_off), -20.01, -2.99);
  expect_on_target("a jingle and far-off talk", MEASURE(jingle, host, far_off), -16.47, -6.53);

  Answer answer = MEASURE(jingle, {beeps, 10, -20}, {room_tone, 40, -31});
  expect_on_target("a jingle and noise", answer, -14.03, -8.97);
}

static void test_room_tone_is_no_jingle(void) {
  Part host = {speech, 35, -20}, room = {room_tone, 10, -28}, far_off = {speech, 10 * MINUTE, -45};
  expect_on_target("room tone and far-off talk", MEASURE(host, room, far_off), -20.8, -2.2);

  Answer answer = MEASURE({tone, 2, -16}, host, room, far_off);
  expect_on_target("a sting, room tone and far-off talk", answer, -20.47, -2.53);
}

static void expect_ride(const char *item, Answer answer, int pauses, double top_gain) {
  expect_near(item, "number of pauses", answer.pauses, pauses, 0);
  expect_near(item, "ride's highest gain", answer.top_gain, top_gain, 0.3);
}

// These two keep README.md's "Limits" true. The answers are wrong for a listener,
// but they're what the one rule for speech gives.
static void test_background_that_passes_for_speech(void) {
  Part brief = {beeps, 30, -20}, talk = {beeps, 2 * MINUTE, -20};
  Part record = {worn_record, 10 * MINUTE, AS_IT_IS}, throb = {throbbing_hum, 10 * MINUTE, AS_IT_IS};
  expect_on_target("a worn record", MEASURE(brief, record), -32.75, 9.75);
  expect_on_target("a throbbing hum", MEASURE(brief, throb), -33.06, 10.06);
  expect_on_target("a steady hum", MEASURE(brief, {faint_hum, 10 * MINUTE, AS_IT_IS}), -20, -3);

  Answer answer = MEASURE(talk, record, talk);
  expect_on_target("a worn record between talks", answer, -20, -3);
  expect_ride("a worn record between talks", answer, 0, 17);

  answer = MEASURE(talk, throb, talk);
  expect_on_target("a throbbing hum between talks", answer, -20, -3);
  expect_ride("a throbbing hum between talks", answer, 0, 17);
}

static void test_speech_that_is_missed(void) {
  for (syllables_a_second = 4; syllables_a_second <= 10; syllables_a_second++) {
    Answer answer = MEASURE({tone, 10, -10}, {even_syllables, 30 * MINUTE, AS_IT_IS});
    if (syllables_a_second == 4 || syllables_a_second == 6) {
      expect_on_target("even syllables that are heard", answer, -27.44, 4.44);
    } else {
      expect_on_target("even syllables that are missed", answer, -10.06, -12.94);
      require(answer.pauses >= 30 * MINUTE - 1, "missed syllables weren't ridden as a pause");
    }
  }
}

int main(void) {
  test_jingles();
  test_a_bang();
  test_pauses();
  test_music_counts_toward_the_eight_times();
  test_a_second_voice();
  test_pauses_after_a_jingle();
  test_room_tone_is_no_jingle();
  test_background_that_passes_for_speech();
  test_speech_that_is_missed();
  return failures > 0;
}
