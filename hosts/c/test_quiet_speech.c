// Meters whole items in which quiet speech, or a long pause, lies far under a short loud part.
#include <math.h>
#include <stdio.h>
#include <stdlib.h>

#include "loudness.h"

enum { RATE = 8000, MINUTE = 60 };

static double sine(double hz, double time) { return sin(2 * M_PI * hz * time); }

static double tone(double time) { return sine(1000, time); }

static double hum(double time) { return sine(100, time); }

static double room_tone(double time) {
  (void)time;
  return 2 * drand48() - 1;
}

static double rumble(double time) {
  static double deep, deeper;
  deep += (room_tone(time) - deep) * 2 * M_PI * 30 / RATE;
  deeper += (deep - deeper) * 2 * M_PI * 30 / RATE;
  return deeper;
}

static double crackle(double time) { return 0.02 * room_tone(time) + (drand48() < 2.0 / RATE); }

// A noise gate has left nothing between the ticks.
static double clock_ticks(double time) { return fmod(time, 1) < 0.005 ? room_tone(time) : 0; }

static double speech(double time) {
  double syllables = fabs(sine(2, time)) * (0.7 + 0.3 * sine(0.3, time));
  return syllables * (2 * fmod(140 * time, 1) - 1);
}

// The tone, on for 200 ms and then off for 200 ms.
static double beeps(double time) {
  return lround(time * RATE) / (RATE / 5) % 2 == 0 ? tone(time) : 0;
}

// `level` is the loudness that the part reads alone.
typedef struct {
  double (*sample_at)(double time);
  int seconds;
  double level;
} Part;

typedef struct {
  double loudness, range, gain, shortfall;
} Answer;

static void require(bool is_true, const char *what) {
  if (is_true) return;
  fprintf(stderr, "test_quiet_speech.c: %s\n", what);
  exit(1);
}

static loudness_Meter new_meter(void) {
  loudness_Speaker mono = loudness_Speaker_mono;
  loudness_MeterOrBadFormat made = loudness_Meter_new(RATE, (loudness_Bytes){&mono, 1});
  require(made.kind == loudness_MeterOrBadFormat_ok, "the format was refused");
  return made.ok;
}

static void play(loudness_Meter *meter, double (*sample_at)(double), int seconds, double height) {
  for (int second = 0; second < seconds; second++) {
    float samples[RATE];
    for (int i = 0; i < RATE; i++) samples[i] = height * sample_at(second + (double)i / RATE);
    loudness_F32Slice block = {samples, RATE};
    require(loudness_Meter_add(meter, block).kind == loudness_NothingOrBadSample_ok, "bad block");
  }
}

static loudness_Reading finish(loudness_Meter *meter) {
  loudness_Reading reading = loudness_Meter_reading(meter);
  loudness_drop_Meter(meter);
  require(reading.loudness.is_some && reading.range.is_some, "an item wasn't measured");
  return reading;
}

static double height_of(Part part) {
  loudness_Meter meter = new_meter();
  play(&meter, part.sample_at, 30, 1);
  return pow(10, (part.level - finish(&meter).loudness.value) / 20);
}

// The parts end with an empty one.
static Answer measure(const Part *parts) {
  loudness_Meter meter = new_meter();
  for (const Part *part = parts; part->sample_at; part++) {
    play(&meter, part->sample_at, part->seconds, height_of(*part));
  }

  loudness_Reading reading = finish(&meter);
  loudness_Goal goal = {.target = -23, .ceiling = -1};
  loudness_SuggestionOrBadRequest suggested = loudness_suggest_gain(&reading, &goal);
  require(suggested.kind == loudness_SuggestionOrBadRequest_ok, "no gain was suggested");

  loudness_Outcome outcome = suggested.ok.outcome;
  require(outcome.kind != loudness_Outcome_too_quiet, "an item was too quiet");
  double shortfall = outcome.kind == loudness_Outcome_short_of_target ? outcome.short_of_target : 0;
  return (Answer){reading.loudness.value, reading.range.value, suggested.ok.gain, shortfall};
}

#define MEASURE(...) measure((Part[]){__VA_ARGS__, {NULL, 0, 0}})

static int failures = 0;

static void expect_near(const char *item, const char *what, double found, double wanted,
                        double tolerance) {
  if (fabs(found - wanted) <= tolerance) return;
  fprintf(stderr, "%s: the %s is %.2f, and not %.2f\n", item, what, found, wanted);
  failures++;
}

static void expect_on_target(const char *item, Answer answer, double loudness, double gain) {
  expect_near(item, "loudness", answer.loudness, loudness, 0.3);
  expect_near(item, "gain", answer.gain, gain, 0.3);
  expect_near(item, "shortfall", answer.shortfall, 0, 0);
}

static void test_jingles(void) {
  Answer answer = MEASURE({tone, 10, -10}, {speech, 30 * MINUTE, -28});
  expect_on_target("one jingle", answer, -26.7, 3.7);

  answer = MEASURE({tone, 15, -10}, {speech, 10 * MINUTE, -28}, {tone, 15, -10});
  expect_on_target("two jingles", answer, -22.0, -1.0);
}

static void test_a_bang(void) {
  Part talk = {speech, 5 * MINUTE, -38}, bang = {tone, 1, -6};
  Answer answer = MEASURE(talk, bang, talk);
  expect_near("a bang", "loudness", answer.loudness, -32.4, 0.3);
  expect_near("a bang", "range", answer.range, 0, 1.99);
  expect_near("a bang", "gain", answer.gain, 4.9, 0.3);
  expect_near("a bang", "shortfall", answer.shortfall, 4.5, 0.3);

  for (double level = -65; level <= -55; level += 10) {
    Answer longer = MEASURE(talk, bang, talk, {room_tone, 30 * MINUTE, level});
    expect_near("a bang and a pause", "loudness", longer.loudness, answer.loudness, 0.05);
    expect_near("a bang and a pause", "gain", longer.gain, answer.gain, 0.05);
  }
}

static void test_pauses(void) {
  Answer answer = MEASURE({speech, 10, -18}, {room_tone, 30 * MINUTE, -38});
  expect_on_target("room tone", answer, -18.1, -4.9);

  answer = MEASURE({speech, 10, -18}, {hum, 30 * MINUTE, -38});
  expect_on_target("hum", answer, -18.1, -4.9);

  answer = MEASURE({speech, 10, -18}, {rumble, 30 * MINUTE, -45});
  expect_on_target("rumble", answer, -18.1, -4.9);

  answer = MEASURE({speech, 10, -18}, {crackle, 30 * MINUTE, -45});
  expect_on_target("crackle", answer, -18.1, -4.9);

  answer = MEASURE({speech, 10, -18}, {clock_ticks, 30 * MINUTE, -45});
  expect_on_target("a clock", answer, -18.1, -4.9);

  answer = MEASURE({speech, 2 * MINUTE, -20}, {speech, 30 * MINUTE, -45});
  expect_on_target("far-off speech", answer, -20.0, -3.0);
}

static void test_music_counts_toward_the_eight_times(void) {
  Answer answer = MEASURE({tone, 6, -10}, {tone, 30, -24}, {beeps, 25, -30});
  expect_on_target("a jingle, music and talk", answer, -19.17, -3.83);
}

static void test_a_second_voice(void) {
  Part jingle = {tone, 5, -10}, presenter = {beeps, 10, -20}, clip = {beeps, 40, -31};
  expect_on_target("a bulletin", MEASURE(presenter, clip), -25.85, 2.85);
  expect_on_target("a jingle first", MEASURE(jingle, presenter, clip), -19.4, -3.6);
  expect_on_target("a jingle last", MEASURE(presenter, clip, jingle), -19.4, -3.6);

  Answer answer = MEASURE(presenter, jingle, clip);
  expect_on_target("a jingle between", answer, -19.4, -3.6);
  expect_near("a jingle between", "range", answer.range, 21, 0.3);

  answer = MEASURE(jingle, presenter, clip, {room_tone, 10 * MINUTE, -45});
  expect_on_target("a bulletin and a pause", answer, -19.4, -3.6);
}

static void test_pauses_after_a_jingle(void) {
  Part jingle = {tone, 5, -10}, host = {beeps, 30, -20}, far_off = {beeps, 100, -45};
  expect_on_target("far-off talk", MEASURE(host, far_off), -20.01, -2.99);
  expect_on_target("a jingle and far-off talk", MEASURE(jingle, host, far_off), -16.47, -6.53);

  Answer answer = MEASURE(jingle, {beeps, 10, -20}, {room_tone, 40, -31});
  expect_on_target("a jingle and noise", answer, -14.03, -8.97);
}

int main(void) {
  test_jingles();
  test_a_bang();
  test_pauses();
  test_music_counts_toward_the_eight_times();
  test_a_second_voice();
  test_pauses_after_a_jingle();
  return failures > 0;
}
