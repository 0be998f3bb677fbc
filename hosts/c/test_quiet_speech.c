// Meters whole items in which quiet speech, or a long pause, lies far under a short loud part.
#include "sounds.h"
#include "testing.h"

static double white(void) { return 2 * drand48() - 1; }

static double hiss(double hz, double time) {
  (void)hz, (void)time;
  return white();
}

static double noise_under(double hz, double time) {
  (void)time;
  static double deep, deeper;
  deep += (white() - deep) * 2 * M_PI * hz / RATE;
  deeper += (deep - deeper) * 2 * M_PI * hz / RATE;
  return deeper;
}

static double clicks_over_hiss(double hz, double time) {
  (void)time;
  return 0.02 * white() + (drand48() < hz / RATE);
}

static double uneven_clicks(double hz, double time) {
  (void)time;
  return drand48() < hz / RATE ? pow(10, -drand48()) : 0;
}

// A noise gate has left nothing between the ticks.
static double ticks(double hz, double time) { return fmod(time, 1 / hz) < 0.005 ? white() : 0; }

static double throb(double hz, double time) { return sine(hz, time) + 0.6 * sine(hz - 3, time); }

// These stay a pause.
static const Sound room_tone = {hiss, 0, 1};
static const Sound hum = {sine, 100, 0.005};
static const Sound rumble = {noise_under, 30, 1};
static const Sound sparse_clicks = {clicks_over_hiss, 2, 1};
static const Sound clock_ticks = {ticks, 1, 1};

// These pass for speech.
static const Sound crackle = {uneven_clicks, 50, 0.08};
static const Sound throbbing_hum = {throb, 100, 0.005};

// `level` is the loudness that the part reads alone, or AS_IT_IS to leave its samples unscaled.
#define AS_IT_IS NAN
typedef struct {
  Sound sound;
  int seconds;
  double level;
} Part;

typedef struct {
  double loudness, range, gain, shortfall;

  // The ride's highest gain, and how many of its points are pauses.
  double top_gain;
  int pauses;
} Answer;

static loudness_Reading finish_measured(loudness_Meter *meter) {
  loudness_Reading reading = finish(meter);
  EXPECT(reading.loudness.is_some && reading.range.is_some);
  return reading;
}

// Returns the gain that takes a part's sound to its level.
static double gain_for(Part part) {
  if (isnan(part.level)) return 0;

  loudness_Meter meter = new_meter(RATE, mono);
  play(&meter, part.sound, 30, 0);
  return part.level - finish_measured(&meter).loudness.value;
}

// The parts end with an empty one.
static Answer measure(const Part *parts) {
  loudness_Meter meter = new_meter_for_ride(RATE, mono, 60 * MINUTE);
  for (const Part *part = parts; part->seconds; part++) {
    play(&meter, part->sound, part->seconds, gain_for(*part));
  }

  loudness_Ride ride = ride_of(&meter, 20);
  loudness_Reading reading = finish_measured(&meter);
  loudness_Suggestion suggested = suggestion_for(reading, station);

  loudness_Outcome outcome = suggested.outcome;
  EXPECT(outcome.kind != loudness_Outcome_too_quiet);
  double shortfall = outcome.kind == loudness_Outcome_short_of_target ? outcome.short_of_target : 0;
  Answer answer = {reading.loudness.value, reading.range.value, suggested.gain, shortfall,
                   .top_gain = -INFINITY, .pauses = 0};
  for (size_t i = 0; i < ride.points.size; i++) {
    answer.top_gain = fmax(answer.top_gain, ride.points.data[i].gain);
    answer.pauses += !ride.points.data[i].over_target.is_some;
  }
  loudness_drop_Ride(&ride);
  return answer;
}

#define MEASURE(...) measure((Part[]){__VA_ARGS__, {.seconds = 0}})

static void expect_near(const char *item, const char *what, double found, double wanted,
                        double tolerance) {
  if (fabs(found - wanted) <= tolerance) return;
  FAIL("%s: the %s is %.2f, and not %.2f", item, what, found, wanted);
}

static void expect_on_target(const char *item, Answer answer, double loudness, double gain) {
  expect_near(item, "loudness", answer.loudness, loudness, 0.3);
  expect_near(item, "gain", answer.gain, gain, 0.3);
  expect_near(item, "shortfall", answer.shortfall, 0, 0);
}

static void test_jingles(void) {
  Answer answer = MEASURE({tone, 10, -10}, {speech, 30 * MINUTE, -28});
  expect_on_target("one jingle", answer, -26.7, 3.7);

  answer = MEASURE({tone, 15, -10}, {speech, 10 * MINUTE, -28}, {tone, 15, -10});
  expect_on_target("two jingles", answer, -22.0, -1.0);
}

static void test_a_bang(void) {
  Part voice = {speech, 5 * MINUTE, -38}, bang = {tone, 1, -6};
  Answer answer = MEASURE(voice, bang, voice);
  expect_near("a bang", "loudness", answer.loudness, -32.4, 0.3);
  expect_near("a bang", "range", answer.range, 0, 1.99);
  expect_near("a bang", "gain", answer.gain, 4.9, 0.3);
  expect_near("a bang", "shortfall", answer.shortfall, 4.5, 0.3);

  for (double level = -65; level <= -55; level += 10) {
    Answer longer = MEASURE(voice, bang, voice, {room_tone, 30 * MINUTE, level});
    expect_near("a bang and a pause", "loudness", longer.loudness, answer.loudness, 0.05);
    expect_near("a bang and a pause", "gain", longer.gain, answer.gain, 0.05);
  }
}

static void test_pauses(void) {
  Answer answer = MEASURE({speech, 10, -18}, {room_tone, 30 * MINUTE, -38});
  expect_on_target("room tone", answer, -18.1, -4.9);

  answer = MEASURE({speech, 10, -18}, {hum, 30 * MINUTE, -38});
  expect_on_target("hum", answer, -18.1, -4.9);

  answer = MEASURE({speech, 10, -18}, {rumble, 30 * MINUTE, -45});
  expect_on_target("rumble", answer, -18.1, -4.9);

  answer = MEASURE({speech, 10, -18}, {sparse_clicks, 30 * MINUTE, -45});
  expect_on_target("sparse clicks", answer, -18.1, -4.9);

  answer = MEASURE({speech, 10, -18}, {clock_ticks, 30 * MINUTE, -45});
  expect_on_target("a clock", answer, -18.1, -4.9);

  answer = MEASURE({speech, 2 * MINUTE, -20}, {speech, 30 * MINUTE, -45});
  expect_on_target("far-off speech", answer, -20.0, -3.0);
}

static void test_music_counts_toward_the_eight_times(void) {
  Answer answer = MEASURE({tone, 6, -10}, {tone, 30, -24}, {talk, 25, -30});
  expect_on_target("a jingle, music and talk", answer, -19.17, -3.83);
}

static void test_a_second_voice(void) {
  Part jingle = {tone, 5, -10}, presenter = {talk, 10, -20}, clip = {talk, 40, -31};
  expect_on_target("a bulletin", MEASURE(presenter, clip), -25.85, 2.85);
  expect_on_target("a jingle first", MEASURE(jingle, presenter, clip), -19.4, -3.6);
  expect_on_target("a jingle last", MEASURE(presenter, clip, jingle), -19.4, -3.6);

  Answer answer = MEASURE(presenter, jingle, clip);
  expect_on_target("a jingle between", answer, -19.4, -3.6);
  expect_near("a jingle between", "range", answer.range, 21, 0.3);

  answer = MEASURE(jingle, presenter, clip, {room_tone, 10 * MINUTE, -45});
  expect_on_target("a bulletin and a pause", answer, -19.4, -3.6);
}

static void test_pauses_after_a_jingle(void) {
  Part jingle = {tone, 5, -10}, host = {talk, 30, -20}, far_off = {talk, 100, -45};
  expect_on_target("far-off talk", MEASURE(host, far_off), -20.01, -2.99);
  expect_on_target("a jingle and far-off talk", MEASURE(jingle, host, far_off), -16.47, -6.53);

  Answer answer = MEASURE(jingle, {talk, 10, -20}, {room_tone, 40, -31});
  expect_on_target("a jingle and noise", answer, -14.03, -8.97);
}

static void test_room_tone_is_no_jingle(void) {
  Part host = {speech, 35, -20}, room = {room_tone, 10, -28}, far_off = {speech, 10 * MINUTE, -45};
  expect_on_target("room tone and far-off talk", MEASURE(host, room, far_off), -20.8, -2.2);

  Answer answer = MEASURE({tone, 2, -16}, host, room, far_off);
  expect_on_target("a sting, room tone and far-off talk", answer, -20.47, -2.53);
}

static void expect_ride(const char *item, Answer answer, int pauses, double top_gain) {
  expect_near(item, "number of pauses", answer.pauses, pauses, 0);
  expect_near(item, "ride's highest gain", answer.top_gain, top_gain, 0.3);
}

// These two keep README.md's "Limits" true. The answers are wrong for a listener,
// but they're what the one rule for speech gives.
static void test_background_that_passes_for_speech(void) {
  Part brief = {talk, 30, -20}, host = {talk, 2 * MINUTE, -20};
  Part crackling = {crackle, 10 * MINUTE, AS_IT_IS};
  Part throbbing = {throbbing_hum, 10 * MINUTE, AS_IT_IS};
  expect_on_target("crackle", MEASURE(brief, crackling), -32.75, 9.75);
  expect_on_target("a throbbing hum", MEASURE(brief, throbbing), -33.06, 10.06);
  expect_on_target("a steady hum", MEASURE(brief, {hum, 10 * MINUTE, AS_IT_IS}), -20, -3);

  Answer answer = MEASURE(host, crackling, host);
  expect_on_target("crackle between talks", answer, -20, -3);
  expect_ride("crackle between talks", answer, 0, 17);

  answer = MEASURE(host, throbbing, host);
  expect_on_target("a throbbing hum between talks", answer, -20, -3);
  expect_ride("a throbbing hum between talks", answer, 0, 17);
}

static void test_speech_that_is_missed(void) {
  for (int per_second = 4; per_second <= 10; per_second++) {
    Sound even_speech = {syllables, per_second, 0.09};
    Answer answer = MEASURE({tone, 10, -10}, {even_speech, 30 * MINUTE, AS_IT_IS});
    if (per_second == 4 || per_second == 6) {
      expect_on_target("even syllables that are heard", answer, -27.44, 4.44);
    } else {
      expect_on_target("even syllables that are missed", answer, -10.06, -12.94);
      EXPECT(answer.pauses >= 30 * MINUTE - 1);
    }
  }
}

int main(void) {
  test_jingles();
  test_a_bang();
  test_pauses();
  test_music_counts_toward_the_eight_times();
  test_a_second_voice();
  test_pauses_after_a_jingle();
  test_room_tone_is_no_jingle();
  test_background_that_passes_for_speech();
  test_speech_that_is_missed();
  return 0;
}
