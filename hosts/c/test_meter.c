// Tests what only the built library shows: its vector code, real sizes, threads and speed.
#include <pthread.h>
#include <time.h>

#include "testing.h"

enum { RATE = 48000, SECOND = 2 * RATE, ITEM = 5 * SECOND + 777, THREADS = 4 };

// The daemon relies on these numbers, so a new case goes last.
_Static_assert(loudness_Outcome_on_target == 0 && loudness_Outcome_short_of_target == 1 &&
                   loudness_Outcome_unmeasured == 2 && loudness_Outcome_too_quiet == 3,
               "an outcome's number has changed");
_Static_assert(loudness_BadFormat_sample_rate == 0 && loudness_BadFormat_channel_count == 1 &&
                   loudness_BadFormat_speaker == 2,
               "a reason's number has changed");
_Static_assert(loudness_Speaker_mono == 0 && loudness_Speaker_left == 1 &&
                   loudness_Speaker_right == 2 && loudness_Speaker_center == 3 &&
                   loudness_Speaker_low_frequency == 4 && loudness_Speaker_left_surround == 5 &&
                   loudness_Speaker_right_surround == 6,
               "a speaker's number has changed");

static loudness_Reading measure(const float *samples, size_t size) {
  loudness_Meter meter = new_meter(RATE, stereo);
  add(&meter, samples, size);
  return finish(&meter);
}

static float *noise(size_t size, double height, unsigned seed) {
  float *samples = malloc(size * sizeof *samples);
  EXPECT(samples != NULL);
  for (size_t i = 0; i < size; i++) samples[i] = height * (2.0 * rand_r(&seed) / RAND_MAX - 1);
  return samples;
}

static bool is_same(loudness_F64OrNone a, loudness_F64OrNone b) {
  return a.is_some && b.is_some && a.value == b.value;
}

// Feeds two items in turn, in blocks of 0 up to `largest_block` samples.
static void *chop_two_items(void *largest_block) {
  size_t largest = *(size_t *)largest_block, done[2] = {0, 0};
  unsigned seed = largest;
  float *items[2] = {noise(ITEM, 0.5, seed), noise(ITEM, 0.01, seed + 1)};
  loudness_Meter meters[2] = {new_meter(RATE, stereo), new_meter(RATE, stereo)};

  for (int i = 0; done[0] < ITEM || done[1] < ITEM; i = 1 - i) {
    size_t size = rand_r(&seed) % (largest + 1);
    if (size > ITEM - done[i]) size = ITEM - done[i];
    add(&meters[i], size ? items[i] + done[i] : NULL, size);
    done[i] += size;
  }

  for (int i = 0; i < 2; i++) {
    loudness_Reading chopped = finish(&meters[i]), whole = measure(items[i], ITEM);
    EXPECT(is_same(chopped.loudness, whole.loudness) && is_same(chopped.range, whole.range));
    EXPECT(is_same(chopped.peak, whole.peak) && is_same(chopped.sample_peak, whole.sample_peak));
    free(items[i]);
  }
  return NULL;
}

static void test_chopping_on_several_threads(void) {
  size_t largest_blocks[THREADS] = {1, 63, 4096, 100000};
  pthread_t threads[THREADS];
  for (int i = 0; i < THREADS; i++) {
    EXPECT(pthread_create(&threads[i], NULL, chop_two_items, &largest_blocks[i]) == 0);
  }
  for (int i = 0; i < THREADS; i++) EXPECT(pthread_join(threads[i], NULL) == 0);
}

static void test_that_applied_gain_stays_under_the_ceiling(void) {
  for (unsigned seed = 1; seed <= 50; seed++) {
    float *samples = noise(SECOND, 0.03 * seed, seed);
    loudness_Reading before = measure(samples, SECOND);
    loudness_Goal goal = {.target = 0, .ceiling = -0.1 * seed};
    loudness_Suggestion suggested = suggestion_for(before, goal);
    EXPECT(suggested.outcome.kind == loudness_Outcome_short_of_target);

    float factor = pow(10, suggested.gain / 20);
    for (int i = 0; i < SECOND; i++) samples[i] *= factor;
    loudness_Reading after = measure(samples, SECOND);
    EXPECT(is_about(after.peak, goal.ceiling - loudness_ceiling_margin, 1e-4));
    EXPECT(is_about(after.loudness, -suggested.outcome.short_of_target, 1e-4));
    free(samples);
  }
}

// Returns the processor time that it took.
static double add_repeatedly(loudness_Meter *meter, const float *second, int times) {
  clock_t start = clock();
  for (int i = 0; i < times; i++) add(meter, second, SECOND);
  return (double)(clock() - start) / CLOCKS_PER_SEC;
}

static void test_an_hour_of_pause(void) {
  float *voice = noise(SECOND, 0.1, 1), *room_tone = noise(SECOND, 0.02, 2);
  loudness_Meter meter = new_meter(RATE, stereo);
  add_repeatedly(&meter, voice, 30);
  add_repeatedly(&meter, room_tone, 1);
  loudness_Reading before = loudness_Meter_reading(&meter);

  printf("An hour of stereo took %.1f s.\n", add_repeatedly(&meter, room_tone, 3600));
  EXPECT(is_same(finish(&meter).loudness, before.loudness));
  free(voice);
  free(room_tone);
}

// Without the meter's precautions, these take some sixty times as long as other audio.
static void test_subnormal_samples(void) {
  float *ordinary = noise(SECOND, 0.1, 1), *subnormal = noise(SECOND, 1e-39, 1);
  loudness_Meter meter = new_meter(RATE, stereo);
  double usual_time = add_repeatedly(&meter, ordinary, 60);
  EXPECT(add_repeatedly(&meter, subnormal, 60) < 10 * usual_time);
  loudness_drop_Meter(&meter);
  free(ordinary);
  free(subnormal);
}

static void test_the_largest_format_at_its_loudest(void) {
  loudness_Speaker speakers[loudness_max_channels];
  float frame[loudness_max_channels];
  for (int i = 0; i < loudness_max_channels; i++) speakers[i] = loudness_Speaker_mono;
  loudness_Bytes layout = {speakers, loudness_max_channels};
  loudness_Meter meter = new_meter(loudness_max_sample_rate, layout);

  for (int at = 0; at < loudness_max_sample_rate / 2; at++) {
    float sample = loudness_max_sample * sin(2 * M_PI * 1000 * at / loudness_max_sample_rate);
    for (int i = 0; i < loudness_max_channels; i++) frame[i] = sample;
    add(&meter, frame, loudness_max_channels);
  }

  loudness_Reading reading = finish(&meter);
  EXPECT(is_about(reading.loudness, 60 + 10 * log10(loudness_max_channels), 0.01));
  EXPECT(is_about(reading.peak, 60, 0.03));
}

enum { ACCEPTED = -1 };

// Returns the number of the reason, or ACCEPTED.
static int refusal_of(int64_t rate, const loudness_Speaker *speakers, size_t channels) {
  loudness_MeterOrBadFormat made = loudness_Meter_new(rate, (loudness_Bytes){speakers, channels});
  if (made.kind == loudness_MeterOrBadFormat_failed) return made.failed;
  loudness_drop_Meter(&made.ok);
  return ACCEPTED;
}

static void test_a_number_that_is_no_speaker(void) {
  loudness_Speaker speakers[64] = {0};
  for (int number = 7; number <= 255; number++) {
    EXPECT(refusal_of(RATE, (loudness_Speaker[]){1, number}, 2) == loudness_BadFormat_speaker);
    speakers[63] = number;
    EXPECT(refusal_of(RATE, speakers, 64) == loudness_BadFormat_speaker);
  }
}

// Puts each byte in each channel of a layout.
static void try_every_speaker(int64_t rate, size_t channels) {
  loudness_Speaker speakers[300];
  for (size_t i = 0; i < sizeof speakers; i++) speakers[i] = i % 7;

  int format = rate < 8000 || rate > 768000    ? loudness_BadFormat_sample_rate
               : channels < 1 || channels > 64 ? loudness_BadFormat_channel_count
                                               : ACCEPTED;
  EXPECT(refusal_of(rate, speakers, channels) == format);
  for (size_t at = 0; at < channels; at++) {
    for (int number = 0; number <= 255; number++) {
      speakers[at] = number;
      int expected = format == ACCEPTED && number > 6 ? loudness_BadFormat_speaker : format;
      EXPECT(refusal_of(rate, speakers, channels) == expected);
    }
    speakers[at] = at % 7;
  }
}

static void test_that_every_format_gets_an_answer(void) {
  int64_t rates[] = {INT64_MIN, -RATE, 0, 7999, 8000, 768001, INT64_MAX};
  for (size_t i = 0; i < sizeof rates / sizeof *rates; i++) {
    for (size_t channels = 0; channels <= 65; channels++) try_every_speaker(rates[i], channels);
    try_every_speaker(rates[i], 256 + 2);
  }
  try_every_speaker(768000, 2);
}

int main(void) {
  test_chopping_on_several_threads();
  test_that_applied_gain_stays_under_the_ceiling();
  test_an_hour_of_pause();
  test_subnormal_samples();
  test_the_largest_format_at_its_loudest();
  test_a_number_that_is_no_speaker();
  test_that_every_format_gets_an_answer();
  return 0;
}
