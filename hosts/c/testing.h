// What the C tests share: one way to fail, and the library's calls where a refusal is a failure.
#pragma once

#include <math.h>
#include <stdio.h>
#include <stdlib.h>

#include "loudness.h"

// Takes printf's arguments, and ends the test program.
#define FAIL(...)                                           \
  do {                                                      \
    fprintf(stderr, "%s:%d: failed: ", __FILE__, __LINE__); \
    fprintf(stderr, __VA_ARGS__);                           \
    fputc('\n', stderr);                                    \
    exit(1);                                                \
  } while (0)

#define EXPECT(condition)                     \
  do {                                        \
    if (!(condition)) FAIL("%s", #condition); \
  } while (0)

static const loudness_Goal station = {.target = -23, .ceiling = -1};

static const loudness_Bytes mono = {(const loudness_Speaker[]){loudness_Speaker_mono}, 1};
static const loudness_Bytes stereo = {
  (const loudness_Speaker[]){loudness_Speaker_left, loudness_Speaker_right}, 2};

static inline bool is_about(loudness_F64OrNone level, double expected, double tolerance) {
  return level.is_some && fabs(level.value - expected) <= tolerance;
}

static inline loudness_Meter new_meter(int64_t rate, loudness_Bytes layout) {
  loudness_MeterOrBadFormat made = loudness_Meter_new(rate, layout);
  EXPECT(made.kind == loudness_MeterOrBadFormat_ok);
  return made.ok;
}

static inline loudness_Meter new_meter_for_ride(int64_t rate, loudness_Bytes layout, int seconds) {
  loudness_MeterOrBadFormat made = loudness_Meter_new_for_ride(rate, layout, seconds);
  EXPECT(made.kind == loudness_MeterOrBadFormat_ok);
  return made.ok;
}

static inline void add(loudness_Meter *meter, const float *samples, size_t size) {
  loudness_F32Slice block = {samples, size};
  EXPECT(loudness_Meter_add(meter, block).kind == loudness_NothingOrBadSample_ok);
}

// Takes the last reading, and drops the meter.
static inline loudness_Reading finish(loudness_Meter *meter) {
  loudness_Reading reading = loudness_Meter_reading(meter);
  loudness_drop_Meter(meter);
  return reading;
}

static inline loudness_Suggestion suggestion_for(loudness_Reading reading, loudness_Goal goal) {
  loudness_SuggestionOrBadRequest asked = loudness_suggest_gain(&reading, &goal);
  EXPECT(asked.kind == loudness_SuggestionOrBadRequest_ok);
  return asked.ok;
}

static inline loudness_Ride ride_of(const loudness_Meter *meter, double reach) {
  loudness_RideOrBadRide asked = loudness_Meter_ride(meter, &station, reach);
  EXPECT(asked.kind == loudness_RideOrBadRide_ok);
  return asked.ok;
}
