// A small caller. It meters one item, as a playout daemon would, and prints the suggested gain.
// Given a reach, it prints a ride too. Given a notch, its gains are whole numbers of notches.
// The item is raw, interleaved 32-bit floats on standard input.
#include <errno.h>
#include <math.h>
#include <stdio.h>
#include <stdlib.h>
#include <string.h>

#include "loudness.h"

// What the arguments ask for. It's the library that refuses any that are out of range.
typedef struct {
  int64_t rate;
  loudness_Bytes layout;
  loudness_Goal goal;
  loudness_F64OrNone reach, notch;
} Request;

typedef struct {
  loudness_Reading reading;
  double gain;
  loudness_Outcome outcome;

  // Only a gain in notches says how far over the target it leaves the item.
  loudness_F64OrNone over_target;

  // This is only filled in if there's a reach.
  loudness_Ride ride;
} Report;

static const struct {
  const char *name;
  size_t channels;
  loudness_Speaker speakers[6];
} layouts[] = {
  {"mono", 1, {loudness_Speaker_mono}},
  {"stereo", 2, {loudness_Speaker_left, loudness_Speaker_right}},
  {"5.1", 6, {loudness_Speaker_left, loudness_Speaker_right, loudness_Speaker_center,
              loudness_Speaker_low_frequency, loudness_Speaker_left_surround,
              loudness_Speaker_right_surround}},
};

// Returns no speakers for a name that isn't known.
static loudness_Bytes find_layout(const char *name) {
  for (size_t i = 0; i < sizeof layouts / sizeof *layouts; i++) {
    if (strcmp(name, layouts[i].name) == 0) {
      return (loudness_Bytes){layouts[i].speakers, layouts[i].channels};
    }
  }
  return (loudness_Bytes){NULL, 0};
}

// These two return a value that the library refuses if the text isn't a number.
static int64_t parse_rate(const char *text) {
  char *end;
  long long rate = strtoll(text, &end, 10);
  return *end ? 0 : rate;
}

static double parse_level(const char *text) {
  char *end;
  double level = strtod(text, &end);
  return end == text || *end ? NAN : level;
}

static loudness_F64OrNone some(double value) {
  return (loudness_F64OrNone){.is_some = true, .value = value};
}

// Returns false if there are too few arguments, or too many.
static bool parse_request(int argc, char **argv, Request *request) {
  *request = (Request){0};
  if (argc > 2 && strcmp(argv[1], "--notch") == 0) {
    request->notch = some(parse_level(argv[2]));
    argc -= 2;
    argv += 2;
  }
  if (argc != 5 && argc != 6) return false;

  request->rate = parse_rate(argv[1]);
  request->layout = find_layout(argv[2]);
  request->goal = (loudness_Goal){.target = parse_level(argv[3]), .ceiling = parse_level(argv[4])};
  if (argc == 6) request->reach = some(parse_level(argv[5]));
  return true;
}

static const char bad_goal[] = "the target and the ceiling have to be from -70 to 0";
static const char bad_notch[] = "the notch has to be from 0.1 to 3";

static const char *why_no_meter(loudness_BadFormat reason) {
  return reason == loudness_BadFormat_sample_rate ? "the rate has to be from 8000 to 768000"
                                                  : "the layout has to be mono, stereo or 5.1";
}

static const char *why_no_ride(loudness_BadRide reason) {
  return reason == loudness_BadRide_reach           ? "the reach has to be from 0 to 30"
         : reason == loudness_BadRide_outran_length ? "an item over a day can't be ridden"
         : reason == loudness_BadRide_notch         ? bad_notch
                                                    : bad_goal;
}

static const char *why_no_gain(loudness_BadRequest reason) {
  return reason == loudness_BadRequest_reading ? "the reading is impossible"
         : reason == loudness_BadRequest_notch ? bad_notch
                                               : bad_goal;
}

// These four return what went wrong, or NULL if nothing did.
static const char *add_input(loudness_Meter *meter) {
  float block[4096];
  size_t bytes;
  while ((bytes = fread(block, 1, sizeof block, stdin)) > 0 && !ferror(stdin)) {
    if (bytes % sizeof *block != 0) return "the input ends in the middle of a sample";

    loudness_F32Slice samples = {block, bytes / sizeof *block};
    if (loudness_Meter_add(meter, samples).kind == loudness_NothingOrBadSample_failed) {
      return "the input has a sample that isn't audio";
    }
  }
  return ferror(stdin) ? strerror(errno) : NULL;
}

static const char *find_ride(const loudness_Meter *meter, const Request *request, Report *report) {
  double reach = request->reach.value;
  loudness_RideOrBadRide asked =
      request->notch.is_some
          ? loudness_Meter_notched_ride(meter, &request->goal, reach, request->notch.value)
          : loudness_Meter_ride(meter, &request->goal, reach);
  if (asked.kind != loudness_RideOrBadRide_ok) return why_no_ride(asked.failed);
  report->ride = asked.ok;
  return NULL;
}

static const char *find_gain(const Request *request, Report *report) {
  if (request->notch.is_some) {
    loudness_NotchedSuggestionOrBadRequest asked =
        loudness_suggest_notched_gain(&report->reading, &request->goal, request->notch.value);
    if (asked.kind != loudness_NotchedSuggestionOrBadRequest_ok) return why_no_gain(asked.failed);
    report->gain = asked.ok.gain;
    report->outcome = asked.ok.outcome;
    report->over_target = asked.ok.over_target;
  } else {
    loudness_SuggestionOrBadRequest asked = loudness_suggest_gain(&report->reading, &request->goal);
    if (asked.kind != loudness_SuggestionOrBadRequest_ok) return why_no_gain(asked.failed);
    report->gain = asked.ok.gain;
    report->outcome = asked.ok.outcome;
  }
  return NULL;
}

static const char *meter_input(const Request *request, Report *report) {
  *report = (Report){0};

  // A pipe doesn't say how long it is, so this asks for the longest length.
  loudness_MeterOrBadFormat made =
      request->reach.is_some
          ? loudness_Meter_new_for_ride(request->rate, request->layout, loudness_max_ride_seconds)
          : loudness_Meter_new(request->rate, request->layout);
  if (made.kind != loudness_MeterOrBadFormat_ok) return why_no_meter(made.failed);

  const char *problem = add_input(&made.ok);
  if (!problem && request->reach.is_some) problem = find_ride(&made.ok, request, report);
  report->reading = loudness_Meter_reading(&made.ok);
  loudness_drop_Meter(&made.ok);
  return problem ? problem : find_gain(request, report);
}

// Returns what a figure reads as once it's printed to some places.
static double as_printed(double figure, int places) {
  char text[32];
  snprintf(text, sizeof text, "%.*f", places, figure);
  return strtod(text, NULL);
}

// Keeps a figure that rounds to zero from printing with a minus sign.
static double shown(double figure, int places) {
  return as_printed(figure, places) == 0 ? 0 : figure;
}

// A gain has as many places as its notch needs, from two to six.
static int places_for(loudness_F64OrNone notch) {
  int places = 2;
  while (notch.is_some && places < 6 && as_printed(notch.value, places) != notch.value) places++;
  return places;
}

static void print_level(const char *name, loudness_F64OrNone level) {
  if (level.is_some) printf("%-12s %6.2f dB\n", name, shown(level.value, 2));
  else printf("%-12s %6s\n", name, "none");
}

static void print_gain(const Report *report, int places) {
  printf("%-12s %+6.*f dB, ", "gain", places, shown(report->gain, places));
  switch (report->outcome.kind) {
    case loudness_Outcome_on_target:
      if (report->over_target.is_some) {
        printf("on target, off by %+.2f dB\n", shown(report->over_target.value, 2));
      } else {
        puts("on target");
      }
      break;
    case loudness_Outcome_short_of_target:
      printf("and the ceiling leaves it %.2f dB short\n",
             shown(report->outcome.short_of_target, 2));
      break;
    case loudness_Outcome_unmeasured:
      puts("too short or too quiet to measure");
      break;
    case loudness_Outcome_too_quiet:
      printf("too quiet, and left %.2f dB under the target\n",
             shown(report->outcome.too_quiet, 2));
      break;
  }
}

static void print_ride(loudness_Ride ride, int64_t rate, int places) {
  for (size_t i = 0; i < ride.points.size; i++) {
    loudness_Point point = ride.points.data[i];
    printf("%9.3f s  %+6.*f dB, ", (double)i * ride.frames_apart / rate, places,
           shown(point.gain, places));
    if (point.over_target.is_some) {
      printf("%+.2f dB from the target\n", shown(point.over_target.value, 2));
    } else {
      puts("pause");
    }
  }
}

static void print_report(const Request *request, const Report *report) {
  print_level("loudness", report->reading.loudness);
  print_level("range", report->reading.range);
  print_level("peak", report->reading.peak);
  print_level("sample peak", report->reading.sample_peak);

  int places = places_for(request->notch);
  print_gain(report, places);
  if (request->reach.is_some) print_ride(report->ride, request->rate, places);
}

static int complain(const char *message) {
  fprintf(stderr, "playout: %s\n", message);
  return 1;
}

int main(int argc, char **argv) {
  Request request;
  if (!parse_request(argc, argv, &request)) {
    fputs("usage: playout [--notch DB] RATE mono|stereo|5.1 TARGET_DB CEILING_DB [REACH_DB]"
          " < ITEM.f32\n",
          stderr);
    return 2;
  }

  Report report;
  const char *problem = meter_input(&request, &report);
  if (problem) return complain(problem);

  print_report(&request, &report);
  if (request.reach.is_some) loudness_drop_Ride(&report.ride);
  if (fflush(stdout) != 0 || ferror(stdout)) return complain("the report couldn't be written");
  return 0;
}
