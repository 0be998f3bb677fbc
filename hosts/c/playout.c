// A small caller. It meters one item, as a playout daemon would, and prints the suggested gain.
// Given a reach, it prints a ride too. Given a notch, its gains are whole numbers of notches.
// The item is raw, interleaved 32-bit floats on standard input.
#include <errno.h>
#include <math.h>
#include <stdio.h>
#include <stdlib.h>
#include <string.h>

#include "loudness.h"

static const struct {
  const char *name;
  size_t channels;
  loudness_Speaker speakers[6];
} layouts[] = {
  {"mono", 1, {loudness_Speaker_mono}},
  {"stereo", 2, {loudness_Speaker_left, loudness_Speaker_right}},
  {"5.1", 6, {loudness_Speaker_left, loudness_Speaker_right, loudness_Speaker_center,
              loudness_Speaker_low_frequency, loudness_Speaker_left_surround,
              loudness_Speaker_right_surround}},
};

// Returns no speakers for a name that isn't known.
static loudness_Bytes find_layout(const char *name) {
  for (size_t i = 0; i < sizeof layouts / sizeof *layouts; i++) {
    if (strcmp(name, layouts[i].name) == 0) {
      return (loudness_Bytes){layouts[i].speakers, layouts[i].channels};
    }
  }
  return (loudness_Bytes){NULL, 0};
}

// These two return a value that the library refuses if the text isn't a number.
static int64_t parse_rate(const char *text) {
  char *end;
  long long rate = strtoll(text, &end, 10);
  return *end ? 0 : rate;
}

static double parse_level(const char *text) {
  char *end;
  double level = strtod(text, &end);
  return end == text || *end ? NAN : level;
}

static int complain(const char *message) {
  fprintf(stderr, "playout: %s\n", message);
  return 1;
}

// Returns what went wrong, or NULL once the whole input is in the meter.
static const char *add_input(loudness_Meter *meter) {
  float block[4096];
  size_t bytes;
  while ((bytes = fread(block, 1, sizeof block, stdin)) > 0 && !ferror(stdin)) {
    if (bytes % sizeof *block != 0) return "the input ends in the middle of a sample";

    loudness_F32Slice samples = {block, bytes / sizeof *block};
    if (loudness_Meter_add(meter, samples).kind == loudness_NothingOrBadSample_failed) {
      return "the input has a sample that isn't audio";
    }
  }
  return ferror(stdin) ? strerror(errno) : NULL;
}

// Returns what a figure reads as once it's printed to some places.
static double as_printed(double figure, int places) {
  char text[32];
  snprintf(text, sizeof text, "%.*f", places, figure);
  return strtod(text, NULL);
}

// Keeps a figure that rounds to zero from printing with a minus sign.
static double shown(double figure, int places) {
  return as_printed(figure, places) == 0 ? 0 : figure;
}

// A gain has as many places as its notch needs, from two to six.
static int places_for(double notch) {
  int places = 2;
  while (places < 6 && as_printed(notch, places) != notch) places++;
  return places;
}

static void print_level(const char *name, loudness_F64OrNone level) {
  if (level.is_some) printf("%-12s %6.2f dB\n", name, shown(level.value, 2));
  else printf("%-12s %6s\n", name, "none");
}

static void print_suggestion(loudness_NotchedSuggestion suggestion, int places) {
  printf("%-12s %+6.*f dB, ", "gain", places, shown(suggestion.gain, places));
  switch (suggestion.outcome.kind) {
    case loudness_Outcome_on_target:
      if (suggestion.over_target.is_some) {
        printf("on target, off by %+.2f dB\n", shown(suggestion.over_target.value, 2));
      } else {
        puts("on target");
      }
      break;
    case loudness_Outcome_short_of_target:
      printf("and the ceiling leaves it %.2f dB short\n",
             shown(suggestion.outcome.short_of_target, 2));
      break;
    case loudness_Outcome_unmeasured:
      puts("too short or too quiet to measure");
      break;
    case loudness_Outcome_too_quiet:
      printf("too quiet, and left %.2f dB under the target\n",
             shown(suggestion.outcome.too_quiet, 2));
      break;
  }
}

static void print_ride(loudness_Ride ride, int64_t rate, int places) {
  for (size_t i = 0; i < ride.points.size; i++) {
    loudness_Point point = ride.points.data[i];
    printf("%9.3f s  %+6.*f dB, ", (double)i * ride.frames_apart / rate, places,
           shown(point.gain, places));
    if (point.over_target.is_some) {
      printf("%+.2f dB from the target\n", shown(point.over_target.value, 2));
    } else {
      puts("pause");
    }
  }
}

static const char bad_goal[] = "the target and the ceiling have to be from -70 to 0";
static const char bad_notch[] = "the notch has to be from 0.1 to 3";

static const char *why_no_gain(loudness_BadRequest reason) {
  return reason == loudness_BadRequest_reading ? "the reading is impossible"
         : reason == loudness_BadRequest_notch ? bad_notch
                                               : bad_goal;
}

// These two return what went wrong, or NULL once their last argument is filled in. `notch` is NULL
// if there's none, and then a suggestion has no distance.
static const char *find_gain(loudness_Reading reading, loudness_Goal goal, const char *notch,
                             loudness_NotchedSuggestion *suggestion) {
  if (notch) {
    loudness_NotchedSuggestionOrBadRequest asked =
        loudness_suggest_notched_gain(&reading, &goal, parse_level(notch));
    if (asked.kind != loudness_NotchedSuggestionOrBadRequest_ok) return why_no_gain(asked.failed);
    *suggestion = asked.ok;
  } else {
    loudness_SuggestionOrBadRequest asked = loudness_suggest_gain(&reading, &goal);
    if (asked.kind != loudness_SuggestionOrBadRequest_ok) return why_no_gain(asked.failed);
    *suggestion = (loudness_NotchedSuggestion){.gain = asked.ok.gain, .outcome = asked.ok.outcome};
  }
  return NULL;
}

static const char *find_ride(const loudness_Meter *meter, loudness_Goal goal, double reach,
                             const char *notch, loudness_Ride *ride) {
  loudness_RideOrBadRide asked =
      notch ? loudness_Meter_notched_ride(meter, &goal, reach, parse_level(notch))
            : loudness_Meter_ride(meter, &goal, reach);
  if (asked.kind == loudness_RideOrBadRide_ok) {
    *ride = asked.ok;
    return NULL;
  }
  return asked.failed == loudness_BadRide_reach           ? "the reach has to be from 0 to 30"
         : asked.failed == loudness_BadRide_outran_length ? "an item over a day can't be ridden"
         : asked.failed == loudness_BadRide_notch         ? bad_notch
                                                          : bad_goal;
}

int main(int argc, char **argv) {
  const char *notch = NULL;
  if (argc > 2 && strcmp(argv[1], "--notch") == 0) {
    notch = argv[2];
    argc -= 2;
    argv += 2;
  }

  if (argc != 5 && argc != 6) {
    fputs("usage: playout [--notch DB] RATE mono|stereo|5.1 TARGET_DB CEILING_DB [REACH_DB]"
          " < ITEM.f32\n",
          stderr);
    return 2;
  }

  int64_t rate = parse_rate(argv[1]);
  loudness_Bytes layout = find_layout(argv[2]);
  loudness_Goal goal = {.target = parse_level(argv[3]), .ceiling = parse_level(argv[4])};
  bool has_reach = argc == 6;

  // A pipe doesn't say how long it is, so this asks for the longest length.
  loudness_MeterOrBadFormat made =
      has_reach ? loudness_Meter_new_for_ride(rate, layout, loudness_max_ride_seconds)
                : loudness_Meter_new(rate, layout);
  if (made.kind == loudness_MeterOrBadFormat_failed) {
    return complain(made.failed == loudness_BadFormat_sample_rate
                        ? "the rate has to be from 8000 to 768000"
                        : "the layout has to be mono, stereo or 5.1");
  }

  const char *problem = add_input(&made.ok);
  loudness_Reading reading = loudness_Meter_reading(&made.ok);
  loudness_Ride ride = {0};
  if (has_reach && !problem) {
    problem = find_ride(&made.ok, goal, parse_level(argv[5]), notch, &ride);
  }
  loudness_drop_Meter(&made.ok);

  loudness_NotchedSuggestion suggestion = {0};
  if (!problem) problem = find_gain(reading, goal, notch, &suggestion);
  if (problem) return complain(problem);

  print_level("loudness", reading.loudness);
  print_level("range", reading.range);
  print_level("peak", reading.peak);
  print_level("sample peak", reading.sample_peak);

  int places = notch ? places_for(parse_level(notch)) : 2;
  print_suggestion(suggestion, places);
  if (has_reach) {
    print_ride(ride, rate, places);
    loudness_drop_Ride(&ride);
  }
  if (fflush(stdout) != 0 || ferror(stdout)) return complain("the report couldn't be written");
  return 0;
}
