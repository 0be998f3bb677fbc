// Rides whole shows through the built library, up to one that lasts a day.
#include <time.h>

#include "sounds.h"
#include "testing.h"

// The daemon relies on these numbers, so a new case goes last.
_Static_assert(loudness_BadFormat_length == 3 && loudness_BadRide_target == 0 &&
                   loudness_BadRide_ceiling == 1 && loudness_BadRide_reach == 2 &&
                   loudness_BadRide_not_begun_for_ride == 3 && loudness_BadRide_outran_length == 4 &&
                   loudness_BadRide_notch == 5 && loudness_BadRequest_notch == 3,
               "a reason's number has changed");

enum { DAY = loudness_max_ride_seconds };

// The item that's being built, in mono.
static float show[840 * RATE];
static size_t show_size;

static void append(Sound sound, int seconds, double level) {
  for (int second = 0; second < seconds; second++) {
    synthesize(show + show_size, sound, second, level);
    show_size += RATE;
  }
}

static void begin_with_song(int seconds) {
  show_size = 0;
  append(tone, seconds, -10);
}

static void add_show(loudness_Meter *meter, size_t from, size_t to, size_t block_size) {
  for (size_t at = from; at < to; at += block_size) {
    add(meter, show + at, to - at < block_size ? to - at : block_size);
  }
}

static loudness_Ride notched_ride_of(const loudness_Meter *meter, double notch) {
  loudness_RideOrBadRide asked = loudness_Meter_notched_ride(meter, &station, 20, notch);
  EXPECT(asked.kind == loudness_RideOrBadRide_ok);
  return asked.ok;
}

static bool is_near(double found, double expected) { return fabs(found - expected) <= 0.05; }

// Rides the show, whose single gain has to be `single_gain`.
static loudness_Ride ride_show(double reach, double single_gain) {
  loudness_Meter meter = new_meter_for_ride(RATE, mono, DAY);
  add(&meter, show, show_size);
  loudness_Ride ride = ride_of(&meter, reach);
  EXPECT(is_near(suggestion_for(finish(&meter), station).gain, single_gain));
  EXPECT(ride.frames_apart == RATE && ride.points.size == show_size / RATE + 1);
  return ride;
}

// These three are about the points from `first` to `last`, both included.
static bool has_gain(loudness_Ride ride, size_t first, size_t last, double gain) {
  for (size_t i = first; i <= last; i++) {
    if (!is_near(ride.points.data[i].gain, gain)) return false;
  }
  return true;
}

static bool is_over_by(loudness_Ride ride, size_t first, size_t last, double distance) {
  for (size_t i = first; i <= last; i++) {
    loudness_F64OrNone over = ride.points.data[i].over_target;
    if (!over.is_some || !is_near(over.value, distance)) return false;
  }
  return true;
}

static bool is_pause(loudness_Ride ride, size_t first, size_t last) {
  for (size_t i = first; i <= last; i++) {
    if (ride.points.data[i].over_target.is_some) return false;
  }
  return true;
}

static bool is_same(loudness_Ride a, loudness_Ride b) {
  if (a.points.size != b.points.size) return false;
  for (size_t i = 0; i < a.points.size; i++) {
    loudness_Point p = a.points.data[i], q = b.points.data[i];
    if (p.gain != q.gain || p.over_target.is_some != q.over_target.is_some) return false;
    if (p.over_target.is_some && p.over_target.value != q.over_target.value) return false;
  }
  return true;
}

static void test_a_link_after_a_song(void) {
  begin_with_song(120);
  append(talk, 120, -26);
  loudness_Ride ride = ride_show(20, -12.99), held_back = ride_show(6, -12.99);
  EXPECT(has_gain(ride, 0, 119, -12.99));
  EXPECT(has_gain(ride, 125, 240, 1) && is_over_by(ride, 125, 240, -2));
  EXPECT(has_gain(held_back, 123, 240, -6.99) && is_over_by(held_back, 123, 240, -9.99));

  size_t block_sizes[] = {1, 799, 50000};
  for (int i = 0; i < 3; i++) {
    loudness_Meter meter = new_meter_for_ride(RATE, mono, DAY);
    add_show(&meter, 0, show_size / 2, block_sizes[i]);
    loudness_Ride halfway = ride_of(&meter, 20);
    add_show(&meter, show_size / 2, show_size, block_sizes[i]);
    loudness_Ride chopped = ride_of(&meter, 20);
    EXPECT(halfway.points.size == 121 && is_same(chopped, ride));
    loudness_drop_Ride(&halfway);
    loudness_drop_Ride(&chopped);
    loudness_drop_Meter(&meter);
  }
  loudness_drop_Ride(&ride);
  loudness_drop_Ride(&held_back);
}

static void test_a_link_after_a_song_in_notches(void) {
  begin_with_song(120);
  append(talk, 120, -26);
  loudness_Meter meter = new_meter_for_ride(RATE, mono, DAY);
  add(&meter, show, show_size);
  loudness_Ride ride = notched_ride_of(&meter, 0.5);
  loudness_drop_Meter(&meter);

  EXPECT(ride.points.size == 241);
  double rise[] = {-12.5, -10.5, -7.5, -4.5, -1.5};
  for (int i = 0; i < 241; i++) {
    EXPECT(ride.points.data[i].gain == (i < 120 ? -13 : i < 125 ? rise[i - 120] : 1));
  }
  loudness_F64OrNone at_120 = ride.points.data[120].over_target;
  loudness_F64OrNone at_125 = ride.points.data[125].over_target;
  EXPECT(at_120.is_some && fabs(at_120.value + 2.18) <= 0.02);
  EXPECT(at_125.is_some && fabs(at_125.value + 2) <= 0.02);
  loudness_drop_Ride(&ride);
}

static void test_a_long_talk_after_a_jingle(void) {
  begin_with_song(20);
  append(talk, 300, -30);
  loudness_Ride ride = ride_show(20, -1.54);
  EXPECT(has_gain(ride, 0, 17, -11) && is_over_by(ride, 0, 17, 2));
  EXPECT(has_gain(ride, 26, 320, 5) && is_over_by(ride, 26, 320, -2));
  loudness_drop_Ride(&ride);
}

static void test_a_long_pause_between_two_talks(void) {
  begin_with_song(120);
  append(talk, 60, -26);
  append(tone, 600, -45);
  append(talk, 60, -30);
  loudness_Ride ride = ride_show(20, -12.99);
  double in_pause = ride.points.data[182].gain;
  EXPECT(is_pause(ride, 182, 779) && 1 <= in_pause && in_pause <= 2);
  for (int i = 182; i <= 779; i++) EXPECT(ride.points.data[i].gain == in_pause);
  EXPECT(has_gain(ride, 783, 840, 5));
  loudness_drop_Ride(&ride);
}

static void test_talk_that_is_too_faint_to_count(void) {
  begin_with_song(120);
  append(talk, 120, -52);
  loudness_Ride ride = ride_show(30, -12.99);
  EXPECT(has_gain(ride, 0, 240, -12.99) && is_pause(ride, 121, 240));
  loudness_drop_Ride(&ride);
}

// `exact` is the meter's ride without a notch.
static void check_in_notches(const loudness_Meter *meter, loudness_Ride exact, double notch) {
  clock_t start = clock();
  loudness_Ride ride = notched_ride_of(meter, notch);
  double seconds = (double)(clock() - start) / CLOCKS_PER_SEC;
  printf("In notches of %g dB, it took %.3f s.\n", notch, seconds);
  EXPECT(seconds < 1);

  EXPECT(ride.frames_apart == exact.frames_apart && ride.points.size == exact.points.size);
  for (size_t i = 0; i < ride.points.size; i++) {
    loudness_Point point = ride.points.data[i];
    EXPECT(fabs(remainder(point.gain, notch)) <= 1e-6);
    EXPECT(i == 0 || fabs(point.gain - ride.points.data[i - 1].gain) <= 3 + 1e-9);
    EXPECT(point.over_target.is_some == exact.points.data[i].over_target.is_some);
  }
  loudness_drop_Ride(&ride);
}

// It has six hours of songs and links, twelve of room tone, and six more of songs and links.
static void test_a_day(void) {
  begin_with_song(120);
  append(talk, 120, -26);
  append(tone, 240, -45);
  loudness_Meter meter = new_meter_for_ride(RATE, mono, DAY);
  for (int second = 0; second < DAY; second += 240) {
    size_t from = DAY / 4 <= second && second < 3 * DAY / 4 ? 240 * RATE : 0;
    add_show(&meter, from, from + 240 * RATE, 4096);
  }

  clock_t start = clock();
  loudness_Ride ride = ride_of(&meter, 20);
  double seconds = (double)(clock() - start) / CLOCKS_PER_SEC;
  printf("A day's ride took %.3f s.\n", seconds);
  EXPECT(seconds < 1);

  // The pause follows the song that comes after it, and not the link before it.
  EXPECT(ride.points.size == DAY + 1 && has_gain(ride, DAY - 115, DAY, 1));
  EXPECT(is_pause(ride, DAY / 4 + 2, 3 * DAY / 4 - 1));
  EXPECT(has_gain(ride, DAY / 4 + 2, 3 * DAY / 4 - 1, -12.99));
  double notches[] = {0.1, 0.7, 2, 3};
  for (int i = 0; i < 4; i++) check_in_notches(&meter, ride, notches[i]);
  loudness_drop_Ride(&ride);

  add(&meter, show, 1);
  loudness_RideOrBadRide late = loudness_Meter_ride(&meter, &station, 20);
  EXPECT(late.kind == loudness_RideOrBadRide_failed);
  EXPECT(late.failed == loudness_BadRide_outran_length);
  loudness_drop_Meter(&meter);
}

int main(void) {
  test_a_link_after_a_song();
  test_a_link_after_a_song_in_notches();
  test_a_long_talk_after_a_jingle();
  test_a_long_pause_between_two_talks();
  test_talk_that_is_too_faint_to_count();
  test_a_day();
  return 0;
}
