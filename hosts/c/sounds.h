// Synthesized mono audio for the C tests.
#pragma once

#include "testing.h"

enum { RATE = 8000, MINUTE = 60 };

// `hz` is how many cycles, syllables or clicks the shape has in a second.
typedef struct {
  double (*shape)(double hz, double time);
  double hz, height;
} Sound;

static inline double amplitude(double level) { return pow(10, level / 20); }

static inline double sine(double hz, double time) { return sin(2 * M_PI * hz * time); }

// A sine that's on for 200 ms, and then off for 200 ms.
static inline double beeps(double hz, double time) {
  return lround(time * RATE) / (RATE / 5) % 2 == 0 ? sine(hz, time) : 0;
}

// A buzz at 140 Hz, in even syllables whose strength varies.
static inline double syllables(double hz, double time) {
  double strength = fabs(sine(hz / 2, time)) * (0.7 + 0.3 * sine(0.3, time));
  return strength * (2 * fmod(140 * time, 1) - 1);
}

// At a gain of 0 dB, each of these two reads 0 dB. Talk is 3.01 dB higher, since it's half silence.
static const Sound tone = {sine, 1000, 1};
static const Sound talk = {beeps, 1000, M_SQRT2};

static const Sound speech = {syllables, 4, 1};

static inline double sample_of(Sound sound, double time) {
  return sound.height * sound.shape(sound.hz, time);
}

// Fills `samples` with one second of a sound. `gain` is in dB.
static inline void synthesize(float samples[RATE], Sound sound, int second, double gain) {
  double factor = amplitude(gain);
  for (int i = 0; i < RATE; i++) samples[i] = factor * sample_of(sound, second + (double)i / RATE);
}

static inline void play(loudness_Meter *meter, Sound sound, int seconds, double gain) {
  for (int second = 0; second < seconds; second++) {
    float samples[RATE];
    synthesize(samples, sound, second, gain);
    add(meter, samples, RATE);
  }
}
