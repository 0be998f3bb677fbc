// Writes an item for playout.c to meter, as mono 32-bit floats at 48 kHz, or 8 kHz for a tone.
#include <math.h>
#include <stdint.h>
#include <stdio.h>
#include <stdlib.h>
#include <string.h>

enum { RATE = 48000, TONE_RATE = 8000 };

static double sine(double hz, double time) { return sin(2 * M_PI * hz * time); }

static double room_tone(void) {
  static uint32_t state = 1;
  state = state * 1664525 + 1013904223;
  return 0.0005 * (state / 2147483648.0 - 1);
}

// Ten seconds of a buzzing voice at the start of each minute, and room tone throughout.
static double interview(double time) {
  double buzz = sine(140, time) + sine(420, time) / 2 + sine(1120, time) / 4;
  double syllables = fabs(sine(2, time)) * (0.7 + 0.3 * sine(0.3, time));
  return room_tone() + (fmod(time, 60) < 10 ? 0.04 * syllables * buzz : 0);
}

// A loud chord that swells and fades.
static double music(double time) {
  double chord = sine(220, time) + sine(277, time) + sine(330, time) + sine(1760, time);
  return 0.15 * (1 + 0.4 * sine(0.05, time)) * chord;
}

// Quiet music with one sharp click, whose top falls between two samples.
static double archive(double time) {
  long frame = lround(time * RATE);
  return frame == RATE || frame == RATE + 1 ? 0.5 : 0.05 * music(time);
}

// A dead input, with nothing on it but an offset of 1%.
static double dead(double time) {
  (void)time;
  return 0.01;
}

// Five seconds of a song, and then the interview's first answer and the start of its pause.
static double show(double time) { return time < 5 ? music(time) : interview(time - 5); }

static const struct {
  const char *name;
  double (*sample_at)(double time);
  long seconds;
} items[] = {
  {"interview", interview, 180},
  {"music", music, 40},
  {"archive", archive, 40},
  {"dead", dead, 60},
  {"show", show, 20},
};

// Ten seconds of 1 kHz, which reads as `level` dB.
static int write_tone(double level) {
  for (long frame = 0; frame < 10 * TONE_RATE; frame++) {
    float sample = (float)(pow(10, level / 20) * sine(1000, (double)frame / TONE_RATE));
    if (fwrite(&sample, sizeof sample, 1, stdout) != 1) return 1;
  }
  return fflush(stdout) != 0;
}

int main(int argc, char **argv) {
  if (argc == 3 && strcmp(argv[1], "tone") == 0) return write_tone(atof(argv[2]));

  for (size_t i = 0; argc == 2 && i < sizeof items / sizeof *items; i++) {
    if (strcmp(argv[1], items[i].name) != 0) continue;

    for (long frame = 0; frame < items[i].seconds * RATE; frame++) {
      float sample = (float)items[i].sample_at((double)frame / RATE);
      if (fwrite(&sample, sizeof sample, 1, stdout) != 1) return 1;
    }
    return fflush(stdout) != 0;
  }

  fputs("usage: synthesize interview|music|archive|dead|show|tone LEVEL_DB > ITEM.f32\n", stderr);
  return 2;
}
