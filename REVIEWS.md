# Reviews

## 2027-01-06, at 8bdd924

Two bugs, both in what's counted as speech. None in notches.

Audio is mono at 8,000 Hz, with a target of -23 dB, a ceiling of -1 dB and a reach of 20 dB. A tone is a
1 kHz sine. Talk is that tone, on for 200 ms and off for 200 ms, with a height 3.01 dB over its level.

### Bugs

**1. A pause with a throbbing hum is all taken for speech, and gets a short voice turned up by 10 dB.**
- **Input:** 30 s of talk at -20, then 600 s of `0.005 * (sin(2π 100 t) + 0.6 * sin(2π 97 t))`, as a
  transformer and a fan might make together. That hum reads -46.39 alone, 26 dB under the voice.
- **Right answer:** loudness -20.01 and gain -2.99, as with the 100 Hz alone. SPEC.md says that long
  pauses mustn't get the voices turned up. README.md and NOTES.md (rule 8) excuse "up to a third" of a
  drone or other very narrow sound. This one meets README.md's rule of jumps, but all of it passes, so
  the limit that the owner accepted doesn't hold.
- **Got:** loudness -33.06, and +10.06 dB, "on target", which airs the voice at -10. Hiss about 20 dB
  under the hum changes nothing. Between two talks of 120 s at -20, the single gain is right (-3), but
  the ride has no pauses at all, and gives the hum +17. With the 100 Hz alone it has 599 pauses, at -3.

**2. Steady music over the gate counts toward the "eight times as long of speech".** This one is small.
- **Input:** a tone of 6 s at -10, a tone of 30 s at -24, then 25 s of talk at -30.
- **Right answer:** loudness about -17.1 and gain -5.9, as with no talk or 15 s of it. The speech is
  only four times as long as the loud part, so README.md and NOTES.md (rule 7) make it a pause. It is
  one if the second tone is left out.
- **Got:** loudness -19.17 and gain -3.83. The talk is measured from 17 s on, which is under three
  times. With 40 s of it the gain is 3 dB off.

### For the owner to decide

These follow the written rules, but could hurt on air.
- **A short sound within a pause is ridden as a pause.** Take 70 s of talk at -35, 10 s of silence, a
  tone of 2 s at -15, and the silence and the talk again. The tone gets +10.06, and airs 18 dB over the
  target. Its points only say "pause".
- **A bang hides smooth music.** A tone of 1 s at -6, then one of 600 s at -32, gets -16.30, "on
  target". The long one airs at -48.
- **Talk over a music bed can be missed.** After a tone of 10 s at -10, 100 s of uneven syllables over
  a steady chord about 4 dB under them, at -28 in all, gets -12.94, "on target".
- **Peaks at the very top of the band read low.** Against an exact sinc, white noise read up to 1.64 dB
  low, and 2,000 samples of alternating sign 6.8 dB low. Only the measured peak is kept under the ceiling.
- **Notches that don't divide 3 dB slow a ride** (the open question in NOTES.md). In the notch ticket's
  case 5, the voice is up at point 125 in notches of 0.5, and at 129 in notches of 1.6.

These were accepted in earlier tickets, and are still so:
- 30 s of talk at -20, then 30 min of far-off talk at -45, gets +14.13.
- 120 s of talk at -20, then 30 min of noise at -29, gets +4.44.
- A tone of 41 s at -10, then 30 min of talk at -28, gets -12.98. With 39 s it gets +1.36.
- Talk at -35 with 160 bangs of 50 ms at -3, 10 s apart, gets -10.99.
- A dead input with hum at -49 gets +26, and one with hiss at -80 and a click gets +13.99.

### Also tried, from C, with nothing wrong

- 2,000 random items at five rates, with 1 to 3 channels, half frames, and bursts around the points
  and the end. Each was ridden with no notch and with five, and metered again with the ride applied.
  No peak came within 0.009 dB of the ceiling. Whole notches, distances, 3 dB a second and pauses all
  held. Chopping, refused blocks and asking midway changed nothing.
- 12 million stored readings, with ties, against notches worked out in whole numbers. Every gain and
  distance agreed. An item that fits the ceiling's margin exactly can be called short, by rounding.
- 250 interviews with a known loudness, with jingles, bangs and pauses of noise, hum or ticking. One
  with 20 s of voice was 1.3 dB off, and the rest were within 0.6 dB.
- Tones' peaks, rates from 8,000 to 768,000 Hz, 64 channels at ±1000, a frame past the longest length,
  the time taken by silence and subnormal samples, a day's notched ride (0.013 s), and bad notches in
  `playout`.
