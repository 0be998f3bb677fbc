# Reviews

## 2027-01-06, at 8bdd924

Two bugs, both in what's counted as speech. None in notches.

Audio is mono at 8,000 Hz, with a target of -23 dB, a ceiling of -1 dB and a reach of 20 dB. A tone is a
1 kHz sine. Talk is that tone, on for 200 ms and off for 200 ms, with a height 3.01 dB over its level.

### Bugs

**1. A pause with a throbbing hum is all taken for speech, and gets a short voice turned up by 10 dB.**
- **Input:** 30 s of talk at -20, then 600 s of `0.005 * (sin(2π 100 t) + 0.6 * sin(2π 97 t))`, as a
  transformer and a fan might make together. That hum reads -46.39 alone, 26 dB under the voice.
- **Right answer:** loudness -20.01 and gain -2.99, as with the 100 Hz alone. SPEC.md says that long
  pauses mustn't get the voices turned up. README.md and NOTES.md (rule 8) excuse "up to a third" of a
  drone or other very narrow sound. This one meets README.md's rule of jumps, but all of it passes, so
  the limit that the owner accepted doesn't hold.
- **Got:** loudness -33.06, and +10.06 dB, "on target", which airs the voice at -10. Hiss about 20 dB
  under the hum changes nothing. Between two talks of 120 s at -20, the single gain is right (-3), but
  the ride has no pauses at all, and gives the hum +17. With the 100 Hz alone it has 599 pauses, at -3.

**2. Steady music over the gate counts toward the "eight times as long of speech".** This one is small.
- **Input:** a tone of 6 s at -10, a tone of 30 s at -24, then 25 s of talk at -30.
- **Right answer:** loudness about -17.1 and gain -5.9, as with no talk or 15 s of it. The speech is
  only four times as long as the loud part, so README.md and NOTES.md (rule 7) make it a pause. It is
  one if the second tone is left out.
- **Got:** loudness -19.17 and gain -3.83. The talk is measured from 17 s on, which is under three
  times. With 40 s of it the gain is 3 dB off.

### For the owner to decide

These follow the written rules, but could hurt on air.
- **A short sound within a pause is ridden as a pause.** Take 70 s of talk at -35, 10 s of silence, a
  tone of 2 s at -15, and the silence and the talk again. The tone gets +10.06, and airs 18 dB over the
  target. Its points only say "pause".
- **A bang hides smooth music.** A tone of 1 s at -6, then one of 600 s at -32, gets -16.30, "on
  target". The long one airs at -48.
- **Talk over a music bed can be missed.** After a tone of 10 s at -10, 100 s of uneven syllables over
  a steady chord about 4 dB under them, at -28 in all, gets -12.94, "on target".
- **Peaks at the very top of the band read low.** Against an exact sinc, white noise read up to 1.64 dB
  low, and 2,000 samples of alternating sign 6.8 dB low. Only the measured peak is kept under the ceiling.
- **Notches that don't divide 3 dB slow a ride** (the open question in NOTES.md). In the notch ticket's
  case 5, the voice is up at point 125 in notches of 0.5, and at 129 in notches of 1.6.

These were accepted in earlier tickets, and are still so:
- 30 s of talk at -20, then 30 min of far-off talk at -45, gets +14.13.
- 120 s of talk at -20, then 30 min of noise at -29, gets +4.44.
- A tone of 41 s at -10, then 30 min of talk at -28, gets -12.98. With 39 s it gets +1.36.
- Talk at -35 with 160 bangs of 50 ms at -3, 10 s apart, gets -10.99.
- A dead input with hum at -49 gets +26, and one with hiss at -80 and a click gets +13.99.

### Also tried, from C, with nothing wrong

- 2,000 random items at five rates, with 1 to 3 channels, half frames, and bursts around the points
  and the end. Each was ridden with no notch and with five, and metered again with the ride applied.
  No peak came within 0.009 dB of the ceiling. Whole notches, distances, 3 dB a second and pauses all
  held. Chopping, refused blocks and asking midway changed nothing.
- 12 million stored readings, with ties, against notches worked out in whole numbers. Every gain and
  distance agreed. An item that fits the ceiling's margin exactly can be called short, by rounding.
- 250 interviews with a known loudness, with jingles, bangs and pauses of noise, hum or ticking. One
  with 20 s of voice was 1.3 dB off, and the rest were within 0.6 dB.
- Tones' peaks, rates from 8,000 to 768,000 Hz, 64 channels at ±1000, a frame past the longest length,
  the time taken by silence and subnormal samples, a day's notched ride (0.013 s), and bad notches in
  `playout`.

## 2027-01-06, at ecc51d6

Two more bugs, again in what's counted as speech. The code is as it was for the review above, so that
one's bugs are still open. This one looked at other backgrounds and speaking rates, the range, layers of
voices, layouts and the C boundary. The settings, a tone and talk are as above. All audio was synthesized.

### Bugs

**1. A pause with crackle is taken for speech, and gets a short voice turned up by 10 dB.**
- **Input:** 30 s of talk at -20, then 600 s of crackle, like a worn record's. Each sample of that is 0,
  except that with a chance of 50 in 8,000 it's `0.08 * 10^-u`, where u is uniform from 0 to 1. So there
  are 50 clicks a second, each one sample long. It reads -45.5 alone.
- **Right answer:** loudness -20.01 and gain -2.99, as with white noise in its place. SPEC.md says that
  long pauses mustn't get the voices turned up, and README.md that clicks are too brief to move the held
  power. NOTES.md's rule 8 doesn't excuse it, since it has no beat, doesn't ring on and isn't narrow.
- **Got:** loudness -32.75, and +9.75 dB, "on target", which airs the voice at -10. Two other seeds, and
  the like at 48,000 Hz, are within 0.1 dB. With hiss 11 dB under the crackle it's +8.23. Between two
  talks of 120 s at -20, the single gain is right, but the ride has no pauses, and gives the crackle +17.
  With white noise it has 599 pauses, at -3. With crackle at -46 and 20 to 200 clicks a second, the short
  voice gets +4.7 or more. With 10 or 500 the answer is right.

**2. A jingle hides half an hour of clean speech, if that has five, seven or eight even syllables a second.**
- **Input:** a tone of 10 s at -10, then 1,800 s of the tests' own buzz, with n syllables a second in
  place of four: `0.09 * |sin(π n t)| * (0.7 + 0.3 * sin(2π 0.3 t)) * (2 * frac(140 t) - 1)`, where t
  starts at 0 after the tone. It reads -28.98 alone, for each n.
- **Right answer:** loudness -27.44 and gain +4.44, as when n is 4 or 6. The jingle ticket says that a
  short jingle never gets long speech set aside. README.md and NOTES.md (rule 7) allow that quick talk
  can need 12 or 15 times the jingle's length, and README.md that what's missed costs up to about 3 dB.
  This is 180 times as long, with no noise or echo.
- **Got,** when n is 5, 7 or 8: loudness -10.06, and -12.94 dB, "on target", which airs the talk at -42.
  That's the very answer that the ticket complained of. The ride has all the talk as pauses, at -12.94.
  When n is 5, putting 20 ms of silence before the item gives the right answer, 17 dB away. For 7 and 8,
  none of seven such offsets helped.
- It takes a very even rhythm, so it may be rare on air. Half an hour of the tests' uneven talk was
  measured, even at eight syllables a second.

### For the owner to decide

These break no written rule, but could hurt.
- **A bang can still hide a guest who's only 8 dB under the host.** 60 s of talk at -28, then 30 min at
  -36, gets +12.32. With a tone of 1 s at -7 first, it gets +0.61, "on target", and the guest airs at
  -35. That's rule 9. With 55 s of the host, the guest is measured and you're told that it's short.
- **A ride doesn't lift short answers.** Between two tones of 120 s at -10, put 120 s of talk at -26,
  on for 2 s and off for 3 s. It's 118 pauses, at -12.99, so it airs at -39 with no distance given.
- **Silent pauses widen the range.** Talk at -20 has a range of 0.5. In answers of 8 s with 4 s of
  silence after each it has 6.0, and in answers of 4 s, 8.8. README.md gives no figure for that.
- **Sound too high to hear counts as loud.** At 96,000 Hz, 60 s of talk at -35 gets +12. With a 30 kHz
  whine over it, whose height is -30 dB, it gets +3.07, "on target".
- **A sting that starts at once reads low.** 2 s of `0.3 * exp(-5 t) * sin(2π 1000 t)` gets +0.60, and
  with 0.3 s of silence before it, -2.54.
- **README.md's advice on `loudness_TRY` leaves out a duty.** I began an item and asked for its ride
  inside `loudness_TRY` with a heap, and then dropped them as README.md's examples do. That aborted the
  process. The drops have to use the same heap, and then all is well.

This was accepted earlier, and is still so: 70 s of talk at -25, then 30 min of far-off talk at -48,
gets +2, but +8.83 with a tone of 10 s at -10 first. Either way, a ride gives the far-off talk +22 or more.

### Also tried, with nothing wrong

- 300 random items of tones, hiss and uneven talk. Each was metered again louder or softer, with its
  parts in reverse order, with up to 100 ms of silence first, and as 5.1 with noise in the low-frequency
  channel. The layout changed nothing. The loudness kept within 0.5 dB but for two cases, of 2.3 and
  3.6 dB, whose parts lie about at the gate and at the eight times, where the reading changes abruptly.
- The ranges of two levels and of long fades, which were within 0.1 dB of the known answers.
- Regular clicks, from 5 to 80 a second, which stay a pause. The filter's response at five rates, which
  agree within 0.5 dB. A steady offset under 30 s of talk at -45, which added 0.2 dB at most, though one
  of 30% added 2.6 dB to only 2 s of it.
- The tests' four talkers as a link between songs, which a ride lifts even over noise that's 10 dB down.
- From C: flush-to-zero, each rounding mode and floating-point traps, which changed no answer and were
  left as they were set. Running out of memory inside `loudness_TRY`, and four threads asking one meter,
  with no leak or error under valgrind. One block of over 2^31 samples, with a NaN or a peak as its last.
- README.md's `archive` and `show` reports, the second through a pipe that's written 7 bytes at a time.
