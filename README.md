# loudness

This is a loudness meter for a radio playout daemon, so that listeners needn't reach for the volume
knob between interviews and music. It's written in Stet and called from C.

You give it an item's samples, and it reports the item's loudness, loudness range and peaks. It then
suggests a gain toward your target that keeps the peaks under your ceiling. For a whole show, it can
suggest a *ride*, which is a gain that moves. It can also give any gain in your mixer's steps, which
are called *notches*. Decoding, scheduling and applying the gain are the daemon's work.

Pauses mustn't get the voices turned up, so the meter sets aside whatever is under a *gate*, which is
10 dB below the programme. If only a short jingle or a bang has left speech under that gate, the meter
counts that *quiet speech* too. Some items fool it, so read [Limits](#limits) before you go on air. The
method borrows ideas from broadcast meters, but **it doesn't claim to comply with any standard.**

## Meter an item and get its gain

Save this as example.c in this folder. It makes up a quiet tone, where your daemon would decode a file.

```c
#include <math.h>
#include <stdio.h>
#include "loudness.h"

enum { RATE = 48000, BLOCK_FRAMES = 480 };

int main(void) {
  // Begin the item with its sample rate, and the speaker of each channel.
  loudness_Speaker stereo[] = {loudness_Speaker_left, loudness_Speaker_right};
  loudness_MeterOrBadFormat made = loudness_Meter_new(RATE, (loudness_Bytes){stereo, 2});
  if (made.kind != loudness_MeterOrBadFormat_ok) return 1;

  // Add its samples a block at a time. These are ten seconds of 1 kHz at -30 dB.
  bool is_audio = true;
  for (int start = 0; is_audio && start < 10 * RATE; start += BLOCK_FRAMES) {
    float block[2 * BLOCK_FRAMES];
    for (int i = 0; i < BLOCK_FRAMES; i++) {
      block[2 * i] = block[2 * i + 1] = 0.0316 * sin(2 * M_PI * 1000 * (start + i) / RATE);
    }
    loudness_F32Slice samples = {block, 2 * BLOCK_FRAMES};
    is_audio = loudness_Meter_add(&made.ok, samples).kind == loudness_NothingOrBadSample_ok;
  }

  // Take the reading, and free the meter.
  loudness_Reading reading = loudness_Meter_reading(&made.ok);
  loudness_drop_Meter(&made.ok);
  if (!is_audio) return 1;
  if (reading.loudness.is_some) printf("loudness %.1f dB\n", reading.loudness.value);

  // Ask for the gain. To apply it, multiply the samples by pow(10, gain / 20).
  loudness_Goal goal = {.target = -23, .ceiling = -1};
  loudness_SuggestionOrBadRequest suggested = loudness_suggest_gain(&reading, &goal);
  if (suggested.kind != loudness_SuggestionOrBadRequest_ok) return 1;
  printf("gain %+.1f dB, ", suggested.ok.gain);

  loudness_Outcome outcome = suggested.ok.outcome;
  switch (outcome.kind) {
    case loudness_Outcome_on_target: puts("on target"); break;
    case loudness_Outcome_short_of_target: printf("%.1f dB short\n", outcome.short_of_target); break;
    case loudness_Outcome_too_quiet: printf("too quiet by %.1f dB\n", outcome.too_quiet); break;
    case loudness_Outcome_unmeasured: puts("silent, or too short to measure"); break;
  }
  return 0;
}
```

Build the library, and then build and run the example. The first command takes a few minutes, since it
proves and tests the library. Write `build` in place of `release` to skip that.

    stet release --lib c loudness.stet -o dist/c
    cc -O2 -Idist/c example.c dist/c/libloudness.a -lm -o dist/example
    dist/example

It prints this:

```text
loudness -30.0 dB
gain +7.0 dB, on target
```

An item is `short_of_target` if the ceiling holds its gain back, and `too_quiet` if it may be a dead
input. Both outcomes say how many dB under the target the item is left.

## What's proved, and what's only tested

Stet proves these statements about the library for every input, apart from rounding of up to 1e-8 dB.
`stet prove --list-claims` gives their exact terms.

- **The ceiling holds.** The gain never takes the measured peak over it, and that peak is at least as
  high as every sample in every channel. How far the wave rises between samples is only tested, and so
  is turning a height into dB.
- **You're told of any shortfall.** The gain takes the measured loudness to the target, or else you're
  told how far short it falls. Only the ceiling, the rule for dead inputs or a notch leaves it short.
- **An item that's unmeasured or reads under -50 dB is never turned up,** and isn't ridden. What a dead
  input reads is only tested.
- **Chopping changes nothing.** The same samples leave exactly the same meter, in blocks of any size.
- **A pause moves neither the gate nor the loudness,** however long it goes on. A pause here is audio
  that's under the gate, and whose level doesn't jump as speech does. Which sounds make those jumps is
  only tested, and so are a pause's edges and its effect on the range.
- **Quiet speech follows its rule.** None is found with a minute over the gate. Otherwise it's found
  only under loud parts that are brief beside it, and always if the loudest speech there is enough for
  that. Judging the talk without its jingles never loses any. Counting those lengths, finding softer
  voices, picking out the jingles and adding what's found to the reading are only tested. So it's only
  tested that a jingle never hides a voice.
- **A ride keeps each second's peak under the ceiling, and moves by 3 dB a second at most.** It takes the
  programme toward the target as far as the reach, the peaks and that speed allow, and says how far off
  it is. It never lifts a pause above what the programme on either side wants. These proofs start from
  each point's level and each second's peak, within ±1000 dB. Finding those and the pauses in the audio
  is only tested. So are the points' spacing, the peak once a ride is applied, and that a pause isn't
  held too low.
- **With a notch, every gain is a whole number of notches.** It's the nearest one, unless that would
  pass the ceiling, move a ride too fast or lift a pause. That a figure such as 7.35, which a float can't
  hold, counts as halfway is only tested.
- **Only bad input is refused,** and a refused block changes nothing. A stored reading is bad if its
  loudness or peak is NaN or beyond ±1000 dB, or if it has a loudness but no peak. That a meter's own
  reading is never bad is only tested, and so is its record of whether the item can be ridden.
- **The library never panics.** Adding a block and taking a reading always finish, and never allocate.
  That leaves out running out of memory, and the generated C that takes each call. That no rate or layout
  makes that C abort is only tested.

Everything else is only tested. That includes the hearing filter, the channels' weights, the loudness's
value in dB, the range, the peaks' accuracy and `playout`. The tests compare the meter and its rides with
slow, plain versions on generated items, and measure items again with their gains applied. The C tests
try several threads, an hour-long pause, a day-long ride, the largest format and many of the figures in
"Limits". All the audio is synthesized (signals.tests and hosts/c/). It has tones, clicks and chords, a
buzzing voice, four uneven talkers, and backgrounds such as hiss, hum, rumble, traffic and crackle.

To check it all, run `stet prove --thorough` and then `stet test --thorough --scripts`.

## Rules for the calls

- Keep one meter for each item. Meters share nothing, but don't use one on two threads at once.
- The rate is from 8,000 to 768,000 Hz, with 1 to 64 channels. The target and the ceiling are from
  -70 to 0 dB.
- A layout has a byte for each channel, which can come straight from a file. The speakers are the
  header's `loudness_Speaker_` constants, from 0 to 6, and any other byte is refused. If a file's
  numbers are wider, pass 255 for any that doesn't fit, since C would turn 257 into 1.
- A format with several faults is refused for its `sample_rate` first, then its `channel_count`, then
  its `speaker`.
- Samples are interleaved floats, with full scale at 1. A block can have any size, and may end in the
  middle of a frame. A block with a NaN, or a sample beyond ±1000, is refused whole.
- A reading is of the audio so far, as if it ended there, so take the gain from a whole item's. It's
  plain data, which you can store and use again with another target.
- A meter takes about 220 KB, plus 100 ms of samples. An hour of 48 kHz stereo takes about 3 s on one
  core of a recent server.
- Only beginning an item and asking for a ride allocate. Those calls abort the process if memory runs
  out, unless you make them inside `loudness_TRY`.
- What's made inside `loudness_TRY` with a heap has to be dropped with that heap, as in
  `loudness_TRY(&heap, loudness_drop_Meter(&meter))`. A plain drop aborts the process.

## Ride a show

Begin the item with `loudness_Meter_new_for_ride(rate, layout, max_seconds)`, and add its blocks as
usual. Then ask for the ride, and slide from each point's gain to the next:

```c
#include <math.h>
#include "loudness.h"

// `samples` has the same `frames` that the meter was given. Returns false if the ride is refused.
bool apply_ride(const loudness_Meter *meter, float *samples, size_t frames, size_t channels) {
  loudness_Goal goal = {.target = -23, .ceiling = -1};
  loudness_RideOrBadRide asked = loudness_Meter_ride(meter, &goal, 20);
  if (asked.kind != loudness_RideOrBadRide_ok) return false;

  size_t apart = asked.ok.frames_apart;
  for (size_t frame = 0; frame < frames; frame++) {
    const loudness_Point *from = &asked.ok.points.data[frame / apart], *to = from + 1;
    double gain = from->gain + (to->gain - from->gain) * (frame % apart) / apart;
    float factor = pow(10, gain / 20);
    for (size_t i = 0; i < channels; i++) samples[frame * channels + i] *= factor;
  }

  loudness_drop_Ride(&asked.ok);
  return true;
}
```

- The ride takes the place of the single gain, so don't apply both. Move the gain at every frame,
  since steps in it can make peaks of their own.
- `max_seconds` is from 1 to 86,400. Any other is refused for its `length`, after the format's
  reasons. The meter takes 164 more bytes for each of those seconds, which is 14 MB for a day. An item
  that outruns them is metered as usual, but gets no ride.
- The last argument of `loudness_Meter_ride` is the *reach*, from 0 to 30 dB, which is how far the ride
  may want to go from the gain that takes the whole item to the target.
- A ride is refused for its `target` first, then its `ceiling`, its `reach`, `not_begun_for_ride` and
  `outran_length`.
- You can ask at any time, and that changes nothing. The ride is for the audio so far, and more audio
  can change any of its points. Asking allocates, so keep it off the audio thread. A day's ride takes
  about 0.1 s at most.
- The points are ten of the meter's 100 ms steps apart, from 0 to the first at or past the item's end.
  That's called a second here, but go by `frames_apart`, which is 11,020 at 11,025 Hz.
- A point's `over_target` is how many dB over the target its gain leaves its level, and is negative
  for under. It's none at a pause. So if every point is a pause, it's the single gain's outcome that
  tells you whether the item is too quiet.

## Ask with a notch

If your mixer only takes gains in notches, give the notch as one more argument to these two calls:

```c
#include <stdio.h>
#include "loudness.h"

void log_gains(const loudness_Reading *reading, const loudness_Meter *meter) {
  loudness_Goal goal = {.target = -23, .ceiling = -1};

  loudness_NotchedSuggestionOrBadRequest single = loudness_suggest_notched_gain(reading, &goal, 0.5);
  if (single.kind != loudness_NotchedSuggestionOrBadRequest_ok) return;
  printf("%+.1f dB\n", single.ok.gain);
  if (single.ok.over_target.is_some) printf("off by %+.2f dB\n", single.ok.over_target.value);

  loudness_RideOrBadRide ride = loudness_Meter_notched_ride(meter, &goal, 20, 0.5);
  if (ride.kind != loudness_RideOrBadRide_ok) return;
  for (size_t i = 0; i < ride.ok.points.size; i++) printf("%+.1f dB\n", ride.ok.points.data[i].gain);
  loudness_drop_Ride(&ride.ok);
}
```

- The notch is from 0.1 to 3 dB. Any other is refused for its `notch`, after all the other reasons.
- Each gain is the one that you'd get without a notch, taken to the nearest whole number of notches
  from 0 dB. One that's halfway goes to the lower gain. A ride has the same points and pauses.
- The single gain's `over_target` is how many dB over the target it leaves the item, and is negative
  for under. It's none if the item is unmeasured. Every distance and shortfall is for the notched gain.
- An item that misses the target only by going to the nearest notch is still `on_target`. One that's
  short, too quiet or unmeasured stays so.

**A gain goes under its nearest notch** in three cases, and only as far as it has to:
- The nearest would leave a peak less than 0.01 dB under the ceiling. An item that was on target is
  then `short_of_target`.
- A ride would move more than 3 dB in a second. It moves by as many notches as fit in that.
- A pause would get more than the programme on either side of it wants. So between voices that want
  +7.3 and get +7.5, a pause gets +7.

## Meter an item from the command line

`playout` is a small caller, and `synthesize` makes items for it. Build them once you have the library:

    cc -O2 -Idist/c hosts/c/playout.c dist/c/libloudness.a -o dist/playout
    cc -O2 hosts/c/synthesize.c -lm -o dist/synthesize
    dist/synthesize archive | dist/playout 48000 mono -23 -1

That meters quiet music with one click in it, for a target of -23 dB and a ceiling of -1 dB:

    loudness     -36.07 dB
    range          6.80 dB
    peak          -3.95 dB
    sample peak   -6.02 dB
    gain          +2.94 dB, and the ceiling leaves it 10.13 dB short

The other items are `interview`, `music`, `dead` and `show`. `playout` reads any raw, interleaved
32-bit floats. Give it a reach as well, and it adds a line for each point of the item's ride:

    dist/synthesize show | dist/playout 48000 mono -23 -1 20

       14.000 s   +5.48 dB, -5.50 dB from the target
       15.000 s   +5.48 dB, -5.53 dB from the target
       16.000 s   +5.48 dB, pause

Put `--notch 0.5` first, with or without a reach, and the gains come in notches of 0.5 dB:

    dist/synthesize tone -30.3 | dist/playout --notch 0.5 8000 mono -23 -1

    gain          +7.50 dB, on target, off by +0.20 dB

Those gains are printed to as many places as the notch's value needs, from two to six, so a notch of
0.125 gives `+7.250`. A figure that rounds to zero never has a minus sign.

## Limits

The meter guesses what's speech from how the level jumps, so some items fool it. The outcome can still
be "on target", and then nothing warns you. The figures here are for a target of -23 dB and a reach of
20 dB. They're examples, and aren't the worst that can happen.

No real recording has been tried, so **listen to these items** before you trust their gains:
- Listen to worn records, crackling lines, and items whose pauses have a hum that throbs. Do that for
  any that you ride, and otherwise for those with under a minute of voice, or with a jingle or a bang.
- Listen to quick talk in a strict rhythm, such as chanting or a synthetic voice, if it's more than
  10 dB under a jingle, a bang, a song or another voice.
- Listen to the first few items whose speech is far under a jingle, or that have under a minute of voice
  and a long pause.

### Pauses that count as programme

These get the voices turned up.

- **Background that's close under the voices passes the gate.** Close is within 10 dB, or within 20 dB
  of a voice that lasts only 2 s. Uneven background gets in from further down, since its loudest moments
  lower the gate. Traffic does from about 13 dB down, and far-off talk from about 15 dB.
- **Some background passes for speech.** Far-off talk, a beat and quick knocks that ring on all do. So
  does crackle, such as a worn record's 20 to 200 random clicks a second. So can any share of a hum, a
  drone, a rumble or other very narrow sound, and even all of a hum that throbs, such as 100 Hz and
  97 Hz together from a transformer and a fan.
- **Enough of that background is measured along with a short voice.** Short is under 40 s without its
  breaths, which can be a minute with them, or about 80 s under a louder part. Half a minute of talk at
  -20 needs -2.99 dB, but it gets +9.75 with ten minutes of crackle, and +10.06 with a throbbing hum. A
  longer pause costs more.
- **A jingle doesn't keep that background out.** Far-off talk or crackle can't be told from a second
  voice, so if it's measured without a jingle, it's measured with one too. A 5 s jingle at -10 and 10 s
  of talk at -20 need -8.97 dB, but get -2.17 with a minute of crackle. Half an hour of far-off talk can
  cost 15 dB in that way.
- **A pause's edges count as up to 0.3 s of silence in the programme.** That lowers the reading by about
  0.15 dB between answers of 8 s, and by 1 dB between answers of 1 s.
- **A steady sound that breaks into speech counts for its first 0.4 s.** That much is taken for speech,
  or for a loud part if it's that loud.

### Programme that's taken for a pause

These leave the softer part of an item too quiet on air.

- **A loud part of 40 s is measured alone,** and so is one that's over an eighth as long as the speech
  under it. The reading changes abruptly at those lengths. A jingle of 39 s is averaged with half an hour
  of quiet talk, and one of 41 s is all that's measured.
- **A guest who's more than 10 dB under 40 s of the host is a pause,** with or without a jingle. Uneven
  voices whose levels overlap count as one toward those 40 s.
- **A minute over the gate is measured alone, whatever fills it.** Each bang fills up to 0.4 s more than
  its length, so 150 claps can do it. With a minute of the host, one bang hides a guest who's only 8 dB
  down. A minute of talk at -28 and half an hour at -36 get +12.32 dB, but +0.61 after a bang at -7.
- **Steady sound under the gate is left out.** That includes a second jingle and smooth music, so a bang
  hides such music. A 1 s bang at -6 and ten minutes of a tone at -32 get -16.30 dB.
- **Speech that's barely over its background looks steady too.** Talk that's 4 dB over a music bed is
  mostly missed.
- **Parts of uneven talk are missed,** most of all when it's quick, and up to 0.7 s at the start of each
  phrase isn't yet known to be speech. That makes a jingle count for more, or leaves it to be measured
  alone. Talk can need 12 times a 10 s jingle's length over noise that's 10 dB down, and up to 15 times
  in an echoing hall. Talk of only a few seconds can need more.
- **Very even, quick syllables can be missed altogether,** however long they last. That happens at five,
  or at seven to ten, a second. Half an hour of them at -29, after a 10 s jingle at -10, needs +4.44 dB
  but gets -12.94, and airs at -42 even if it's ridden. A louder jingle costs more.

### Telling a jingle from the talk

- **Only its level tells a jingle from background,** and the line is 7 dB under the loudest voice. An
  uneven voice's loudest moment is up to about 6 dB over its level, so a jingle that's softer than the
  presenter can still hide a softer voice. Background that comes within those 7 dB, as passing traffic
  can, is taken for a jingle. That can get far-off talk or crackle measured, and a short voice turned up.
- **A brief sound can be taken for part of a voice.** That happens if it's both under about 2 s long and
  within about 9 dB of the loudest voice, over 400 ms. It can also happen to bangs under 3 s apart.
- **A talk that's within about a dB or a second or two of a limit can go either way.** A sound's edges
  aren't cut out exactly, and it moves the later syllables against the meter's steps. Talk that keeps
  exact time with the steps can go either way from further off.

### Readings that are off

- **A peak at the very top of the band reads low,** and only the measured peak is kept under the ceiling,
  so leave some room. A tone up to 0.44 of the sample rate reads at most 0.15 dB low or 0.03 dB high.
  White noise or clipped hiss can read about 1.5 dB low, and samples of alternating sign about 7 dB low.
- **Pauses can widen the range.** Background does if it's within 20 dB of the programme, and so do silent
  pauses. Talk with a range of 0.5 dB has one of 6.0 as answers of 8 s with 4 s of silence after each.
- **Sound that's too high to hear counts as loud.** At 96,000 Hz, talk at -35 gets +12.00 dB, but only
  +3.07 with a 30 kHz whine whose height is -30 dB.
- **A sting at an item's very start reads low.** One that dies away within 2 s gets +0.60 dB there, and
  -2.54 after 0.3 s of silence.

### Very quiet items

The rule for dead inputs goes by the loudness alone.

- **A real recording that's under -50 dB isn't turned up.**
- **A dead input that reads -50 dB or louder is turned up.** Hum, a click or a large offset can do that.

### Rides

- **A ride lifts whatever passes the gate.** That includes music's soft passages and fades, and background.
- **It lifts background that passes for speech,** by up to its whole reach and however long the voices
  are, and doesn't call it a pause. Between two talks that get -3 dB, ten minutes of crackle or of a
  throbbing hum get +17, and 10 s of crackle are lifted by nearly 15 dB.
- **It doesn't lift smooth music under the gate,** or talk there that isn't heard as speech. Those are pauses.
- **It takes a short sound within a pause for a pause.** Between talks at -35, a 2 s tone at -15 with 10 s
  of silence on each side gets +10.06 dB, and airs 18 dB over the target.
- **It takes short answers between longer gaps for a pause.** Between two songs at -10, answers of 2 s at
  -26 with gaps of 3 s get the songs' -12.99 dB.
- **A voice takes a few seconds to come up after a song.** It also goes down for a few seconds before one,
  or before a pause that leads to one.
- **A notch that doesn't divide 3 dB slows a ride.** In notches of 2 it moves 2 dB a second, and in
  notches of 1.6 only 1.6. A voice can then be several notches under its nearest on the way up.

## How it measures

**Hearing.** Each channel goes through a second-order high-pass at 38 Hz (Q 0.5) and a 4 dB treble
shelf at 1.5 kHz (Q 0.71), scaled to leave 1 kHz unchanged. The channels' powers are added, with
weights of 1 for left, right and center, 1.41 for surrounds, 0 for low frequency, and 2 for mono,
which is played on two speakers. A full-scale 1 kHz sine in stereo reads 0 dB.

**Loudness** is the average power of the 400 ms windows that pass the gate, and of any quiet speech.
One window ends at every step of 100 ms.

**The gate** drops windows under -70 dB, and sorts the rest into bands of 0.1 dB. It takes bands from
the loudest down, and stops at the first that's more than 10 dB under the average of the windows
that it has taken. Until it has 20 s of windows, it averages as if silence made up the rest. What's
under the gate can't move it however long it lasts, and is a pause unless it's quiet speech.

**Speech** is sound whose level keeps jumping, by over 3 dB from one step to the next. In the last ten
steps, the power has to jump three times, and the *held* power four times, once of them in the window.
The held power is the power over 180 Hz (a second-order high-pass, Q 0.71) in the second quietest of a
step's five slices, and is at least -100 dB.

**Quiet speech** is what a jingle or a bang leaves under the gate. The rule is:

> If less than a minute passes the gate, the speech under it is measured too, provided that the loud
> parts come to under 40 s, and the rest is at least eight times as long.

The loud parts are what's more than 10 dB over that speech's average. The rest is that speech, and
whatever passes the gate and isn't a loud part, even steady music. The speech has a gate of its
own, 10 dB down, and counts down to the -70 dB floor. If there's softer speech under that gate, the
rule is applied again without the loud parts, so a jingle's length doesn't count against the voices
after it. Steady sound under the first gate stays a pause, even if it's as loud as the speech.

**A talk is also judged without its jingles and bangs,** so that they don't hide a softer voice. If
less than a minute passes the gate, the gate and the rule for quiet speech are run again without the
bangs, and again without the steady sound too. The speech that either run measures is measured, if
what it left out comes to under 40 s, and the rest is at least eight times as long. An item with no
bang and no steady sound isn't judged again.
- A *voice* is a window of speech, if the power jumps three times in the second before it, and a step
  in the 1.6 s before that is as loud as it is.
- If the item gets more than 6 dB over its loudest voice, its *bangs* are all that's more than 1 dB
  over that voice. A shout of a second or two can be one, and so can a loud jingle.
- Sound is *steady* after 1.5 s with no jump. It's left out with all in its band that isn't speech,
  unless it's more than 7 dB under the loudest voice, as room tone is.

**Range** is the distance from the 10th to the 95th percentile of 3 s windows, to the nearest band.
Its gate works the same way, but 20 dB down. Quiet speech that counts for the loudness counts here
too, with its own gate 20 dB down.

**Peaks** are found in every channel, at 8 points per sample, by a 32-tap sinc under a Kaiser window
(β 5.5).

**Gain** is the target less the loudness, but never more than would put the peak 0.01 dB under the
ceiling. An item that's silent or under 400 ms is `unmeasured`, and is never turned up.

**An item under -50 dB is never turned up** either, since it may be a dead input. If it's under the
target, its gain is 0, or less if its peak needs that. Its outcome is `too_quiet`, which says how
many dB under the target that gain leaves it. If it's at or over the target, it's treated as any
other item is, and so is one at exactly -50 dB.

**A ride** is decided like this:
1. A 400 ms window counts if it's at least -50 dB, and either passes the loudness gate or is speech.
2. A point is a pause if under half of the item's windows that lie wholly within 3 s of it count.
   Otherwise its level is the average power of those that count.
3. The base gain is the target less the item's loudness. A point wants the gain nearest the base that
   leaves its level within 2 dB of the target, but goes no further from the base than the reach.
4. A pause wants the lower of what the nearest points on each side that aren't pauses want. With only
   one such point it follows that, and with none, the base.
5. Each gain is the highest that's no more than its point wants, keeps the peaks in the second on each
   side 0.01 dB under the ceiling, and is within 3 dB of its neighbors' gains. A peak within 16
   samples of a point, which is 2 ms at most, may count on both sides.

An item that's unmeasured or under -50 dB isn't ridden. Every point is a pause, with the single gain.
