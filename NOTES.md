# Notes

## Rules that must always hold
Where a rule has limits, they're in README.md, in the part of "Limits" that's named here.

1. **Pauses.** Background under the gate is a pause, and so are the pauses in quiet speech, unless
   their level jumps as speech does. Such a pause never gets the voices turned up, however long it goes
   on. See "Pauses that count as programme".
2. **Jingles and bangs.** Loud parts of 30 s or less are measured along with ten times as long of
   what's heard as speech, for loudness and range, down to the floor. A steady jingle or a bang of that
   length never gets one of the talk's voices set aside, if the talk is measured whole without it.
   There's a margin, up to 40 s and down to eight times, and past that the quiet stretch is a pause.
   See "Programme that's taken for a pause" and "Telling a jingle from the talk".
3. **The minute.** An item that has a minute or more over the gate is measured by that alone. This
   comes before the rule for jingles and bangs.
4. **Peaks.** No peak is missed, whether it's between samples, in any channel, or at an item's very
   end. See "Readings that are off".
5. **The ceiling.** The suggested gain never pushes a measured peak over my ceiling. Nor does a ride,
   at a point or between two.
6. **Dead inputs.** An item whose loudness is under -50 dB is never turned up, and isn't ridden. See
   "Very quiet items".
7. **Shortfalls.** I'm told whenever any measured item is left under the target, and by how much. Only
   the ceiling, the rule for dead inputs and a notch leave one there. Otherwise the single gain takes it
   to the target, or to the nearest notch, and then says how far over or under that is. A ride tells me
   how far from the target it leaves each point that isn't a pause. Every shortfall and distance is for
   the gain that I'm given.
8. **Rides.** A ride never moves more than 3 dB in a second, which is ten of the meter's steps. However
   long a pause lasts, a ride never lifts it above what the programme on either side of it wants. See
   "Rides".
9. **Notches.** With a notch, every gain is a whole number of notches from 0 dB, to a millionth of a dB,
   both as the library gives it and as `playout` prints it. It's the nearest to the gain without a notch,
   or the lower of two as near. Where that would break the rules for the ceiling or for rides, it's the
   highest under it that doesn't.
10. **Chopping.** The same audio reads the same, and gets the same ride, however it's chopped into
    blocks. Asking for a ride changes nothing.
11. **Staying on the air.** A bad sample, rate, channel count, speaker, length or setting is refused and
    changes nothing. No rate or layout that a file can name takes the daemon off the air, though running
    out of memory may. Adding a block never allocates, even for a ride.

## Other rules
- An item's last part of 100 ms, if it's incomplete, counts for the peaks but not for the loudness or
  the range.
- At a rate that isn't a multiple of 10, those 100 ms are rounded down to whole frames.
- An item under 3 s has no range. Only one whose samples are all 0 has no peak.
- Peaks between samples aren't looked for in audio under -400 dB.
- An unmeasured item is still turned down if its peak is over the ceiling.
- An item's longest length is in true seconds, at its sample rate. Half a frame at its end counts as
  a frame, both for that length and for where its ride ends.
- With a notch, figures within 1e-10 dB count as equal. So 7.35 is halfway between two notches of 0.1,
  and 30 of those fit in 3 dB.
- `playout` rides an item of up to a day. If a ride or a notch is refused, it prints no report.
