# Notes

## Open questions
- **Is a long stretch far below the rest a pause, or quiet programme?** Levels alone can't tell. The
  spec's worry is pauses, so it's taken as a pause however long it lasts. The cost: an item with a
  jingle far louder than all of its speech reads as the jingle, and the speech stays quiet.
- **Is a mono item played on both speakers?** Assumed so: a `mono` channel reads as the same samples
  in stereo would. A daemon that plays it on one speaker should call the channel `center`.
- **Should the gain have an upper limit?** The spec gives none but the ceiling, so an item that holds
  nothing but audible hiss is raised to the target.

## Rules that must always hold
1. Long pauses in an interview never get the voices turned up.
2. The suggested gain never pushes a measured peak over my ceiling.
3. I'm told whenever the ceiling leaves an item short of the target, and by how much. Otherwise the
   gain takes it to the target.
4. The same audio reads the same however it's chopped into blocks.
5. No peak is missed, whether it's between samples, in any channel, or at an item's very end.
6. A bad sample, rate, channel count or setting is refused and changes nothing. It never takes the
   daemon off the air.

## Other rules
- An item's last part of 100 ms, if it's incomplete, counts for the peaks but not for the loudness or
  the range.
- At a rate that isn't a multiple of 10, those 100 ms are rounded down to whole frames.
- An item under 3 s has no range. Only one whose samples are all 0 has no peak.
- Peaks between samples aren't looked for in audio under -400 dB.
- An unmeasured item is still turned down if its peak is over the ceiling.
- A stored reading is refused if its loudness or peak is NaN or beyond ±1000 dB, or if it has a
  loudness but no peak.
