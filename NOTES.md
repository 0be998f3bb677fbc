# Notes

## Open questions
- **Should background that's close under the voices be a pause?** Rule 1 fails on it, at any length
  of interview. Two minutes of voice and half an hour of far-off talk, 15 dB down, get the voice
  turned up by over 8 dB. Traffic 13 dB down, or room tone 9 dB down, turns it up by 5 dB. Mending that
  would change items with a minute over the gate, which you asked to keep exactly as they are.
- **Can you try it on some of your recordings?** Speech is told by jumps in level, and that has only
  met synthesized audio. It still errs both ways on some items with under a minute over the gate:
  - A drone, or other noise in a very narrow band, partly passes for speech. So a long pause of it
    can get a short voice turned up, against rules 1 and 8.
  - Quick talk over loud noise can need 12 times a jingle's length, and talk in an echoing hall up to
    15 times, where rule 7 says ten. Lowering the limit of eight times (next question) would mend
    that, but far-off talk would then count sooner too.
- **Is it all right that quiet speech is measured a little sooner than you asked?** You asked for it
  under 30 s of loud parts, with ten times as long of speech. The meter's limits are 40 s and eight
  times, since it can't time bangs and phrases exactly. Between the two, it measures the speech.
- **Should far-off talk be a pause when the voice before it is short?** It can't be told from quiet
  speech after a jingle, so rules 1 and 7 clash there. Rule 7 wins: 20 s of voice and ten minutes of
  far-off talk are measured together, and the voice is turned up. Breaths don't count toward the 40 s,
  so that can happen to an answer of up to about 55 s, or 80 s if there's a louder part too.
- **Should a soft guest be measured along with a louder host?** A guest who's more than 10 dB under
  40 s of the host can't be told from far-off talk, and is a pause. I've taken rule 7 to mean that a
  jingle doesn't change that. Measuring every voice after a jingle would let far-off talk in too.

## Rules that must always hold
1. Long pauses in an interview never get the voices turned up.
2. The suggested gain never pushes a measured peak over my ceiling.
3. I'm told whenever any measured item is left under the target, and by how much. Only the ceiling
   and rule 10 leave one there. Otherwise the gain takes it to the target.
4. The same audio reads the same however it's chopped into blocks.
5. No peak is missed, whether it's between samples, in any channel, or at an item's very end.
6. A bad sample, rate, channel count, speaker or setting is refused and changes nothing. No rate or
   layout that a file can name takes the daemon off the air, though running out of memory may.
7. A short jingle or a bang never gets a long stretch of speech set aside as a pause. Loud parts of
   30 s or less are measured along with ten times as long of speech, for loudness and range, down to
   the floor. Any other long, quiet stretch is a pause, but for the margin of 40 s and eight times.
8. Steady background under the gate is a pause, and so are the pauses in quiet speech.
9. An item that has a minute or more over the gate is measured by that alone.
10. An item whose loudness is under -50 dB is never turned up.

## Other rules
- An item's last part of 100 ms, if it's incomplete, counts for the peaks but not for the loudness or
  the range.
- At a rate that isn't a multiple of 10, those 100 ms are rounded down to whole frames.
- An item under 3 s has no range. Only one whose samples are all 0 has no peak.
- Peaks between samples aren't looked for in audio under -400 dB.
- An unmeasured item is still turned down if its peak is over the ceiling.
- A stored reading is refused if its loudness or peak is NaN or beyond ±1000 dB, or if it has a
  loudness but no peak.
