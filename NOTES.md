# Notes

## Open questions
**A pause that passes for speech can't be told from a second voice.** You asked that a jingle never
hides a voice (rule 15), and that no more pauses get the voices turned up. Where far-off talk or crackle
is measured without the jingle (rule 1's limit), I let rule 15 win. So 10 s of talk at -20 and 60 s of
crackle get +5.20 alone, and after a 5 s jingle at -10 they get -2.17, where the jingle and the voice
need -8.97. Half an hour of far-off talk can cost 15 dB in that way. Is that what you want?

**How soft can a jingle be?** A soft one can't be told from room tone, and items with no jingle have to
keep their answers. I took steady sound for a jingle if it's within 7 dB of the loudest voice, or louder.
So one that's softer than the presenter can still hide a voice, and background that's as loud as that can
get far-off talk measured. Is that the right place for the line?

## Rules that must always hold
1. A pause that's under the gate and isn't taken for speech never gets the voices turned up, however
   long it goes on. Other pauses can. The limits are:
   - Background that's close under the voices counts as programme. That's within 10 dB, or 20 dB of
     only 2 s of voice. Traffic gets in from about 13 dB down, and far-off talk from about 15 dB.
   - After a short voice, far-off talk is measured as quiet speech (rule 7), and so is background
     that passes for speech (rule 8), such as crackle or a throbbing hum. Ten minutes of either can
     cost 13 dB, and more costs more. Short is under 40 s without its breaths, which can be a minute
     with them, or about 80 s under a louder part.
   - A ride lifts whatever passes for speech by up to its reach, however long the voices are.
   - A pause's edges count as up to 0.3 s of silence in the programme.
2. The suggested gain never pushes a measured peak over my ceiling. Nor does a ride, at a point or
   between two.
3. I'm told whenever any measured item is left under the target, and by how much. Only the ceiling,
   rule 10 and a notch leave one there. Otherwise the single gain takes it to the target, or to the
   nearest notch, and then says how far over or under that is. A ride tells me how far from the target
   it leaves each point that isn't a pause. Every shortfall and distance is for the gain that I'm given.
4. The same audio reads the same, and gets the same ride, however it's chopped into blocks. Asking
   for a ride changes nothing.
5. No peak is missed, whether it's between samples, in any channel, or at an item's very end.
6. A bad sample, rate, channel count, speaker, length or setting is refused and changes nothing.
   No rate or layout that a file can name takes the daemon off the air, though running out of memory
   may.
7. Loud parts of 30 s or less, such as a jingle or a bang, are measured along with ten times as long
   of what's heard as speech, for loudness and range, down to the floor. There's a margin, up to 40 s
   and down to eight times, and past that the quiet stretch is a pause. Whatever passes the gate and
   isn't a loud part counts toward the eight times, even steady music. The limits are:
   - Rule 9 comes first, whatever fills its minute.
   - A guest who's more than 10 dB under 40 s of the host is a pause, with or without a jingle.
   - Speech is told by its jumps in level, so some is missed. Quick talk over noise can need 12 times
     the loud parts' length, talk in an echoing hall 15 times, and talk of a few seconds more. Speech
     that's barely over its background is left out.
   - Very even, quick syllables can be missed altogether, however long they last. The loud part is then
     measured alone, which can cost 17 dB or more, and a ride takes them for a pause.
8. Background under the gate is a pause, and so are the pauses in quiet speech, unless their level
   jumps as speech does. That's the only clue. The limits are:
   - Far-off talk, crackle, a beat and quick knocks that ring on count as speech.
   - So can all of a throbbing hum, and any share of a drone, a rumble or other very narrow sound.
   - The first 0.4 s of a steady sound that breaks into speech counts as speech, or as a loud part.
9. An item that has a minute or more over the gate is measured by that alone.
10. An item whose loudness is under -50 dB is never turned up, and isn't ridden.
11. A ride never moves more than 3 dB in a second, which is ten of the meter's steps.
12. However long a pause lasts, a ride never lifts it above what the programme on either side of it
    wants.
13. Adding a block never allocates, even for a ride.
14. With a notch, every gain is a whole number of notches from 0 dB, to a millionth of a dB. It's the
    nearest to the gain without a notch, or the lower of two as near. Where that would break rule 2,
    11 or 12, it's the highest under it that doesn't.
15. A steady jingle or a bang of 30 s or less never gets one of a talk's voices set aside, for loudness
    or range, if the talk is ten times as long and is measured whole without it. The limits are:
    - Rule 9 comes first, and so do the limits on what's heard as speech.
    - Steady sound that's more than 7 dB under the loudest voice is background, and isn't a jingle.
    - A sound that's both brief and about as loud as a voice is taken for part of it, and a talk that's
      only just measured whole can go either way. README.md has the figures.
16. With a notch, every gain that `playout` prints is a whole number of notches, to a millionth of a dB.

## Other rules
- An item's last part of 100 ms, if it's incomplete, counts for the peaks but not for the loudness or
  the range.
- At a rate that isn't a multiple of 10, those 100 ms are rounded down to whole frames.
- An item under 3 s has no range. Only one whose samples are all 0 has no peak.
- Peaks between samples aren't looked for in audio under -400 dB.
- An unmeasured item is still turned down if its peak is over the ceiling.
- A stored reading is refused if its loudness or peak is NaN or beyond ±1000 dB, or if it has a
  loudness but no peak.
- An item's longest length is in true seconds, at its sample rate. Half a frame at its end counts as
  a frame, both for that length and for where its ride ends.
- A ride takes two seconds' peaks to overlap by 16 samples on each side of a point, which is 2 ms at
  most.
- With a notch, figures within 1e-10 dB count as equal. So 7.35 is halfway between two notches of 0.1,
  and 30 of those fit in 3 dB.
- `playout` rides an item of up to a day. If a ride or a notch is refused, it prints no report.
