#!/bin/sh
# Builds the library for C, and runs its callers. It runs in the package's folder.
set -eu

stet build --lib c loudness.stet -o dist/c

# An argument that fails its type's test aborts the daemon before the library's own code runs, where
# `must not panic` can't see it. So no export may have such a test. The header lists any that do.
if grep 'may stop: .*entry point' dist/c/loudness.h; then exit 1; fi

compile="cc -O2 -Wall -Wextra -Werror -Idist/c"
$compile hosts/c/playout.c dist/c/libloudness.a -o dist/playout
$compile hosts/c/synthesize.c -lm -o dist/synthesize
$compile hosts/c/test_meter.c dist/c/libloudness.a -pthread -lm -o dist/test_meter
$compile hosts/c/test_quiet_speech.c dist/c/libloudness.a -lm -o dist/test_quiet_speech
$compile hosts/c/test_ride.c dist/c/libloudness.a -lm -o dist/test_ride
$compile hosts/c/test_limits.c dist/c/libloudness.a -lm -o dist/test_limits

dist/test_meter
dist/test_quiet_speech
dist/test_ride
dist/test_limits

for item in interview music archive dead; do
  echo "== $item"
  dist/synthesize $item | dist/playout 48000 mono -23 -1
done > dist/playout.txt
echo "== nothing" >> dist/playout.txt
dist/playout 44100 5.1 -23 -1 < /dev/null >> dist/playout.txt
{
  echo "== show, ridden"
  dist/synthesize show | dist/playout 48000 mono -23 -1 20
  echo "== a second of silence, ridden"
  head -c 44100 /dev/zero | dist/playout 11025 mono -23 -1 20
  for item in archive dead; do
    echo "== $item, in notches"
    dist/synthesize $item | dist/playout --notch 0.5 48000 mono -23 -1
  done
  echo "== show, ridden in notches"
  dist/synthesize show | dist/playout --notch 0.5 48000 mono -23 -1 20
} >> dist/playout.txt
diff hosts/c/playout.expected dist/playout.txt

# Takes the gain's line that's expected, a tone's level, and any arguments for a notch. All 11 points
# of the tone's ride have to have the same gain.
expect_gain() {
  line=$1 level=$2
  shift 2
  dist/synthesize tone "$level" | dist/playout "$@" 8000 mono -23 -1 > dist/tone.txt
  tail -n 1 dist/tone.txt > dist/gain.txt
  printf 'gain         %6s %s\n' "${line%% *}" "${line#* }" | diff - dist/gain.txt

  dist/synthesize tone "$level" | dist/playout "$@" 8000 mono -23 -1 20 > dist/tone.txt
  test "$(grep -c " s  *${line%% *} dB," dist/tone.txt)" = 11
}

expect_gain "+7.50 dB, on target, off by +0.20 dB" -30.3 --notch 0.5
expect_gain "+7.00 dB, on target, off by -0.30 dB" -30.3 --notch 1
expect_gain "+0.00 dB, on target, off by +0.10 dB" -22.9 --notch 0.5
expect_gain "+0.00 dB, on target, off by +0.00 dB" -23.003 --notch 0.5
expect_gain "+7.30 dB, on target" -30.3
expect_gain "+7.3125 dB, on target, off by +0.01 dB" -30.3 --notch 0.1875
expect_gain "+7.125 dB, on target, off by -0.18 dB" -30.301 --notch 0.375
expect_gain "+7.250 dB, on target, off by -0.05 dB" -30.3 --notch 0.125
expect_gain "+7.50 dB, on target, off by +0.20 dB" -30.3 --notch 0.500
expect_gain "+0.00 dB, on target" -22.999

dist/synthesize archive | dist/playout --notch 0.125 48000 mono -23 -1 | grep -q '^gain  *+2.875 dB'
dist/synthesize tone -0.001 | dist/playout 8000 mono -23 -1 | grep -qx 'sample peak    0.00 dB'

# Takes a notch. Every gain in the log on standard input has to be a whole number of them, to a
# millionth of a dB.
expect_whole_notches() {
  awk -v notch="$1" '
    $1 == "gain" || $2 == "s" {
      gain = $1 == "gain" ? $2 : $3
      off = gain - notch * sprintf("%.0f", gain / notch)
      if (-1e-6 <= off && off <= 1e-6) whole++
      else print "not in notches of " notch ": " $0
    }
    END { exit whole != 22 }'
}

# These notches have from one to nine places. The show has a single gain and 21 points.
dist/synthesize show > dist/show.f32
notches=$(awk 'BEGIN {
  srand(1)
  for (i = 0; i < 54; i++) printf("%." (i % 9 + 1) "f\n", 0.1 + 2.9 * rand())
}')
for notch in $notches 0.1 3 125e-3 0.1000001 0.10000001 0.1000000001 2.9999999; do
  dist/playout --notch "$notch" 48000 mono -23 -1 20 < dist/show.f32 | expect_whole_notches "$notch"
done

# No figure prints as a negative zero. These take each level, gain and distance through zero.
for level in $(seq -0.03 0.003 0.03) $(seq -23.006 0.001 -22.994); do
  for option in "" "--notch 0.125"; do
    dist/synthesize tone "$level" | dist/playout $option 8000 mono -23 -1 20 > dist/tone.txt
    if grep -e '-0\.0* ' dist/tone.txt; then exit 1; fi
  done
done

# Takes the message that's expected, the input's bytes, and playout's arguments.
expect_refusal() {
  message=$1 input=$2 status=0
  shift 2
  printf "$input" | dist/playout "$@" > dist/refusal.txt 2>&1 || status=$?
  test $status = 1
  echo "playout: $message" | diff - dist/refusal.txt
}

expect_refusal "the rate has to be from 8000 to 768000" '' 48k mono -23 -1
expect_refusal "the layout has to be mono, stereo or 5.1" '' 48000 quad -23 -1
expect_refusal "the target and the ceiling have to be from -70 to 0" '' 48000 mono 23 -1
expect_refusal "the target and the ceiling have to be from -70 to 0" '' 48000 mono -23 none
expect_refusal "the target and the ceiling have to be from -70 to 0" '' 48000 mono 23 -1 31
expect_refusal "the reach has to be from 0 to 30" '' 48000 mono -23 -1 31
expect_refusal "the reach has to be from 0 to 30" '' 48000 mono -23 -1 far
expect_refusal "the notch has to be from 0.1 to 3" '' --notch x 8000 mono -23 -1
expect_refusal "the notch has to be from 0.1 to 3" '' --notch 0 8000 mono -23 -1 20
expect_refusal "the reach has to be from 0 to 30" '' --notch 0 8000 mono -23 -1 31
expect_refusal "the target and the ceiling have to be from -70 to 0" '' --notch 0 8000 mono 23 -1
expect_refusal "the input has a sample that isn't audio" '\377\377\377\377' 48000 mono -23 -1
expect_refusal "the input ends in the middle of a sample" '\0\0\0\0\0' 48000 mono -23 -1

# Takes playout's arguments, which are too few.
expect_usage() {
  status=0
  dist/playout "$@" < /dev/null > dist/report.txt 2> dist/refusal.txt || status=$?
  test $status = 2
  test ! -s dist/report.txt
  echo "usage: playout [--notch DB] RATE mono|stereo|5.1 TARGET_DB CEILING_DB [REACH_DB] < ITEM.f32" |
    diff - dist/refusal.txt
}

expect_usage
expect_usage --notch 0.5

# A gain that couldn't be written mustn't look like a success.
status=0
dist/playout 48000 mono -23 -1 < /dev/null >&- 2> dist/refusal.txt || status=$?
test $status = 1
echo "playout: the report couldn't be written" | diff - dist/refusal.txt
