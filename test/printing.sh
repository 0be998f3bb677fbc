#!/bin/sh
# Checks that playout prints each gain to the places that its notch needs, and no negative zero.
set -eu
. hosts/c/build.sh
build playout synthesize

# Takes the gain's line that's expected, a tone's level, and any arguments for a notch. All 11 points
# of the tone's ride have to have the same gain.
expect_gain() {
  line=$1 level=$2
  shift 2
  synthesize tone "$level" | playout "$@" 8000 mono -23 -1 > "$out/tone.txt"
  tail -n 1 "$out/tone.txt" > "$out/gain.txt"
  printf 'gain         %6s %s\n' "${line%% *}" "${line#* }" | diff - "$out/gain.txt"

  synthesize tone "$level" | playout "$@" 8000 mono -23 -1 20 > "$out/tone.txt"
  test "$(grep -c " s  *${line%% *} dB," "$out/tone.txt")" = 11
}

# Takes a notch. Every gain in the log on standard input has to be a whole number of them, to a
# millionth of a dB.
expect_whole_notches() {
  awk -v notch="$1" '
    $1 == "gain" || $2 == "s" {
      gain = $1 == "gain" ? $2 : $3
      off = gain - notch * sprintf("%.0f", gain / notch)
      if (-1e-6 <= off && off <= 1e-6) whole++
      else print "not in notches of " notch ": " $0
    }
    END { exit whole != 22 }'
}

expect_gain "+7.50 dB, on target, off by +0.20 dB" -30.3 --notch 0.5
expect_gain "+7.00 dB, on target, off by -0.30 dB" -30.3 --notch 1
expect_gain "+0.00 dB, on target, off by +0.10 dB" -22.9 --notch 0.5
expect_gain "+0.00 dB, on target, off by +0.00 dB" -23.003 --notch 0.5
expect_gain "+7.30 dB, on target" -30.3
expect_gain "+7.3125 dB, on target, off by +0.01 dB" -30.3 --notch 0.1875
expect_gain "+7.125 dB, on target, off by -0.18 dB" -30.301 --notch 0.375
expect_gain "+7.250 dB, on target, off by -0.05 dB" -30.3 --notch 0.125
expect_gain "+7.50 dB, on target, off by +0.20 dB" -30.3 --notch 0.500
expect_gain "+0.00 dB, on target" -22.999

synthesize archive | playout --notch 0.125 48000 mono -23 -1 | grep -q '^gain  *+2.875 dB'
synthesize tone -0.001 | playout 8000 mono -23 -1 | grep -qx 'sample peak    0.00 dB'

# These notches have from one to nine places. The show has a single gain and 21 points.
synthesize show > "$out/show.f32"
notches=$(awk 'BEGIN {
  srand(1)
  for (i = 0; i < 54; i++) printf("%." (i % 9 + 1) "f\n", 0.1 + 2.9 * rand())
}')
for notch in $notches 0.1 3 125e-3 0.1000001 0.10000001 0.1000000001 2.9999999; do
  playout --notch "$notch" 48000 mono -23 -1 20 < "$out/show.f32" | expect_whole_notches "$notch"
done

# No figure prints as a negative zero. These take each level, gain and distance through zero.
for level in $(seq -0.03 0.003 0.03) $(seq -23.006 0.001 -22.994); do
  for option in "" "--notch 0.125"; do
    synthesize tone "$level" | playout $option 8000 mono -23 -1 20 > "$out/tone.txt"
    if grep -e '-0\.0* ' "$out/tone.txt"; then exit 1; fi
  done
done
