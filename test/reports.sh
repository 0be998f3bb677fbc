#!/bin/sh
# Compares playout's reports with the ones that are saved in playout.expected.
set -eu
. hosts/c/build.sh
build playout synthesize

{
  for item in interview music archive dead; do
    echo "== $item"
    synthesize $item | playout 48000 mono -23 -1
  done
  echo "== nothing"
  playout 44100 5.1 -23 -1 < /dev/null
  echo "== show, ridden"
  synthesize show | playout 48000 mono -23 -1 20
  echo "== a second of silence, ridden"
  head -c 44100 /dev/zero | playout 11025 mono -23 -1 20
  for item in archive dead; do
    echo "== $item, in notches"
    synthesize $item | playout --notch 0.5 48000 mono -23 -1
  done
  echo "== show, ridden in notches"
  synthesize show | playout --notch 0.5 48000 mono -23 -1 20
} > "$out/reports.txt"
diff hosts/c/playout.expected "$out/reports.txt"
