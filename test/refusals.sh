#!/bin/sh
# Checks what playout says, and how it exits, when it has no report to give.
set -eu
. hosts/c/build.sh
build playout

usage="usage: playout [--notch DB] RATE mono|stereo|5.1 TARGET_DB CEILING_DB [REACH_DB] < ITEM.f32"

# Takes the message that's expected, the input's bytes, and playout's arguments.
expect_refusal() {
  message=$1 input=$2 status=0
  shift 2
  printf "$input" | playout "$@" > "$out/refusal.txt" 2>&1 || status=$?
  test $status = 1
  echo "playout: $message" | diff - "$out/refusal.txt"
}

# Takes playout's arguments, which are too few.
expect_usage() {
  status=0
  playout "$@" < /dev/null > "$out/report.txt" 2> "$out/refusal.txt" || status=$?
  test $status = 2
  test ! -s "$out/report.txt"
  echo "$usage" | diff - "$out/refusal.txt"
}

expect_refusal "the rate has to be from 8000 to 768000" '' 48k mono -23 -1
expect_refusal "the layout has to be mono, stereo or 5.1" '' 48000 quad -23 -1
expect_refusal "the target and the ceiling have to be from -70 to 0" '' 48000 mono 23 -1
expect_refusal "the target and the ceiling have to be from -70 to 0" '' 48000 mono -23 none
expect_refusal "the target and the ceiling have to be from -70 to 0" '' 48000 mono 23 -1 31
expect_refusal "the reach has to be from 0 to 30" '' 48000 mono -23 -1 31
expect_refusal "the reach has to be from 0 to 30" '' 48000 mono -23 -1 far
expect_refusal "the notch has to be from 0.1 to 3" '' --notch x 8000 mono -23 -1
expect_refusal "the notch has to be from 0.1 to 3" '' --notch 0 8000 mono -23 -1 20
expect_refusal "the reach has to be from 0 to 30" '' --notch 0 8000 mono -23 -1 31
expect_refusal "the target and the ceiling have to be from -70 to 0" '' --notch 0 8000 mono 23 -1
expect_refusal "the input has a sample that isn't audio" '\377\377\377\377' 48000 mono -23 -1
expect_refusal "the input ends in the middle of a sample" '\0\0\0\0\0' 48000 mono -23 -1

expect_usage
expect_usage --notch 0.5

# A gain that couldn't be written mustn't look like a success.
status=0
playout 48000 mono -23 -1 < /dev/null >&- 2> "$out/refusal.txt" || status=$?
test $status = 1
echo "playout: the report couldn't be written" | diff - "$out/refusal.txt"
