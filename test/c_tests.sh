#!/bin/sh
# Runs the C tests against the built library.
set -eu
. hosts/c/build.sh
build test_meter test_quiet_speech test_ride test_limits

# An argument that fails its type's test aborts the daemon before the library's own code runs, where
# `must not panic` can't see it. So no export may have such a test. The header lists any that do.
if grep 'may stop: .*entry point' "$out/loudness.h"; then exit 1; fi

"$out/test_meter"
"$out/test_quiet_speech"
"$out/test_ride"
"$out/test_limits"
