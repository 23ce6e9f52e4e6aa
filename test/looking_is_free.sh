#!/bin/sh
# Checks that a settled region still costs no time when the game looks at every frame, or measures
# the whole panel. Only an optimized build leaves out a frame's copy, and a .stet script isn't run
# as one.
set -e
stet build test/settled_is_free.stet -o tmp/looking_is_free
for flag in --frames --measure; do
  tmp/looking_is_free $flag
done
