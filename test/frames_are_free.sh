#!/bin/sh
# Checks that looking at a frame doesn't copy it. Only an optimized build leaves the copy out, and
# a .stet script isn't run as one.
set -e
stet build test/settled_is_free.stet -o tmp/frames_are_free
tmp/frames_are_free --frames
