#!/bin/sh
# Tests run vector code a lane at a time. This plays random games against the model on the
# instructions themselves, in an optimized build with the versions for AVX-512, and in one without.
set -e
for flag in "" --no-avx512; do
  stet build model/main.stet $flag -o tmp/optimized_games
  tmp/optimized_games
done
