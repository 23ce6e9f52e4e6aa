#!/bin/sh
# Tests run vector code a lane at a time. This runs the instructions themselves, in an optimized
# build with the versions for AVX-512, and in one without.
set -e
for flag in "" --no-avx512; do
  stet build bench/study/answers.stet $flag -o tmp/study_answers
  tmp/study_answers
done
