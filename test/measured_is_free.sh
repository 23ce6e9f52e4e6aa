#!/bin/sh
# Checks that a settled region costs no time when it's measured either.
set -e
stet build test/settled_is_free.stet -o tmp/measured_is_free
tmp/measured_is_free --measure
