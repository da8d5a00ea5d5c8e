#!/bin/sh
# Runs the C tests, with a million stars in the two galaxies that are given one number.
set -eu

stet build --lib c gravity.stet -o dist
cc -O2 -Idist hosts/c/tests.c dist/libgravity.a -pthread -lm -o dist/tests
dist/tests 1000000
