#!/bin/sh
# Builds the library, and runs the C programs that call it.
set -eu

stet build --lib c gravity.stet -o dist

compile() {
  cc -O2 -Wall -Wextra -Werror -Idist "hosts/c/$1.c" dist/gravity_rt.c dist/libgravity.a \
    -pthread -lm -o "dist/$1"
}

compile tests
dist/tests

# The collision conserves energy, and costs the light galaxy far more of its mass than the heavy one.
compile collide
dist/collide > dist/collide.txt
cat dist/collide.txt
awk '
  NR == 2 { energy = $2 }
  NR >= 2 { if (($2 / energy - 1) ^ 2 > 0.002 ^ 2) drifted = 1; heavy = $4; light = $5 / 0.25 }
  END { exit !(NR == 8 && !drifted && heavy > 0.95 && 0.4 < light && light < 0.9) }
' dist/collide.txt
