#!/bin/sh
# Times the whole benchmark, and checks that it gives its known answers.
set -eu

stet build --lib c gravity.stet -o dist
cc -O2 -Idist hosts/c/bench.c dist/libgravity.a -pthread -lm -o dist/bench
dist/bench | tee dist/bench.txt
for answer in 'energy -0.125165105351' '500000 and 330987' '500000 and 51162' '500000 and 3'; do
  grep -q "$answer\$" dist/bench.txt
done
