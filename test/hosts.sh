#!/bin/sh
# Builds the library, and runs the C programs that call it.
set -eu

stet build --lib c gravity.stet -o dist

compile() {
  cc -O2 -Wall -Wextra -Werror -Idist "hosts/c/$1.c" dist/gravity_rt.c dist/libgravity.a \
    -pthread -lm -o "dist/$1"
}

# Everything that the library needs is in the caller's scratch space or on the stack.
if nm dist/libgravity.a 2> /dev/null | grep -q ' U gravity_stet_alloc$'; then exit 1; fi

# README.md asks for as much stack as the header does.
stack=$(sed -n 's/^#define gravity_stet_stack //p' dist/gravity.h)
tr -d , < README.md | grep -q "Leave $stack bytes of stack"

# README.md's example runs as it's shown. It gets a folder of its own, with the library built.
block() { sed -n "/^\`\`\`$1\$/,/^\`\`\`\$/p" README.md | sed '1d;$d'; }
mkdir -p dist/example/dist
cp dist/gravity.h dist/gravity_rt.h dist/libgravity.a dist/example/dist
block c > dist/example/earth.c
printed=$(block sh | grep -v '^stet build' | (cd dist/example && sh -e))
[ -n "$printed" ]
[ "$printed" = "$(block text)" ]

compile tests
dist/tests

# The collision conserves energy, and costs the light galaxy far more of its mass than the heavy one.
compile collide
dist/collide > dist/collide.txt
cat dist/collide.txt
sed '/^$/,$d' dist/collide.txt | awk '
  NR == 2 { energy = $2 }
  NR >= 2 { if (($2 / energy - 1) ^ 2 > 0.002 ^ 2) drifted = 1; heavy = $4; light = $5 / 0.25 }
  END { exit !(NR == 8 && !drifted && heavy > 0.95 && 0.4 < light && light < 0.9) }
'

# Both galaxies survive it, and the closing census accounts for every star.
awk '
  /^galaxy . survives/ { survivors++; held += $5 }
  /stars are free$/ { free = $1 }
  END { exit !(survivors == 2 && held + free == 10000 && 500 < free && free < 3000) }
' dist/collide.txt

# A tenth of the benchmark gives its known answers, and the same bytes on one core as on all.
compile bench
dist/bench 100000 dist/bench.bin | tee dist/bench.txt
for answer in 'energy -0.125992000873' '50000 and 32982' '50000 and 5170' '50000 and 10548'; do
  grep -q "$answer\$" dist/bench.txt
done
STET_CORES=1 dist/bench 100000 dist/bench-alone.bin > /dev/null
cmp dist/bench.bin dist/bench-alone.bin
