# Gravity for colliding galaxies

A library for an N-body simulator in C. It reads your stars where they lie, and builds a Barnes-Hut
tree in scratch space that you lend it. Time stepping and plotting stay with you.

- `gravity_accelerate` writes each star's acceleration and energy, and returns the total energy.
- `gravity_find_bound` strips each galaxy's escaping stars until none is left. It marks the stars
  that remain, and gives each remnant's mass, position and velocity.

## Try it

    stet build --lib c gravity.stet -o dist
    cc -O2 -Idist hosts/c/collide.c dist/libgravity.a -pthread -lm -o dist/collide
    dist/collide

That sends a light galaxy through a heavy one, with 10,000 stars:

    time    energy  distance  heavy holds  light holds
       0  -0.06152      10.2        1.000        0.250
       5  -0.06152       4.8        1.000        0.247
      10  -0.06151       2.4        1.000        0.172
      ...

## Call it

dist/gravity.h describes each type and failure. This program is compiled as collide.c is:

```c
#include <stdio.h>
#include "gravity.h"

int main(void) {
  // The Sun and the Earth, in meters and kilograms.
  enum { N = 2, CUBES = gravity_max_cubes_per_star * N };
  double xyz[3 * N] = {0, 0, 0, 1.496e11, 0, 0}, masses[N] = {1.989e30, 5.972e24}, zero = 0;

  // Each input is {{first number, how many numbers follow from there}, stride}.
  gravity_StridedF64 still = {{&zero, 1}, 0};
  gravity_Stars stars = {
      .count = N,
      .positions = {{{xyz, 3 * N}, 3}, {{xyz + 1, 3 * N - 1}, 3}, {{xyz + 2, 3 * N - 2}, 3}},
      .velocities = {still, still, still},
      .masses = {{masses, N}, 1},
  };
  gravity_Settings settings = {.gravitational_constant = 6.674e-11, .opening_angle = 0.5};

  gravity_Body bodies[N];  // These three are the scratch space.
  gravity_Pull pulls[N];
  gravity_Cube cubes[CUBES];
  gravity_Vector accelerations[N];
  gravity_Energy energies[N];

  gravity_EnergyOrProblem total = gravity_accelerate(
      &stars, &settings, (gravity_MutableBodySlice){bodies, N},
      (gravity_MutablePullSlice){pulls, N}, (gravity_MutableCubeSlice){cubes, CUBES},
      (gravity_MutableVectorSlice){accelerations, N}, (gravity_MutableEnergySlice){energies, N});
  if (total.kind == gravity_EnergyOrProblem_failed) return 1;

  printf("%.5f m/s^2\n", accelerations[1].x);  // -0.00593 m/s^2
}
```

- **A stride counts numbers, not bytes,** and 0 gives every star the same number. hosts/c/universe.h
  shows an array of structs, and a call of `gravity_find_bound`.
- **Scratch space** is a body, a pull and at most two cubes for each star, or 232 bytes. Galaxies
  use about 0.3 cubes a star, so you can lend fewer, and try again with more on `out_of_scratch`.
  `gravity_accelerate` touches at most 4 MB of the pulls.
- **Leave 180,224 bytes of stack for a call,** which gravity.h names `gravity_stet_stack`. The
  library's own frames take about 64 KB of that. Nothing checks it, and too little can crash.
- **Scratch arrays and outputs mustn't overlap** each other or an input. That aborts the program.
- **Kinetic energy comes from the velocities that you pass,** so read it when they're in step with
  the positions.
- **A call uses every core,** and gives the same answers on any number. After
  `gravity_limit_threads(1)` it starts no threads.

## Speed

slow/bench.sh times hosts/c/bench.c, which has two galaxies of 500,000 stars, a softening of 0.05
and an opening angle of 0.5. The mean error is then 0.07%. On four cores with AVX-512:

| | Before tuning | Now |
|-|-|-|
| 20 steps of `gravity_accelerate` | 27.1 s | 17.0 s |
| `gravity_find_bound`, with a third of the light galaxy lost | 7.7 s | 1.0 s |
| with a core of a tenth left | 5.0 s | 1.4 s |
| when it has just dissolved | 33.1 s | 5.8 s |
| Peak memory, of which the simulator's own arrays are 100 MB | 192 MB | 179 MB |

The answers are the same to the last bit. With AVX2 a step takes 1.7 s, and took 2.3 s. A call on
under a hundred stars takes up to 2 microseconds longer than it did.

- **A step** is three quarters arithmetic, near the processor's peak rate. Sixteen groups of sixteen
  stars share each walk of the tree (src/team.stet).
- **Stripping** bounds each star's potential cheaply, and finds it only for the stars that may
  escape (src/shortcut.stet). That needs a softening above 0. With none, each round costs as much as
  a step.

## How the core is found

If stripping leaves a galaxy with half of its mass or less, the library picks the star that would
hold the most of its neighbors if it had a quarter of the galaxy's mass, then a sixteenth, and so on,
and strips just the stars near each pick that move like it. It reports the heaviest group that holds
itself, and stops below a quarter of that group's mass, or of an average star's.

- **Of clumps of like mass you get one,** which may not be the heaviest, and may change from one
  time step to the next. Clumps that move alike count as one group, if none of their stars escapes.
- **It can miss** a core that's barely bound, is lighter than an average star, or is made mostly of
  tight pairs.

## What's proved

These are about calls that return. That every call does is only tested.

- The tree keeps every star, and its links pass each star once. That each cut shares out its cube's
  stars is checked as the tree is built. That a cube has its stars' mass and center is only tested.
- A call that fails, for any reason, leaves its outputs untouched.
- With a body, a pull and two cubes for each star, scratch space never runs out, even if the stars
  share one position.
- When `gravity_accelerate` succeeds, the total energy is finite. That holds because it's checked on
  every call.

## What's only tested

The first four were proved before the library was tuned, and have yet to be proved again.

- A walk adds each other star to a star's pull exactly once, alone or as part of one cube. No star
  pulls on itself, and a cube that a star was sorted into is always opened for it.
- Stripping a galaxy and searching for its core only reorder its stars, so none is lost or repeated
  between guesses.
- Both calls end, and neither panics, whatever numbers are in the inputs or the scratch space. C
  has to pass true array sizes.
- Every star gets a finite acceleration and energy. They're checked on every call, before they're
  written.
- The tree, the pulls, each round of stripping and each guess at a core are compared with plain
  versions, most of which are in src/plain.tests, and have to match exactly.
- The values of the accelerations and energies, and that each goes to the right star, are compared
  with direct sums.
- That the bound stars hold each other is checked with direct sums too. Which stars they are is
  compared with removing one at a time, on a few clusters.
- That the core is found is tested on drawn cores among seven kinds of lost stars. That a galaxy
  that's mostly whole holds just what stripping leaves is tested on drawn galaxies.
- That remnants are finite is checked on every call, and tested.
- test/hosts.sh runs the demo and hosts/c/tests.c, which has a million stars, a million at one
  position, a core among a million, and several callers at once on small stacks. It also checks a
  tenth of the benchmark against the answers from before the tuning.
