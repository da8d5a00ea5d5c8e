# Gravity for colliding galaxies

A library for an N-body simulator in C. It reads your stars where they lie, and builds a Barnes-Hut
tree in scratch space that you lend it. Time stepping and plotting stay with you.

- `gravity_accelerate` writes each star's acceleration and energy, and returns the total energy.
- `gravity_find_bound` strips each galaxy's escaping stars until none is left. It marks the stars
  that remain, and gives each remnant's mass, position and velocity.

## Try it

    stet build --lib c gravity.stet -o dist
    cc -O2 -Idist hosts/c/collide.c dist/libgravity.a -pthread -lm -o dist/collide
    dist/collide

That sends a light galaxy through a heavy one, with 10,000 stars:

    time    energy  distance  heavy holds  light holds
       0  -0.06152      10.2        1.000        0.250
       5  -0.06152       4.8        1.000        0.247
      10  -0.06151       2.4        1.000        0.172
      ...

## Call it

dist/gravity.h describes each type and failure. This program is compiled as collide.c is:

```c
#include <stdio.h>
#include "gravity.h"

int main(void) {
  // The Sun and the Earth, in meters and kilograms.
  enum { N = 2, CUBES = gravity_max_cubes_per_star * N };
  double xyz[3 * N] = {0, 0, 0, 1.496e11, 0, 0}, masses[N] = {1.989e30, 5.972e24}, zero = 0;

  // Each input is {{first number, how many numbers follow from there}, stride}.
  gravity_StridedF64 still = {{&zero, 1}, 0};
  gravity_Stars stars = {
      .count = N,
      .positions = {{{xyz, 3 * N}, 3}, {{xyz + 1, 3 * N - 1}, 3}, {{xyz + 2, 3 * N - 2}, 3}},
      .velocities = {still, still, still},
      .masses = {{masses, N}, 1},
  };
  gravity_Settings settings = {.gravitational_constant = 6.674e-11, .opening_angle = 0.5};

  gravity_Body bodies[N];  // These three are the scratch space.
  gravity_Pull pulls[N];
  gravity_Cube cubes[CUBES];
  gravity_Vector accelerations[N];
  gravity_Energy energies[N];

  gravity_EnergyOrProblem total = gravity_accelerate(
      &stars, &settings, (gravity_MutableBodySlice){bodies, N},
      (gravity_MutablePullSlice){pulls, N}, (gravity_MutableCubeSlice){cubes, CUBES},
      (gravity_MutableVectorSlice){accelerations, N}, (gravity_MutableEnergySlice){energies, N});
  if (total.kind == gravity_EnergyOrProblem_failed) return 1;

  printf("%.5f m/s^2\n", accelerations[1].x);  // -0.00593 m/s^2
}
```

- **A stride counts numbers, not bytes,** and 0 gives every star the same number. hosts/c/universe.h
  shows an array of structs, and a call of `gravity_find_bound`.
- **Scratch space** is a body, a pull and at most two cubes for each star, or 216 bytes. Galaxies
  use about 0.3 cubes a star, so you can lend fewer, and try again with more on `out_of_scratch`.
- **Scratch arrays and outputs mustn't overlap** each other or an input. That aborts the program.
- **Kinetic energy comes from the velocities that you pass,** so read it when they're in step with
  the positions.
- **A call uses every core,** and gives the same answers on any number. After
  `gravity_limit_threads(1)` it starts no threads.

On four cores with AVX-512, at an opening angle of 0.5, accelerating a million stars takes about
1.3 s (2.1 s with AVX2), with a mean error of 0.07%. Each round of stripping costs about as much.
Galaxies of that size that lost 1% of their stars took 11 s, and nearly dissolving ones 41 s.
Finding a core among a million stars took 2 to 9 s, and 70 s in a galaxy that had only just
dissolved, where many guesses come close to holding.

## How the core is found

If stripping leaves a galaxy with half of its mass or less, the library picks the star that would
hold the most of its neighbors if it had a quarter of the galaxy's mass, then a sixteenth, and so on,
and strips just the stars near each pick that move like it. It reports the heaviest group that holds
itself, and stops below a quarter of that group's mass, or of an average star's.

- **Of clumps of like mass you get one,** which may not be the heaviest, and may change from one
  time step to the next. Clumps that move alike count as one group, if none of their stars escapes.
- **It can miss** a core that's barely bound, is lighter than an average star, or is made mostly of
  tight pairs.

## What's proved

- The tree keeps every star, and a walk adds each other star to a star's pull exactly once, alone
  or as part of one cube. That a cube has its stars' mass and center is only tested.
- Stripping a galaxy and searching for its core only reorder its stars, so none is lost or repeated
  between guesses.
- No star pulls on itself, and a cube that a star was sorted into is always opened for it.
- A call that fails, for any reason, leaves its outputs untouched.
- With a body, a pull and two cubes for each star, scratch space never runs out, even if the stars
  share one position.
- Both calls end, and neither panics, whatever numbers are in the inputs or the scratch space. C
  has to pass true array sizes.
- When `gravity_accelerate` succeeds, every star has a finite acceleration and energy. That holds
  because they're checked on every call.

## What's only tested

- The values of the accelerations and energies, and that each goes to the right star, are compared
  with direct sums.
- That the bound stars hold each other is checked with direct sums too. Which stars they are is
  compared with removing one at a time, on a few clusters.
- That the core is found is tested on drawn cores among seven kinds of lost stars. That a galaxy
  that's mostly whole holds just what stripping leaves is tested on drawn galaxies.
- That remnants are finite is checked on every call, and tested.
- test/hosts.sh runs the demo and hosts/c/tests.c, which has a million stars, a million at one
  position, a core among a million, and several callers at once.
