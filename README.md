# Gravity for colliding galaxies

This is a library for a galaxy simulator that's written in C. It adds up the pull of every star on
every other by the Barnes-Hut method, which sorts the stars into nested cubes and treats a distant
cube as one mass. It reads your stars where they lie, and works in scratch space that you lend it.
Time stepping and plotting stay in your simulator.

It has three calls:

- `gravity_accelerate` writes each star's acceleration and energy, and returns the total energy.
- `gravity_find_bound` finds which of its own stars each galaxy still holds.
- `gravity_take_census` says which galaxies survive, and which of them holds each star.

## Find the accelerations

Save this program in the project's folder as earth.c. It finds the Sun's pull on the Earth.

```c
#include <stdio.h>
#include "gravity.h"

int main(void) {
  // The Sun and the Earth, in meters and kilograms.
  enum { N = 2, CUBES = gravity_max_cubes_per_star * N };
  double xyz[3 * N] = {0, 0, 0, 1.496e11, 0, 0}, masses[N] = {1.989e30, 5.972e24}, zero = 0;

  // Each input is {{first number, how many numbers follow from there}, stride}.
  gravity_StridedF64 still = {{&zero, 1}, 0};
  gravity_Stars stars = {
      .count = N,
      .positions = {{{xyz, 3 * N}, 3}, {{xyz + 1, 3 * N - 1}, 3}, {{xyz + 2, 3 * N - 2}, 3}},
      .velocities = {still, still, still},
      .masses = {{masses, N}, 1},
  };
  gravity_Settings settings = {.gravitational_constant = 6.674e-11, .opening_angle = 0.5};

  gravity_Body bodies[N];  // These three are the scratch space.
  gravity_Pull pulls[N];
  gravity_Cube cubes[CUBES];
  gravity_Vector accelerations[N];
  gravity_Energy energies[N];

  gravity_EnergyOrProblem total = gravity_accelerate(
      &stars, &settings, (gravity_MutableBodySlice){bodies, N},
      (gravity_MutablePullSlice){pulls, N}, (gravity_MutableCubeSlice){cubes, CUBES},
      (gravity_MutableVectorSlice){accelerations, N}, (gravity_MutableEnergySlice){energies, N});
  if (total.kind == gravity_EnergyOrProblem_failed) return 1;

  printf("%.5f m/s^2\n", accelerations[1].x);
}
```

Then build the library, compile the program and run it:

```sh
stet build --lib c gravity.stet -o dist
cc -O2 -Idist earth.c dist/libgravity.a -pthread -lm -o dist/earth
dist/earth
```

It prints this:

```text
-0.00593 m/s^2
```

dist/gravity.h describes each type and failure. For a whole simulator, compile hosts/c/collide.c in
the same way. It sends a light galaxy through a heavy one, and its hosts/c/universe.h shows how to
make all three calls on an array of structs.

- **A stride counts numbers, not bytes,** and a stride of 0 gives every star the same number.
- **Scratch space** is a body, a pull and at most two cubes for each star, or 232 bytes. Galaxies
  use about 0.3 cubes a star, so you can lend fewer, and try again with more on `out_of_scratch`. A
  census needs 4 more bytes for each star, and 160 for each galaxy.
- **Leave 188,416 bytes of stack for a call.** The library's own frames take about 67 KB of that.
  Nothing checks it, and too little can crash.
- **Scratch arrays and outputs mustn't overlap** each other or an input. That aborts the program.
- **Kinetic energy comes from the velocities that you pass,** so read it when they're in step with
  the positions.
- **A call uses every core,** and gives the same answers on any number of them. After
  `gravity_limit_threads(1)` it starts no threads.

## Find what each galaxy holds

Give `gravity_find_bound` each star's **home**, which is the number of the galaxy that it began in.
The call **strips** each galaxy, which means dropping its escaping stars until none is left. A clump
of stars that hold each other is dropped too, if it moves at over 1.2 times its escape speed. The
stars that remain are the galaxy's **remnant**. The call marks them, and gives their mass, position
and velocity.

### How the core is found

Stripping judges each star by the mean velocity of those that remain, so lost stars can mislead it.
These steps follow it, and src/core.stet gives them the same numbers:

1. A galaxy is **mostly whole** if stripping leaves it more than half of its mass, and drops no star
   that the rest clearly hold. It keeps that answer, less any clumps that have left, so long as it
   still has more than half.
2. Otherwise, a star that has most of the mass is the galaxy, along with the stars that it holds.
3. Any other galaxy is searched for its core. The library guesses at a few places, strips just the
   stars near each that move alike, and keeps the heaviest group that holds itself.
4. A core with half of the mass or less may only be a clump that has left. If that seems likely, the
   other stars are stripped by themselves, and a heavier group among them can take its place.

## Take a census

`gravity_take_census` takes the same stars and homes, any nuclei, and a least size from 1 up. It
starts from the remnants, and follows five rules:

1. A galaxy has **dissolved** if its remnant has fewer stars with mass than the least size.
2. Any other remnant's **center** is its galaxy's nucleus, if that's in the remnant, and otherwise
   its deepest star with mass. Its **radius** takes in half of its mass from there. Its **spread**
   is its mass's root mean square speed, relative to its velocity.
3. From heaviest to lightest, each has **merged** into the first survivor so far whose center is
   within the smaller radius of its own, and whose velocity is within half of the smaller spread.
   Otherwise it **survives**, and holds its remnant. Every other star is loose.
4. A star's **energy** toward a survivor is its kinetic energy relative to that remnant, plus the
   potential of the survivor's other **pulling stars**, per unit mass. At first those are the
   remnant's.
5. In each round, every loose star is captured by the survivor toward which its energy is lowest, if
   that's 0 or less. If it's within five radii of that center, it pulls from the next round on. When
   no star is captured alone, two loose nuclei that orbit each other can be captured together. The
   rounds end with one that captures nothing.

Each star's membership then has its holder and its energy toward that. A free star's holder is −1,
and its energy is its lowest toward any survivor, or 0 if there are none. Each galaxy's fate has its
status, and a survivor's also has its center, radius and velocity, and the totals of its stars.

A **nucleus** is a star that stays in the middle of its galaxy, such as a black hole. To name some,
pass a number for each galaxy, which is the index of one of its own stars, or −1 for none. To name
none at all, pass `{NULL, 0}`.

## Limits

### Accuracy

- For spheres, the mean error in an acceleration is 0.07% at an opening angle of 0.5.
- A thin disk's mean error is about 1.4% at an opening angle of 0.5, and 3% at 0.7. Its pulls are
  nearly all too weak.

### Finding a core

- Of clumps of like mass you get one, which may not be the heaviest, and may change from one time
  step to the next. Clumps that aren't parting can count as one group.
- The search can miss a core that's barely bound, is lighter than some of the lost stars, has nearly
  all of its mass in one star, or is made mostly of tight pairs. It may also leave out the outlying
  pairs of a core that has under a quarter of the mass.
- Cold debris far away, in a ring or a tail, can hide a core, on rare inputs.
- A fast, heavy star can cost a galaxy a bound clump, if it's passing through that clump, or if the
  clump is a wide pair and the galaxy is too cold to lose any other star to it.
- Heavy clumps that have left can cost a galaxy its stars, on rare inputs. Of 120,000 drawn galaxies
  with one to three, 16 lost over a tenth. Most of those were thin rings, or were ruled by a
  softened binary.
- A heavy clump right at 1.2 times its escape speed can cost its galaxy a fifth of its stars.

### Dropping a clump

- A light clump in the very middle of a galaxy is only noticed if one of its stars is faster than
  √(2GM / d), for the galaxy's mass M and the distance d to its center.
- A slow pair can stay behind from a wide clump that has left, and a few of that clump's stars can
  hold each other just above their escape speed. In drawn clumps, half of them at just 1.5 times
  their escape speed, about 1 in 300 kept a star with a tenth too much kinetic energy.

### A census

The limits above apply to a census too, and it has these of its own:

- With little softening, a tight pair can be the deepest place in a remnant, however far out it is.
  With no nucleus, the center is then there, which widens the radius and can hide a merger.
- An ordinary star makes a bad nucleus, since it orbits away from the middle and takes the center
  with it. Two galaxies that have merged can then be reported as two survivors, which split the
  stars between them. So don't name one census's `center_star` in a later one.
- Two black holes in a tight orbit are each too fast to be captured alone. To have them captured as
  a pair, name each as the nucleus of some galaxy.
- A center star with half of its remnant's mass gives a radius of 0, so only a galaxy with the same
  center can merge with it.
- A very compact galaxy can merge, and then be nearly all free.

### Speed

These times are for a million stars, on four cores with AVX-512. The softening is 0.05 and the
opening angle is 0.5, unless a row says otherwise. slow/bench.sh gives the first four, and peaks at
179 MB, of which 100 MB is the simulator's own arrays.

| Call | Stars | Time |
|-|-|-|
| `gravity_accelerate` | Two galaxies in a close pass | 0.55 s |
| `gravity_find_bound` | The light one has lost a third of its stars | 0.8 s |
| | It has a core of a tenth left | 1.0 s |
| | It has just dissolved | 4 s |
| | Two parting galaxies have one home | 8.5 s |
| | A ball expands at just its escape speed | 16 s |
| `gravity_take_census` | Two whole galaxies | 1.2 s |
| | Two merged galaxies | 3.6 s |
| | The same, with a nucleus | 3 s |
| | The same, with no softening | 18 s |
| | The same, kept apart by off-center nuclei | 13 s |
| | A core slowly takes in some of 900,000 hot stars | 10 s |
| | 10,000 galaxies have each lost a fifth | 2.4 s |

- With only AVX2, `gravity_accelerate` takes about twice as long.
- With no softening, each round of stripping costs as much as a call of `gravity_accelerate`.
- A galaxy whose stars are all on the edge of escape takes many rounds, as that ball does.
- Looking for clumps can take a millisecond even in a small galaxy. If one has left, every star
  walks the tree again.
- A census's time grows about as the square of the number of survivors. Each round also builds its
  trees again, and judges every loose star against every survivor.
- Pairs of nuclei cost one more round, and 50,000 in one galaxy take under a second. But each loose
  nucleus is tried with those that are near it along x, so very many that share an x are slow.

## What's proved

These hold for any numbers in the inputs and scratch space, so long as C passes true array sizes
that don't overlap, and leaves enough stack.

For all three calls:

- Each call ends, and none panics.
- A call that fails, for any reason, leaves its outputs untouched.
- With a body, a pull and two cubes for each star, scratch space never runs out, even if the stars
  share one position. A census also needs a holder for each star and a profile for each galaxy.
- Every acceleration, energy, remnant and fate is finite. That's checked on every call, before
  anything is written.

When `gravity_accelerate` succeeds:

- Each star's outputs are its own kinetic energy and the pull on it.
- Each other star counts exactly once in that pull, alone or as part of one cube. No star pulls on
  itself, and a cube that it was sorted into never counts as one mass for it.
- A cube that counts as one mass has its stars' mass and center of mass, apart from rounding.

When `gravity_find_bound` succeeds:

- Each remnant has the number, mass, center and velocity of just its own galaxy's marked stars, each
  counted once. It's all 0 if none of those has mass.
- If a remnant has under 256 stars, or the softening is 0, its stars hold each other. Seen from
  their center of mass, none has an energy above 0 in the tree's potential of those stars alone.

When `gravity_take_census` succeeds:

- Each star is free or has one holder, which survives. A survivor's totals count just the stars that
  it holds, once each.
- Any other galaxy has dissolved or has merged into a survivor. Its center, radius, velocity and
  totals are 0, and its `center_star` is −1.
- Each nucleus is one of its galaxy's stars, and so is the star at each survivor's center.
- A free star's reported energy is above 0, or is 0 if no galaxy survives. A held star's is never
  above 0, because the call reports 0 in place of anything higher.

Some of the steps inside have proofs too:

- Building a tree, stripping, searching for a core and judging clumps never lose or repeat a star.
- Each potential that stripping's shortcut for large galaxies finds counts every other star once.
- The step that centers a remnant picks one of its stars, which is the nucleus if that's among them.
- In each round of a census, a survivor's tree has its own pulling stars and no others. A star
  outside that tree feels each of them exactly once, alone or as part of one cube.

## What's only tested

- **Valid stars get an answer.** The proofs would allow a call that refused them.
- **The answers are accurate.** To the proofs, a cube is any group of stars, however wide or near.
  They also share the code's arithmetic, and don't bound its rounding. So accelerations and energies
  are compared with direct sums, and bit for bit with a plain version of the tree.
- **A larger remnant's stars hold each other,** with a softening above 0. Stripping then takes its
  shortcut, which is compared with the long way and with direct sums, on drawn galaxies and on stars
  within a billionth of their escape speeds.
- **No star is stripped that should be held, and a core is found.** The proofs would allow every
  galaxy to be reported as gone. Drawn galaxies and cores have to hold what they would without their
  lost stars.
- **A clump that has left isn't bound, and a slower one is.** Clumps are drawn at 1.5 to 100 times
  their escape speed, and below it.
- **A census follows its five rules.** Its answers are proved to agree with each other, but not to
  be right. Which galaxies survive, who holds each star or pair, and the energies are compared with
  a plain version on drawn encounters. Direct sums check, to within the tree's error, that each held
  star is held and that no survivor would hold a free one. The draws also check that a survivor
  holds its center star, and that nuclei don't change which galaxies have dissolved.
- **A call is quick.** That rests on cubes not overlapping, which is tested down to stars that are a
  rounding error apart.
- **The built library works from C.** test/hosts.sh runs this page's example, the simulator, calls
  on a million stars, and several callers at once on small stacks.

`stet prove --thorough` checks the proofs, and `stet test --thorough --scripts` runs the tests.
NOTES.md has the finer rules, such as how ties are broken and what counts as a clump.
