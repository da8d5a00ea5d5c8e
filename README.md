# Gravity for colliding galaxies

A library for an N-body simulator in C. It reads your stars where they lie, and builds a Barnes-Hut
tree in scratch space that you lend it. Time stepping and plotting stay with you.

- `gravity_accelerate` writes each star's acceleration and energy, and returns the total energy.
- `gravity_find_bound` strips each galaxy's escaping stars and clumps until none is left. It marks
  the stars that remain, and gives each remnant's mass, position and velocity.
- `gravity_take_census` says which galaxies survive, have dissolved or have merged. It gives each
  star's holder, whatever its home, and its binding energy.

## Try it

    stet build --lib c gravity.stet -o dist
    cc -O2 -Idist hosts/c/collide.c dist/libgravity.a -pthread -lm -o dist/collide
    dist/collide

That sends a light galaxy through a heavy one, with 10,000 stars:

    time    energy  distance  heavy holds  light holds
       0  -0.06152      10.2        1.000        0.250
       5  -0.06152       4.8        1.000        0.247
      10  -0.06151       2.4        1.000        0.172
      ...

    closing census
    galaxy 0 survives, with 5000 stars of mass 0.999, of which 0.000 has another home
    galaxy 1 survives, with 3488 stars of mass 0.174, of which 0.000 has another home
    1512 stars are free

## Call it

dist/gravity.h describes each type and failure. This program is compiled as collide.c is:

```c
#include <stdio.h>
#include "gravity.h"

int main(void) {
  // The Sun and the Earth, in meters and kilograms.
  enum { N = 2, CUBES = gravity_max_cubes_per_star * N };
  double xyz[3 * N] = {0, 0, 0, 1.496e11, 0, 0}, masses[N] = {1.989e30, 5.972e24}, zero = 0;

  // Each input is {{first number, how many numbers follow from there}, stride}.
  gravity_StridedF64 still = {{&zero, 1}, 0};
  gravity_Stars stars = {
      .count = N,
      .positions = {{{xyz, 3 * N}, 3}, {{xyz + 1, 3 * N - 1}, 3}, {{xyz + 2, 3 * N - 2}, 3}},
      .velocities = {still, still, still},
      .masses = {{masses, N}, 1},
  };
  gravity_Settings settings = {.gravitational_constant = 6.674e-11, .opening_angle = 0.5};

  gravity_Body bodies[N];  // These three are the scratch space.
  gravity_Pull pulls[N];
  gravity_Cube cubes[CUBES];
  gravity_Vector accelerations[N];
  gravity_Energy energies[N];

  gravity_EnergyOrProblem total = gravity_accelerate(
      &stars, &settings, (gravity_MutableBodySlice){bodies, N},
      (gravity_MutablePullSlice){pulls, N}, (gravity_MutableCubeSlice){cubes, CUBES},
      (gravity_MutableVectorSlice){accelerations, N}, (gravity_MutableEnergySlice){energies, N});
  if (total.kind == gravity_EnergyOrProblem_failed) return 1;

  printf("%.5f m/s^2\n", accelerations[1].x);  // -0.00593 m/s^2
}
```

- **A stride counts numbers, not bytes,** and 0 gives every star the same number. hosts/c/universe.h
  shows an array of structs, and a call of `gravity_find_bound`.
- **Scratch space** is a body, a pull and at most two cubes for each star, or 232 bytes. Galaxies
  use about 0.3 cubes a star, so you can lend fewer, and try again with more on `out_of_scratch`.
  `gravity_accelerate` touches at most 4 MB of the pulls.
- **Leave 188,416 bytes of stack for a call,** which gravity.h names `gravity_stet_stack`. The
  library's own frames take about 67 KB of that. Nothing checks it, and too little can crash.
- **Scratch arrays and outputs mustn't overlap** each other or an input. That aborts the program.
- **Kinetic energy comes from the velocities that you pass,** so read it when they're in step with
  the positions.
- **A call uses every core,** and gives the same answers on any number. After
  `gravity_limit_threads(1)` it starts no threads.

## Take a census

Add this to the end of that program's `main`:

```c
  // The Earth becomes a tracer with a galaxy of its own, which has no mass and so has dissolved.
  enum { GALAXIES = 2, LEAST_SIZE = 1 };
  masses[1] = 0;
  int32_t numbers[N] = {0, 1};
  gravity_StridedI32 homes = {{numbers, N}, 1};

  // The Sun is galaxy 0's nucleus, and galaxy 1 has none. To name none at all, pass {NULL, 0}.
  int64_t indexes[GALAXIES] = {0, gravity_no_star};
  gravity_IntSlice nuclei = {indexes, GALAXIES};

  int32_t holders[N];  // These two are more scratch space.
  gravity_Profile profiles[GALAXIES];
  gravity_Membership memberships[N];
  gravity_Fate fates[GALAXIES];

  gravity_NothingOrProblem outcome = gravity_take_census(
      &stars, &homes, nuclei, &settings, LEAST_SIZE, (gravity_MutableBodySlice){bodies, N},
      (gravity_MutablePullSlice){pulls, N}, (gravity_MutableCubeSlice){cubes, CUBES},
      (gravity_MutableI32Slice){holders, N}, (gravity_MutableProfileSlice){profiles, GALAXIES},
      (gravity_MutableMembershipSlice){memberships, N},
      (gravity_MutableFateSlice){fates, GALAXIES});
  if (outcome.kind == gravity_NothingOrProblem_failed) return 1;

  gravity_Membership earth = memberships[1];
  printf("held by %d, with %.3g J/kg\n", (int)earth.holder, earth.energy);  // 0, with -8.87e+08
```

It takes stripping's inputs, any nuclei, and a least size from 1 up. Its extra scratch space is 4
bytes for each star and 160 for each galaxy.

1. A galaxy has **dissolved** if its remnant has fewer stars with mass than the least size.
2. Any other remnant's **center** is its galaxy's nucleus, if that's in the remnant. Otherwise it's
   its deepest star with mass, or in a tie the lowest index. Its **radius** takes in half of its
   mass from there. Its **spread** is its mass's root mean square speed, relative to its velocity.
3. From heaviest to lightest, each has **merged** into the first survivor so far whose center is
   within the smaller radius of its own, and whose velocity is within half of the smaller spread.
   Otherwise it **survives**, and holds its remnant. Every other star is loose.
4. A star's **energy** toward a survivor is its kinetic energy relative to that remnant, plus the
   potential of the survivor's other **pulling stars**, per unit mass. At first those are the
   remnant's.
5. In each round, every loose star is captured by the survivor toward which its energy is lowest, if
   that's 0 or less. If it's within five radii of that center, it pulls from the next round on.
   Rounds go on until one captures nothing, not even a pair of nuclei, as below.

"Within" includes the edge, and the lower number wins a tie between galaxies.

- **A star's membership** has its `holder` and its `energy` toward that after the last round. A free
  star's holder is −1, and its energy is its lowest toward any survivor, or 0 if there are none.
- **A galaxy's fate** has its `status`, and `merged_into`, which is −1 unless it has merged. A
  survivor also has its `center`, `radius` and `velocity`, and in `held` its stars' number, their
  mass, and the `foreign_mass` that has another home. `center_star` is the index of the star at a
  survivor's center, and −1 for any other galaxy.
- **A census starts from stripping's remnants,** so the limits below apply to it too.
- **With little softening, a tight pair can be the deepest place** in a remnant, however far out it
  is. With no nucleus, the center is then there, which widens the radius and can hide a merger.

### Name a nucleus

`nuclei` is empty, or has a number for each galaxy: the index of its nucleus, or −1 for none. A
nucleus is any star whose home is that galaxy, and may be a tracer. Any other number is
`bad_settings`, even for a galaxy that has dissolved, and too few are `bad_layout`.

- **Only a star that stays in the middle, such as a black hole, makes a good nucleus.** If a galaxy
  has none, give −1, and each census finds its center afresh.
- **An ordinary star can hide a merger.** It orbits away from the middle, even if it was once the
  deepest, and takes the center with it. The radius is then too wide, and two galaxies that have
  merged can be reported as two survivors, which split the stars between them. So don't name one
  census's `center_star` in a later one.
- **A nucleus that was stripped isn't the center.** Its galaxy is centered as if it had none, and
  `center_star` says so. The nucleus is loose, and its own galaxy has no first claim on it.
- **The nucleus of a galaxy that has dissolved or merged is loose,** like its other stars. Naming
  one never changes which galaxies have dissolved.

### Name both black holes of a pair

Two black holes in a tight orbit are each too fast to be captured alone. **A pair has to be named
to be held in this way,** with each as the nucleus of some galaxy. Their homes don't matter.

When a round captures nothing, a survivor captures two loose nuclei together, if both have mass and
each of them:

- is within five radii of its center,
- would have an energy of 0 or less toward it, if it moved at the pair's mass-weighted mean
  velocity,
- and has an energy of 0 or less at its own velocity, once the other's potential is added.

Both then pull, and the rounds go on. **Where several pairs or survivors qualify,** the loose nuclei
are taken in order of x, and then of index. Each goes with the next one that's left with which it
qualifies, to the lowest-numbered survivor that can capture them.

## Speed

slow/bench.sh times hosts/c/bench.c, which has two galaxies of 500,000 stars, a softening of 0.05
and an opening angle of 0.5. The mean error is then 0.07%. On four cores with AVX-512:

| | Before tuning | Now |
|-|-|-|
| 20 steps of `gravity_accelerate` | 27.1 s | 17.0 s |
| `gravity_find_bound`, with a third of the light galaxy lost | 7.7 s | 1.0 s |
| with a core of a tenth left | 5.0 s | 1.4 s |
| when it has just dissolved | 33.1 s | 5.8 s |
| Peak memory, of which the simulator's own arrays are 100 MB | 192 MB | 179 MB |

The answers are the same to the last bit. With AVX2 a step takes 1.7 s, and took 2.3 s. A call on
under a hundred stars takes up to 2 microseconds longer than it did.

- **A step** is three quarters arithmetic, near the processor's peak rate. Sixteen groups of sixteen
  stars share each walk of the tree (src/team.stet).
- **Stripping** bounds each star's potential cheaply, and finds it only for the stars that may
  escape (src/shortcut.stet). That needs a softening above 0. With none, each round costs as much as
  a step. A galaxy whose stars are all on the edge of escape takes many rounds: a million in a ball
  that expands at just its escape speed take a minute and a half.
- **Looking for clumps** came after those timings. It adds up to a fifth to the benchmark's
  stripping, and up to a millisecond to a small galaxy. If one has left, every star walks the tree
  again: a million stars in two parting galaxies take 15 to 25 s, or about ten steps' time.
- **A census of a million stars in two merged galaxies takes 4 to 5 s,** of which stripping is 3.
  With no softening it takes 20 s, and for two whole galaxies 1.3 s. Each round builds its trees
  again, and judges every loose star against every survivor. So a core that slowly takes in half of
  900,000 hot stars takes 10 s, and a million stars in 10,000 galaxies that have each lost a fifth
  take 7 s. Looking for mergers compares every pair of survivors.
- **A nucleus spares its galaxy one walk of the tree,** so those two merged galaxies take under 4 s.
  If off-center nuclei keep them from merging, they compete for loose stars, and take 20 to 25 s.
- **Capturing a pair of nuclei costs one more round,** however many pairs there are: 50,000 in one
  galaxy take under a second. Each loose nucleus is tried with those that are near it along x.

## When a clump has left

A clump's own gravity holds its stars at any speed, so it's also judged as one mass. **It has left
if it moves at over 1.2 times its escape speed,** whether it's far or near. Its stars then go, apart
from those that the rest clearly hold and that it doesn't grip tightly. The galaxy takes back any
stars that it only lost because the clump had dragged its mean velocity.

- **A clump** is the stars within some distance of one star, if they keep together and pull on that
  star harder than the rest do. A tight pair is one. Two galaxies that overlap aren't two clumps,
  and nor is half of a binary or an arc of a ring, whose speed the stars just beyond it make up for.
- **Parts keep together** unless the lighter has left their center of mass. For like parts, that
  takes 1.7 times their escape speed.
- **Its escape speed** is √(2G(M + m) / d), for the two masses and the distance between their
  centers. The rest's real potential is used instead where that's deeper, as beside a satellite, and
  in their midst, where it's less than half as deep.
- **The limits.** A light clump in the very middle of a galaxy is only noticed if one of its stars
  is above √(2GM / d). A slow pair can stay behind from a wide clump that has left, and a few of its
  stars can hold each other just above their escape speed. In drawn clumps, half of them at just 1.5
  times their escape speed, about 1 in 300 kept a star with a tenth too much kinetic energy.

## How the core is found

The library searches for a core if stripping leaves a galaxy with half of its mass or less, or drops
a star that the rest clearly hold. It picks the star that would hold the most of its neighbors if it
had a quarter of the galaxy's mass, then a sixteenth, and so on, and strips just the stars near each
pick that move like it. It reports the heaviest group that holds itself, and stops below a quarter
of that group's mass, or of an average star's. That group then takes back the other stars and clumps
that it holds, if it has over a quarter of the mass or clearly holds a dropped star. A star with
most of the mass needs no search, since it's the galaxy.

If the search ends with half of the mass or less, and lost stars drag the mean velocity, a whole
galaxy may be hidden. So all the stars around the group are stripped, however they move. If plain
stripping left something like that group, so are all those outside it. Either is reported if it has
most of the mass.

- **Of clumps of like mass you get one,** which may not be the heaviest, and may change from one
  time step to the next. Clumps that aren't parting can count as one group.
- **It can miss** a core that's barely bound, is lighter than some of the lost stars, has nearly all
  of its mass in one star, or is made mostly of tight pairs. It may also leave out the outlying
  pairs of a core that has under a quarter of the mass.
- **A fast, heavy star can still cost a galaxy a bound clump,** if it's passing through that clump,
  or if the clump is a wide pair and the galaxy is too cold to lose any other star to it.
- **Heavy clumps that have left can still cost a galaxy its stars,** on rare inputs. Of 120,000
  drawn galaxies with one to three, 16 lost over a tenth. Ten were ruled by a softened binary, and
  most of the others were thin rings.

## What's proved

These are proved for any numbers in the inputs and scratch space. C has to pass true array sizes
that don't overlap, and leave enough stack.

Of all three calls:

- Each call ends, and none panics.
- A call that fails, for any reason, leaves its outputs untouched.
- With a body, a pull and two cubes for each star, scratch space never runs out, even if the stars
  share one position. A census also needs a holder for each star and a profile for each galaxy.
- Every acceleration, energy, remnant and fate is finite. That's checked on every call, before
  anything is written.

When `gravity_accelerate` succeeds:

- Each star's outputs are its own kinetic energy and the pull on it.
- Each other star counts exactly once in that pull, alone or as part of one cube. No star pulls on
  itself, and a cube that it was sorted into never counts as one mass for it.
- A cube that counts as one mass has its stars' mass and center of mass, apart from rounding.

When `gravity_find_bound` succeeds:

- Each remnant has the number, mass, center and velocity of just its own galaxy's marked stars, each
  counted once. It's all 0 if none of those has mass.
- **If a remnant has under 256 stars, or the softening is 0,** its stars hold each other. Seen from
  their center of mass, none has an energy above 0, in a potential that's summed as above from those
  stars alone. For any other remnant, that's only tested.

When `gravity_take_census` succeeds:

- Each star is free or has one holder, which survives. A survivor's totals count just the stars that
  it holds, once each.
- Any other galaxy has dissolved or has merged into a survivor. Its center, radius, velocity and
  totals are 0, and its `center_star` is −1.
- Each nucleus is one of its galaxy's stars. A census refuses any other, and too few nuclei.
- A survivor's center is the position of its `center_star`. That's one of its own galaxy's stars.
- A free star's reported energy is above 0, or is 0 if no galaxy survives. A held star's is never
  above 0, because the call reports 0 in place of anything higher.

Of the steps inside:

- Building the tree, sorting by galaxy, stripping, searching for a core and judging clumps only
  reorder the stars, so none is lost or repeated.
- Each potential that stripping's shortcut finds counts every other star once, as a pull does.
- A census centers each remnant on a star that stripping left in it, and on its nucleus if that's
  one of them.
- In each round of a census, a survivor's tree has its own pulling stars and no others. A star
  outside that tree feels each of them exactly once, alone or as part of one cube.

Two gaps run through these rules.

- **To the proofs, a cube is any group of stars,** however wide or near. So they show that each star
  is counted once, but not that a pull is accurate. The same goes for the potential in which a
  remnant's stars hold each other.
- **A census's answers are proved to agree with each other, but not to be right.** Which galaxies
  survive, which stars pull, who holds a star or a nucleus, and all of an energy but its sign are
  only tested.

src/rules.stet says what a pull has to be, and src/proofs/ has most of the lemmas.

## What's only tested

REVIEWS.md has inputs that these tests miss, on which cold debris hides a core.

- **That a larger remnant's stars hold each other,** with a softening above 0. That rests on the
  shortcut's bounds never being deeper than the walk, and on its margins for rounding.
  - Its rounds are compared with the long way's on drawn galaxies of up to 3,200 stars, in up to
    four parts, at softenings from 0.00003 to 30.
  - Tracers are set a billionth above and below their escape speeds, and at them. Some are placed
    where a bound is nearly the whole potential. In C, 50,000 just above are among 200,000 stars.
  - Bound stars are checked by direct sums, in galaxies of up to 3,800 stars.
- **That valid stars get an answer.** The proofs would allow a call that refused them.
- **That the answers are accurate.** The proofs share the code's vector arithmetic and its formula
  for 1 over a square root, and bound neither the rounding nor a cube's error. So accelerations,
  energies and the system's totals are compared with direct sums.
- **That no star is stripped that should be held.** The proofs would allow every galaxy to be
  reported as gone. Which stars remain is compared with removing one at a time, on a few clusters.
  Drawn galaxies that have lost fast stars, heavy or light, far or in the very middle, have to hold
  what they would without those.
- **That a clump which has left isn't bound, and a slower one is.** The proofs say nothing of
  clumps. Pairs, pairs of pairs, knots and spheres are drawn at 1.5 to 100 times their escape speed,
  and below it. Disks, rings and the stars around a binary have to stay whole beside a slow one,
  and hold what they would alone beside a fast one.
- That the core is found is tested on drawn cores among seven kinds of lost stars. That any other
  galaxy holds just what stripping leaves, unless a clump has left, is tested on drawn galaxies.
- **That a census follows its five rules.** The proofs would allow every galaxy to be reported as
  dissolved. Fates, holders and energies are compared with a plain version (tests/model.tests), on
  drawn encounters of up to six galaxies at an opening angle of 0, and on a chain of 150 rounds.
- **That a survivor holds the star at its center, and that nuclei don't change which galaxies have
  dissolved.** Drawn encounters have nuclei that stay, come back, change hands and go free. They're
  compared with the plain version, and checked by direct sums.
- **That a pair of nuclei is captured when it should be.** Drawn knots of two to four are compared
  with the plain version, and direct sums check that no survivor would hold a pair that's free.
- **That a held star is held by its holder's other stars alone, and that no survivor's pulling stars
  would hold a free one.** Both are checked by direct sums, to within the tree's error, at opening
  angles up to 0.7.
- **That a step is quick.** That rests on cubes not overlapping, which is tested down to stars that
  are a rounding error apart.
- The tree, the pulls, each round of stripping and each guess at a core are compared with plain
  versions, most of which are in src/plain.tests, and have to match exactly.
- test/hosts.sh runs the demo and hosts/c/tests.c, which has a million stars, a million at one
  position, a core among a million, a census of a million with nuclei and without, 50,000 pairs of
  nuclei, and several callers at once on small stacks. It also checks a tenth of the benchmark
  against the answers from before the tuning. slow/tests.sh also gives a million stars in two
  galaxies one number.
