# Reviews

Bugs 1, 3 and 4 are fixed, and their inputs are tests. So is the gap about an escaped nucleus, and
README.md no longer has the loop that kept the centers. Bug 2 and the other gaps stand.

## 2027-01-09, at bd80263

G is 1. A jack is as in TICKET.md. "The demo's core of K stars" is the even-numbered stars that
`place_galaxies` (hosts/c/universe.h) gives a universe of 2K: a Plummer sphere of mass 1.

### Bugs

**1. When two galaxies' black holes have formed a tight binary, both are reported as free, including
the survivor's nucleus.**

- Input: the heavy jack, star 7 of home 0 at (0.5, 0.005, 0) with velocity (7, 0, 0), and star 8 of
  home 1 at (0.5, −0.005, 0) with velocity (−7, 0, 0). Both have mass 1, and they're the nuclei. The
  softening is 0, the least size is 3, and the opening angle is 0 or 0.5.
- Right: galaxy 0 holds all 9 stars, and star 7's energy is −83.7442. The pair is at rest inside the
  jack, so nothing has escaped. The ticket says that a survivor holds its nucleus, and rule 14 makes
  an exception only where that would break rule 12. Here it wouldn't: star 7 would pull, star 8
  would be captured, and each would be held by galaxy 0's other stars.
- Seen: galaxy 0 survives, centered on star 7, and holds 7 stars. Stars 7 and 8 are free, each with
  energy +16.2558. If star 8's home is 0, both are held, with −83.7442.
- This is how a merger usually ends. Two merged Plummer spheres of mass 1, radius 1 and 10,000 stars
  each, with black holes of 0.01 in a circular orbit at their center and a softening of 0.0001, hold
  both at a separation of 0.002. At 0.001 or less both are free, which README.md explains as escape.

**2. Cold debris far away can cost a galaxy its whole core, against rule 8.** Both inputs have a
softening of 0.05, an opening angle of 0.5 and a least size of 32. Every star has home 0 and the
same mass. Each core is held whole when it's alone, and README.md's limits cover neither case.

- Input: the demo's core of 80 stars, and 2,400 more, 300 to 600 away. For i from 0, the velocity is
  0.6 (1 + i / 2400) (cos 13i, sin 13i, 0), in radians, and the position is 500 times that.
  - Right: the galaxy survives, with its 80 stars.
  - Seen: `gravity_find_bound` keeps just 21 of the 80, and no others. The census says **dissolved**.
- Input: the demo's core of 800 stars, and a tail of 4,000. For i from 0, x is 1000 + i / 8, the
  position is (x, 0, 0), and the velocity is (x / 200, 0, 0).
  - Right: the core, of mass 1. The heaviest piece of the tail that any call reported had 0.69.
  - Seen: none of the core is bound. The remnant is 226 stars of the tail, of mass 0.28, which isn't
    a clump "of like mass". The census centers the galaxy at x = 1254.8, and all 800 are free. If
    the core's deepest star (165) is named as the nucleus, it's free too, and the radius is 1255.
- These are rare. Among drawn Plummer cores with 2 to 20 times their mass in a cold tail, 27 of
  16,000 were passed over for a piece with under a third of their mass. With a cold, flat ring of
  debris, 2 of 16,000 kept under a third of their stars.

### Known gaps that could hurt, for the owner to decide

- **An escaped nucleus can merge galaxies that are 1,000 apart** (the open question in NOTES.md).
  Take the heavy jack, and a jack of home 1 with stars of mass 0.5 at rest at (1000, 0, 0). Its
  nucleus, of mass 0.1, is passing (0.5, 0, 0) at (−2, 0, 0). Galaxy 1 has then "merged", and galaxy
  0 holds all 15 stars. With −1 for that nucleus, both survive.
- **README.md's loop that keeps the centers can hide a merger.** It names an ordinary star for good,
  and that star orbits away from the middle. In one of four simulated mergers of equal galaxies, it
  gave two survivors in 6 of the 21 snapshots in which a census with no nuclei gave a merger.
- **A nucleus with half of its remnant's mass gives a radius of 0.** Nothing then merges with that
  galaxy unless the centers coincide. The heavy jack with a middle star of mass 6 doesn't merge with
  a lighter jack at rest 0.01 away, and with 5.9 it does. That follows the census's rules.
- **The search's limits are easy to meet.** Among five times its mass in fast lost stars, a core of
  100 tight pairs was missed in 93 of 100 draws. A core of mass 1 among ten lost stars of mass 2 was
  missed in 38 of 100. Nothing tells the caller, and naming a nucleus doesn't help the search.
- **A light, tight pair in the very middle stays bound at twice the escape speed.** It had mass
  0.002 and speed 3, and was 0.01 from the middle of a Plummer sphere of mass 1 and radius 1.
- **A very compact galaxy can merge and then be nearly all free.** One of mass 0.9 and radius 0.0012,
  at rest in the middle of one of mass 1 and radius 1, had 6 of its 5,000 stars captured. At a
  radius of 0.0037, all were.

### Tried, with nothing found

All of this was from C, against the built library.

- 20,000 drawn censuses of up to six galaxies, with nuclei, tracers and dirty scratch space, matched
  a separate model of the five rules that starts from `gravity_find_bound`'s remnants. Naming the
  centers that a census had found changed no holder.
- Three simulated encounters with black holes and softening, at 26 snapshots each.
- Galaxies built from a known answer: with satellites, binaries, a binary black hole of one home,
  disks, tracers, fast lost stars, and far clumps above and below their escape speeds.
- Units scaled by powers of two, one thread against four, too few cubes, a call after `fork`, no
  stars, bad nuclei, and README.md's sample.
- Times for 16 shapes of 100,000 stars, such as a pile, a line, a lattice and 50,000 one-star
  galaxies. None took over 4 s. Four of those at a million stars took 7 s at most, and README.md's
  slow expanding ball took 22 s.

## 2027-01-09, second review, at c0df861

The code is as it was for the review above, so its two bugs stand. G is 1, every star has home 0,
and angles are in radians. "The disk of K stars" has mass 1, radius 1 and equal stars. For i from 0,
with r = √((i + 0.5) / K) and t = 2.4 i, star i is at r (cos t, sin t, 0), and its velocity is
1.2 r (−sin t, cos t, 0).

### Bugs

**3. A far clump that's escaping can cost a whole, rotating galaxy a fifth of its stars, against
rule 10.** A census then gives the galaxy a false velocity, and has it capture that clump.

- Input: the disk of 1,000 stars, and then a jack that's shrunk to ±0.1, with stars of mass 0.01, at
  (80, −60, 0) with velocity (0.2, −0.15, 0). That's 1.7 times its escape speed. The softening is
  0.05, the opening angle is 0.5 or 0.7, and the least size is 3.
- Right: all 1,000 are bound, and the jack is free. The remnant has mass 1 and radius 0.7071, and is
  at rest to within 0.001. That's the answer without the jack, where no star's energy is above
  −0.49. It's also the answer at an opening angle of 0, or with the jack leaving the opposite way.
- Seen: `gravity_find_bound` keeps **817**, with velocity (0.1333, −0.1366, 0). It drops star 380,
  whose energy toward those 817 is −0.7166. The census reports that velocity and a radius of 0.6366,
  and holds **all 1,007**, so the jack is reported as part of the galaxy, against rule 9.
- The jack's speed can be anything from 0.22 to 0.34. Among drawn rotating rings and uniform disks
  of 100 to 3,000 stars, each with one far clump that's escaping, 25 of 8,000 lost 3% to 27% of
  their stars. Spheres and exponential disks lost a few in 7 of 16,000, and always under 1%.

**4. Stars in orbit around a binary are stripped when the galaxy has a far, bound companion.**

- Input: stars of mass 0.5 at (±0.03125, 0, 0) with velocities (0, ±2, 0), which is a circular
  orbit. Star 2 is a tracer at (0.25, 0, 0) with velocity (0, 2, 0), circling them both. Then comes
  a jack with stars of mass 0.1, at rest at (100, 0, 0). The softening is 0, and the opening angle
  is 0 or 0.5.
- Right: all 10 are bound. Star 2's energy is −2.0705, so it has half of the kinetic energy that it
  needs to escape. Every energy is below 0 and no clump is leaving, so nothing should be stripped.
  Without the jack, it's bound.
- Seen: `gravity_find_bound` keeps the binary and the jack, and **strips star 2**. A census takes it
  back.
- With 1,000 tracers on circular orbits, at r = 0.25 + i / 1000 and t = 2.4 i, 74 are stripped. A
  softening of 0.01, or a mass of 0.00001 for each, does much the same. I only saw this where the
  binary has most of the nearby mass, and never for one in the middle of a Plummer sphere.

### Known gaps that could hurt, for the owner to decide

- **A thin disk's pulls are far less accurate than README.md's one figure, 0.07%, suggests.** On the
  disk of 100,000 stars, with the benchmark's softening and opening angle, the mean error is 1.4%.
  It's nearly all one way: the pull is 1.3% too weak. At 0.7, which gravity.h calls usual, the mean
  error is 2.9%, and at 0.3 it's 0.5%.
- **A census of very many survivors is slow.** A million stars in 100,000 galaxies that have each
  lost a fifth took 37 s, where stripping them took 0.7 s.

### Tried, with nothing else found

All of this was from C, against the built library.

- About 500,000 drawn galaxies with far or near companions, escaping or bound, in twelve shapes such
  as disks, lines, piles, pairs and a point mass with tracers. I traced ten of the misses, and
  only read the rest. Besides the bugs above, they look like README.md's limits, or like a clump
  that really was slow enough once a fast star had gone.
- 60 simulated encounters of galaxies with a disk, a halo and a black hole, at 61 snapshots each,
  against direct stripping that starts from the last snapshot's remnant. The worst miss was a nearly
  dissolved core, with 56 stars reported for 92.
- With no nuclei, 3,000 drawn inputs gave the same bytes from all three calls as before the ticket,
  at d3c3401. So did a build without AVX-512, and a caller that traps floating-point exceptions,
  flushes to zero or rounds upward. The header compiles as C99, C11 and C++.
- Pulls on 200,001 stars against direct sums, with black holes, 99% tracers, a softening wider than
  the galaxy, or an origin 10^9 away.
- Times for 14 shapes of 100,000 stars, such as clumps in an expanding box, a tail of clumps, hot
  binaries and a shearing sheet. None took over 6 s, and four of them took 12 s at most at a million
  stars. A million one-star galaxies took under 1 s.
