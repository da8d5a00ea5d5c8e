# Reviews

## 2027-01-09, at bd80263

G is 1. A jack is as in TICKET.md. "The demo's core of K stars" is the even-numbered stars that
`place_galaxies` (hosts/c/universe.h) gives a universe of 2K: a Plummer sphere of mass 1.

### Bugs

**1. When two galaxies' black holes have formed a tight binary, both are reported as free, including
the survivor's nucleus.**

- Input: the heavy jack, star 7 of home 0 at (0.5, 0.005, 0) with velocity (7, 0, 0), and star 8 of
  home 1 at (0.5, −0.005, 0) with velocity (−7, 0, 0). Both have mass 1, and they're the nuclei. The
  softening is 0, the least size is 3, and the opening angle is 0 or 0.5.
- Right: galaxy 0 holds all 9 stars, and star 7's energy is −83.7442. The pair is at rest inside the
  jack, so nothing has escaped. The ticket says that a survivor holds its nucleus, and rule 14 makes
  an exception only where that would break rule 12. Here it wouldn't: star 7 would pull, star 8
  would be captured, and each would be held by galaxy 0's other stars.
- Seen: galaxy 0 survives, centered on star 7, and holds 7 stars. Stars 7 and 8 are free, each with
  energy +16.2558. If star 8's home is 0, both are held, with −83.7442.
- This is how a merger usually ends. Two merged Plummer spheres of mass 1, radius 1 and 10,000 stars
  each, with black holes of 0.01 in a circular orbit at their center and a softening of 0.0001, hold
  both at a separation of 0.002. At 0.001 or less both are free, which README.md explains as escape.

**2. Cold debris far away can cost a galaxy its whole core, against rule 8.** Both inputs have a
softening of 0.05, an opening angle of 0.5 and a least size of 32. Every star has home 0 and the
same mass. Each core is held whole when it's alone, and README.md's limits cover neither case.

- Input: the demo's core of 80 stars, and 2,400 more, 300 to 600 away. For i from 0, the velocity is
  0.6 (1 + i / 2400) (cos 13i, sin 13i, 0), in radians, and the position is 500 times that.
  - Right: the galaxy survives, with its 80 stars.
  - Seen: `gravity_find_bound` keeps just 21 of the 80, and no others. The census says **dissolved**.
- Input: the demo's core of 800 stars, and a tail of 4,000. For i from 0, x is 1000 + i / 8, the
  position is (x, 0, 0), and the velocity is (x / 200, 0, 0).
  - Right: the core, of mass 1. The heaviest piece of the tail that any call reported had 0.69.
  - Seen: none of the core is bound. The remnant is 226 stars of the tail, of mass 0.28, which isn't
    a clump "of like mass". The census centers the galaxy at x = 1254.8, and all 800 are free. If
    the core's deepest star (165) is named as the nucleus, it's free too, and the radius is 1255.
- These are rare. Among drawn Plummer cores with 2 to 20 times their mass in a cold tail, 27 of
  16,000 were passed over for a piece with under a third of their mass. With a cold, flat ring of
  debris, 2 of 16,000 kept under a third of their stars.

### Known gaps that could hurt, for the owner to decide

- **An escaped nucleus can merge galaxies that are 1,000 apart** (the open question in NOTES.md).
  Take the heavy jack, and a jack of home 1 with stars of mass 0.5 at rest at (1000, 0, 0). Its
  nucleus, of mass 0.1, is passing (0.5, 0, 0) at (−2, 0, 0). Galaxy 1 has then "merged", and galaxy
  0 holds all 15 stars. With −1 for that nucleus, both survive.
- **README.md's loop that keeps the centers can hide a merger.** It names an ordinary star for good,
  and that star orbits away from the middle. In one of four simulated mergers of equal galaxies, it
  gave two survivors in 6 of the 21 snapshots in which a census with no nuclei gave a merger.
- **A nucleus with half of its remnant's mass gives a radius of 0.** Nothing then merges with that
  galaxy unless the centers coincide. The heavy jack with a middle star of mass 6 doesn't merge with
  a lighter jack at rest 0.01 away, and with 5.9 it does. That follows the census's rules.
- **The search's limits are easy to meet.** Among five times its mass in fast lost stars, a core of
  100 tight pairs was missed in 93 of 100 draws. A core of mass 1 among ten lost stars of mass 2 was
  missed in 38 of 100. Nothing tells the caller, and naming a nucleus doesn't help the search.
- **A light, tight pair in the very middle stays bound at twice the escape speed.** It had mass
  0.002 and speed 3, and was 0.01 from the middle of a Plummer sphere of mass 1 and radius 1.
- **A very compact galaxy can merge and then be nearly all free.** One of mass 0.9 and radius 0.0012,
  at rest in the middle of one of mass 1 and radius 1, had 6 of its 5,000 stars captured. At a
  radius of 0.0037, all were.

### Tried, with nothing found

All of this was from C, against the built library.

- 20,000 drawn censuses of up to six galaxies, with nuclei, tracers and dirty scratch space, matched
  a separate model of the five rules that starts from `gravity_find_bound`'s remnants. Naming the
  centers that a census had found changed no holder.
- Three simulated encounters with black holes and softening, at 26 snapshots each.
- Galaxies built from a known answer: with satellites, binaries, a binary black hole of one home,
  disks, tracers, fast lost stars, and far clumps above and below their escape speeds.
- Units scaled by powers of two, one thread against four, too few cubes, a call after `fork`, no
  stars, bad nuclei, and README.md's sample.
- Times for 16 shapes of 100,000 stars, such as a pile, a line, a lattice and 50,000 one-star
  galaxies. None took over 4 s. Four of those at a million stars took 7 s at most, and README.md's
  slow expanding ball took 22 s.
