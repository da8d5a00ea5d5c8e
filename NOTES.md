# Notes

## Rules that must always hold
1. In every call, each other star contributes to a star's pull exactly once, alone or as part of one
   cube. No star pulls on itself, and a cube that contains it is opened at any opening angle.
2. A call that fails, for lack of scratch space or any other reason, leaves my outputs untouched,
   even when many stars share one position.
3. The scratch space that a call asks for is enough, wherever my stars are. It depends only on the
   numbers of stars and galaxies.
4. I never get a NaN or an infinity as an answer.
5. A star that's reported as bound, or as held in a census, is held by the other stars that are
   reported with it, with no help from the rest.
6. The stars that a galaxy has lost don't cost it what it holds, apart from README.md's limits under
   "Finding a core". One that's mostly whole holds what it would without them, wherever they are.
   One with a clear bound core isn't reported as gone, even if they far outnumber it, move quite
   differently or are passing through it.
7. A far clump that's clearly escaping isn't reported as part of its galaxy, however tightly it
   holds itself. It's far at ten times the larger of their half-mass radii, and clearly escaping at
   1.5 times their escape speed. A star of it may stay only if the rest would hold that star alone,
   apart from README.md's limits under "Dropping a clump".
8. In a census, each star is free or has one surviving holder, and a galaxy's totals count just its
   held stars, once each.
9. A census doesn't report a star as free if a survivor's pulling stars would hold it, or two nuclei
   in a tight orbit if a survivor would hold them as a pair.
10. A survivor's center is always a star of its own remnant. That's its nucleus, if I name one and
    it's in the remnant.
11. Naming a nucleus never changes which galaxies have dissolved.

## Other rules

### Every call
- A star's energies are per unit of its mass. The totals are the whole system's.
- Stars that meet with no softening fail the call, which names one of them. In a census, that's only
  where stripping fails or one of them pulls on the other. So two loose stars of different homes may
  share a position, unless one is captured and pulls, or both are captured as a pair of nuclei.
- Each cube is shrunk to fit its stars before it's cut in eight. It counts as one mass for a star
  that's at least side / opening angle from its center of mass, plus that center's distance from
  the middle of its stars. Sixteen neighbors walk together, and open what any of them has to.
- Stars at one position are shared out by number among cubes of no size. Each is contained only by
  those it was put in, and the others count as single masses, which is exact.
- Sums are in double precision. Last digits may differ between versions, but never between runs.
- Any units will do in which the energies, a distance squared, a mass times a distance, and a mass
  over a distance cubed fit in a double. An overflow fails the call. An underflow rounds toward 0,
  and so can misplace a cube's center.
- An output for each star may be longer than the count, and the rest is left alone. Every remnant
  is written. Scratch space may be overwritten even by a call that fails, though
  `gravity_accelerate` touches at most 4 MB of the pulls.

### Stripping
- Every star needs a home galaxy. Give field stars one of their own.
- A star escapes if its energy is above 0, seen from the center of mass of what remains of its
  galaxy. The worst escapers go first. A star's potential comes from the tree, so a borderline star
  depends on the opening angle.
- A star is clearly held if it has under nine tenths of the kinetic energy that it needs to escape.
  If every star is, and no clump is leaving, none is stripped, however fast one side of a binary or
  a ring is.
- A galaxy that has dissolved may report a few stars that happen to hold each other, or else one
  star, since a lone star with mass holds itself. Tracers alone hold nothing.

### Clumps
- A clump is the stars within some distance of one star, if they keep together and pull on that star
  harder than the rest do. A tight pair is one. Two galaxies that overlap aren't two clumps, and nor
  is half of a binary or an arc of a ring, whose speed the stars just beyond it make up for.
- Parts keep together unless the lighter has left their center of mass. For like parts, that takes
  1.7 times their escape speed.
- A clump's escape speed is √(2G(M + m) / d), for the two masses and the distance between their
  centers. The rest's real potential is used instead where that's deeper, as beside a satellite, and
  in their midst, where it's less than half as deep.
- When a clump has left, far or near, its stars go, apart from those that the rest clearly hold and
  that it doesn't grip tightly. The galaxy takes back any that it only lost because the clump had
  dragged its mean velocity. A slower clump's stars are judged singly.

### The search for a core
- Each call, and each guess at a core, starts again from all of a galaxy's stars. A guess is the
  star that would hold the most of its neighbors if it had a quarter of the galaxy's mass, then a
  sixteenth, and so on. They stop below a quarter of the best group's mass, or of an average star's.
- If the best group has half of the mass or less, and lost stars drag the mean velocity, all the
  stars around it are stripped, however they move. What they leave wins if it has most of the mass.
- The core takes back the other stars and clumps that it holds, if it has over a quarter of the mass
  or clearly holds a dropped star.
- In README.md's step 4, any heavier rival replaces a core that has over a quarter of the mass. A
  lighter core is only doubted if it has at most twice the mass that stripping left, and it drags
  the mean velocity. Its rival needs most of the mass.
- A lone star isn't a group, so a core is reported ahead of a lost star that outweighs it, unless
  that star has most of the mass.
- The search samples stars by their indexes, so another order may change borderline stars, or which
  of two like clumps is reported.

### A census
- "Within" includes the edge. The lower number wins a tie between galaxies, and the lowest index a
  tie for a center. A rounding error doesn't break a tie for a center or a captor, or put anything
  outside an edge or just short of half of the mass. Remnants are ranked by the masses that
  stripping reports, to the last bit.
- An opening angle above 1 is taken as 1 once stripping is done, so that a cube is opened for a
  loose star that's among its stars.
- Energies are those after the last round. If that sum is a little shallower than the one by which a
  star was captured, and would put its energy above 0, it stays held, with an energy of 0.
- A nucleus may be a tracer. One that isn't a star of its galaxy is `bad_settings`, even if that
  galaxy has dissolved, and too few are `bad_layout`. They're checked after the stars and their
  homes, and any past the number of galaxies are ignored.
- A nucleus that was stripped, or whose galaxy has dissolved or merged, is loose like any other
  star. Its own galaxy has no first claim on it.
- A survivor captures two loose nuclei together, whatever their homes, if each has mass, is within
  five radii of its center, and has an energy of 0 or less toward it in two ways: at the pair's
  mass-weighted mean velocity, and at its own once the other's potential is added. Both then pull.
- Loose nuclei are paired in order of x, and then of index. Each goes with the next one that's left
  with which it qualifies, to the lowest-numbered survivor that can capture them. All the pairs of
  one round are judged by the same pulling stars.
