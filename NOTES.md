# Notes

## Rules that must always hold
1. Every other star contributes to a star's pull exactly once, alone or as part of one cube.
2. No star pulls on itself.
3. A cube that contains a star is always opened for that star, whatever the opening angle.
4. A call that fails, for lack of scratch space or any other reason, leaves my outputs untouched,
   even when many stars share one position.
5. The scratch space that the library asks for is enough, wherever my stars are.
6. A star that's reported as bound is held by the stars that remain in its galaxy, with no help
   from those that were stripped.
7. I never get a NaN or an infinity as an answer.
8. A galaxy with a clear bound core isn't reported as gone because of the stars that it has already
   lost, even if they far outnumber it, move quite differently or are passing through it. The search
   needn't find the cores that README.md lists as its limits.
9. A far clump that's clearly escaping isn't reported as part of its galaxy, however tightly it
   holds itself. It's far at ten times the larger of their half-mass radii, and clearly escaping at
   1.5 times their escape speed. A star of it may stay only if the rest would hold that star alone,
   apart from the limits that README.md lists under "When a clump has left".
10. A galaxy that's mostly whole holds what it would without the stars that it has lost, wherever
    they are, apart from the limits that README.md lists under "How the core is found".
11. In a census, each star is free or has one surviving holder, and a galaxy's totals count just
    its held stars, once each.
12. In a census, a held star is held by its holder's other stars alone, and no survivor's pulling
    stars would hold a free one.
13. Naming a nucleus never changes which galaxies have dissolved.
14. A survivor's center is always a star of its own remnant. That's its nucleus, if I name one and
    it's in the remnant.
15. Two nuclei in a tight orbit aren't reported as free, if a survivor would hold them as a pair.

Rules 1 to 5 and rule 7 cover the census too. Its scratch space depends only on the numbers of stars
and galaxies.

## Other rules
- In stripping, a galaxy holds only its own stars. To ask what a merged pair holds, take a census.
- A star's energies are per unit of its mass. The totals are the whole system's.
- Stars that meet with no softening fail the call, which names one of them.
- Each cube is shrunk to fit its stars before it's cut in eight. It counts as one mass for a star
  that's at least side / opening angle from its center of mass, plus that center's distance from
  the middle of its stars. Sixteen neighbors walk together, and open what any of them has to.
- Stars at one position are shared out by number among cubes of no size. Each is contained only by
  those it was put in, and the others count as single masses, which is exact.
- A star escapes if its energy is above 0, seen from the center of mass of what remains of its
  galaxy. Its potential comes from the tree, so a borderline star depends on the opening angle.
- The worst escapers are stripped first, so a fast tail seldom takes part of the core with it. If it
  does, the core is searched for, and takes back what it holds. Each call, and each guess at a core,
  starts again from all of a galaxy's stars.
- A galaxy is "mostly whole" if plain stripping leaves it more than half of its mass, and drops no
  star that the rest clearly hold, which is one with under nine tenths of the kinetic energy that it
  needs to escape. It keeps that answer unless a clump has left. Any other galaxy is searched.
- If every star is clearly held and no clump is leaving, none is stripped, however fast one side of
  a binary or a ring is.
- A far clump that's below its escape speed isn't dropped as a clump. Its stars are judged singly.
- A lone star isn't a group, so a core is reported ahead of a lost star that outweighs it. But a
  star that has most of the mass is the galaxy.
- Sums are in double precision. Last digits may differ between versions, but never between runs or
  numbers of threads.
- The search samples stars by their indexes. So the same input gives the same answer, but another
  order may change borderline stars, or which of two like clumps is reported.
- A galaxy that has dissolved may report a few stars that happen to hold each other, or else one
  star, since a lone star with mass holds itself. Tracers alone hold nothing.
- Every star needs a home galaxy. Give field stars one of their own.
- An output for each star may be longer than the count, and the rest is left alone. Every remnant
  is written. Scratch space may be overwritten even by a call that fails.
- Any units will do in which the energies, a distance squared, a mass times a distance, and a mass
  over a distance cubed fit in a double. An overflow fails the call. An underflow rounds toward 0,
  and so can misplace a cube's center.
- In a census, a rounding error doesn't break a tie for a center or a captor, or put anything
  outside an edge or just short of half of the mass. Remnants are ranked by the masses that
  stripping reports, to the last bit.
- A census takes an opening angle above 1 as 1, once stripping is done, so that a cube is opened for
  a loose star that's among its stars.
- A held star was found to be held by one sum over a tree. If the census's last sum is a little
  shallower, and would put its energy above 0, it stays held, with an energy of 0.
- Stars that meet with no softening fail a census only where stripping fails, or one of them pulls
  on the other. So two loose stars of different homes may share a position, if neither ever pulls.
- Nuclei past the number of galaxies are ignored. They're checked after the stars and their homes.
- All the pairs of nuclei that are captured at one time are judged by the same pulling stars. Two
  that meet with no softening can be such a pair, and then they fail the census.
