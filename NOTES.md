# Notes

## Open questions
- **Can a galaxy capture another's star?** The spec asks what each galaxy "still holds", so no. The
  caller names each star's home galaxy, and only that galaxy's remaining stars can hold it. To ask
  what a merged pair holds, give both the same number.
- **Which energies?** Each star gets its kinetic and potential energy per unit of its mass, which
  also suits a massless tracer. The call returns the whole system's two totals.
- **What do stars at one position do to each other with no softening?** Their energy is infinite,
  and leaving the pair out would break rule 1, so the call fails and names a star.

## Rules that must always hold
1. Every other star contributes to a star's pull exactly once, alone or as part of one cube.
2. No star pulls on itself.
3. A cube that contains a star is always opened for that star, whatever the opening angle.
4. A call that fails, for lack of scratch space or any other reason, leaves my outputs untouched,
   even when many stars share one position.
5. The scratch space that the library asks for is enough, wherever my stars are.
6. A star that's reported as bound is held by the stars that remain in its galaxy, with no help
   from those that were stripped.
7. I never get a NaN or an infinity as an answer.

## Other rules
- Each cube is shrunk to fit its stars before it's cut in eight. It counts as one mass for a star
  that's at least side / opening angle from its center of mass, plus that center's distance from
  the middle of its stars. Sixteen neighbors walk together, and open what any of them has to.
- Stars at one position are shared out by number among cubes of no size. Each is contained only by
  those it was put in, and the others count as single masses, which is exact.
- A star escapes if its energy is above 0, seen from the center of mass of what remains of its
  galaxy. Its potential comes from the tree, so a borderline star depends on the opening angle.
- The worst escapers are stripped first, so a fast tail doesn't take the core with it. A stripped
  star isn't taken back in that call, but each call starts again from all of a galaxy's stars.
- A lone star with mass holds itself, so a galaxy that has dissolved may report one star. Tracers
  alone hold nothing.
- Every star needs a home galaxy. Give field stars one of their own.
- An output for each star may be longer than the count, and the rest is left alone. Every remnant
  is written. Scratch space may be overwritten even by a call that fails.
- Any units will do in which a distance squared, and a mass over a distance cubed, fit in a double.
  An overflow fails the call, and an underflow rounds toward 0.
