# Notes

## Open questions
- **Can a galaxy capture another's star?** The spec asks what each galaxy "still holds", so no. The
  caller names each star's home galaxy, and only that galaxy's remaining stars can hold it. To ask
  what a merged pair holds, give both the same number.
- **Which energies?** Each star gets its kinetic and potential energy per unit of its mass, which
  also suits a massless tracer. The call returns the whole system's two totals.
- **What do stars at one position do to each other with no softening?** Their energy is infinite,
  and leaving the pair out would break rule 1, so the call fails and names a star.

## Rules that must always hold
1. Every other star contributes to a star's pull exactly once, alone or as part of one cube.
2. No star pulls on itself.
3. A cube that contains a star is always opened for that star, whatever the opening angle.
4. A call that fails, for lack of scratch space or any other reason, leaves my outputs untouched,
   even when many stars share one position.
5. The scratch space that the library asks for is enough, wherever my stars are.
6. A star that's reported as bound is held by the stars that remain in its galaxy, with no help
   from those that were stripped.
7. I never get a NaN or an infinity as an answer.
