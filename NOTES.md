# Notes

## Open questions
- **May a chain assume something that the student didn't pick?** The spec only forbids conflicts.
  Today a chain keeps to her picks if it can. If it can't, it may add assumptions that conflict with
  nothing else, and says so above its first step.
- **Is an assumption an "input"?** Today it is. A formula that needs an assumption she hasn't picked
  isn't usable now, and is listed if that's the one thing it lacks.
- **May a formula be rearranged?** Today it may, so `F = m a` gives any of the three from the other
  two. The program names the formula to rearrange, and does no algebra or arithmetic.
- **What does a department's book look like?** The spec gives no format, so README.md defines one.

## Rules that must always hold
1. A chain never uses a quantity before I know it, and it ends at the one I want.
2. A chain never combines conflicting assumptions, its own or mine.
3. A formula whose powers of length, mass and time don't balance is flagged, and is in no chain.
4. Two quantities that share a letter are never mistaken for each other.
5. If what I have and what I assume lead to the quantity I want, I'm shown a chain.
6. The list has every formula that I can use now or that lacks one input, and calls no other usable.
