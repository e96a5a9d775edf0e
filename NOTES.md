# Notes

## Rules that must always hold
1. A chain never uses a quantity before I know it, and it ends at the one I want.
2. A chain never combines conflicting assumptions, or has a formula together with an assumption that
   rules it out, whether they're its own or mine.
3. A formula whose powers of length, mass and time don't balance is flagged, and is in no chain.
4. Which letters a book uses never changes what a formula gives, and two quantities that share one
   are never mistaken for each other.
5. If any route to the quantity I want keeps to my assumptions, I'm shown a chain, and the first one
   keeps to them too. "No chain" means that no allowed set of assumptions would give one.
6. No chain works a quantity out in another way when its assumptions, or mine, fix it. That costs no
   quantity its chain.
7. The list has every formula that I can use now or that lacks one input, and calls no other usable.
8. Whatever an assumption implies, directly or in turn, counts just as if it were picked too. That's
   so in every rule here, whether I picked it or a chain adds it, and never goes the other way. Just
   my picks and what they imply are marked as assumed.
9. Each built-in formula that isn't flagged is true wherever the book allows it. So none that has g
   goes with "in orbit".
10. Every number that a step shows fits its equation, given my numbers as they are now and the
    earlier steps' results. None is stale or guessed, or mixes the results of two earlier values. No
    value in range is silently left out, so "no value fits" means that none does.
11. The same problem in other units, mine or the book's, has the same answer.
12. Numbers never change which formulas are listed, or which chains are shown.
13. A check agrees only if changing one number by 1% or less would make it exact.
14. An answer's page names every formula that its numbers can't meet, as README.md defines that, and
    no other. A formula that's too hard to solve for what it lacks is never named.

## Other rules
- The whole book is listed until something other than a constant is picked.
- An assumption is an input. A formula that needs one she doesn't assume isn't usable now, and is
  listed if that's the one thing it lacks. One that another of its own implies isn't counted or
  named as lacking. Two others count as two, even if some third assumption implies both.
- A formula may be rearranged, so `F = m a` gives any of the three from the other two.
- A formula whose quantities are all known counts as usable, as a check. One that her assumptions
  rule out isn't in the narrowed list. A flagged one is at its end, if it would otherwise have fit.
- Picking an assumption drops any picks that conflict with it, and says so. What only they implied
  goes with them.
- An assumption conflicts with all that the ones it implies do, and its page lists those too.
- A conflict is between two assumptions. A smooth slope allows no steady speed, so the built-in book
  sets "no friction" against "steady speed", even for a puck on level ice.
- A chain keeps to her picks if it can. If it can't, it may add assumptions, and says so above its
  first step. That warning leaves out what her picks imply, and what another in it implies. Each
  step still names all that its formula's `assumes` does.
- A chain is direct and has no unused step, but isn't always the shortest. It could spare none of
  the assumptions that it adds, though another chain may add fewer. What they imply counts as added,
  so it doesn't add "free fall" where "no friction" would do, even if that takes more steps.
- Each chain that `n` shows ends with a different formula. After the last comes the first. So
  if several formulas fix a quantity, it shows each of them. It needn't take a detour just to rule
  out a fixing formula.
- The search for added assumptions stops after 1,000 tries, and then says that it couldn't tell. It
  has about as many again to find which it could spare, and keeps any that it couldn't decide.
- A book is refused if `implies` makes an assumption or a formula impossible. A formula that's ruled
  out by what it assumes is refused with the line where it begins.
- A formula never gives a quantity that's only in a factor or a term of both sides, like θ in
  `a sin(θ) = g sin(θ)`. `2 v = 0` gives v. A factor that's only sometimes zero, like `1 − (−1)^k`,
  cancels nothing.
- Only length, mass and time are balanced. Amperes, kelvins, moles and angles count as pure numbers,
  and a written 0 matches anything.
- A unit is read as SI reads it, so `ms⁻¹` is per millisecond, `Tm` is a terametre and `C` is a
  coulomb. `°C` takes no prefix.
- A formula "can't be checked" if a quantity with a dimension has a power that isn't a plain
  fraction, as in `V^γ` or `V^pi`, or if its powers are too large. If it has several flaws, the
  first that's found is the one that's shown.
- Names in a book ignore case, and symbols don't. An equation may nest 100 deep.
- Two ways to type one letter, such as the micro sign and the Greek mu, are the same letter.
- A pick never changes what's selected. If it takes that off the page, no link is highlighted until
  she moves, and Space picks or drops it again.
- `a` stays in force until she presses it again, even after `c`.
- Picks and numbers aren't saved between runs.
- The box for a number opens empty. A refused number stays in it, with the reason.
- A number for a quantity that she already has keeps the chain that `n` had reached.
- Numbers are shown in the book's unit, whatever she typed. A half rounds away from zero, and a
  power of ten is used from a million up and below 0.0001. Values that round alike are all shown.
- A typed unit can't be a sum, or have a bare number as a factor unless it's in brackets. So
  `2 kg + 3 g`, `1 500 kg` and `1 min 30` are refused, and `2 (1000 kg)` isn't.
- A quantity whose unit is plain °C takes no number or range, even in K. `J/(kg °C)` is fine.
- A constant's value is read as a typed number is, but may mix up angles and Hz. One that's outside
  its own range is refused.
- A step that needs one with no number repeats that step's reason. If only some earlier values leave
  a step unsettled or too hard, it shows what the others give, and says so.
- A step says which picks lack a number even if she has typed none.
- Nothing fits an equation that divides by zero, has 0⁰, or raises a negative number to a power that
  isn't whole.
- The 1% change that makes a check agree, or leaves a quantity a value, may be to a constant or a
  step's result, and may take that number out of its own range.
- A chain's warnings are in the book's order. A formula lacks a number for a pick that has none, and
  for a result in any way that leaves it unsettled.
- A check's sides are in the unit of a quantity that's a whole term of it, or else in SI units.
