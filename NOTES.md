# Notes

## Rules that must always hold
1. A chain never uses a quantity before I know it, and it ends at the one I want.
2. A chain never combines conflicting assumptions, or has a formula together with an assumption that
   rules it out, whether they're its own or mine.
3. A formula whose powers of length, mass and time don't balance is flagged, and is in no chain.
4. Which letters a book uses never changes what a formula gives, and two quantities that share one
   are never mistaken for each other.
5. If any route to the quantity I want keeps to my assumptions, I'm shown a chain, and the first one
   keeps to them too. "No chain" means that no allowed set of assumptions would give one.
6. No chain works a quantity out in another way when its assumptions, or mine, fix it. That costs no
   quantity its chain.
7. The list has every formula that I can use now or that lacks one input, and calls no other usable.
8. Whatever an assumption implies, directly or in turn, counts just as if it were picked too. That's
   so in every rule here, whether I picked it or a chain adds it, and never goes the other way. Just
   my picks and what they imply are marked as assumed.
9. Each built-in formula that isn't flagged is true wherever the book allows it. So none that has g
   goes with "in orbit".
10. Every number that a step shows fits its equation, given my numbers as they are now and the
    earlier steps' results. None is stale or guessed, or mixes the results of two earlier values. No
    value in range is silently left out, so "no value fits" means that none does.
11. The same problem in other units, mine or the book's, has the same answer.
12. Numbers never change which formulas are listed, or which chains are shown.
13. A check agrees only if changing one number by 1% or less would make it exact.
14. An answer's page names every formula that its numbers can't meet, as README.md defines that, and
    no other. A formula that's too hard to solve for what it lacks is never named.

## Other rules
### Picks and the list
- The whole book is listed until something other than a constant is picked. `a` lists it too, and
  stays in force until she presses it again, even after `c`.
- A formula may be rearranged, so `F = m a` gives any of the three from the other two. It never
  gives a quantity that's only in a factor or a term of both sides, like θ in `a sin(θ) = g sin(θ)`,
  though `2 v = 0` gives v. A factor that's only sometimes zero, like `1 − (−1)^k`, cancels nothing.
- An assumption is an input, so a formula is listed if that's the one thing it lacks. One that
  another of its own implies isn't counted or named as lacking. Two others count as two, even if
  some third assumption implies both.
- A check counts as usable. A formula that her assumptions rule out isn't in the narrowed list, and
  a flagged one is at its end.
- Picking an assumption drops any picks that conflict with it, and says so. What only they implied
  goes with them. Space picks an implied one in its own right, so that it stays.
- An assumption's page says what it implies, which of her picks imply it and all that it conflicts
  with. It lists the formulas whose `assumes` names it, and not those that only imply it.
- A pick never changes what's selected. If it takes that off the page, no link is highlighted until
  she moves, and Space picks or drops it again.
- Picks and numbers aren't saved between runs.

### Chains
- A chain is direct and has no unused step, but isn't always the shortest. It could spare none of
  the assumptions that it adds, though another chain may add fewer. What they imply counts as added,
  so it doesn't add "free fall" where "no friction" would do, even if that takes more steps.
- Each step names all that its formula's `assumes` does, whatever the warning leaves out.
- A quantity that she picked is hers, even if a formula would fix it. That formula is then a check.
- Each chain that `n` shows ends with a different formula, and after the last comes the first. If
  several formulas fix a quantity, it shows each of them. A number for a quantity that she already
  has keeps the chain that `n` had reached.
- The search for added assumptions stops after 1,000 tries, and then says that it couldn't tell. It
  has about as many again to find which it could spare, and keeps any that it couldn't decide.

### Numbers
- The box for a number opens empty. Enter keeps the number and picks its quantity, and Esc changes
  nothing. A refused number stays in the box.
- An empty entry removes only what she typed, and a quantity that she drops loses its number. A
  constant then goes back to its book's value, as it does after `c`.
- A typed unit can't be a sum, or have a bare number as a factor unless it's in brackets. So
  `2 kg + 3 g`, `1 500 kg` and `1 min 30` are refused, and `2 (1000 kg)` isn't.
- A unit has an angle if it has °, deg or rad in it. A prefix on those or on Hz makes no difference.
- Numbers are shown in the book's unit, whatever she typed. A half rounds away from zero, and a
  power of ten is used from a million up and below 0.0001. Values that round alike are all shown.
- A step with no number says which picks lack one, even if she has typed none. Or it says that no
  value fits, that her numbers don't settle it, or that it can't be worked out. A step that needs it
  repeats that reason. If only some earlier values leave a step unsettled or too hard, it shows what
  the others give, and says so.
- Nothing fits an equation that divides by zero, has 0⁰, or raises a negative number to a power that
  isn't whole.

### Checks and objections
- The 1% change may be to a constant or a step's result, and may take it out of its own range.
- A check whose numbers are beyond the arithmetic neither agrees nor disagrees.
- A check's sides are in the unit of a quantity that's a whole term of it, or else in SI units.
- Objections are in the book's order. If steps have several values, a formula is one only if it
  fails in every way that they go together through the whole chain. It lacks a number for a pick
  that has none, and for a result in any way that leaves it unsettled.
- If a chain's answer has no number, its only objections are the checks that would disagree if she
  picked its assumptions too.

### Books
- Names ignore case, and symbols don't. Two ways to type one letter, such as the micro sign and the
  Greek mu, are the same letter. No two letters in a formula may mean the same quantity.
- `a / b·c` and `1/2L` are ambiguous too, but `1/2 m v^2` is fine, and `a / b * c` means `a c / b`.
  In a unit, any product after a slash needs brackets. An equation may nest 100 deep.
- A unit is read as SI reads it, so `ms⁻¹` is per millisecond, `Tm` is a terametre and `C` is a
  coulomb. `°C` takes no prefix, and a quantity in plain °C takes no number or range, even in K.
- To balance, the two sides have to agree, and so do the terms of each sum. Exponents and the
  arguments of functions like `sin` have to be pure numbers. A written 0 matches anything.
- A formula "can't be checked" if a quantity with a dimension has a power that isn't a plain
  fraction, as in `V^pi`, or if its powers are too large. Only its first flaw is shown.
- A book is refused if a constant is outside its own range, if a list has an unknown name, or if an
  assumption comes to imply or conflict with itself. So it is if a formula's `assumes` has a
  conflict, or names or implies anything in its `unless`. That last gives the formula's first line.
- A conflict is between two assumptions. A smooth slope allows no steady speed, so the built-in book
  sets "no friction" against "steady speed", even for a puck on level ice.
