# Formulas From What You Know

This is a full-screen terminal program for physics students. You pick the quantities that you have
and what you can assume, and a formula book narrows to what's usable now or lacks one thing. Open
the quantity that you want, and it finds a chain of formulas and works your numbers through it.

    stet build
    tmp/main                         # with the built-in book of first-year mechanics
    tmp/main books/mechanics.book    # or with any book, such as your department's

## An example
How fast is a stone moving after it slides down through a height of 20 m? Start the program.

1. Press Down to reach height. Type `=20` and press Enter.
2. Press Tab to reach the assumptions, and Space to pick "no friction".
3. Type `/speed` and press Enter twice.

The page for speed shows this chain:

    A chain to speed, in 1 step
      Only if you can also assume starts from rest
      Answer: speed is 19.81 m/s
      1. v = √(2 g h)   Speed after a descent from rest

The "Only if" line is the chain's *warning*, and names what it assumes beyond your picks. Press `n`
for another chain. Every symbol and name is a link: the arrows move among them, Enter follows one,
Space picks it and Esc goes back. `?` lists all the keys, and `q` quits.

## Using it
**Assumptions.** One may imply others, as "free fall" implies "no friction". Those are marked `[~]`,
and count as if you had picked them. A formula with just one quantity, like `u = 0`, *fixes* that
quantity wherever it holds, and a chain then never works it out in another way.

**Numbers.** Press `=` on a quantity, and type a number such as `1.5e3`, `6.674 × 10⁻¹¹`, `72 km/h`
or `30°`. With no unit, it's in the book's. A number that's unreadable, out of range or of the wrong
dimension is refused with the reason. Each step shows every value in range that fits, to four
figures, or says why it has none.

**Checks.** A formula that's marked `=` has only quantities that you picked. Once they all have
numbers, it agrees if changing one of them by 1% or less would make it exact. Otherwise it
disagrees, and its page shows both sides.

**Objections.** Below its answer, a chain's page names each usable formula that its numbers can't
meet, counting the chain's results and assumptions along with yours. Either it disagrees, or it
lacks just one number and leaves that no value in range, even if another changes by up to 1%. So a
car that brakes for longer than it takes to stop is told that `v = u + a t` leaves speed no value.

## Writing a book
A book is a UTF-8 text file of entries, in any order. A line that begins with `#` is a comment.

    title: Pendulums

    quantity: period
      symbol: T
      unit: s
      meaning: The time for one full swing.
    quantity: tension
      symbol: T
      unit: N
      meaning: The pull along the string.
    quantity: length
      symbol: L
      unit: m
      meaning: The distance from the pivot to the bob.
      least: 0
      greatest: 5000 cm
    quantity: gravity
      symbol: g
      unit: m/s^2
      meaning: The acceleration of free fall.
      value: 9.81

    assumption: small swings
      meaning: The angle stays below about 10 degrees.
      conflicts: full circle
    assumption: clock
      meaning: The pendulum keeps time in a longcase clock.
      implies: small swings
    assumption: full circle
      meaning: The bob goes over the top.
    assumption: in orbit
      meaning: The pendulum is aboard a satellite.

    formula: Pendulum
      equation: T = 2 pi sqrt(L / g)
      where: T = period
      assumes: small swings
      unless: in orbit
      note: The mass of the bob doesn't matter.

- Only `symbol`, `unit`, `meaning` and `equation` are required. Lists have commas between items.
- A quantity with a `value` is a constant, and starts out picked. `least` and `greatest` give its
  range, and are themselves allowed. All three are written as a student's numbers are.
- `implies` lists assumptions that hold whenever this one does, and whose conflicts it shares.
  `unless` lists those that rule a formula out.
- `where` has to say what's meant by a letter that quantities share. It can also give a quantity
  another letter for that one formula.
- Equations have `+ - * / ^`, brackets, `pi`, and `sqrt abs sin cos tan asin acos atan exp ln log`,
  or `− · × ½ ² ⁻¹ √ π`. Write `m g`, since `mg` is one symbol. `a / b c` is refused as ambiguous.
- Units are written in the same way, from SI units and prefixes, as in `J/(kg K)`. A pure number's
  unit is `1`.

A formula that doesn't balance is flagged and left out of chains, and the rest of the book works.
Other mistakes are reported with their line, and the program exits with 2.

## Limits
### Solving
- A letter can be found if it appears once, or only in `a sin(θ) + b cos(θ)`, or if clearing simple
  fractions leaves a quadratic. That may be in a whole power of the letter, or in a function that
  it's always inside. `x³ + x = y` and `x = cos(x)` can't be worked out.
- A quadratic with a fraction inside a fraction can't be worked out, so clear the inner one
  yourself. Nor can θ from `μ = sin(θ) / cos(θ)`, so write `μ = tan(θ)`.
- A step can't be worked out if it has more than eight values, so give an angle a `least` and a
  `greatest`. Nor can it if its inputs go together in more than 4,096 ways, or if a number on the
  way is absurd, like `exp(10^18)`.
- Two steps' values are paired in every way, so an answer may list values that another formula rules
  out. Type the value that you mean for one of those steps.
- A formula is never an objection if it's too hard to solve for what it lacks, or if the steps that
  link its quantities go together in more than 4,096 ways.
- The 1% rule is partly a search. A check could miss two roots within 0.25% of each other, and an
  objection could miss a narrow band of changes. Either would then blame a formula wrongly.
- The search for a chain may give up among many conflicting assumptions. Pick some more.

### Numbers and units
- Things that stand side by side multiply. `2.00(5) kg` is 10 kg, and `1½ x` and `I(θ)` are
  products, so write `2.00 kg`, `1.5 x` and `I`.
- Equations are worked in SI units, so write `π/2 − i` and not `90 − i`.
- Plain °C could be a temperature or a difference, so use K. A unit such as `J/(kg °C)` is fine.
- Only length, mass and time are compared. Kelvins, amperes, moles, candelas, steradians and angles
  count as pure numbers, so `20 K` is taken for a friction coefficient and `V = I² R` isn't flagged.
- You can't type an angle if the book's unit has none, or Hz if it has one, but other mix-ups get
  through. `10 s⁻¹` is 10 rad/s even if you were counting turns, and `rad²` passes for `rad`. So
  give an angular frequency the unit `rad/s`. A book's own numbers aren't held to this rule.
- A typed number may run from about 10⁻³⁰⁸ to 10³⁰⁸. Rounding never shows, but a term that's 10¹⁵⁴
  times smaller than the one that it's added to can be lost.

### Books
- Chains are found without algebra, so write each formula in its simplest form. `m g h = ½ m v²`
  still needs a mass, and `m a = 0` gives nothing, so write `g h = ½ v²` and `a = 0`. What cancels
  in a function or by an identity isn't seen, so write `a = b` for `sin(a + c) = sin(b + c)`.
- A formula like `P V^γ = P0 V0^γ` is flagged as "can't be checked". Write a ratio, as in
  `P / P0 = (V0 / V)^γ`.
- `unless` brings no warning, so a satellite gets `W = m g` until "in orbit" is picked.
- A constant whose value can't be read has no number, and isn't reported, so look for its number in
  the list. One whose value has a unit is described with both units, as in "6371 km m", so leave
  that unit out and use the quantity's own.
- A book that's cut short may still open, without its last `assumes`. Check the end of a copy.
- Nothing checks your book's physics beyond its dimensions. A wrong factor of 2, an undeclared
  conflict or a false `implies` gets through.

## What's proved, and what's only tested
`stet prove` checks the proofs, and `stet test --scripts` runs the tests. The proofs cover every
book that's accepted and every set of picks, from a book's entries to the lines of a page. They
don't rule out a crash, or show that a good book is accepted.

These things are proved:
- **Reading.** No formula or declared conflict is dropped, and `assumes`, `unless` and `implies`
  mean just what's written. A letter means what `where` says, or else the only quantity with that
  symbol. A formula that isn't flagged balances, given its quantities' dimensions.
- **Assumptions.** You assume just what you picked and what that implies, and those never conflict.
  The marks `[x]` and `[~]` say which is which. What's implied counts in every rule below.
- **Chains.** Each step uses only what you picked or an earlier step gave, and the last gives what
  you want. No chain has a flagged formula, assumptions that conflict, or a formula that you or a
  step rules out. A step that gives a fixed quantity uses a formula that fixes it.
- **The search.** If some chain needs no assumptions but yours, the first that you get needs no
  others. "No chain" means that no allowed set of assumptions would give one.
- **Pages.** A quantity's page has the search's answer, worked from your picks and numbers as they
  are now. Its steps are in order, and each symbol links to what it means there. Its warning names
  just what the chain adds, less any assumption that another of those implies.
- **The list.** Once narrowed, it has just the formulas that you could use now or after picking one
  more of their inputs, and flagged ones that would otherwise fit. One counts as usable exactly when
  it isn't flagged or ruled out, and needs no more picks.
- **Numbers.** They never change which formulas are listed, or the chain. Typing one changes no
  other quantity and no assumption, and a refused one changes no pick, number or page. A formula
  that's flagged, ruled out or short of an assumption never agrees or disagrees as a check. Nor is
  it an objection, though there the chain's assumptions count too.

It's checked on every call that a typed number or a solved value is in its range.

These things are only tested:
- **The arithmetic.** Generated equations have to give back the values that they were made from.
  Checks are tried on known curves, and a page's objections are compared with a model's.
- **Parsing.** That covers entries, equations, numbers and ranges, and each unit's size and
  dimension.
- **What cancels.** The proofs take as given which letters cancel, and which balanced formulas go
  unflagged. A slip there could say "no chain" when there is one, or show a step that can't be
  solved.
- **The choice of chain.** It's compared with brute force on small books, to see that the search
  doesn't give up early, that no step or assumption is spare, and that `n` reaches each ending. `n`
  may miss one that needs an earlier step to rule out a fixing formula. That you get the very same
  chains as if you had picked what's implied is only tested too.
- **The screen.** For the keys, the list's order and the rest of each page, a simulated student
  wanders through generated books. A script drives the built program on books of 5,000 formulas.
- **The built-in book's physics.** Each formula that isn't flagged has to hold in over two dozen
  simulated motions, wherever the book allows it. It could still be false of one that's unlike them.
