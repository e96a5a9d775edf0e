# Formulas From What You Know

A full-screen terminal program for physics students. Pick the quantities you have and what you can
assume, and a formula book narrows to what's usable now or lacks one thing. Open the quantity you
want to see a chain of formulas that leads to it. You do the algebra and the arithmetic.

    stet build
    tmp/main                         # with the built-in book of first-year mechanics
    tmp/main books/mechanics.book    # or with any book, such as your department's

Try it: press Space on mass, height and time, Tab to the assumptions, and press Space on "no
friction". Then type `/speed` and press Enter twice. The chain is `v = √(2 g h)`, with a warning that
it holds only if the body starts from rest. Press `n` for another.

On a page, every symbol and name is a link. The arrows move among them, Enter follows one, Space
picks it and Esc goes back. `?` lists all the keys, and `q` quits.

## Writing a book
A book is a UTF-8 text file of entries, in any order. A line that begins with `#` is a comment.

    title: Pendulums

    quantity: period
      symbol: T
      unit: s
      meaning: The time for one full swing.
    quantity: tension
      symbol: T
      unit: N
      meaning: The pull along the string.
    quantity: length
      symbol: L
      unit: m
      meaning: The distance from the pivot to the bob.
    quantity: gravity
      symbol: g
      unit: m/s^2
      meaning: The acceleration of free fall.
      value: 9.81

    assumption: small swings
      meaning: The angle stays below about 10 degrees.
      conflicts: full circle
    assumption: full circle
      meaning: The bob goes over the top.

    formula: Pendulum
      equation: T = 2 pi sqrt(L / g)
      where: T = period
      assumes: small swings
      note: The mass of the bob doesn't matter.

- `value`, `conflicts`, `where`, `assumes` and `note` are optional. Lists have commas between their
  items. A quantity with a `value` is a constant, and starts out picked.
- A formula has to say in `where` what it means by a letter that quantities share. `where` can also
  give a quantity another letter for that one formula.
- Equations have `+ - * / ^`, brackets, `pi`, and `sqrt abs sin cos tan asin acos atan exp ln log`,
  or `− · × ½ ² ⁻¹ √ π`. A space multiplies, so write `m g`, since `mg` is one symbol. `a / b c` is
  refused as ambiguous, apart from a plain fraction as in `1/2 m v^2`.
- Units are written the same way, from SI units and prefixes. A pure number's unit is `1`.

A formula that doesn't balance is flagged, and the rest of the book works. Any other mistake is
reported with its line, and the program exits with 2.

## What's proved, and what's tested
Proved of the search, for every book once it has been read, and every set of picks:
- Each step of a chain uses only quantities that you picked or that an earlier step gave, and the
  last step gives the one you want.
- No chain has a flagged formula, or assumptions that conflict with each other or with yours. Your
  own never conflict either.
- If some chain needs no assumptions but yours, you get one that needs no others.
- A formula that's called usable isn't flagged, needs no assumption that you haven't picked, and has
  at most one quantity that you lack.

Only tested:
- Reading a book. That includes telling apart quantities that share a letter, deciding which formulas
  to flag, and deciding which quantities a formula can give. Flagging is compared with a numerical
  change of units.
- That the list has just the formulas that it should, and that a chain is found when it needs more
  assumptions than yours. Both are compared with brute force on small generated books.
- The screens, the links and the keys, and a book of 5,000 formulas.

Nothing checks a book's physics beyond its dimensions, so a wrong factor of 2 or an undeclared
conflict gets through.
