# Formulas From What You Know

A full-screen terminal program for physics students. Pick the quantities you have and what you can
assume, and a formula book narrows to what's usable now or lacks one thing. Open the quantity you
want to see a chain of formulas that leads to it. Type your numbers, and it works the chain out.

    stet build
    tmp/main                         # with the built-in book of first-year mechanics
    tmp/main books/mechanics.book    # or with any book, such as your department's

Try it: press Space on mass, height and time, Tab to the assumptions, and press Space on "no
friction". Then type `/speed` and press Enter twice. The chain is `v = √(2 g h)`, with a warning that
it holds only if the body starts from rest. Press `n` for another.

On a page, every symbol and name is a link. The arrows move among them, Enter follows one, Space
picks it and Esc goes back. `?` lists all the keys, and `q` quits.

## Implied assumptions
One assumption may imply others. In the built-in book, "free fall" implies "constant acceleration"
and "no friction", and "in orbit" implies "steady circle". What your picks imply is marked `[~]`,
and counts just as if you had picked it. Space picks it in its own right, so that it stays when you
drop the pick that implied it. An assumption's page says what it implies, and which of your picks
imply it.

An assumption that a chain adds brings all that it implies too. The chain's warning leaves out what
your picks imply, and what another assumption in the warning implies.

## Fixed quantities
A formula *fixes* a quantity if that's its only one and it can give it, as `u = 0` does. It mustn't
be flagged or ruled out, and each of its assumptions must be one that you picked or that the chain
adds, or be implied by one. A step that gives a fixed quantity always uses a formula that fixes it,
in the chains that `n` shows too. So a stone that starts from rest has an initial speed of 0,
however your height and time were rounded.

A quantity that you picked is still yours, with your number, even if a formula would fix it. The
formula is then a check, and a chain's page says so if it disagrees.

## Numbers
Press `=` on a quantity, in the list or on a page, and type its number, such as `2.5`, `1.5e3`,
`6.674 × 10⁻¹¹`, `72 km/h` or `30°`. You may use ° or any unit that a book may, and no unit means the
book's. Enter keeps the number and picks the quantity, and Esc changes nothing. What's unreadable,
out of range or of the wrong dimension is refused with the reason.

An angle is a pure number, so its dimension can't tell it from one. Instead, you can't type a unit
with an angle in it (°, deg or rad) if the book's unit has none, or a unit with Hz in it if the
book's has an angle. Prefixes make no difference. These mix-ups still get through:
- A number with no unit, or a rate with neither an angle nor Hz. For an angular frequency, `10`,
  `10 s⁻¹`, `10 Bq` and `600 1/min` are all 10 rad/s, even if you were counting turns.
- Hz for an angular frequency whose book gives its unit as `1/s` or `Hz`.
- An angle to the wrong power or in the wrong place, like `rad²` or `1/rad` for `rad`.
- Kelvins, amperes, moles, candelas and steradians, for each other, an angle or a pure number.
  `20 K` is taken for a friction coefficient, and `5 W` for a voltage.
- Anything in a book's own `value`, `least` and `greatest`, which this rule doesn't cover.

An empty entry removes only what you typed. So a constant goes back to its book's value, as it does
after `c`, or if you drop it and pick it again.

**Use K for temperatures.** Plain °C could be a temperature or a difference, so nothing is typed or
worked out in it. A unit such as `J/(kg °C)` is fine.

Each step of a chain shows every value in range that fits, to four figures, and the answer stands
above the first step. Each value goes through the later steps by itself. A step with no number says
which of your picks lack one, that no value fits, that your numbers don't settle it, or that it
can't be worked out. That last means one of these:
- **It has more than eight values,** or its inputs' values go together in more than 4,096 ways.
- **It's too hard.** A letter can be found if it appears once, or only in `a sin(θ) + b cos(θ)`, or
  if clearing the fractions leaves a quadratic. That may be in a whole power of the letter, or in a
  function that it's always inside. `x³ + x = y`, `x + √(x) = y` and `x = cos(x)` are too hard.
- A number on the way is absurd, like `exp(10^18)` or the sine of 10⁷⁸.

A formula that's marked `=` is a check. Once it has all of its numbers, it agrees if changing one of
them by 1% or less would make it exact. Otherwise it disagrees, and its page shows both sides.

A chain's page warns you, below its answer, of each formula that its numbers can't meet. It counts
the steps' results along with your numbers, and the chain's assumptions along with yours. A formula
that's then usable is named if:
- **It disagrees.** It has all of its numbers, and fails as a check would. So a free fall of 20 m in
  4 s gives an acceleration of 2.5 m/s², and says that `a = g` disagrees.
- **It leaves a quantity no value in range.** It lacks just that one number, and no change of 1% or
  less to one of the others would help. So a car that brakes for longer than it takes to stop gets
  a distance, and is told that `v = u + a t` leaves speed no value.

If steps have several values, a formula is named only if it fails in every way that they go together
through the whole chain. It isn't named if it's too hard to solve for what it lacks, or if the steps
that link its quantities go together in more than 4,096 ways. A chain whose answer has no number
names only the checks that would disagree if you picked its assumptions too.

A typed number may run from about 10⁻³⁰⁸ to 10³⁰⁸. The arithmetic keeps 300 digits, and takes two
numbers as equal if their first 154 or so are. So rounding never shows, but a term that's 10¹⁵⁴
times smaller than the one that it's added to can be lost.

## Writing a book
A book is a UTF-8 text file of entries, in any order. A line that begins with `#` is a comment.

    title: Pendulums

    quantity: period
      symbol: T
      unit: s
      meaning: The time for one full swing.
    quantity: tension
      symbol: T
      unit: N
      meaning: The pull along the string.
    quantity: length
      symbol: L
      unit: m
      meaning: The distance from the pivot to the bob.
      least: 0
      greatest: 5000 cm
    quantity: gravity
      symbol: g
      unit: m/s^2
      meaning: The acceleration of free fall.
      value: 9.81

    assumption: small swings
      meaning: The angle stays below about 10 degrees.
      conflicts: full circle
    assumption: clock
      meaning: The pendulum keeps time in a longcase clock.
      implies: small swings
    assumption: full circle
      meaning: The bob goes over the top.
    assumption: in orbit
      meaning: The pendulum is aboard a satellite.

    formula: Pendulum
      equation: T = 2 pi sqrt(L / g)
      where: T = period
      assumes: small swings
      unless: in orbit
      note: The mass of the bob doesn't matter.

- `value`, `least`, `greatest`, `conflicts`, `implies`, `where`, `assumes`, `unless` and `note` are
  optional. Lists have commas between their items. A quantity with a `value` is a constant, and
  starts out picked, with that number if it is one.
- `least` and `greatest` give a quantity's range, and are themselves allowed. They're written as a
  student's numbers are, as in `greatest: 90°`. Give an angle both, or its values never end.
- `implies` lists assumptions that hold whenever this one does, along with whatever they imply in
  turn. It goes one way only. An assumption has all the conflicts of those that it implies, so
  "clock" conflicts with "full circle". A book is refused if `implies` has an unknown name, or if an
  assumption comes to imply itself or to conflict with itself.
- `unless` lists assumptions that rule a formula out. It's left out once the student assumes any of
  them, and of any chain that assumes one. Otherwise it needs no pick and brings no warning. A
  formula can't have in `unless` anything that its `assumes` names or implies.
- A formula has to say in `where` what it means by a letter that quantities share. `where` can also
  give a quantity another letter for that one formula.
- Equations have `+ - * / ^`, brackets, `pi`, and `sqrt abs sin cos tan asin acos atan exp ln log`,
  or `− · × ½ ² ⁻¹ √ π`. A space multiplies, so write `m g`, since `mg` is one symbol. `a / b c`,
  `a / b·c` and `1/2L` are refused as ambiguous. A plain fraction and a space, as in `1/2 m v^2`, is
  fine, and `a / b * c` means `a c / b`.
- Units are written the same way, from SI units and prefixes, but a product after a slash always
  needs brackets, as in `J/(kg K)`. A pure number's unit is `1`.

A formula that doesn't balance is flagged and left out of chains, and the rest of the book works. So
is one whose powers can't be worked out, which is shown as "can't be checked". `P V^γ = P0 V0^γ` is
one of those, so write a ratio, as in `P / P0 = (V0 / V)^γ`. Any other mistake is reported with its
line, and the program exits with 2.

Chains are found without any algebra, so write each formula in its simplest form:
- A quantity that cancels is still needed. `m g h = ½ m v²` gives no speed until the student has a
  mass, so write `g h = ½ v²`.
- `m a = 0` gives nothing, and nor does any other product or quotient of letters that equals zero.
  Write the one that's zero, as in `a = 0`.
- What cancels inside a function, or by an identity, isn't seen. A chain could offer to find c from
  `sin(a + c) = sin(b + c)`, or θ from `y = x (sin(θ)² + cos(θ)²)`. Cancel it yourself, and write
  `a = b` or `y = x`.

## What's proved, and what's tested
The proofs cover every book that's accepted, and every set of picks. They start from a book's
entries and end at the lines of a page or the rows of the list. They don't rule out a crash, or show
that a good book is accepted.

Proved of reading a book:
- No formula or declared conflict is dropped, and a formula's `assumes` and `unless` are just what
  its entry says. Nothing in `unless` is named or implied by `assumes`.
- An assumption implies just those that its `implies` line names, and whatever they imply in turn.
  None implies itself, and each has all the conflicts of those that it implies.
- A letter means what `where` says, or else the only quantity that has that symbol. No two letters
  in a formula mean the same quantity.
- A formula's quantities are just those that its equation has symbols for.
- A formula that isn't flagged balances, given its quantities' dimensions. Its two sides agree, so
  do the terms of each sum, and exponents and the arguments of functions like `sin` and `exp` are
  pure numbers. Only a written zero is let off. Only length, mass and time count, so a slip in
  amperes, kelvins, moles or angles isn't flagged.

Proved of your assumptions:
- You assume just what you picked and what that implies, and those never conflict.
- An assumption is given the mark `[x]` exactly when you picked it, and `[~]` exactly when it's only
  implied.
- Whatever you or a step assumes, all that it implies is assumed too, in every rule below.

Proved of chains:
- Every symbol in a step's equation, apart from the one that it gives, is a quantity that you picked
  or that an earlier step gave. The last step gives the one you want.
- No chain has a flagged formula, or assumptions that conflict with each other or with yours.
- No chain has a formula together with an assumption in its `unless`, whether you or any of the
  chain's steps assumes it.
- A step that gives a fixed quantity uses a formula that fixes it. That rule is never the reason for
  "no chain", or for a first chain that needs more assumptions than yours.
- If some chain needs no assumptions but yours, the first one that you get needs no others.
- When the search says that no chain leads to a quantity, no allowed set of assumptions would give
  one. It may instead give up, and the page then says that.

Proved of the pages and the list:
- A quantity's page has the search's answer, for your picks as they are now. Its steps are in order,
  each names its answer, inputs and assumptions, and each symbol links to what it means there.
- "Only if you can also assume" names just the assumptions that the chain adds to yours, leaving out
  any that another of them implies.
- The narrowed list has just the formulas that you could use now or after picking one more of their
  own quantities or assumptions, including flagged ones that would otherwise fit. It has none that
  your assumptions rule out. One counts as usable exactly when it isn't flagged or ruled out, and
  needs no more picks.

Proved of numbers:
- A chain's page is never out of date. Its answer, its steps' results and the formulas that it warns
  of all come from your numbers as they are now. That they're right is only tested.
- Numbers don't change which formulas are listed, or the chain that the search gives a page.
- A quantity that isn't picked has no number. While a refused number stays in its box, no pick,
  number or page has changed. Typing a number never changes another quantity or an assumption.
- A formula isn't used as a check if it's flagged, ruled out or short of an assumption. Nor is it
  named beside a chain's answer. There the chain's assumptions count as yours too, and adding them
  is only tested.

It's checked on every call that a typed number or a solved value is in its range.

Only tested:
- Splitting the text into entries and lists, copying a quantity's symbol and unit from its entry,
  refusing a name that's used twice, and that an equation is parsed with the right structure.
- That two ways to type a letter count as one, and that no conflict is added to those that are
  declared or inherited.
- That you get the very same list, first chains and checks as if you had picked what's implied. That
  is tried on generated books and on the built-in one.
- Each unit's dimension, which is compared with its definition, and reading a decimal exponent's
  digits.
- That a formula that balances isn't flagged, and which quantities cancel and so can't be found from
  it. Both are tried on every kind of expression, against a numerical model or a known answer. The
  proofs take these two as given. A slip in either could make a page say "no chain" when there is
  one, or show a step whose equation can't be solved for what it gives.
- That a formula gives the same quantities with any other letters, and with powers like `(−1)^k`.
- Whether a flag says "doesn't balance" or "can't be checked", and when a ratio is suggested.
- That the search doesn't give up early, and that a chain has no spare step or assumption. These are
  compared with brute force on small generated books. So is that no step gives a quantity that you
  picked, and that `n` reaches each formula that could end a chain. It may miss one that needs an
  earlier step's assumption to rule out a fixing formula.
- The rest of each page, the order of the list, its formulas' marks, drawing and the keys. A
  simulated student wanders through generated books, and the rules are checked on the text of her
  screen.
- Reading a number and a range, each unit's size, refusing an angle or Hz in the wrong place, and
  the rounding of what's shown.
- The arithmetic and its functions, against floats and against identities.
- That a step's values fit its equation, and that none is left out. Generated equations have to give
  back the value that they were made from, and each built-in formula the values that were measured
  in the motions below. Keeping values apart is compared with a model on generated chains.
- Whether a check agrees. It does so only once it has found a change that makes it exact. For a
  letter that's too hard to solve for, or has too many values, it searches from nine points, so it
  could miss two roots that are within 0.25% of each other.
- Which formulas a chain's page warns of. That's compared with a model on generated chains. To see
  whether a 1% change would leave a value, it tries the ends of the change and of the range, and the
  points at which a part of the formula turns. It could miss a narrow band of changes elsewhere,
  most likely if a letter is written twice, and then name a formula that it shouldn't.
- A book of 5,000 formulas, a worked chain of 1,000 steps, one with 1,000 fixed quantities,
  4,000 checks or warnings at once, and 1,000 assumptions that each imply the next.
- The built-in book's physics. Over two dozen motions are simulated and measured, such as a sliding
  crate, a pendulum and a satellite, along with waves and liquids. Every formula that isn't flagged
  has to hold, to a part in a million, in each one that the book allows it in. Doubling any of its
  numbers or letters, swapping a function or leaving out an assumption has to make it fail in one.
  Each allowed set of assumptions has to be true of one, too, and what an assumption implies has to
  be true wherever it is.

Those motions are a sample, so a built-in formula could still be false of one that's unlike them
all. Nothing checks any other book's physics beyond its dimensions, so there a wrong factor of 2 or
an undeclared conflict or a false `implies` gets through.
