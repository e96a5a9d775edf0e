# Reviews

## 2027-01-09, of ecd51ed
I found two bugs, neither of them in implied assumptions. The built-in book shows neither.

### What I tried
All of it was on the built program, in a terminal.
- 600 generated books with `implies`, `conflicts`, `unless` and fixing formulas, against a model of
  my own. The marks, the first chains and `n`'s, the warnings, the answers and the formulas that
  disagree all matched. Picking what's implied changed no first chain.
- 2,000 generated equations, against a scan for their roots. No value was wrong or left out. About
  one in eight said "can't be worked out", nearly all of them quartics in a sum, or like 6 below.
- Odd numbers and units, and books that are empty, doubled, cut short, linked or piped, or have
  other line endings, other encodings, escape codes or circles of `implies`.
- 38,000 random keys and entries, while the terminal was resized down to one cell. Nothing crashed.
- Books of 1,500 formulas and 120 assumptions. A page took about 0.1 s.

### Bugs
**1. A check says "agrees" of numbers that are far off.** Give a book a pure number I, the lengths
L, y, d and λ, and the two-slit formula with its exact path difference:

    equation: I = cos(π (√(L² + (y + d/2)²) − √(L² + (y − d/2)²)) / λ)²

Type `1` for L, `1 mm` for y, `0.1 mm` for d and `600 nm` for λ. I's page rightly gives 0.75. Now
type `0.1` for I.
- Right: "disagrees". README.md says that a check agrees only if changing one number by 1% or less
  would make it exact, and such changes keep the right side between 0.745 and 0.755.
- Seen: "agrees with your numbers", in the list and on I's page, and a chain that uses I doesn't
  name the formula. It agrees with `0`, `0.5` and `1` too, so a dark fringe passes for a bright
  one. In the same book, `I = cos(π d y / (L λ))²` rightly disagrees with all four.

**2. A constant whose value has a unit is shown with two units.** Give a book a quantity "radius"
with `symbol: R`, `unit: m` and `value: 6371 km`, and select it in the list.
- Right: "6371 km" or "6.371 × 10⁶ m". NOTES.md says that a value is read as a typed number is, so
  it may have a unit.
- Seen: the line below the lists says "R is radius (6371 km m)". `value: 9.81 m/s²` is shown as
  "9.81 m/s² m/s²". The list's own row and the arithmetic are right.

### For the owner to decide
The written rules allow each of these, but each could mislead a student. The worst are first.
1. **A free fall can have an acceleration that isn't g.** Type `20` for distance and `4` for time,
   and pick "free fall" and "starts from rest". Acceleration is 2.5 m/s² and speed is 10 m/s, with
   no warning. `a = g` has two quantities, so it doesn't fix a, and nothing is checked against it.
   With `20` for height instead, the page does say that a formula disagrees.
2. **Angles and kelvins are pure numbers, so mixing them up isn't refused.** In the built-in book,
   `10 Hz` for angular frequency is taken as 10 rad/s, and period is 0.6283 s and not 0.1 s.
   `10 rad/s` for frequency is taken as 10 Hz. `20°` for a temperature in K is taken as 0.3491 K.
   Amperes are pure too, so `V = I² R` isn't flagged.
3. **An answer may break its chain's own assumption.** "constant acceleration" says that the body
   moves one way. Pick it, and type `10` for initial speed, `-2` for acceleration and `8` for time.
   Distance is 16 m, with no warning, though the body stopped after 25 m, at 5 s.
4. **Some ways to write one number are silently multiplied.** `2.00(5) kg`, with its uncertainty in
   brackets, is 10 kg, and `value: 6.67430(15) × 10⁻¹¹ N m²/kg²` is 15 times G. In an equation,
   `1½ x` is half of x and `1 000 x` is 0. If the book has a quantity e, `2.5e-3 x` is
   `2.5 e − 3 x`, which isn't flagged if they're pure numbers.
5. **A constant's value that can't be read isn't reported.** With `value: 299 792 458`, or `3e8 m`
   for a speed, the book opens, and the author learns of it only when a step says that c lacks a
   number.
6. **Some first-year equations "can't be worked out" for their angle,** even from 0 to 90°:
   `μ = sin(θ) / cos(θ)`, and a banked curve's
   `v² = r g (sin(θ) + μ cos(θ)) / (cos(θ) − μ sin(θ))`. Clearing the fraction leaves
   `a sin(θ) + b cos(θ)`, so a reader of README.md may expect an answer, as
   `μ cos(θ) = sin(θ)` has.
7. **A book that's cut short at the end of a line may still open.** If that's just before an
   `assumes` line, its last formula then holds everywhere.

README.md's other gaps are as it says, and I saw no harm in them on numbers that a student would
have: the lost term 10¹⁵⁴ times smaller, two close roots in a check, and what cancels in a function.

## 2027-01-09, of 51871de
This is a second look at the same code, so all of the above still stands. I found two more bugs. The
built-in book shows neither.

### What I tried
All of it was on the built program, in a terminal.
- 44 textbook formulas at their real sizes, from relativity, heat, circuits, optics and waves. I
  solved each for each of its letters, and tried 750 checks, against 120-digit arithmetic. No value
  or verdict was wrong. Only bug 2 was "too hard" where README.md plainly says that it isn't.
- Formulas that could fool the test for what cancels, and chains in which several steps have two
  values. The most that are allowed, 4,096 ways, took 3.5 s with a sine of each value.
- 6,000 random moves among pages, at four sizes. The line below always described the highlighted
  link, and following a link and going back always gave the same screen.
- Names with wide, invisible, combining and right-to-left letters, and tabs. Pasted numbers with
  line breaks and odd spaces in them. Numbers in the list, from 40 to 129 columns wide.
- Signals, Ctrl-Z, a closed terminal, no terminal, a book that's replaced while it's open, and a
  department's entries added to the built-in book.

### Bugs
**1. A formula with `(−1)^n` can say "no chain" when there's one, depending on the letter.** Give a
book the lengths b and A, a pure number k, and a square wave's Fourier coefficient:

    equation: b = 2 A (1 − (−1)^k) / (k π)

Type `1` for A and `3` for k, and open b.
- Right: b is 0.4244 m, in one step, and the formula is usable now. Nothing in it cancels, so
  NOTES.md's rules 5 and 6 require that.
- Seen: "No chain leads to" b, and the list says that the formula needs b itself. With `0.4244` for
  b and `3` for k, no chain leads to A either, and the list has "0 usable now".
- It's the same with m or N in place of k. With n, p or i, it gives b but not A. With j or l it gives
  both, and so does `cos(k π)` in place of `(−1)^k`. `b = A (1 + (−1)^j) / 2` doesn't give A.

**2. A quadratic "can't be worked out" if it has a fraction inside a fraction.** Give a book P in W,
V in V, and r, R1 and R2 in Ω, and the power that a battery gives to two resistors in parallel:

    equation: P = V² (R1 R2 / (R1 + R2)) / (r + R1 R2 / (R1 + R2))²

Type `16` for P, `12` for V, `2` for r and `5` for R1, and open R2.
- Right: 1.25 Ω or 20 Ω. README.md says that a letter can be found if clearing the fractions leaves
  a quadratic, and here it leaves `P (r (R1 + R2) + R1 R2)² = V² R1 R2 (R1 + R2)`.
- Seen: R2 "has no number, since it can't be worked out". The same formula, written as
  `P = V² R1 R2 (R1 + R2) / (r (R1 + R2) + R1 R2)²`, gives both values.

### For the owner to decide
The written rules allow each of these, but each gives a wrong number with no warning. The worst are
first.
1. **Two steps' values are paired in every way, even if only some go together.** Give a book
   `v = u + a t`, `v² = u² + 2 a s`, `s = u t + ½ a t²` and `F t = m (v − u)`, where only t has a
   `least`, of 0. Type `10` for u, `-2` for a, `16` for s and `1` for m. The chain finds that v is −6
   or 6 m/s and t is 2 or 8 s, and answers that F is "−8 N or −2 N or −0.5 N". Only −2 N can be, as
   the book's own `v = u + a t` rules out the other two pairs.
2. **A plain number beside an angle is in radians, even in a book that's in degrees.** With
   `unit: deg` for γ and i, and `γ = 90 − i`, typing `30` for i gives "5127 deg". Typing `60` for γ
   disagrees. The formula isn't flagged, an equation can't have `90°`, and README.md doesn't tell an
   author that equations are worked in SI units.
3. **A function's argument on the left side is multiplied.** With `I(θ) = I0 cos(θ)²`, `100` for I0
   and `30°` for θ, I is 143.2 and not 75. `v(t) = u + a t` would be flagged, but an angle is a pure
   number, so this isn't.
4. **A satellite gets its weight on the ground unless she picks "in orbit".** In the built-in book,
   type `5.97e24` for central mass, `42000 km` for radius and `1000` for mass. Weight is 9810 N, by
   `W = m g`, since `unless` brings no warning. Only `n` shows the right 225.9 N.
