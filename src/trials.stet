// Finds the letters that drop out of an equation, by giving each letter an arbitrary value and then
// changing one. So it doesn't matter how the sides are ordered or multiplied out.
//
// The arithmetic is modulo a prime, so it's exact, and has no overflow or root of a negative. Two
// values agree by chance about once in a billion times, and the same on every run.
import fnv
import random
import ./expression { Equation, Expression }

const prime = 2_147_483_579
type Residue = Int where 0 <= it < prime

// Which letters have their second value.
type Changed = no_letter | only(Text) | every_letter

// The value of the left side minus the right, and the values of each side and each of its terms.
data Trial { difference: Residue, parts: List<Residue> }

// Whether the letter is only in a term that both sides have, or in a factor that they share. Either
// has to show in every round.
pub fn drops_out(equation: Equation, letter: Str) -> Bool {
  var matters = false, out_of_step = Set<Int>(), partial = Set<Int>()
  for round in 0..rounds_for(equation) {
    usual = run(equation, round, :no_letter)
    changed = run(equation, round, :only(letter))
    if changed.difference != usual.difference { matters = true }

    // A shared factor changes a part in step with the whole. But a part that's in step whatever
    // changes is all that there is to the equation, as in `2 v = 0`.
    out_of_step.extend(parts_out_of_step(usual, changed))
    if matters and out_of_step.size == usual.parts.size { return false }
    partial.extend(parts_out_of_step(usual, run(equation, round, :every_letter)))
  }

  not matters or partial.any(at => not out_of_step.has(at))
}

// `(−1)^k` has only two values, so `1 − (−1)^k` hides its neighbors in half of all rounds. Each
// such exponent doubles the rounds that it takes to be as sure of seeing them, up to eight of them.
fn rounds_for(equation: Equation) -> Int {
  var exponents = List<Expression>()
  for side in [equation.left, equation.right] { note_exponents(side, edit exponents) }
  if exponents.is_empty() { 1 } else { 20 << min(exponents.size, 8) }
}

// Adds each different exponent that has a letter in it.
fn note_exponents(expression: Expression, edit exponents: List<Expression>) {
  match expression {
    :number(_) | :pi | :symbol(_) => {}
    :negated(inner) | :inverse(inner) | :call(_, inner) => note_exponents(inner, edit exponents)
    :sum(parts) | :product(parts) => for part in parts { note_exponents(part, edit exponents) }
    :power(base, exponent) => {
      if exponent.has_symbol() { exponents.push_unique(exponent) }
      for part in [base, exponent] { note_exponents(part, edit exponents) }
    }
  }
}

fn parts_out_of_step(before: Trial, after: Trial) -> List<Int> {
  List.filled_by(before.parts.size, at => at).filter(at => {
    times(before.parts[at], after.difference) != times(after.parts[at], before.difference)
  })
}

fn run(equation: Equation, round: Int, changed: Changed) -> Trial {
  // A letter's value comes from its place in the equation, so its name makes no difference.
  var letters = Map<Text, Residue>()
  for at, letter in equation.letters() {
    is_changed = changed is :every_letter or changed == :only(letter)
    letters[letter] = arbitrary("{round} {at} {is_changed}")
  }

  left = value(equation.left, letters)
  right = value(equation.right, letters)
  var parts: List<Residue> = [left, right]
  for side in [equation.left, equation.right] {
    if side is :sum(terms) { parts += terms.map(term => value(term, letters)) }
  }

  Trial { difference: (left - right).floor_mod(prime), parts }
}

fn value(expression: Expression, letters: Map<Text, Residue>) -> Residue {
  match expression {
    :number(digits) => decimal(digits)
    :pi => arbitrary("pi")
    :symbol(letter) => letters.get(letter) else panic("every letter has a value")
    :negated(inner) => (-value(inner, letters)).floor_mod(prime)
    :inverse(inner) => inverse(value(inner, letters))
    :sum(terms) => terms.sum(term => Int(value(term, letters))).floor_mod(prime)
    :product(factors) => {
      var total: Residue = 1
      for factor in factors { total = times(total, value(factor, letters)) }
      total
    }
    :power(base, exponent) => raised(value(base, letters), value(exponent, letters))
    :call(:sqrt, inner) => raised(value(inner, letters), inverse(2))
    :call(function, inner) => arbitrary("{function.name}({value(inner, letters)})")
  }
}

// The same name always gets the same value.
fn arbitrary(name: Str) -> Residue {
  var rng = random.new(fnv.hash_64(name))
  rng.below(prime)
}

fn decimal(digits: Str) -> Residue {
  (before, after) = digits.cut('.')
  places = after else ""
  var whole: Residue = 0
  for digit in "{before}{places}".bytes { whole = (whole * 10 + Int(digit - '0')) % prime }
  times(whole, inverse(power(10, places.size)))
}

// A small whole exponent is taken at its word. Any other stands for an arbitrary one, which is
// enough to make the root of a product the product of its roots.
fn raised(base: Residue, exponent: Residue) -> Residue {
  if exponent <= 100 { return power(base, exponent) }
  if exponent >= prime - 100 { return inverse(power(base, prime - exponent)) }
  power(base, arbitrary("^{exponent}"))
}

fn times(a: Residue, b: Residue) -> Residue { a * b % prime }

// This is Fermat's little theorem. It returns zero for zero.
fn inverse(number: Residue) -> Residue { power(number, prime - 2) }

fn power(base: Residue, exponent: Size) -> Residue {
  if exponent == 0 { return 1 }
  rest = power(times(base, base), exponent / 2)
  if exponent % 2 == 1 { times(base, rest) } else { rest }
}

test "a number has one value, however it's written" {
  text = each("½ x = x / 2", "0.25 x = 2⁻² x", "1.50 x = x + 0.5 x", "x^0.5 = √(x)", "x³ = x x x")
  expect drops_out(expression.parse_equation(text), "x")
}

test "however small a term is, it counts" {
  expect not drops_out(expression.parse_equation("y = z + 10^-300 x"), "x")
}
