// Finds the letters that drop out of an equation, by giving each letter an arbitrary value and then
// changing one. So it doesn't matter how the sides are ordered or multiplied out.
//
// The arithmetic is modulo a prime, so it's exact, and has no overflow or root of a negative. Two
// values agree by chance about once in a billion times, and the same on every run.
import fnv
import random
import ./expression { Equation, Expression }

const prime = 2_147_483_579
type Residue = Int where 0 <= it < prime

// Which letters have their second value.
type Changed = no_letter | only(Text) | every_letter

// The value of the left side minus the right, and the values of each side and each of its terms.
data Trial { difference: Residue, parts: List<Residue> }

// Whether the letter is only in a term that both sides have, or in a factor that they share.
pub fn drops_out(equation: Equation, letter: Str) -> Bool {
  usual = run(equation, :no_letter)
  changed = run(equation, :only(letter))
  if changed.difference == usual.difference { return true }

  // A shared factor changes a part in step with the whole. But a part that's in step whatever
  // changes is all that there is to the equation, as in `2 v = 0`.
  scrambled = run(equation, :every_letter)
  for at, _ in usual.parts {
    if is_in_step(usual, changed, at) and not is_in_step(usual, scrambled, at) { return true }
  }

  false
}

fn is_in_step(before: Trial, after: Trial, at: Int) -> Bool {
  times(before.parts[at], after.difference) == times(after.parts[at], before.difference)
}

fn run(equation: Equation, changed: Changed) -> Trial {
  left = value(equation.left, changed)
  right = value(equation.right, changed)
  var parts: List<Residue> = [left, right]
  for side in [equation.left, equation.right] {
    if side is :sum(terms) { parts += terms.map(term => value(term, changed)) }
  }

  Trial { difference: (left - right).floor_mod(prime), parts }
}

fn value(expression: Expression, changed: Changed) -> Residue {
  match expression {
    :number(digits) => decimal(digits)
    :pi => arbitrary("pi")
    :symbol(letter) => arbitrary(
      if changed is :every_letter or changed == :only(letter) { "new {letter}" } else { letter }
    )
    :negated(inner) => (-value(inner, changed)).floor_mod(prime)
    :inverse(inner) => inverse(value(inner, changed))
    :sum(terms) => terms.sum(term => Int(value(term, changed))).floor_mod(prime)
    :product(factors) => {
      var total: Residue = 1
      for factor in factors { total = times(total, value(factor, changed)) }
      total
    }
    :power(base, exponent) => raised(value(base, changed), value(exponent, changed))
    :call(:sqrt, inner) => raised(value(inner, changed), inverse(2))
    :call(function, inner) => arbitrary("{function.name}({value(inner, changed)})")
  }
}

// The same name always gets the same value.
fn arbitrary(name: Str) -> Residue {
  var rng = random.new(fnv.hash_64(name))
  rng.below(prime)
}

fn decimal(digits: Str) -> Residue {
  (before, after) = digits.cut('.')
  places = after else ""
  var whole: Residue = 0
  for digit in "{before}{places}".bytes { whole = (whole * 10 + Int(digit - '0')) % prime }
  times(whole, inverse(power(10, places.size)))
}

// A small whole exponent is taken at its word. Any other stands for an arbitrary one, which is
// enough to make the root of a product the product of its roots.
fn raised(base: Residue, exponent: Residue) -> Residue {
  if exponent <= 100 { return power(base, exponent) }
  if exponent >= prime - 100 { return inverse(power(base, prime - exponent)) }
  power(base, arbitrary("^{exponent}"))
}

fn times(a: Residue, b: Residue) -> Residue { a * b % prime }

// This is Fermat's little theorem. It returns zero for zero.
fn inverse(number: Residue) -> Residue { power(number, prime - 2) }

fn power(base: Residue, exponent: Size) -> Residue {
  if exponent == 0 { return 1 }
  rest = power(times(base, base), exponent / 2)
  if exponent % 2 == 1 { times(base, rest) } else { rest }
}

test "a number has one value, however it's written" {
  text = each("½ x = x / 2", "0.25 x = 2⁻² x", "1.50 x = x + 0.5 x", "x^0.5 = √(x)", "x³ = x x x")
  expect drops_out(expression.parse_equation(text), "x")
}

test "however small a term is, it counts" {
  expect not drops_out(expression.parse_equation("y = z + 10^-300 x"), "x")
}
