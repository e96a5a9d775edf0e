// Puts numbers into an expression. Whatever divides by zero, or has no real value for some other
// reason, fails with functions.Undefined.
import ./expression { Equation, Expression, Function }
import ./functions
import ./real { Real, one, whole, zero }

// Each letter's number, in SI units.
pub type Letters = Map<Text, Real>

// What's left of an expression when all its letters but one have numbers. Every Term inside another
// has the unknown in it.
pub type Term =
  | known(Real)
  | unknown
  | sum(Real, List<Term>)
  | product(Real, List<Term>)
  | power(Term, Real)
  | power_of_negative(Real, Term)  // It has a value only where the exponent is whole.
  | call(Function, Term)

// `letters` has to have every letter in the expression.
pub fn value(expression: Expression, letters: Letters) -> Real {
  :known(number) = reduce(expression, letters) else panic("every letter has a number")
  number
}

// Returns the left side minus the right. The unknown is the letter that has no number.
pub fn difference(equation: Equation, letters: Letters) -> Term {
  sum_of([reduce(equation.left, letters), negative_of(reduce(equation.right, letters))])
}

pub fn reduce(expression: Expression, letters: Letters) -> Term {
  match expression {
    :number(digits) => :known(real.from_decimal(digits))
    :pi => :known(functions.pi)
    :symbol(letter) => if letters.get(letter) is some(number) { :known(number) } else { :unknown }
    :negated(inner) => negative_of(reduce(inner, letters))
    :inverse(inner) => power_of(reduce(inner, letters), :known(whole(-1)))
    :sum(terms) => sum_of(terms.map(term => reduce(term, letters)))
    :product(factors) => product_of(factors.map(factor => reduce(factor, letters)))
    :power(base, exponent) => power_of(reduce(base, letters), reduce(exponent, letters))
    :call(function, argument) => match reduce(argument, letters) {
      :known(number) => :known(functions.apply(function, number))
      varying => :call(function, varying)
    }
  }
}

fn negative_of(take term: Term) -> Term { product_of([:known(whole(-1)), term]) }

fn sum_of(take terms: List<Term>) -> Term {
  var total = zero, varying = List<Term>()
  for term in take terms {
    if term is :known(number) { total = total.plus(number) } else { varying.push(term) }
  }

  if varying.is_empty() { :known(total) } else { :sum(total, varying) }
}

// A factor of zero keeps the others, since they may be undefined.
fn product_of(take factors: List<Term>) -> Term {
  var total = one, varying = List<Term>()
  for factor in take factors {
    if factor is :known(number) { total = total.times(number) } else { varying.push(factor) }
  }

  if varying.is_empty() { :known(total) } else { :product(total, varying) }
}

fn power_of(take base: Term, take exponent: Term) -> Term {
  match (base, exponent) {
    (:known(below), :known(above)) => :known(functions.power(below, above))
    (_, :known(above)) => :power(base, above)
    (:known(below), _) => match below.sign() {
      1 => :call(:exp, :product(functions.ln(below), [exponent]))
      0 => :product(zero, [:call(:ln, exponent)])  // Both are zero if the exponent is positive.
      else => :power_of_negative(below, exponent)
    }
    else => :call(:exp, :product(one, [:call(:ln, base), exponent]))
  }
}

// Returns its value when the unknown is x, or none if it has none there.
pub fn Term.at(self, x: Real) -> Real? {
  @value_at(x) catch functions.Undefined {} { none }
}

fn Term.value_at(self, x: Real) -> Real {
  match self {
    :known(number) => number
    :unknown => copy x
    :sum(first, terms) => {
      var total = first
      for term in terms { total = total.plus(term.value_at(x)) }
      total
    }
    :product(first, factors) => {
      var total = first
      for factor in factors { total = total.times(factor.value_at(x)) }
      total
    }
    :power(base, exponent) => functions.power(base.value_at(x), exponent)
    :power_of_negative(base, exponent) => functions.power(base, exponent.value_at(x))
    :call(function, argument) => functions.apply(function, argument.value_at(x))
  }
}

test "a letter's number can be put in first or last" {
  (text, expected) = each(
    ("y = 2 x² − x / 4 + a", 17.25),
    ("y = 2^x + (−2)^x + 0^x + a^x", 0.0),
    ("y = x^x √(x + 1) sin(π / (2 x))", 27.0),
  )

  equation = expression.parse_equation(text)
  letters: Letters = Map.of_pairs([("y", zero), ("a", zero)])
  expect difference(equation, letters).at(whole(3))?.negated().to_float() == expected
  expect value(equation.right, Map.of_pairs([("x", whole(3)), ("a", zero)])).to_float() == expected
}

test "nothing times what's undefined is undefined" {
  equation = expression.parse_equation(each("0 = 0 / x", "0 = 0 √(x − 1)", "0 = 0^x"))
  expect difference(equation, Map()).at(zero) is none
  expect value(equation.right, Map.of_pairs([("x", zero)])) fails functions.Undefined {}
}
