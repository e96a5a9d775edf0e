// What it means for an equation to balance, for claims to use. None of this runs. Its ratios have
// no limit and are never reduced, so it shares no arithmetic with the code that it judges.
import ./dimension { Dimension }
import ./expression { Equation, Expression }
import ./fraction

pub spec data Ratio { top: Int, bottom: Int }

pub spec fn ratio(top: Int, bottom: Int) -> Ratio { Ratio { top, bottom } }

pub spec fn are_equal(a: Ratio, b: Ratio) -> Bool {
  a.bottom > 0 and b.bottom > 0 and a.top * b.bottom == b.top * a.bottom
}

pub spec fn added(a: Ratio, b: Ratio) -> Ratio {
  ratio(a.top * b.bottom + b.top * a.bottom, a.bottom * b.bottom)
}

pub spec fn multiplied(a: Ratio, b: Ratio) -> Ratio { ratio(a.top * b.top, a.bottom * b.bottom) }

pub spec fn inverted(a: Ratio) -> Ratio {
  if a.top > 0 {
    ratio(a.bottom, a.top)
  } else if a.top < 0 {
    ratio(-a.bottom, -a.top)
  } else {
    ratio(0, 1)
  }
}

// Reading the digits is the one thing that's left to the code.
pub spec fn decimal(digits: Text) -> Ratio {
  if fraction.from_decimal(digits) returns number { number.exactly() } else { ratio(0, 1) }
}

pub spec data Powers { length: Ratio, mass: Ratio, time: Ratio }

pub spec fn no_powers() -> Powers {
  Powers { length: ratio(0, 1), mass: ratio(0, 1), time: ratio(0, 1) }
}

pub spec fn powers_of(dimension: Dimension) -> Powers {
  Powers {
    length: dimension.length.exactly(),
    mass: dimension.mass.exactly(),
    time: dimension.time.exactly(),
  }
}

pub spec fn are_alike(a: Powers, b: Powers) -> Bool {
  opaque
  are_equal(a.length, b.length) and are_equal(a.mass, b.mass) and are_equal(a.time, b.time)
}

pub spec fn combined(a: Powers, b: Powers) -> Powers {
  opaque
  Powers {
    length: added(a.length, b.length),
    mass: added(a.mass, b.mass),
    time: added(a.time, b.time),
  }
}

pub spec fn scaled(a: Powers, by: Ratio) -> Powers {
  opaque
  Powers {
    length: multiplied(a.length, by),
    mass: multiplied(a.mass, by),
    time: multiplied(a.time, by),
  }
}

pub spec fn is_written_zero(expression: Expression) -> Bool {
  match expression {
    :number(digits) => every digit in digits.bytes { digit == '0' or digit == '.' }
    :negated(inner) => is_written_zero(inner)
    :sum(terms) => every term in terms { is_written_zero(term) }
    else => false
  }
}

// It's made of numbers alone, and doesn't divide by zero.
pub spec fn is_arithmetic(expression: Expression) -> Bool {
  match expression {
    :number(_) => true
    :negated(inner) => is_arithmetic(inner)
    :inverse(inner) => is_arithmetic(inner) and value(inner).top != 0
    :sum(parts) | :product(parts) => every part in parts { is_arithmetic(part) }
    else => false
  }
}

// What that arithmetic comes to.
pub spec fn value(expression: Expression) -> Ratio {
  claim result.bottom > 0

  match expression {
    :number(digits) => decimal(digits)
    :negated(inner) => multiplied(value(inner), ratio(-1, 1))
    :inverse(inner) => inverted(value(inner))
    :sum(terms) => value_of_sum(terms, terms.size)
    :product(factors) => value_of_product(factors, factors.size)
    else => ratio(0, 1)
  }
}

pub spec fn value_of_sum(terms: [Expression], count: Int) -> Ratio {
  claim result.bottom > 0

  if not 0 < count <= terms.size { return ratio(0, 1) }
  added(value_of_sum(terms, count - 1), value(terms[count - 1]))
}

pub spec fn value_of_product(factors: [Expression], count: Int) -> Ratio {
  claim result.bottom > 0

  if not 0 < count <= factors.size { return ratio(1, 1) }
  multiplied(value_of_product(factors, count - 1), value(factors[count - 1]))
}

// An expression's powers of length, mass and time, supposing that it makes sense.
pub spec fn powers(expression: Expression, letters: Map<Text, Dimension>) -> Powers {
  match expression {
    :symbol(letter) => if letters.get(letter) is some(found) {
      powers_of(found)
    } else {
      no_powers()
    }
    :negated(inner) | :call(:abs, inner) => powers(inner, letters)
    :inverse(inner) => scaled(powers(inner, letters), ratio(-1, 1))
    :call(:sqrt, inner) => scaled(powers(inner, letters), ratio(1, 2))
    :product(factors) => powers_of_product(factors, factors.size, letters)
    :sum(terms) => powers_of_sum(terms, terms.size, letters)
    :power(base, exponent) => if is_arithmetic(exponent) {
      scaled(powers(base, letters), value(exponent))
    } else {
      no_powers()
    }
    :number(_) | :pi | :call(_, _) => no_powers()
  }
}

pub spec fn powers_of_product(
  factors: [Expression],
  count: Int,
  letters: Map<Text, Dimension>,
) -> Powers {
  if not 0 < count <= factors.size { return no_powers() }
  combined(powers_of_product(factors, count - 1, letters), powers(factors[count - 1], letters))
}

// Those of the last term that isn't a zero, among the first `count`.
pub spec fn powers_of_sum(
  terms: [Expression],
  count: Int,
  letters: Map<Text, Dimension>,
) -> Powers {
  if not 0 < count <= terms.size { return no_powers() }
  if is_written_zero(terms[count - 1]) { return powers_of_sum(terms, count - 1, letters) }
  powers(terms[count - 1], letters)
}

pub spec fn is_pure(expression: Expression, letters: Map<Text, Dimension>) -> Bool {
  are_alike(no_powers(), powers(expression, letters))
}

// They can be added or equated.
pub spec fn agree(a: Expression, b: Expression, letters: Map<Text, Dimension>) -> Bool {
  is_written_zero(a) or is_written_zero(b) or are_alike(powers(a, letters), powers(b, letters))
}

pub spec fn makes_sense(expression: Expression, letters: Map<Text, Dimension>) -> Bool {
  match expression {
    :number(_) | :pi => true
    :symbol(letter) => letters.has(letter)
    :negated(inner) | :inverse(inner) | :call(:abs | :sqrt, inner) => makes_sense(inner, letters)
    :call(_, argument) => makes_sense(argument, letters) and is_pure(argument, letters)
    :product(factors) => every factor in factors { makes_sense(factor, letters) }
    :sum(terms) => every term in terms {
      is_written_zero(term)
        or (makes_sense(term, letters) and every other in terms { agree(term, other, letters) })
    }
    :power(base, exponent) => makes_sense(base, letters)
      and makes_sense(exponent, letters)
      and is_pure(exponent, letters)
      and (is_pure(base, letters) or is_arithmetic(exponent))
  }
}

pub spec fn balances(equation: Equation, letters: Map<Text, Dimension>) -> Bool {
  makes_sense(equation.left, letters)
    and makes_sense(equation.right, letters)
    and agree(equation.left, equation.right, letters)
}

// The code reduces its fractions, so the proofs need to know that equal ratios can stand in for
// each other.
proof fn equality_carries(a: Ratio, b: Ratio, c: Ratio) {
  about are_equal(a, b), are_equal(b, c)
  claim if are_equal(a, b) and are_equal(b, c) { are_equal(a, c) }
}

proof fn sums_are_equal(a: Ratio, b: Ratio, c: Ratio, d: Ratio) {
  about added(a, c), added(b, d)
  claim if are_equal(a, b) and are_equal(c, d) { are_equal(added(a, c), added(b, d)) }
}

proof fn products_are_equal(a: Ratio, b: Ratio, c: Ratio, d: Ratio) {
  about multiplied(a, c), multiplied(b, d)
  claim if are_equal(a, b) and are_equal(c, d) { are_equal(multiplied(a, c), multiplied(b, d)) }
}

proof fn inverses_are_equal(a: Ratio, b: Ratio) {
  about are_equal(a, b), inverted(b)
  claim if are_equal(a, b) {
    (a.top == 0) == (b.top == 0) and are_equal(inverted(a), inverted(b))
  }
}

proof fn likeness_is_mutual(a: Powers, b: Powers) {
  about are_alike(a, b)
  claim are_alike(a, b) == are_alike(b, a)
}

proof fn likeness_carries(a: Powers, b: Powers, c: Powers) {
  about are_alike(a, b), are_alike(b, c)
  claim if are_alike(a, b) and are_alike(b, c) { are_alike(a, c) }
}

proof fn combining_keeps_likeness(a: Powers, b: Powers, c: Powers, d: Powers) {
  about combined(a, c), combined(b, d)
  claim if are_alike(a, b) and are_alike(c, d) { are_alike(combined(a, c), combined(b, d)) }
}

proof fn scaling_keeps_likeness(a: Powers, b: Powers, c: Ratio, d: Ratio) {
  about scaled(a, c), scaled(b, d)
  claim if are_alike(a, b) and are_equal(c, d) { are_alike(scaled(a, c), scaled(b, d)) }
}
