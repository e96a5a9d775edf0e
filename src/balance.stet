// Checks that an equation's powers of length, mass and time balance.
import ./dimension { Dimension, pure_number }
import ./exact {
  are_alike, are_equal, balances, is_arithmetic, is_written_zero, makes_sense, powers, powers_of,
  value,
}
import ./expression { Equation, Expression, Function }
import ./fraction { Fraction }
import ./trials

// Why a formula can't be trusted.
pub type Flaw =
  | sides_differ(Dimension, Dimension)
  | terms_differ(Dimension, Dimension)
  | argument_has_dimension(Function, Dimension)
  | exponent_has_dimension(Dimension)
  | letter_in_power(Dimension)
  | unknown_power(Dimension)
  | too_large

// A formula whose powers can't be worked out may well be true, so it isn't called wrong.
pub fn Flaw.verdict(self) -> Str {
  match self {
    :sides_differ(_, _) | :terms_differ(_, _) => "doesn't balance"
    :argument_has_dimension(_, _) | :exponent_has_dimension(_) => "doesn't balance"
    :letter_in_power(_) | :unknown_power(_) | :too_large => "can't be checked"
  }
}

pub fn Flaw.describe(self) -> Text {
  match self {
    :sides_differ(left, right) =>
      "the left side is {left.describe()}, but the right is {right.describe()}"
    :terms_differ(first, other) =>
      "a term that is {other.describe()} is added to one that is {first.describe()}"
    :argument_has_dimension(function, found) =>
      "{function.name} needs a pure number, but is given {found.describe()}"
    :exponent_has_dimension(found) => "an exponent is {found.describe()}, and not a pure number"
    :letter_in_power(base) | :unknown_power(base) =>
      "{base.describe()} is raised to a power that isn't a plain fraction"
    :too_large => "its powers are too large to check"
  }
}

// `dimensions` has to have every symbol in the equation.
pub fn find_flaw(equation: Equation, dimensions: Map<Text, Dimension>) -> Flaw? {
  // Whatever doesn't balance is flagged. That nothing else is flagged is only tested.
  claim if result is none { balances(equation, dimensions) }

  left = measure(equation.left, dimensions) catch flaw { return flaw }
  right = measure(equation.right, dimensions) catch flaw { return flaw }
  if left == right or is_zero(equation.left) or is_zero(equation.right) { return none }
  :sides_differ(left, right)
}

// Whether the equation says nothing about a symbol, so that it can't be found from it.
pub fn cancels(equation: Equation, letter: Str) -> Bool {
  if trials.drops_out(equation, letter) { return true }

  // The v of `2 v = 0` is a factor, but nothing else there could be zero.
  is_alone = equation.mentions.all(mention => mention.letter == letter)
  if is_alone and (is_zero(equation.left) or is_zero(equation.right)) { return false }
  is_factor(equation, letter)
}

// Whether a symbol is a factor of the whole equation, as m is in `m v = √(2 m² g h)`. Then it would
// balance if only that symbol had a dimension.
fn is_factor(equation: Equation, letter: Str) -> Bool {
  var dimensions = Map.of(equation.mentions, mention => (mention.letter, pure_number))
  dimensions[letter] = dimension.of(1, 0, 0)
  find_flaw(equation, dimensions) is none
}

spec fn has_dimension(
  expression: Expression,
  dimensions: Map<Text, Dimension>,
  found: Dimension,
) -> Bool {
  makes_sense(expression, dimensions)
    and are_alike(powers_of(found), powers(expression, dimensions))
}

// Returns an expression's dimension, or fails with a Flaw.
pub fn measure(expression: Expression, dimensions: Map<Text, Dimension>) -> Dimension {
  claim if succeeds { has_dimension(expression, dimensions, result) }

  dimension_of(expression, dimensions) catch fraction.TooLarge {} { fail Flaw.too_large }
}

fn dimension_of(expression: Expression, dimensions: Map<Text, Dimension>) -> Dimension {
  claim if succeeds { has_dimension(expression, dimensions, result) }

  match expression {
    :number(_) | :pi => pure_number
    :symbol(letter) => dimensions.get(letter) else panic("every symbol has a dimension")
    :negated(inner) | :call(:abs, inner) => dimension_of(inner, dimensions)
    :inverse(inner) => dimension_of(inner, dimensions).raised_to(fraction.whole(-1))
    :call(:sqrt, inner) => dimension_of(inner, dimensions).raised_to(fraction.half)
    :call(function, argument) => {
      found = dimension_of(argument, dimensions)
      if found != pure_number { fail Flaw.argument_has_dimension(function, found) }
      pure_number
    }
    :product(factors) => {
      var total = pure_number
      for at, factor in factors {
        invariant are_alike(powers_of(total), exact.powers_of_product(factors, at, dimensions))
        invariant every done in factors[..at] { makes_sense(done, dimensions) }

        total = total.times(dimension_of(factor, dimensions))
      }

      total
    }
    :sum(terms) => dimension_of_sum(terms, dimensions)
    :power(base, exponent) => dimension_of_power(base, exponent, dimensions)
  }
}

fn dimension_of_sum(terms: [Expression], dimensions: Map<Text, Dimension>) -> Dimension {
  claim if succeeds {
    are_alike(powers_of(result), exact.powers_of_sum(terms, terms.size, dimensions))
      and every term in terms {
        is_written_zero(term) or has_dimension(term, dimensions, result)
      }
  }

  var shared: Dimension? = none
  for at, term in terms {
    invariant are_alike(
      powers_of(shared else pure_number),
      exact.powers_of_sum(terms, at, dimensions),
    )
    invariant every done in terms[..at] {
      is_written_zero(done) or (shared is some(first) and has_dimension(done, dimensions, first))
    }

    if is_zero(term) { continue }
    found = dimension_of(term, dimensions)
    if shared is some(first) and first != found { fail Flaw.terms_differ(first, found) }
    shared = found
  }

  shared else pure_number
}

fn dimension_of_power(
  base: Expression,
  exponent: Expression,
  dimensions: Map<Text, Dimension>,
) -> Dimension {
  claim if succeeds { has_dimension(:power(base, exponent), dimensions, result) }

  above = dimension_of(exponent, dimensions)
  if above != pure_number { fail Flaw.exponent_has_dimension(above) }

  below = dimension_of(base, dimensions)
  if below == pure_number { return pure_number }
  if exponent.has_symbol() { fail Flaw.letter_in_power(below) }
  below.raised_to(value_of(exponent) else fail Flaw.unknown_power(below))
}

// A zero that's written out matches any dimension, as in `F - m a = 0`.
fn is_zero(expression: Expression) -> Bool {
  claim result == is_written_zero(expression)

  match expression {
    :number(digits) => digits.bytes.all(digit => digit is '0' | '.')
    :negated(inner) => is_zero(inner)
    :sum(terms) => terms.all(is_zero)
    else => false
  }
}

// Works out an exponent that is arithmetic on numbers alone.
fn value_of(exponent: Expression) -> Fraction? {
  claim if succeeds and result is some(found) {
    is_arithmetic(exponent) and are_equal(found.exactly(), value(exponent))
  }

  match exponent {
    :number(digits) => fraction.from_decimal(digits)
    :negated(inner) => (try value_of(inner)).negated()
    :inverse(inner) => (try value_of(inner)).reciprocal()
    :sum(terms) => {
      var total = fraction.zero
      for at, term in terms {
        invariant are_equal(total.exactly(), exact.value_of_sum(terms, at))

        total = total.plus(try value_of(term))
      }

      total
    }
    :product(factors) => {
      var total = fraction.one
      for at, factor in factors {
        invariant are_equal(total.exactly(), exact.value_of_product(factors, at))

        total = total.times(try value_of(factor))
      }

      total
    }
    :pi | :symbol(_) | :power(_, _) | :call(_, _) => none
  }
}
