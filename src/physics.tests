// Checks the built-in book against what's measured in simulated situations.
import math { pi }
import ./amounts
import ./book { Book, Formula }
import ./books
import ./expression { Equation, Expression, Function }
import ./sample
import ./situations { Situation }

fn value(expression: Expression, letters: Map<Text, F64>) -> F64 {
  match expression {
    :number(digits) => digits.to_float() else panic("it's a number")
    :pi => pi
    :symbol(letter) => letters.get(letter) else panic("every letter has a value")
    :negated(inner) => -value(inner, letters)
    :inverse(inner) => 1.0 / value(inner, letters)
    :sum(terms) => terms.sum(term => value(term, letters))
    :product(factors) => product_of(factors.map(factor => value(factor, letters)))
    :power(base, exponent) => value(base, letters).pow(value(exponent, letters))
    :call(function, argument) => applied(function, value(argument, letters))
  }
}

fn product_of(factors: [F64]) -> F64 {
  var total = 1.0
  for factor in factors { total *= factor }
  total
}

table applied(function: Function, x: F64) -> F64 {
  :sqrt | _ => x.sqrt()
  :abs  | _ => x.abs()
  :sin  | _ => x.sin()
  :cos  | _ => x.cos()
  :tan  | _ => x.tan()
  :asin | _ => x.asin()
  :acos | _ => x.acos()
  :atan | _ => x.atan()
  :exp  | _ => x.exp()
  :ln   | _ => x.ln()
  :log  | _ => x.log10()
}

// How large its terms are, which is what rounding depends on even if they add up to nothing.
fn scale(expression: Expression, letters: Map<Text, F64>) -> F64 {
  match expression {
    :negated(inner) => scale(inner, letters)
    :sum(terms) => terms.sum(term => scale(term, letters))
    :product(factors) => product_of(factors.map(factor => scale(factor, letters)))
    else => value(expression, letters).abs()
  }
}

// The simulation is good to this, and so is the period of a small swing.
const tolerance = 1e-6

// Says why a formula isn't true there. It isn't if the situation lacks one of its quantities, as a
// dropped stone lacks a spring constant.
fn fault(book: Book, formula: Formula, situation: Situation) -> Text? {
  var letters = Map<Text, F64>()
  for letter, id in formula.meanings {
    name = book.quantities[id].name
    letters[letter] = situation.readings.get(name) else return "there's no {name}"
  }

  (left, right) = (formula.equation.left, formula.equation.right)
  allowance = tolerance * (scale(left, letters) + scale(right, letters))
  gap = (value(left, letters) - value(right, letters)).abs()
  if gap <= allowance and gap < F64.infinity() { return none }
  "the left is {value(left, letters)}, but the right is {value(right, letters)}"
}

fn is_allowed(book: Book, formula: Formula, situation: Situation) -> Bool {
  formula.assumes.all(id => situation.holding.has(book.assumptions[id].name))
    and not formula.unless.any(id => situation.holding.has(book.assumptions[id].name))
}

// Describes the first situation in which the book allows the formula and it isn't true.
fn refutation(book: Book, formula: Formula, all: [Situation]) -> Text? {
  for situation in all {
    if is_allowed(book, formula, situation) and fault(book, formula, situation) is some(reason) {
      return "{formula.name}, for {situation.name}: {reason}"
    }
  }

  none
}

fn trusted(book: Book) -> List<Formula> { book.formulas.filter(formula => formula.flaw is none) }

test "each built-in formula that isn't flagged is true wherever the book allows it" {
  (book, all) = (sample.load(), situations.all())
  expect trusted(book).filter_map(formula => refutation(book, formula, all)) == []
}

test "and all that's measured there is in its quantity's range" {
  book = sample.load()
  for situation in situations.all() {
    for name, reading in situation.readings {
      quantity = book.quantities[books.quantity(book, name)]
      expect quantity.range.has(amounts.read_from_book(quantity, "{reading}"))
    }
  }
}

// Everything that one slip makes of an expression. A number or a letter is doubled, a minus or a
// slash is lost, or a function becomes another.
fn slips(expression: Expression) -> List<Expression> {
  match expression {
    :number(_) if value(expression, Map()) == 0.0 => []
    :number(_) | :pi | :symbol(_) => [:product([:number("2"), expression])]
    :negated(inner) => [inner] + slips(inner).map(slip => Expression.negated(slip))
    :inverse(inner) => [inner] + slips(inner).map(slip => Expression.inverse(slip))
    :sum(terms) => slips_among(terms).map(parts => Expression.sum(parts))
    :product(factors) => slips_among(factors).map(parts => Expression.product(parts))
    :power(base, exponent) =>
      slips_among([base, exponent]).map(parts => Expression.power(parts[0], parts[1]))
    :call(function, argument) => slips(argument).map(slip => Expression.call(function, slip))
      + Function.all
        .filter(other => other != function)
        .map(other => Expression.call(other, argument))
  }
}

fn slips_among(parts: [Expression]) -> List<List<Expression>> {
  var all = List<List<Expression>>()
  for at, part in parts {
    for slip in slips(part) { all.push(parts[..at] + [slip] + parts[at + 1..]) }
  }

  all
}

// `2 u = 0` says just what `u = 0` does, so there the slip is to lose the zero.
fn slips_in(equation: Equation) -> List<List<Expression>> {
  if equation.left is :symbol(_) and equation.right == :number("0") {
    return [[equation.left, :number("1")]]
  }

  slips_among([equation.left, equation.right])
}

// If one of these fails for a new formula, situations.tests needs a situation that tells it apart.
test "a slip in any built-in equation would be caught" {
  (book, all) = (sample.load(), situations.all())
  var missed = List<Text>()
  for formula in trusted(book) {
    for sides in slips_in(formula.equation) {
      equation = Equation { ..formula.equation, left: sides[0], right: sides[1] }
      if refutation(book, Formula { ..formula, equation }, all) is none {
        missed.push("{formula.name}, as {sides[0]} = {sides[1]}")
      }
    }
  }

  expect missed == []
}

test "and so would leaving out any one of a formula's assumptions, or of those that rule it out" {
  (book, all) = (sample.load(), situations.all())
  var missed = List<Text>()
  for formula in trusted(book) {
    for lost in formula.assumes + formula.unless {
      assumes = formula.assumes.filter(id => id != lost)
      unless = formula.unless.filter(id => id != lost)
      if refutation(book, Formula { ..formula, assumes, unless }, all) is none {
        missed.push("{formula.name}, without {book.assumptions[lost].name}")
      }
    }
  }

  expect missed == []
}

test "a situation names only the book's assumptions, and none that conflict" {
  book = sample.load()
  for situation in situations.all() {
    expect book.find_conflict(situation.holding.map(name => books.assumption(book, name))) is none
  }
}

test "all that an assumption implies is true wherever it is" {
  book = sample.load()
  for situation in situations.all() {
    holding = situation.holding.map(name => books.assumption(book, name))
    expect book.implications.with_implied(holding) == Set.of(holding)
  }
}
