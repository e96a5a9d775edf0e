// Checks the built-in book against what's measured in simulated situations.
import math { pi }
import ./book { Book, Formula }
import ./expression { Expression }
import ./sample
import ./situations { Situation }

fn value(expression: Expression, letters: Map<Text, F64>) -> F64 {
  match expression {
    :number(digits) => digits.to_float() else panic("it's a number")
    :pi => pi
    :symbol(letter) => letters.get(letter) else panic("every letter has a value")
    :negated(inner) => -value(inner, letters)
    :inverse(inner) => 1.0 / value(inner, letters)
    :sum(terms) => terms.sum(term => value(term, letters))
    :product(factors) => product_of(factors.map(factor => value(factor, letters)))
    :power(base, exponent) => value(base, letters).pow(value(exponent, letters))
    :call(function, argument) => applied(function, value(argument, letters))
  }
}

fn product_of(factors: [F64]) -> F64 {
  var total = 1.0
  for factor in factors { total *= factor }
  total
}

table applied(function: expression.Function, x: F64) -> F64 {
  :sqrt | _ => x.sqrt()
  :abs  | _ => x.abs()
  :sin  | _ => x.sin()
  :cos  | _ => x.cos()
  :tan  | _ => x.tan()
  :asin | _ => x.asin()
  :acos | _ => x.acos()
  :atan | _ => x.atan()
  :exp  | _ => x.exp()
  :ln   | _ => x.ln()
  :log  | _ => x.log10()
}

// How large its terms are, which is what rounding depends on even if they add up to nothing.
fn scale(expression: Expression, letters: Map<Text, F64>) -> F64 {
  match expression {
    :negated(inner) => scale(inner, letters)
    :sum(terms) => terms.sum(term => scale(term, letters))
    :product(factors) => product_of(factors.map(factor => scale(factor, letters)))
    else => value(expression, letters).abs()
  }
}

// The simulation is good to this, and so is the period of a small swing.
const tolerance = 1e-6

// Says why a formula isn't true there. It isn't if the situation lacks one of its quantities, as a
// dropped stone lacks a spring constant.
fn fault(book: Book, formula: Formula, situation: Situation) -> Text? {
  var letters = Map<Text, F64>()
  for letter, id in formula.meanings {
    name = book.quantities[id].name
    letters[letter] = situation.readings.get(name) else return "there's no {name}"
  }

  (left, right) = (formula.equation.left, formula.equation.right)
  allowance = tolerance * (scale(left, letters) + scale(right, letters))
  gap = (value(left, letters) - value(right, letters)).abs()
  if gap <= allowance and gap < F64.infinity() { return none }
  "the left is {value(left, letters)}, but the right is {value(right, letters)}"
}

fn is_allowed(book: Book, formula: Formula, situation: Situation) -> Bool {
  formula.assumes.all(id => situation.holding.has(book.assumptions[id].name))
    and not formula.unless.any(id => situation.holding.has(book.assumptions[id].name))
}

// Describes the first situation in which the book allows the formula and it isn't true.
fn refutation(book: Book, formula: Formula, all: [Situation]) -> Text? {
  for situation in all {
    if is_allowed(book, formula, situation) and fault(book, formula, situation) is some(reason) {
      return "{formula.name}, for {situation.name}: {reason}"
    }
  }

  none
}

fn trusted(book: Book) -> List<Formula> { book.formulas.filter(formula => formula.flaw is none) }

test "each built-in formula that isn't flagged is true wherever the book allows it" {
  (book, all) = (sample.load(), situations.all())
  expect trusted(book).filter_map(formula => refutation(book, formula, all)) == []
}
