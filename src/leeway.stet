// The 1% rule. Her numbers are rounded, so a formula is only held against them if it would still
// fail after any one of them had changed by up to 1%.
import ./evaluation { Letters, Term }
import ./expression { Equation, Expression }
import ./functions { Undefined }
import ./probes
import ./range { Range }
import ./real { Overflow, Real, one, whole }
import ./roots
import ./solver

// Returns what a number may become.
fn around(number: Real) -> Range {
  slack = number.abs().over(whole(100))
  Range { least: number.minus(slack), greatest: number.plus(slack) }
}

// Whether such a change would make an equation exact, when it has all of its numbers.
pub fn is_nearly_exact(equation: Equation, letters: Letters) -> Bool {
  gap: Term? = evaluation.difference(equation, letters) catch Undefined {} { none }
  if gap is some(:known(number)) and number.is_zero() { return true }

  for letter, number in letters {
    others = letters.filter((other, _) => other != letter)
    if roots.has_one(equation, others, around(number)) { return true }
  }

  false
}

// Whether no such change leaves an equation's one unknown a value in range. It's false if the
// equation is too hard to solve.
//
// The pairs of a number and the unknown that fit make a curve. That may lie wholly inside the 1%,
// as in `x² + (a − b)² = r²`, so this looks for it both ways: it fixes the number and solves for
// the unknown, and then fixes the unknown and solves for the number.
pub fn leaves_no_value(equation: Equation, letters: Letters, unknown: Str, range: Range) -> Bool {
  if not has_no_value(equation, letters, range) { return false }

  guesses = guesses_for(equation, letters, unknown, range)
  for letter, number in letters {
    var others = letters.filter((other, _) => other != letter)
    others[unknown] = one  // Any number will do, to see where the letter's own parts turn.
    for changed in guesses_for(equation, others, letter, around(number)) {
      var nearby = copy letters
      nearby[letter] = changed
      if not has_no_value(equation, nearby, range) { return false }
    }

    for guess in guesses {
      others[unknown] = guess
      if roots.has_one(equation, others, around(number)) catch Overflow {} { false } {
        return false
      }
    }
  }

  true
}

fn has_no_value(equation: Equation, letters: Letters, range: Range) -> Bool {
  solver.solve(equation, letters, range) is :values([])
}

// Returns the values of the letter at which the equation may come nearest to holding.
fn guesses_for(equation: Equation, others: Letters, letter: Str, range: Range) -> List<Real> {
  turns = turns_in(equation, others, range)

  // If it's written twice, the whole may turn where no part does.
  is_repeated = equation.mentions.count(mention => mention.letter == letter) > 1
  points = real.in_order(turns + if is_repeated { probes.grid(range) } else { probes.ends(range) })

  // The equation may be undefined where it turns, so each stretch between or beyond is tried too.
  if turns.is_empty() { points } else { points + probes.halfway(points, range) }
}

// Returns where a part turns back or breaks off, as the one letter that has no number changes.
fn turns_in(equation: Equation, others: Letters, range: Range) -> List<Real> {
  var turns = List<Real>()
  for part in turning_parts(equation.left) + turning_parts(equation.right) {
    term = evaluation.reduce(part, others) catch _ { continue }
    if term is :known(_) { continue }
    for level in -1..=1 {
      turns += roots.find(term, [whole(level)], range) catch Overflow {} { [] }
    }
  }

  turns
}

// Returns the parts at which an expression may turn back or break off, if they're −1, 0 or 1.
fn turning_parts(expression: Expression) -> List<Expression> {
  match expression {
    :number(_) | :pi | :symbol(_) => []
    :negated(inner) => turning_parts(inner)
    :sum(parts) | :product(parts) => parts.flat_map(part => turning_parts(part))
    :call(:sin | :cos, inner) => [copy expression] + turning_parts(inner)
    :inverse(inner) | :call(_, inner) => [copy inner] + turning_parts(inner)
    :power(base, exponent) if exponent.has_symbol() =>
      [copy expression] + turning_parts(base) + turning_parts(exponent)
    :power(base, _) => [copy base] + turning_parts(base)
  }
}
