// Compares her numbers with a formula that has all of them.
import ./book { Formula }
import ./evaluation { Letters }
import ./expression { Equation, Expression }
import ./leeway
import ./numbers { Numbers }
import ./problem { Problem }
import ./real { Overflow, Real }
import ./shortlist

pub type Verdict = agrees | disagrees

// Returns none unless the formula is marked as a check, and has all of its numbers.
pub fn verdict(problem: Problem, given: Numbers, formula: Formula) -> Verdict? {
  claim if result is not none {
    formula.flaw is none
      and every id in formula.assumes { problem.assumed.has(id) }
      and every id in formula.unless { not problem.assumed.has(id) }
  }

  letters = try all_letters(formula, given)
  if shortlist.standing(problem, formula) is not :all_known { return none }
  compare(formula.equation, letters)
}

// Every letter has to have a number. Returns none if they're beyond the arithmetic.
pub fn compare(equation: Equation, letters: Letters) -> Verdict? {
  is_close = leeway.is_nearly_exact(equation, letters) catch Overflow {} { return none }
  if is_close { :agrees } else { :disagrees }
}

// Returns a side's value in SI units, or none if it has none.
pub fn side_value(formula: Formula, given: Numbers, side: Expression) -> Real? {
  evaluation.value(side, try all_letters(formula, given)) catch _ { none }
}

// Returns none unless every letter has a number.
fn all_letters(formula: Formula, given: Numbers) -> Letters? {
  if not formula.quantities.all(id => given.has(id)) { return none }
  numbers.by_letter(formula, id => given.get(id))
}
