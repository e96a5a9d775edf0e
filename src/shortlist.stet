// Narrows the book to the formulas that a student can use now, or nearly can.
import ./book { AssumptionId, Formula, FormulaId, QuantityId }
import ./problem { Problem }

// The list is in this order.
pub type Standing =
  | gives_new  // It's usable, and gives the one quantity in it that she doesn't have.
  | all_known  // It's usable, but only as a check.
  | lacks_one
  | lacks_more
  | ruled_out
  | flagged

pub fn Standing.is_usable(self) -> Bool { self is :gives_new | :all_known }

pub fn unknowns(problem: Problem, formula: Formula) -> List<QuantityId> {
  formula.quantities.filter(id => not problem.known.has(id))
}

pub fn unpicked(problem: Problem, formula: Formula) -> List<AssumptionId> {
  formula.assumes.filter(id => not problem.assumed.has(id))
}

pub fn standing(problem: Problem, formula: Formula) -> Standing {
  claim (result is :flagged) == (formula.flaw is not none)

  // What's called usable needs no assumption that she hasn't picked, and has one unknown at most.
  claim if result is :gives_new | :all_known {
    every id in formula.assumes { problem.assumed.has(id) }
      and formula.quantities.count(id => not problem.known.has(id)) <= 1
  }

  if formula.flaw is not none { :flagged } else { standing_if_balanced(problem, formula) }
}

fn standing_if_balanced(problem: Problem, formula: Formula) -> Standing {
  if formula.assumes.any(id => problem.rules_out(id)) { return :ruled_out }

  // One of the unknown quantities can be the answer, and the rest are missing inputs.
  unknown = unknowns(problem, formula)
  answers = if unknown.any(id => formula.solves_for.has(id)) { 1 } else { 0 }
  match unknown.size - answers + unpicked(problem, formula).size {
    0 => if unknown.is_empty() { :all_known } else { :gives_new }
    1 => :lacks_one
    else => :lacks_more
  }
}

// A flagged formula is listed where it would have been of use, since that's when she needs warning.
fn is_listed(problem: Problem, formula: Formula) -> Bool {
  standing_if_balanced(problem, formula) is :gives_new | :all_known | :lacks_one
}

pub fn narrowed(problem: Problem) -> List<FormulaId> {
  whole_book(problem).filter(id => is_listed(problem, problem.book.formulas[id]))
}

pub fn whole_book(problem: Problem) -> List<FormulaId> {
  var ids = problem.book.formula_ids()
  ids.sort_by_int(id => Int(standing(problem, problem.book.formulas[id])))
  ids
}
