// Narrows the book to the formulas that a student can use now, or nearly can.
import ./book { AssumptionId, Formula, FormulaId, QuantityId }
import ./problem { Problem }
import ./reading { is_well_formed }

// The list is in this order.
pub type Standing =
  | gives_new  // It's usable, and gives the one quantity in it that she doesn't have.
  | all_known  // It's usable, but only as a check.
  | lacks_one
  | lacks_more
  | ruled_out
  | flagged

pub fn Standing.is_usable(self) -> Bool { self is :gives_new | :all_known }

spec fn holds_with(problem: Problem, granted: AssumptionId?, id: AssumptionId) -> Bool {
  problem.assumed.has(id) or (granted is some(pick) and problem.book.implications.covers(pick, id))
}

// She could use the formula once she had also picked `gained` and `granted`, if those aren't none.
// Either it would give the one quantity that's left, or she would have them all.
spec fn works_with(
  problem: Problem,
  formula: Formula,
  gained: QuantityId?,
  granted: AssumptionId?,
) -> Bool {
  every id in formula.assumes {
    holds_with(problem, granted, id) and not problem.rules_out(id)
  }
    and every id in formula.unless { not holds_with(problem, granted, id) }
    and every id in formula.quantities {
      problem.known.has(id)
        or gained == id
        or (formula.solves_for.has(id) and every other in formula.quantities {
          other == id or problem.known.has(other) or gained == other
        })
    }
}

pub spec fn works_now(problem: Problem, formula: Formula) -> Bool {
  works_with(problem, formula, none, none)
}

// It works now, or would after one more pick.
pub spec fn is_within_a_pick(problem: Problem, formula: Formula) -> Bool {
  opaque
  works_now(problem, formula)
    or any id in formula.quantities { works_with(problem, formula, id, none) }
    or any id in formula.assumes { works_with(problem, formula, none, id) }
}

pub fn unknowns(problem: Problem, formula: Formula) -> List<QuantityId> {
  formula.quantities.filter(id => not problem.known.has(id))
}

// Returns the assumptions that she would have to pick. Any others would then be implied.
pub fn unpicked(problem: Problem, formula: Formula) -> List<AssumptionId> {
  claim every id in result { formula.assumes.has(id) and not problem.assumed.has(id) }
  claim result.is_empty() == (every id in formula.assumes { problem.assumed.has(id) })
  claim if result.size == 1 {
    every id in formula.assumes { holds_with(problem, result[0], id) }
  }

  claim if result.size > 1 {
    every pick in formula.assumes {
      not every id in formula.assumes { holds_with(problem, pick, id) }
    }
  }

  picks =
    problem.book.implications.strongest(formula.assumes.filter(id => not problem.assumed.has(id)))
  prove if picks.size > 1 {
    picks[0] != picks[1] and every pick in formula.assumes {
      not holds_with(problem, pick, picks[0]) or not holds_with(problem, pick, picks[1])
    }
  }

  picks
}

pub fn standing(problem: Problem, formula: Formula) -> Standing {
  claim (result is :flagged) == (formula.flaw is not none)

  // What's called usable needs no assumption that she doesn't have, isn't ruled out by one that
  // she has, and has one unknown at most.
  claim if result is :gives_new | :all_known {
    every id in formula.assumes { problem.assumed.has(id) }
      and every id in formula.unless { not problem.assumed.has(id) }
      and formula.quantities.count(id => not problem.known.has(id)) <= 1
  }

  claim if is_well_formed(problem.book.implications, formula) and formula.flaw is none {
    result.is_usable() == works_now(problem, formula)
      and (result is :lacks_one)
        == (is_within_a_pick(problem, formula) and not works_now(problem, formula))
  }

  if formula.flaw is not none { :flagged } else { standing_if_balanced(problem, formula) }
}

fn standing_if_balanced(problem: Problem, formula: Formula) -> Standing {
  claim if is_well_formed(problem.book.implications, formula) {
    (result is :gives_new | :all_known) == works_now(problem, formula)
  }

  claim if is_well_formed(problem.book.implications, formula) {
    (result is :gives_new | :all_known | :lacks_one) == is_within_a_pick(problem, formula)
  }

  if formula.assumes.any(id => problem.rules_out(id)) { return :ruled_out }
  if formula.unless.any(id => problem.assumed.has(id)) { return :ruled_out }

  // One of the unknown quantities can be the answer, and the rest are missing inputs.
  unknown = unknowns(problem, formula)
  answers = if unknown.any(id => formula.solves_for.has(id)) { 1 } else { 0 }
  picks = unpicked(problem, formula)
  prove if picks.size == 1 and is_well_formed(problem.book.implications, formula) {
    formula.assumes.has(picks[0])
      and works_with(problem, formula, none, picks[0]) == (unknown.size == answers)
  }

  prove if picks.size > 0 {
    every id: QuantityId? { not works_with(problem, formula, id, none) }
  }

  prove if is_well_formed(problem.book.implications, formula)
      and (picks.size > 1 or unknown.size > answers) {
    every id in formula.assumes { not works_with(problem, formula, none, id) }
  }

  prove if is_well_formed(problem.book.implications, formula) and unknown.size - answers > 1 {
    every id in formula.quantities { not works_with(problem, formula, id, none) }
  }

  match unknown.size - answers + picks.size {
    0 => if unknown.is_empty() { :all_known } else { :gives_new }
    1 => :lacks_one
    else => :lacks_more
  }
}

// A flagged formula is listed where it would have been of use, since that's when she needs telling.
fn is_listed(problem: Problem, formula: Formula) -> Bool {
  standing_if_balanced(problem, formula) is :gives_new | :all_known | :lacks_one
}

pub fn narrowed(problem: Problem) -> List<FormulaId> {
  // The list has just the formulas that work now or lack one input.
  claim every id: FormulaId {
    result.has(id)
      == (problem.book.formulas.get(Int(id)) is some(formula)
        and is_within_a_pick(problem, formula))
  }

  whole_book(problem).filter(id => is_listed(problem, problem.book.formulas[id]))
}

pub fn whole_book(problem: Problem) -> List<FormulaId> {
  claim every id: FormulaId {
    result.has(id) == (0 <= Int(id) < problem.book.formulas.size)
  }

  var ids = problem.book.formula_ids()
  ids.sort_by_int(id => Int(standing(problem, problem.book.formulas[id])))
  ids
}
