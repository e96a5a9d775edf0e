// A formula such as `u = 0` fixes its only quantity, and a chain mustn't work that out another way.
// What's fixed depends on what the whole chain assumes, so a chain is found first and then mended.
import ./book { FormulaId }
import ./chain { Step }
import ./problem { Problem }
import ./search { Goal }

// Returns a step for each formula that fixes a quantity, given what she and these steps assume.
fn fixers(problem: Problem, steps: [Step]) -> List<Step> {
  book = problem.book.value
  assumed = problem.assumed.union(Set.of(chain.assumptions_of(book, steps)))
  var found = List<Step>()
  for id: FormulaId, formula in book.formulas {
    if formula.flaw is none
        and formula.quantities is [gives]
        and formula.solves_for.has(gives)
        and formula.assumes.all(one => assumed.has(one))
        and not formula.unless.any(one => assumed.has(one)) {
      found.push(Step { formula: id, gives })
    }
  }

  found
}

// Gives each fixed quantity by a formula that fixes it, and drops the steps that this leaves
// unused. It doesn't end the chain with a formula that she skipped.
pub fn mend(problem: Problem, goal: Goal, steps: [Step]) -> List<Step> {
  book = problem.book.value
  var mended = copy steps

  // A step that goes may take an assumption with it, and so bring back a formula that it ruled out.
  loop {
    all = fixers(problem, mended)
    usable = all.filter(one => one.gives != goal.wanted or not goal.skipped.has(one.formula))
    next = mended.map(step => replacement(step, all, usable))
    if next == mended { return mended }
    mended = chain.without_detours(book, next, goal.wanted, proof_only(problem.known))
  }
}

fn replacement(step: Step, all: [Step], usable: [Step]) -> Step {
  if all.has(step) { step } else { usable.first_where(one => one.gives == step.gives) else step }
}

// Returns a formula that fixes a quantity which the steps work out in another way.
pub fn overruling(problem: Problem, steps: [Step]) -> Step? {
  all = fixers(problem, steps)
  worked_out = steps.filter(step => not all.has(step))
  all.first_where(one => worked_out.any(step => step.gives == one.gives))
}
