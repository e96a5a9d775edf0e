// A formula such as `u = 0` fixes its only quantity, and a chain mustn't work that out another way.
// What's fixed depends on what the whole chain assumes, so a chain is found first and then mended.
import ./book { AssumptionId, Formula, FormulaId, QuantityId }
import ./chain { Step }
import ./goal { Goal, is_answer }
import ./problem { Problem }
import ./rules { clash, fixes, is_assumed, is_chain, keeps_what_is_fixed }

// Returns a step for each formula that fixes a quantity, given what she and these steps assume.
fn fixers(problem: Problem, steps: [Step]) -> List<Step> {
  claim every fixer: Step {
    result.has(fixer) == fixes(problem.book.value, problem.assumed, steps, fixer)
  }

  book = problem.book.value
  assumed = chain.assumed_along(book, problem.assumed, steps)
  var found = List<Step>()
  for id: FormulaId, formula in book.formulas {
    invariant every fixer: Step {
      found.has(fixer)
        == (Int(fixer.formula) < Int(id) and fixes(book, problem.assumed, steps, fixer))
    }

    if fixed_by(formula, assumed) is some(gives) { found.push(Step { formula: id, gives }) }
  }

  found
}

fn fixed_by(formula: Formula, assumed: Set<AssumptionId>) -> QuantityId? {
  [only] = formula.quantities else return none
  if formula.solves_for.has(only) and formula.holds_under(assumed) { only } else { none }
}

// Gives each fixed quantity by a formula that fixes it, and drops the steps that this leaves
// unused. It doesn't end the chain with a formula that she skipped.
pub fn mend(problem: Problem, goal: Goal, steps: [Step]) -> List<Step> {
  proved require is_answer(problem, goal, steps)
  claim is_answer(problem, goal, result)
  claim assumes_no_more(problem, result, steps)

  // Only a formula that she skipped, and that fixes what she wants, can still overrule a step.
  claim every step in result {
    every fixer: Step {
      if fixer.gives == step.gives and fixes(problem.book.value, problem.assumed, result, fixer) {
        fixes(problem.book.value, problem.assumed, result, step)
          or (fixer.gives == goal.wanted and goal.skipped.has(fixer.formula))
      }
    }
  }

  book = problem.book.value
  var mended = copy steps

  // A step that goes may take an assumption with it, and so bring back a formula that it ruled out.
  loop {
    invariant is_answer(problem, goal, mended) and assumes_no_more(problem, mended, steps)

    all = fixers(problem, mended)
    usable = all.filter(one => one.gives != goal.wanted or not goal.skipped.has(one.formula))
    next = mended.map(step => {
      if all.has(step) { return step }
      usable.first_where(one => one.gives == step.gives) else step
    })

    if next == mended { return mended }

    spec before = mended
    mended = chain.without_detours(book, next, goal.wanted, proof_only(problem.known))
    proof stays_an_answer(problem, goal, before, mended)
  }
}

pub spec fn assumes_no_more(problem: Problem, steps: [Step], than: [Step]) -> Bool {
  every id: AssumptionId {
    if is_assumed(problem.book.value, problem.assumed, steps, id) {
      is_assumed(problem.book.value, problem.assumed, than, id)
    }
  }
}

// A fixing formula assumes nothing new, and nothing that's assumed rules it out.
proof fn stays_an_answer(problem: Problem, goal: Goal, before: [Step], after: [Step]) {
  require is_answer(problem, goal, before),
    is_chain(problem.book.value, problem.known, after, goal.wanted)
  require every step in after {
    before.has(step) or fixes(problem.book.value, problem.assumed, before, step)
  }

  claim is_answer(problem, goal, after) and assumes_no_more(problem, after, before)

  book = problem.book.value
  prove every a: AssumptionId {
    every b: AssumptionId {
      if is_assumed(book, problem.assumed, before, a)
          and is_assumed(book, problem.assumed, before, b) {
        not clash(book, a, b)
      }
    }
  }
}

// Returns a formula that fixes a quantity which the steps work out in another way.
pub fn overruling(problem: Problem, steps: [Step]) -> Step? {
  claim if result is none {
    keeps_what_is_fixed(problem.book.value, problem.assumed, steps)
  }

  claim if result is some(fixer) {
    fixes(problem.book.value, problem.assumed, steps, fixer) and any step in steps {
      step.gives == fixer.gives and not fixes(problem.book.value, problem.assumed, steps, step)
    }
  }

  all = fixers(problem, steps)
  worked_out = steps.filter(step => not all.has(step))
  all.first_where(one => worked_out.any(step => step.gives == one.gives))
}
