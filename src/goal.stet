// What the search is asked for, and what counts as an answer. Only claims use the latter.
import ./book { FormulaId, QuantityId }
import ./chain { Step }
import ./problem { Problem }
import ./rules { fixes, has_no_conflict, has_nothing_ruled_out, inputs, is_chain }

// `skipped` has formulas to do without, for when she asks for another chain.
pub data Goal { wanted: QuantityId, skipped: List<FormulaId> = [] }

// The steps lead to what she wants, and can all hold together with what she assumes.
pub spec fn is_answer(problem: Problem, goal: Goal, steps: [Step]) -> Bool {
  is_chain(problem.book.value, problem.known, steps, goal.wanted)
    and has_no_conflict(problem.book.value, problem.assumed, steps)
    and has_nothing_ruled_out(problem.book.value, problem.assumed, steps)
}

// A chain that could be shown once it was mended, whatever it assumes beyond her picks. If a
// formula that she skipped fixes what she wants, then only another that fixes it would do.
pub spec fn would_do(problem: Problem, goal: Goal, steps: [Step]) -> Bool {
  opaque
  is_answer(problem, goal, steps)
    and every step in steps { not goal.skipped.has(step.formula) }
    and every fixer: Step {
      if fixer.gives == goal.wanted
          and goal.skipped.has(fixer.formula)
          and fixes(problem.book.value, problem.assumed, steps, fixer) {
        steps is [only] and inputs(problem.book.value, only).is_empty()
      }
    }
}
