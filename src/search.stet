// Finds a chain whose assumptions can all hold together, and with the student's.
import ./book { AssumptionId, FormulaId, QuantityId }
import ./chain { Step }
import ./problem { Problem }

pub type Outcome =
  | found(List<Step>)  // There are no steps if she already has the quantity.
  | no_chain
  | gave_up  // Her own assumptions aren't enough, and there were too many others to try.

// `skipped` has formulas to do without, for when she asks for another chain.
pub data Goal { wanted: QuantityId, skipped: List<FormulaId> = [] }

// Choosing assumptions that don't conflict is as hard as satisfiability, so a tangled book could
// freeze the screen for good. The sample book needs a few tries.
const default_tries = 1000

// Keeps to her assumptions if they're enough. Otherwise it adds some, none of which it could spare.
pub fn find_chain(problem: Problem, goal: Goal, max_tries: Int = default_tries) -> Outcome {
  if derive_assuming(problem, goal, problem.assumed) is some(steps) { return :found(steps) }

  outcome = find_with_more_assumptions(problem, goal, max_tries)
  if outcome is :found(steps) { :found(assuming_less(problem, goal, steps)) } else { outcome }
}

// Returns what the steps assume that she hasn't.
pub fn added_assumptions(problem: Problem, steps: [Step]) -> List<AssumptionId> {
  chain.assumptions_of(problem.book.value, steps).filter(id => not problem.assumed.has(id))
}

fn derive_assuming(problem: Problem, goal: Goal, granted: Set<AssumptionId>) -> List<Step>? {
  var allowed = List<FormulaId>()
  for id: FormulaId, formula in problem.book.formulas {
    if formula.assumes.all(one => granted.has(one)) and not goal.skipped.has(id) {
      allowed.push(id)
    }
  }

  chain.derive(problem.book.value, problem.known, allowed, goal.wanted)
}

// Begins by granting everything that her picks leave open. Whenever that gives a chain with a
// conflict, it splits the search in two: without one of the pair, and without all of its rivals.
fn find_with_more_assumptions(problem: Problem, goal: Goal, max_tries: Int) -> Outcome {
  book = problem.book.value
  var pending: List<Set<AssumptionId>> = [left_open(problem)]
  for _ in 0..max_tries {
    granted = pending.pop() else break
    steps = derive_assuming(problem, goal, granted) else continue
    (disputed, _) = book.find_conflict(chain.assumptions_of(book, steps)) else return :found(steps)
    pending.push(granted.filter(id => id != disputed))
    pending.push(granted.filter(id => not book.conflicts(disputed, id)))
  }

  if pending.is_empty() { :no_chain } else { :gave_up }
}

fn left_open(problem: Problem) -> Set<AssumptionId> {
  var open = Set<AssumptionId>()
  for id: AssumptionId, _ in problem.book.assumptions {
    if not problem.rules_out(id) { open.add(id) }
  }

  open
}

// Tries to do without each added assumption in turn.
fn assuming_less(problem: Problem, goal: Goal, steps: [Step]) -> List<Step> {
  added = added_assumptions(problem, steps)
  var best = copy steps, granted = copy problem.assumed
  granted.extend(added)
  for spare in added {
    fewer = granted.filter(id => id != spare)
    best = derive_assuming(problem, goal, fewer) else continue
    granted = fewer
  }

  best
}
