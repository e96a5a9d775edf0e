// Finds a chain whose assumptions can all hold together, and with the student's.
part search_proofs

import ./book { AssumptionId, FormulaId, QuantityId }
import ./chain { Step }
import ./problem { Problem }
import ./rules { assumed_by, assumes_only, has_no_conflict, is_chain, is_legal }

pub type Outcome =
  | found(List<Step>)  // There are no steps if she already has the quantity.
  | no_chain
  | gave_up  // Her own assumptions aren't enough, and there were too many others to try.

// `skipped` has formulas to do without, for when she asks for another chain.
pub data Goal { wanted: QuantityId, skipped: List<FormulaId> = [] }

// Choosing assumptions that don't conflict is as hard as satisfiability, so a tangled book could
// freeze the screen for good. The sample book needs a few tries.
const default_tries = 1000

// Keeps to her assumptions if they're enough. Otherwise it adds some, none of which it could spare.
pub fn find_chain(problem: Problem, goal: Goal, max_tries: Int = default_tries) -> Outcome {
  claim if result is :found(found) { is_answer(problem, goal, found) }

  // If any chain keeps to her assumptions, she gets one that does.
  claim every other: List<Step> {
    if is_within(problem, goal, other, problem.assumed) {
      result is :found(found) and assumes_only(problem.book.value, found, problem.assumed)
    }
  }

  // It says that there's no chain only if no further assumptions would give one.
  claim if result is :no_chain {
    every other: List<Step> { not would_do(problem, goal, other) }
  }

  if derive_assuming(problem, goal, problem.assumed) is some(steps) { return :found(steps) }

  outcome = find_with_more_assumptions(problem, goal, max_tries)
  if outcome is :found(steps) { :found(assuming_less(problem, goal, steps)) } else { outcome }
}

pub spec fn is_answer(problem: Problem, goal: Goal, steps: [Step]) -> Bool {
  is_chain(problem.book.value, problem.known, steps, goal.wanted)
    and has_no_conflict(problem.book.value, problem.assumed, steps)
}

// A chain that could be shown, whatever it assumes beyond her picks.
pub spec fn would_do(problem: Problem, goal: Goal, steps: [Step]) -> Bool {
  opaque
  is_answer(problem, goal, steps) and every step in steps { not goal.skipped.has(step.formula) }
}

// A chain that assumes only what's granted, and uses no formula that she skipped.
spec fn is_within(problem: Problem, goal: Goal, steps: [Step], granted: Set<AssumptionId>) -> Bool {
  is_chain(problem.book.value, problem.known, steps, goal.wanted)
    and assumes_only(problem.book.value, steps, granted)
    and every step in steps { not goal.skipped.has(step.formula) }
}

// Returns what the steps assume that she hasn't.
pub fn added_assumptions(problem: Problem, steps: [Step]) -> List<AssumptionId> {
  claim every id: AssumptionId {
    result.has(id)
      == (not problem.assumed.has(id)
        and any step in steps { assumed_by(problem.book.value, step).has(id) })
  }

  chain.assumptions_of(problem.book.value, steps).filter(id => not problem.assumed.has(id))
}

fn derive_assuming(problem: Problem, goal: Goal, granted: Set<AssumptionId>) -> List<Step>? {
  claim if result is some(found) { is_within(problem, goal, found, granted) }
  claim if result is none {
    every other: List<Step> { not is_within(problem, goal, other, granted) }
  }

  allowed = allowed_formulas(problem, goal, granted)
  chain.derive(problem.book.value, problem.known, allowed, goal.wanted)
}

fn allowed_formulas(problem: Problem, goal: Goal, granted: Set<AssumptionId>) -> List<FormulaId> {
  claim every step: Step {
    if is_legal(problem.book.value, step) {
      result.has(step.formula)
        == (not goal.skipped.has(step.formula)
          and every id in assumed_by(problem.book.value, step) { granted.has(id) })
    }
  }

  problem.book.formula_ids().filter(id => {
    problem.book.formulas[id].assumes.all(one => granted.has(one)) and not goal.skipped.has(id)
  })
}

// Begins by granting everything that her picks leave open. Whenever that gives a chain with a
// conflict, it splits the search in two: without one of the pair, and without all of its rivals.
fn find_with_more_assumptions(problem: Problem, goal: Goal, max_tries: Int) -> Outcome {
  claim if result is :found(found) { is_answer(problem, goal, found) }
  claim if result is :no_chain {
    every other: List<Step> { not would_do(problem, goal, other) }
  }

  book = problem.book.value
  var pending: List<Set<AssumptionId>> = [left_open(problem)]
  for _ in 0..max_tries {
    invariant every set in pending {
      every id in set { not problem.rules_out(id) }
    }

    invariant has_every_chain(problem, goal, pending)

    spec before = pending
    granted = pending.pop() else break
    steps = derive_assuming(problem, goal, granted) else {
      proof dead_end_loses_no_chain(problem, goal, before, pending)
      continue
    }

    (disputed, _) = book.find_conflict(chain.assumptions_of(book, steps)) else {
      proof agrees_with_picks(problem, steps, granted)
      return :found(steps)
    }

    pending.push(granted.filter(id => id != disputed))
    pending.push(granted.filter(id => not book.conflicts(disputed, id)))
    proof split_loses_no_chain(problem, goal, before, disputed, pending)
  }

  if pending.is_empty() { :no_chain } else { :gave_up }
}

fn left_open(problem: Problem) -> Set<AssumptionId> {
  claim every id in result { not problem.rules_out(id) }
  claim every id: AssumptionId {
    if 0 <= Int(id) < problem.book.assumptions.size and not problem.rules_out(id) { result.has(id) }
  }

  var open = Set<AssumptionId>()
  for id: AssumptionId, _ in problem.book.assumptions {
    if not problem.rules_out(id) { open.add(id) }
  }

  open
}

// Tries to do without each added assumption in turn.
fn assuming_less(problem: Problem, goal: Goal, steps: [Step]) -> List<Step> {
  proved require is_answer(problem, goal, steps)
  claim is_answer(problem, goal, result)

  added = added_assumptions(problem, steps)
  var best = copy steps, granted = copy problem.assumed
  granted.extend(added)
  for spare in added {
    invariant is_answer(problem, goal, best)
    invariant every a in granted {
      every b in granted { not problem.book.conflicts(a, b) }
    }

    invariant every id in problem.assumed { granted.has(id) }

    fewer = granted.filter(id => id != spare)
    best = derive_assuming(problem, goal, fewer) else continue
    proof stays_consistent(problem, best, fewer)
    granted = fewer
  }

  best
}
