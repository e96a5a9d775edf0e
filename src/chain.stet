// Works forward from known quantities to a wanted one. Which formulas it may use is search.stet's
// business.
import ./book { AssumptionId, Book, Formula, FormulaId, QuantityId }
import ./rules { can_be_followed, has_after, inputs, is_assumed, is_chain, is_legal, rests_on }

// A formula, rearranged for one of its quantities. The others are its inputs.
pub data Step { formula: FormulaId, gives: QuantityId }

// Returns steps that lead to `wanted` by the balanced formulas among `allowed`, if there are any.
// It goes in rounds, each using only what earlier rounds gave, so it finds a direct route first.
pub fn derive(
  book: Book,
  known: Set<QuantityId>,
  allowed: [FormulaId],
  wanted: QuantityId,
) -> List<Step>? {
  claim if result is some(found) { is_chain(book, known, found, wanted) }
  claim if result is some(found) {
    every step in found { allowed.has(step.formula) }
  }

  claim if result is none {
    every other: List<Step> {
      not (is_chain(book, known, other, wanted)
        and every step in other { allowed.has(step.formula) })
    }
  }

  var reached = copy known, steps = List<Step>()
  while not reached.has(wanted) {
    invariant is_progress(book, known, allowed, steps, reached)

    round = ready_steps(book, reached, allowed)
    if round.is_empty() {
      prove every other: List<Step> {
        not (is_chain(book, known, other, wanted)
          and every step in other { allowed.has(step.formula) })
      } by {
        stays_inside(book, known, allowed, reached, other, other.size)
      }

      return none
    }

    spec before = reached
    for step in round {
      invariant is_progress(book, known, allowed, steps, reached)
      invariant every id in before { reached.has(id) }

      if reached.add(step.gives) { steps.push(step) }
    }
  }

  without_detours(book, steps, wanted, proof_only(known))
}

// `reached` is what she has after these steps.
spec fn is_progress(
  book: Book,
  known: Set<QuantityId>,
  allowed: [FormulaId],
  steps: [Step],
  reached: Set<QuantityId>,
) -> Bool {
  can_be_followed(book, known, steps)
    and every step in steps { allowed.has(step.formula) }
    and every id in known { reached.has(id) }
    and every id in reached { has_after(known, steps, steps.size, id) }
}

spec fn is_ready(book: Book, reached: Set<QuantityId>, step: Step) -> Bool {
  is_legal(book, step) and every input in inputs(book, step) { reached.has(input) }
}

// No allowed formula gives anything new.
spec fn is_dead_end(book: Book, reached: Set<QuantityId>, allowed: [FormulaId]) -> Bool {
  every step: Step {
    if allowed.has(step.formula) and is_ready(book, reached, step) { reached.has(step.gives) }
  }
}

// No chain gets out of a dead end, by induction on its steps.
proof fn stays_inside(
  book: Book,
  known: Set<QuantityId>,
  allowed: [FormulaId],
  reached: Set<QuantityId>,
  steps: [Step],
  done: Int,
) {
  require is_dead_end(book, reached, allowed), every id in known { reached.has(id) }
  require 0 <= done <= steps.size
  claim if can_be_followed(book, known, steps)
      and every step in steps { allowed.has(step.formula) } {
    every at in 0..done { reached.has(steps[at].gives) }
  }

  if done > 0 { stays_inside(book, known, allowed, reached, steps, done - 1) }
}

fn ready_steps(book: Book, reached: Set<QuantityId>, allowed: [FormulaId]) -> List<Step> {
  claim every step in result { allowed.has(step.formula) and is_ready(book, reached, step) }
  claim if result.is_empty() { is_dead_end(book, reached, allowed) }

  var ready = List<Step>()
  for at, formula in allowed {
    invariant if ready.is_empty() { is_dead_end(book, reached, allowed[..at]) }

    if new_quantity(book.formulas[formula], reached) is some(gives) {
      ready.push(Step { formula, gives })
    }
  }

  ready
}

// Returns the quantity that a formula would add to those already reached.
fn new_quantity(formula: Formula, reached: Set<QuantityId>) -> QuantityId? {
  if formula.flaw is not none { return none }
  formula.solves_for.first_where(answer => {
    not reached.has(answer) and formula.quantities.all(id => id == answer or reached.has(id))
  })
}

// Keeps only the steps that `wanted` depends on.
pub fn without_detours(
  book: Book,
  steps: [Step],
  wanted: QuantityId,
  known: ProofOnly<Set<QuantityId>>,
) -> List<Step> {
  proved require can_be_followed(book, known, steps), has_after(known, steps, steps.size, wanted)
  claim is_chain(book, known, result, wanted)
  claim every step in result { steps.has(step) }

  var needed = Set.of([wanted]), kept = List<Step>()
  for at, step in reverse steps {
    // The kept steps would be a chain if she had what's needed, and the steps that are left give
    // that.
    invariant is_chain(book, needed, kept, wanted)
    invariant every id in needed { has_after(known, steps, at, id) }
    invariant if kept.is_empty() {
      every id in needed { id == wanted }
    }

    invariant every one in kept { steps.has(one) }

    if needed.has(step.gives) {
      needed.extend(book.formulas[step.formula].quantities)
      needed.swap_remove(step.gives)
      kept.insert(0, step)
    }
  }

  kept
}

// Returns everything that the steps assume or imply, once each.
pub fn assumptions_of(book: Book, steps: [Step]) -> List<AssumptionId> {
  claim every step in steps {
    every id in rests_on(book, step) { result.has(id) }
  }

  claim every id in result {
    any step in steps { rests_on(book, step).has(id) }
  }

  var all = Set<AssumptionId>()
  for step in steps { all.extend(book.formulas[step.formula].rests_on) }
  all.into_list()
}

// Returns all that holds along the steps, given all that she assumes.
pub fn assumed_along(book: Book, hers: Set<AssumptionId>, steps: [Step]) -> Set<AssumptionId> {
  claim every id: AssumptionId { result.has(id) == is_assumed(book, hers, steps, id) }

  hers.union(Set.of(assumptions_of(book, steps)))
}
