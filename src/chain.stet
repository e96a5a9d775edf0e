// Works forward from known quantities to a wanted one. Which formulas it may use is search.stet's
// business.
import ./book { AssumptionId, Book, Formula, FormulaId, QuantityId }

// A formula, rearranged for one of its quantities. The others are its inputs.
pub data Step { formula: FormulaId, gives: QuantityId }

// Returns steps that lead to `wanted` by the balanced formulas among `allowed`, if there are any.
// It goes in rounds, each using only what earlier rounds gave, so it finds a direct route first.
pub fn derive(
  book: Book,
  known: Set<QuantityId>,
  allowed: [FormulaId],
  wanted: QuantityId,
) -> List<Step>? {
  var reached = copy known, steps = List<Step>()
  while not reached.has(wanted) {
    round = ready_steps(book, reached, allowed)
    if round.is_empty() { return none }
    for step in round {
      if reached.add(step.gives) { steps.push(step) }
    }
  }

  without_detours(book, steps, wanted)
}

fn ready_steps(book: Book, reached: Set<QuantityId>, allowed: [FormulaId]) -> List<Step> {
  var ready = List<Step>()
  for formula in allowed {
    if new_quantity(book.formulas[formula], reached) is some(gives) {
      ready.push(Step { formula, gives })
    }
  }

  ready
}

// Returns the quantity that a formula would add to those already reached.
fn new_quantity(formula: Formula, reached: Set<QuantityId>) -> QuantityId? {
  if formula.flaw is not none { return none }
  unknown = try formula.solves_for.first_where(id => not reached.has(id))
  if formula.quantities.all(id => id == unknown or reached.has(id)) { unknown } else { none }
}

// Keeps only the steps that `wanted` depends on.
fn without_detours(book: Book, steps: [Step], wanted: QuantityId) -> List<Step> {
  var needed = Set.of([wanted]), kept = List<Step>()
  for step in reverse steps {
    if needed.has(step.gives) {
      needed.extend(book.formulas[step.formula].quantities)
      kept.insert(0, step)
    }
  }

  kept
}

// Returns everything that the steps assume, once each.
pub fn assumptions_of(book: Book, steps: [Step]) -> List<AssumptionId> {
  var all = List<AssumptionId>()
  for step in steps {
    for id in book.formulas[step.formula].assumes { all.push_unique(id) }
  }

  all
}
