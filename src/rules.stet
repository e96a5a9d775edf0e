// What a chain has to be, for claims to use. None of this runs, and it calls nothing of the
// search's. `hers` is all that she assumes: her picks, and what they imply.
import ./book { AssumptionId, Book, FormulaId, QuantityId }
import ./chain { Step }

// The formula isn't flagged, and can be solved for what the step gives.
pub spec fn is_legal(book: Book, step: Step) -> Bool {
  book.formulas.get(Int(step.formula)) is some(formula)
    and formula.flaw is none
    and formula.solves_for.has(step.gives)
}

// The quantities in a step's formula, apart from the one that it gives.
pub spec fn inputs(book: Book, step: Step) -> [QuantityId] {
  formula = book.formulas.get(Int(step.formula)) else return []
  formula.quantities.filter(id => id != step.gives)
}

// She has this quantity once she has done the first `done` steps.
pub spec fn has_after(known: Set<QuantityId>, steps: [Step], done: Int, id: QuantityId) -> Bool {
  known.has(id) or any at in 0..steps.size { at < done and steps[at].gives == id }
}

pub spec fn can_be_followed(book: Book, known: Set<QuantityId>, steps: [Step]) -> Bool {
  every at in 0..steps.size {
    is_legal(book, steps[at])
      and every input in inputs(book, steps[at]) { has_after(known, steps, at, input) }
  }
}

pub spec fn is_chain(
  book: Book,
  known: Set<QuantityId>,
  steps: [Step],
  wanted: QuantityId,
) -> Bool {
  can_be_followed(book, known, steps)
    and if steps.is_empty() { known.has(wanted) } else { steps[steps.size - 1].gives == wanted }
}

// What the `assumes` line of a step's formula names.
pub spec fn named_in_assumes(book: Book, step: Step) -> [AssumptionId] {
  formula = book.formulas.get(Int(step.formula)) else return []
  formula.assumes
}

// The same, along with all that it implies.
pub spec fn rests_on(book: Book, step: Step) -> [AssumptionId] {
  formula = book.formulas.get(Int(step.formula)) else return []
  formula.rests_on
}

pub spec fn assumes_only(book: Book, steps: [Step], granted: Set<AssumptionId>) -> Bool {
  every step in steps {
    every id in rests_on(book, step) { granted.has(id) }
  }
}

pub spec fn ruled_out_by(book: Book, step: Step) -> [AssumptionId] {
  formula = book.formulas.get(Int(step.formula)) else return []
  formula.unless
}

// None of these assumptions rules out a step's formula.
pub spec fn survives(book: Book, steps: [Step], held: Set<AssumptionId>) -> Bool {
  every step in steps {
    every id in ruled_out_by(book, step) { not held.has(id) }
  }
}

// No step's formula is ruled out by what she or any step assumes, whether it's earlier or later.
pub spec fn has_nothing_ruled_out(book: Book, hers: Set<AssumptionId>, steps: [Step]) -> Bool {
  every step in steps {
    every id in ruled_out_by(book, step) {
      not hers.has(id) and every other in steps { not rests_on(book, other).has(id) }
    }
  }
}

pub spec fn clash(book: Book, a: AssumptionId, b: AssumptionId) -> Bool {
  a != b and book.conflicting_pairs.has((a, b))
}

// Nothing that a step assumes conflicts with what any step assumes, or with what she assumes.
pub spec fn has_no_conflict(book: Book, hers: Set<AssumptionId>, steps: [Step]) -> Bool {
  every step in steps {
    every a in rests_on(book, step) {
      every b in hers { not clash(book, a, b) and not clash(book, b, a) } and every other in steps {
        every b in rests_on(book, other) { not clash(book, a, b) }
      }
    }
  }
}

// She assumes this, or one of the steps adds it.
pub spec fn is_assumed(
  book: Book,
  hers: Set<AssumptionId>,
  steps: [Step],
  id: AssumptionId,
) -> Bool {
  hers.has(id) or any step in steps { rests_on(book, step).has(id) }
}

// The formula gives its only quantity, and holds under what she and the steps assume.
pub spec fn fixes(book: Book, hers: Set<AssumptionId>, steps: [Step], fixer: Step) -> Bool {
  is_legal(book, fixer)
    and inputs(book, fixer).is_empty()
    and every id in rests_on(book, fixer) { is_assumed(book, hers, steps, id) }
    and every id in ruled_out_by(book, fixer) { not is_assumed(book, hers, steps, id) }
}

// If any formula in the book fixes what a step gives, then the step's own does.
pub spec fn keeps_what_is_fixed(book: Book, hers: Set<AssumptionId>, steps: [Step]) -> Bool {
  every step in steps {
    every fixer: Step {
      if fixer.gives == step.gives and fixes(book, hers, steps, fixer) {
        fixes(book, hers, steps, step)
      }
    }
  }
}
